// Each of these starts on 1 March, with container A in the yard since 20 February as MER-0001.
import server/scenarios { TestClient }
import ./gate { open_the_flat_yard }
import ./gate_log { box_a, box_b, box_c, box_d, box_e, log_of }
import ./lines { add_line }
import ./main { play }
import ./people { invited }

// Returns Sam, who is one of the staff.
pub fn open_the_gate() -> TestClient {
  add_line(open_the_flat_yard(), "KES")
  invited("sam", :staff).0
}

// A leaves, B comes and goes, and C arrives. The last row is known.
pub const usual_rows: List<Text> = [
  "{box_b},OUT,2027-02-28,KES,RF",
  "{box_a},OUT,26/02/2027 23:50,MER,20",
  "{box_c},IN,01/03/2027,MER,40",
  "{box_b},IN,2027-02-18,KES,Reefer",
  "{box_a},IN,2027-02-20,MER,20",
]

// A has a stay before MER-0001 and one after it, and B visits for a day.
pub const returning_rows: List<Text> = [
  "{box_a},IN,2027-02-27,KES,20",
  "{box_a},OUT,2027-02-27,MER,20",
  "{box_b},OUT,2027-02-27,MER,20",
  "{box_b},IN,2027-02-27,MER,20",
  "{box_b},IN,2027-02-27,MER,20",
  "{box_a},OUT,2027-02-10,KES,20",
  "{box_a},IN,2027-02-01,KES,20",
]

pub const mistaken_rows: List<Text> = [
  "{box_a},OUT,2027-02-26,KES,20",
  "{box_b},IN,2027-02-20,MER,20",
  "{box_b},OUT,2027-03-02,MER,20",
  "{box_c},IN,2026-12-31,MER,20",
  "{box_d},IN,2027-02-25,XYZ,20",
  "CSQU3054384,IN,2027-02-25,MER,20",
  "{box_e},IN,2027-02-24,MER,DG",
]

fn checked(staff: TestClient, rows: [Text]) -> Check {
  staff.send(Server.imports.check(log_of(rows)))
}

pub fn outcomes(staff: TestClient, rows: [Text]) -> Text {
  checked(staff, rows).rows.map(row => Text(row.outcome.name)).join(" ")
}

fn notes(staff: TestClient, rows: [Text]) -> List<Text> {
  checked(staff, rows).rows.map(row => "{row.position} {row.outcome.name}: {row.note}")
}

fn effects(found: Check) -> List<Text> {
  found.lines.map(
    it => "{it.code} {it.arrivals} in, {it.departures} out, {it.change}, {it.earlier}"
  )
}

test "a check says which moves are new, and what they'd do to each line's charges" with scenarios {
  play(() => {
    sam = open_the_gate()
    expect outcomes(sam, usual_rows) == "new new new new known"
    expect effects(checked(sam, usual_rows))
      == ["KES 1 in, 1 out, 60.00, 60.00", "MER 1 in, 1 out, -30.00, -20.00"]
  })
}

test "the rules for stays apply to a container after all of its moves" with scenarios {
  play(() => {
    sam = open_the_gate()
    expect outcomes(sam, returning_rows) == "new new new new new new new"
    expect notes(sam, returning_rows[6..])
      == ["2 problem: It's already recorded in the yard then, as MER-0001."]
  })
}

test "rows with the same five values are one move, however they're written" with scenarios {
  play(() => {
    found = checked(open_the_gate(), [
      "{box_b},IN,2027-02-18 09:00,KES,RF",
      "mscu 663987-0,in,18/02/2027 17:00,kes,reefer",
      "{box_c},UP,2027-02-18,KES,RF",
      "{box_c},up,2027-02-18,KES,RF",
    ])
    expect found.rows.map(row => row.repeats) == [none, some(2), none, some(4)]
    expect effects(found) == ["KES 1 in, 0 out, 70.00, 60.00"]
  })
}

test "a container with a problem is left out whole, and the others go ahead" with scenarios {
  play(() => {
    sam = open_the_gate()
    expect notes(sam, mistaken_rows) == [
      "2 problem: It has no stay to end with line KES and type 20 ft dry.",
      "3 left_out: Its container has a problem in row 4.",
      "4 problem: That day hasn't come yet. Today is 1 Mar 2027 in Singapore.",
      "5 problem: No edition had started by 31 Dec 2026, so that day has no price.",
      "6 problem: No shipping line has the code “XYZ”.",
      "7 problem: CSQU3054384 fails its check digit. If the rest is right, it's CSQU3054383.",
      "8 new: ",
    ]
    expect effects(checked(sam, mistaken_rows)) == ["MER 1 in, 0 out, 10.00, 0.00"]
    expect outcomes(sam, usual_rows + ["{box_a},IN,soon,MER,20"])
      == "new left_out new new known problem"
  })
}

test "a container can't leave before it arrives, or arrive twice without leaving" with scenarios {
  play(() => {
    expect notes(open_the_gate(), [
      "{box_a},OUT,2027-02-19,MER,20",
      "{box_a},OUT,2027-02-21,MER,20",
      "{box_b},IN,2027-02-01,MER,20",
      "{box_b},IN,2027-02-05,MER,20",
      "{box_b},OUT,2027-02-06,MER,20",
    ])
      == [
        "2 problem: It only arrived on 20 Feb 2027.",
        "3 left_out: Its container has a problem in row 2.",
        "4 problem: It would be in the yard twice, since this log also has it arriving on 5 Feb 2027.",
        "5 problem: It would be in the yard twice, since this log also has it arriving on 1 Feb 2027.",
        "6 left_out: Its container has a problem in row 4.",
      ]
  })
}

test "a log of 1 MB is checked, even if it's far larger as it's sent" with scenarios {
  play(() => {
    log = log_of(["{box_b},IN,2027-02-18,KES,RF,"]).pad_end(1_000_000, '\u{1}')
    expect open_the_gate().send(Server.imports.check(log)).rows.size == 1
  })
}
