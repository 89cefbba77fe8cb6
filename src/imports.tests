// These start on 1 March, most of them with container A in the yard since 20 February as MER-0001.
import tasks
import server/scenarios { TestClient, kill, start }
import ../share/helpers { on }
import ./estimates
import ./helpers/accounts { hire_sam, invited }
import ./helpers/boxes { box_a, box_b, box_c, box_d, box_e }
import ./helpers/logs {
  checked, import_rows, log_of, log_with_notes, mistaken_rows, outcomes, overruled_departure,
  recording, returning_rows, usual_rows, usual_yard, void_a_mistyped_stay,
}
import ./helpers/staff_work { correct_stay, details_of, record_stay, stays_listed, void_stay }
import ./helpers/yards { flat_yard_with_a }
import ./lines
import ./main { play }
import ./past_imports

fn notes(staff: TestClient, rows: [Text]) -> List<Text> {
  checked(staff, rows).rows.map(row => "{row.position} {row.outcome.name}: {row.note}")
}

fn effects(found: Check) -> List<Text> {
  found.lines.map(
    it => "{it.code} {it.arrivals} in, {it.departures} out, {it.change}, {it.earlier}"
  )
}

test "a check says which moves are new, and what they'd do to each line's charges" with scenarios {
  play(() => {
    sam = hire_sam(flat_yard_with_a())
    expect outcomes(sam, usual_rows) == "new new new new known"
    expect effects(checked(sam, usual_rows))
      == ["KES 1 in, 1 out, 60.00, 60.00", "MER 1 in, 1 out, -30.00, -20.00"]
  })
}

test "the rules for stays apply to a container after all of its moves" with scenarios {
  play(() => {
    sam = hire_sam(flat_yard_with_a())
    expect outcomes(sam, returning_rows) == "new new new new new new new"
    expect notes(sam, returning_rows[6..])
      == ["2 problem: It's already recorded in the yard then, as MER-0001."]
  })
}

test "rows with the same five values are one move, however they're written" with scenarios {
  play(() => {
    found = checked(hire_sam(flat_yard_with_a()), [
      "{box_b},IN,2027-02-18 09:00,KES,RF",
      "mscu 663987-0,in,18/02/2027 17:00,kes,reefer",
      "{box_c},UP,2027-02-18,KES,RF",
      "{box_c},up,2027-02-18,KES,RF",
    ])
    expect found.rows.map(row => row.repeats) == [none, some(2), none, some(4)]
    expect effects(found) == ["KES 1 in, 0 out, 70.00, 60.00"]
  })
}

test "a container with a problem is left out whole, and the others go ahead" with scenarios {
  play(() => {
    sam = hire_sam(flat_yard_with_a())
    expect notes(sam, mistaken_rows) == [
      "2 problem: It has no stay to end with line KES and type 20 ft dry.",
      "3 left_out: Its container has a problem in row 4.",
      "4 problem: That day hasn't come yet. Today is 1 Mar 2027 in Singapore.",
      "5 problem: No edition had started by 31 Dec 2026, so that day has no price.",
      "6 problem: No shipping line has the code “XYZ”.",
      "7 problem: CSQU3054384 fails its check digit. If the rest is right, it's {box_a}.",
      "8 new: ",
    ]
    expect effects(checked(sam, mistaken_rows)) == ["MER 1 in, 0 out, 10.00, 0.00"]
    expect outcomes(sam, usual_rows + ["{box_a},IN,soon,MER,20"])
      == "new left_out new new known problem"
  })
}

test "a container can't leave before it arrives, or arrive twice without leaving" with scenarios {
  play(() => {
    expect notes(hire_sam(flat_yard_with_a()), [
      "{box_a},OUT,2027-02-19,MER,20",
      "{box_a},OUT,2027-02-21,MER,20",
      "{box_b},IN,2027-02-01,MER,20",
      "{box_b},IN,2027-02-05,MER,20",
      "{box_b},OUT,2027-02-06,MER,20",
    ])
      == [
        "2 problem: It only arrived on 20 Feb 2027.",
        "3 left_out: Its container has a problem in row 2.",
        "4 problem: It would be in the yard twice, since this log also has it arriving on 5 Feb 2027.",
        "5 problem: It would be in the yard twice, since this log also has it arriving on 1 Feb 2027.",
        "6 left_out: Its container has a problem in row 4.",
      ]
  })
}

test "a log of 1 MB is checked, even if it's far larger as it's sent" with scenarios {
  play(() => {
    log = log_of(["{box_b},IN,2027-02-18,KES,RF,"]).pad_end(1_000_000, '\u{1}')
    expect hire_sam(flat_yard_with_a()).send(Server.imports.check(log)).rows.size == 1
  })
}

// ## Recording

test "a log records the same stays, whatever its order and its form" with scenarios {
  from_sheet = usual_rows.map(row => {
    [container, move, date, line, kind] = row.split(',').list() else never
    "{kind},\"Late, again\",{date},{container},{line},{move}\r\n"
  })

  log = each(
    log_of(usual_rows),
    log_of(usual_rows.reversed()),
    log_of(usual_rows).replace(",", "\t"),
    log_of(usual_rows).lower_ascii(),
    "\u{feff}Type,Remark,Date,Container,Line,Move\r\n{from_sheet.join("")}",
  )
  play(() => {
    sam = hire_sam(flat_yard_with_a())
    _ = sam.send(recording(sam, log))
    expect stays_listed(sam) == usual_yard
  })
}

fn departures_noted(notes: [Text]) -> List<Text> {
  List.filled_by(3, i => "{[box_a, box_b, box_c][i]},OUT,2027-02-24,MER,20,{notes[i]}")
}

// A, B and C have been in the yard since 20 February. Returns the director.
fn flat_yard_with_three() -> TestClient {
  director = flat_yard_with_a()
  _ = record_stay(director, "MER", "{box_b},{box_c}", :dry_20, "2027-02-20")
  director
}

test "a log whose stray quotes join two moves is refused, and can't be recorded" with scenarios {
  dittos = departures_noted(["by rail", `"`, `"`])
  note_first = dittos.map(row => "{row.cut_last(',').1 else never},{row.cut_last(',').0}")
  (log, row) = each(
    (log_with_notes(dittos), 3),
    (log_with_notes(dittos).replace(",", "\t"), 3),
    ("Note," + log_of(note_first), 3),
    (log_with_notes(departures_noted([`"dented`, "", `hole 5"`])), 2),
  )
  why: Text = "Quotes join several lines into row {row}, which could hide a move. Look for a stray quote (\") there."
  play(() => {
    sam = hire_sam(flat_yard_with_three())
    expect sam.send(Server.imports.check(log)) fails e and e.message == why
    shown = checked(sam, departures_noted(["", "", ""])[..2]).new_moves
    expect sam.send(Server.imports.record(log, none, Seen.of(shown))) fails e and e.message == why
    expect stays_listed(sam).count(it => it.ends_with("in_yard 50.00")) == 3
  })
}

test "a log is recorded with one stray quote, or with a note of two lines" with scenarios {
  log = log_with_notes(
    each(
      departures_noted(["by rail", `"`, ""]),
      departures_noted(["\"dented, wet\nsee photo\"", "", ""]),
    )
  )
  play(() => {
    sam = hire_sam(flat_yard_with_three())
    found = sam.send(Server.imports.check(log))
    expect found.rows.map(row => "{row.position} {row.outcome.name}") == ["2 new", "3 new", "4 new"]
    expect effects(found) == ["MER 0 in, 3 out, -150.00, -120.00"]
    _ = sam.send(recording(sam, log))
    expect stays_listed(sam).count(it => it.ends_with("departed 0.00")) == 3
  })
}

test "a departure ends the earliest stay that fits, and a repeated row is recorded once"
    with scenarios {
  play(() => {
    sam = hire_sam(flat_yard_with_a())
    expect checked(sam, returning_rows).new_moves.size == 6
    _ = import_rows(sam, returning_rows)
    expect stays_listed(sam) == [
      "KES-0001 {box_a} departed 50.00",
      "KES-0002 {box_a} in_yard 0.00",
      "MER-0001 {box_a} departed 30.00",
      "MER-0002 {box_b} departed 0.00",
    ]
    expect details_of(sam, "KES-0001").departed == on("2027-02-10")
    days = sam.send(Server.estimates.for_stay("KES-0002", none)).days
    expect days.last_where(day => day.amount == 0)?.date == on("2027-03-03")
    expect sam.send(Server.estimates.for_stay("MER-0002", none)).days.size == 1
  })
}

test "a second identical departure in one day is left to be recorded by hand" with scenarios {
  play(() => {
    sam = hire_sam(flat_yard_with_a())
    _ = import_rows(sam, [
      "{box_a},OUT,2027-02-27 08:00,MER,20",
      "{box_a},IN,2027-02-27 12:00,MER,20",
      "{box_a},OUT,2027-02-27 16:00,MER,20",
    ])
    expect stays_listed(sam) == ["MER-0001 {box_a} departed 30.00", "MER-0002 {box_a} in_yard 0.00"]
  })
}

test "new stays get references by date, and then by container number" with scenarios {
  play(() => {
    sam = hire_sam(flat_yard_with_a())
    _ = import_rows(sam, [
      "{box_b},IN,2027-03-01,MER,20",
      "{box_d},IN,2027-02-28,MER,20",
      "{box_c},IN,2027-02-28,MER,40",
    ])
    expect stays_listed(sam)[1..].map(it => Text(it.first_bytes(20)))
      == ["MER-0002 {box_c}", "MER-0003 {box_d}", "MER-0004 {box_b}"]
  })
}

test "no move is imported twice, even once staff have corrected or voided it away" with scenarios {
  play(() => {
    sam = hire_sam(flat_yard_with_a())
    _ = import_rows(sam, usual_rows)
    expect outcomes(sam, usual_rows) == "known known known known known"
    expect import_rows(sam, usual_rows) fails e
      and e.message == "That log has nothing new to record."
    expect sam.send(Server.past_imports.list()).size == 1

    correct_stay(sam, "MER-0001", was => Details { ..was, departed: none })
    void_stay(sam, "MER-0002")
    kill()
    start([])
    expect outcomes(sam, usual_rows) == "known overruled overruled known known"

    for_kestrel = usual_rows.map(row => row.replace("MER,40", "KES,40"))
    expect outcomes(sam, for_kestrel) == "known overruled new known known"
    _ = import_rows(sam, for_kestrel)
    expect stays_listed(sam)[1..]
      == ["KES-0002 {box_c} in_yard 0.00", "MER-0001 {box_a} in_yard 50.00"]
  })
}

test "an arrival whose departure is overruled is left to be recorded by hand" with scenarios {
  rows: List<Text> = [
    "{box_a},IN,2027-02-01,MER,20",
    overruled_departure,
    "{box_b},IN,2027-02-20,MER,20",
  ]
  play(() => {
    sam = void_a_mistyped_stay()
    expect outcomes(sam, rows) == "problem overruled new"
    expect notes(sam, rows)[0]
      == "2 problem: Its departure on 5 Feb 2027 is overruled, so it would be left in the yard. Record the stay by hand."
    _ = import_rows(sam, rows)
    expect stays_listed(sam) == ["MER-0002 {box_b} in_yard 50.00"]

    _ = record_stay(sam, "MER", box_a, :dry_20, "2027-02-01", "2027-02-05")
    expect stays_listed(sam)[1..] == ["MER-0003 {box_a} departed 0.00"]
    expect outcomes(sam, rows) == "known known known"
  })
}

test "an overruled departure only stops an arrival that it could have ended" with scenarios {
  play(() => {
    sam = void_a_mistyped_stay()
    for (moves, expected) in [
      ("IN,2027-02-06,MER,20", "overruled new MER 190.00"),
      ("IN,2027-02-01,MER,20 OUT,2027-02-07,MER,20", "overruled new new MER 20.00"),
      ("IN,2027-02-01,KES,20", "overruled new KES 240.00"),
      ("IN,2027-02-01,MER,40", "overruled new MER 240.00"),
      ("IN,2027-02-05,MER,20", "overruled problem"),
    ] {
      rows = [overruled_departure] + moves.words().list().map(move => "{box_a},{move}")
      changes = checked(sam, rows).lines.map(it => " {it.code} {it.change}")
      expect outcomes(sam, rows) + changes.join("") == expected
    }
  })
}

test "other work at the gate doesn't stop an import" with scenarios {
  play(() => {
    sam = hire_sam(flat_yard_with_a())
    importing = recording(sam, log_of(usual_rows))
    _ = record_stay(sam, "MER", box_e, :dry_20, "2027-03-01")
    _ = sam.send(importing)
    expect stays_listed(sam)[2..]
      == ["MER-0002 {box_e} in_yard 0.00", "MER-0003 {box_c} in_yard 0.00"]
  })
}

test "an import keeps a correction that was made to an arrival since the check" with scenarios {
  play(() => {
    sam = hire_sam(flat_yard_with_a())
    importing = recording(sam, log_of(usual_rows[1..2]))
    correct_stay(sam, "MER-0001", was => Details { ..was, arrived: on("2027-02-19") })
    _ = sam.send(importing)
    expect stays_listed(sam) == ["MER-0001 {box_a} departed 30.00"]
  })
}

type Meanwhile = departed | replaced | line_added

test "nothing is recorded if there are fewer new moves than were shown, or more, or others"
    with scenarios {
  play(() => {
    sam = hire_sam(flat_yard_with_a())
    importing = recording(sam, log_of(usual_rows + ["{box_d},IN,2027-02-25,XYZ,20"]))
    match each(Meanwhile.departed, :replaced, :line_added) {
      :departed =>
        correct_stay(sam, "MER-0001", was => Details { ..was, departed: on("2027-02-27") })
      :replaced => {
        void_stay(sam, "MER-0001")
        _ = record_stay(sam, "MER", box_a, :dry_20, "2027-02-20")
      }
      :line_added => sam.send(Server.lines.add("Xyz Lines", "XYZ"))
    }

    before = stays_listed(sam)
    expect sam.send(importing) fails e and e.message.starts_with("Nothing was recorded")
    expect stays_listed(sam) == before
  })
}

test "when two people record the same log at once, it's saved once" with scenarios {
  play(() => {
    clerks = [hire_sam(flat_yard_with_a()), invited("tia", :staff).0]
    importing = recording(clerks[0], log_of(usual_rows))
    simulate(only: [], () => {
      replies = tasks.map_index(2, i => clerks[i].post_call(importing))
      expect replies.count(reply => reply.status() == 200) == 1
    })

    expect stays_listed(clerks[0]) == usual_yard
      and clerks[0].send(Server.past_imports.list()).size == 1
  })
}

test "an import is saved whole and once, even if the server crashes" with scenarios {
  play(() => {
    sam = hire_sam(flat_yard_with_a())
    importing = recording(sam, log_of(usual_rows))
    same_call = sam.with_header("idempotency-key", "first-log")
    _ = simulate(() => same_call.post_call(importing))
    _ = same_call.send(importing)
    expect stays_listed(sam) == usual_yard
  })
}
