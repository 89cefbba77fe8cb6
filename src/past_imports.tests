import tasks
import test_tabs { css }
import server/scenarios { TestClient, kill, move_clock, start }
import ../share/helpers { on }
import ../share/money { Sgd }
import ./estimates
import ./helpers/accounts { hire_sam, invited, signed_in }
import ./helpers/boxes { box_a, box_b, box_c }
import ./helpers/logs {
  import_rows, log_of, outcomes, recording, returning_rows, undoing, usual_rows, usual_yard,
}
import ./helpers/screens { table_rows }
import ./helpers/staff_work { correct_stay, stays_listed, void_stay }
import ./helpers/yards { empty_flat_yard, flat_yard_with_a }
import ./imports
import ./main { play }
import ./statements

const first_yard: List<Text> = ["MER-0001 {box_a} in_yard 50.00"]

fn february(staff: TestClient, line: Text) -> Sgd {
  statement =
    staff.send(Server.statements.for_month(line, on("2027-02-01").year_month())) else never
  statement.rows.sum(row => row.item.amount)
}

test "an undo puts the charges back, once, and its moves can be imported again" with scenarios {
  play(() => {
    sam = hire_sam(flat_yard_with_a())
    id = import_rows(sam, usual_rows)
    kill()
    start([])
    sam.send(undoing(id))
    expect stays_listed(sam) == first_yard
    expect february(sam, "MER") == 40 and february(sam, "KES") == 0
    for reference in ["KES-0001", "MER-0002"] {
      expect sam.send(Server.estimates.for_stay(reference, none)).container.is_void
    }

    expect outcomes(sam, usual_rows) == "new new new new known"
    _ = import_rows(sam, usual_rows)
    expect sam.send(undoing(id)) fails e and e.message == "That import has already been undone."
    expect stays_listed(sam) == [
      "KES-0002 {box_b} departed 60.00",
      "MER-0001 {box_a} departed 20.00",
      "MER-0003 {box_c} in_yard 0.00",
    ]
    expect sam.send(Server.past_imports.list()).map(it => it.undoing is none) == [true, false]
  })
}

test "an undo leaves alone a stay that has been voided, whose move stays overruled" with scenarios {
  play(() => {
    sam = hire_sam(flat_yard_with_a())
    id = import_rows(sam, usual_rows)
    correct_stay(sam, "MER-0002", was => Details { ..was, kind: :reefer })
    void_stay(sam, "MER-0002")
    sam.send(undoing(id))
    expect stays_listed(sam) == first_yard
    expect outcomes(sam, usual_rows) == "new new overruled new known"
  })
}

test "an undo takes back a move that a later log also had, until that's imported again"
    with scenarios {
  departure: Text = "{box_a},OUT,2027-02-05,MER,20"
  later_rows: List<Text> = [departure, "{box_b},IN,2027-02-20,MER,20"]
  play(() => {
    sam = hire_sam(empty_flat_yard())
    _ = import_rows(sam, ["{box_a},IN,2027-02-01,MER,20"])
    second = import_rows(sam, [departure])
    _ = import_rows(sam, later_rows)
    sam.send(undoing(second))
    expect stays_listed(sam)
      == ["MER-0001 {box_a} in_yard 240.00", "MER-0002 {box_b} in_yard 50.00"]
    _ = import_rows(sam, later_rows)
    expect stays_listed(sam) == ["MER-0001 {box_a} departed 0.00", "MER-0002 {box_b} in_yard 50.00"]
  })
}

test "a container's return doesn't stop the undo of the import that brought it back"
    with scenarios {
  play(() => {
    sam = hire_sam(flat_yard_with_a())
    sam.send(undoing(import_rows(sam, returning_rows)))
    expect stays_listed(sam) == first_yard
  })
}

test "an undo is refused whole, and names each stay that has changed" with scenarios {
  play(() => {
    sam = hire_sam(flat_yard_with_a())
    id = import_rows(sam, usual_rows)
    correct_stay(sam, "MER-0002", was => Details { ..was, kind: :reefer })
    expect sam.send(undoing(id)) fails e
      and e.message == "Nothing was undone. Changed since the import: MER-0002."
    correct_stay(sam, "MER-0001", was => Details { ..was, kind: :reefer })
    expect sam.send(undoing(id)) fails e and e.message.ends_with(": MER-0001, MER-0002.")
    expect stays_listed(sam) == usual_yard and sam.send(Server.past_imports.one(id)).undoing is none
  })
}

test "an import that a later one builds on can be undone once that one is" with scenarios {
  (row, why): (Text, Text) = each(
    (
      "{box_a},IN,2027-02-28,MER,20",
      "{box_a} would be in the yard twice, as MER-0001 and MER-0003.",
    ),
    ("{box_c},OUT,2027-03-01,MER,40", "Changed since the import: MER-0002."),
  )
  play(() => {
    sam = hire_sam(flat_yard_with_a())
    (first, second) = (import_rows(sam, usual_rows), import_rows(sam, [row]))
    before = stays_listed(sam)
    expect sam.send(undoing(first)) fails e and e.message == "Nothing was undone. {why}"
    expect stays_listed(sam) == before
    sam.send(undoing(second))
    sam.send(undoing(first))
    expect stays_listed(sam) == first_yard
  })
}

test "a stay isn't reopened while the clock is set back to before its arrival" with scenarios {
  play(() => {
    id = import_rows(hire_sam(flat_yard_with_a()), usual_rows)
    move_clock(-240h)
    expect signed_in("sam").send(undoing(id)) fails e
      and e.message == "Nothing was undone. The server's clock is behind the arrival of MER-0001."
  })
}

test "when two people undo an import at once, it's undone once" with scenarios {
  play(() => {
    clerks = [hire_sam(flat_yard_with_a()), invited("tia", :staff).0]
    id = import_rows(clerks[0], usual_rows)
    simulate(only: [], () => {
      replies = tasks.map_index(2, i => clerks[i].post_call(undoing(id)))
      expect replies.count(reply => reply.status() == 200) == 1
    })

    expect stays_listed(clerks[0]) == first_yard
  })
}

test "a line reads who imported a move and who undid it, and nothing else of an import"
    with scenarios {
  play(() => {
    (sam, (tia, _), (ann, _)) =
      (hire_sam(flat_yard_with_a()), invited("tia", :staff), invited("ann"))
    importing = recording(sam, log_of(usual_rows))
    expect ann.send(Server.imports.check(log_of(usual_rows))) fails e and e.kind is :forbidden
    expect ann.send(importing) fails e and e.kind is :forbidden

    id = sam.send(importing)
    expect ann.send(Server.past_imports.list()) fails e and e.kind is :forbidden
    expect ann.send(Server.past_imports.one(id)) fails e and e.kind is :forbidden
    expect ann.send(Server.past_imports.moves_of(id)) fails e and e.kind is :forbidden
    expect ann.send(undoing(id)) fails e and e.kind is :forbidden
    expect ann.send(Server.estimates.for_stay("KES-0001", none)) fails e and e.kind is :not_found

    tia.send(undoing(id))
    entries = ann.send(Server.estimates.for_stay("MER-0001", none)).history
    expect entries.map(it => "{it.who}: {it.what}") == [
      "tia: Removed the departure on 26 Feb 2027, to undo an import: The wrong week",
      "sam: Left on 26 Feb 2027, imported from the gate's log",
      "Director: Arrived on 20 Feb 2027",
    ]
  })
}

test "staff look through an import's moves, and undo it" with scenarios, test_tabs {
  play(() => {
    (sam, tab) = (hire_sam(flat_yard_with_a()), signed_in("director").open_tab("/"))
    tab.click("Gate log")
    expect tab.is_visible("No log has been imported yet.")
    _ = import_rows(sam, usual_rows[..2] + usual_rows[3..])
    tab.reload()
    expect table_rows(tab, "Past imports")
      == ["gate.csv | sam | 1 Mar 2027, 17:00 | 1 | 2 | Recorded"]

    tab.click("gate.csv")
    expect tab.is_visible("sam imported 3 moves on 1 Mar 2027, 17:00.")
    expect table_rows(tab, "Moves") == [
      "{box_b} KES-0001 | Arrival | 18 Feb 2027 | KES | Reefer",
      "{box_a} MER-0001 | Departure | 26 Feb 2027 | MER | 20 ft dry",
      "{box_b} KES-0001 | Departure | 28 Feb 2027 | KES | Reefer",
    ]

    correct_stay(sam, "KES-0001", was => Details { ..was, kind: :dry_20 })
    tab.click("Undo")
    tab.type("Reason", "The wrong week")
    tab.click("Undo this import")
    expect tab.is_visible("Nothing was undone. Changed since the import: KES-0001.")
    void_stay(sam, "KES-0001")
    tab.click("Undo this import")
    expect tab.texts(css(".alert")) == ["Undone by Director on 1 Mar 2027, 17:00: The wrong week"]
    expect not tab.is_visible("Undo") and stays_listed(sam) == first_yard
    tab.click("Gate log")
    expect table_rows(tab, "Past imports")[0].ends_with("| Undone")
  })
}
