import tasks
import test_tabs { css }
import server/scenarios { wait }
import ../share/helpers { on }
import ./helpers/accounts { invited }
import ./helpers/boxes { box_a, box_c, box_e }
import ./helpers/staff_work { record_stay }
import ./helpers/yards { empty_rising_yard }
import ./main { play }

test "a stay's dates have to have come, be in order, and have a price" with scenarios {
  play(() => {
    staff = empty_rising_yard()
    not_yet = "That day hasn't come yet. Today is 1 Mar 2027 in Singapore."
    expect record_stay(staff, "MER", box_a, :reefer, "2027-03-02") fails e and e.message == not_yet
    expect record_stay(staff, "MER", box_a, :reefer, "2026-12-31") fails e
      and e.message == "No edition had started by 31 Dec 2026, so that day has no price."

    reference = record_stay(staff, "MER", box_a, :reefer, "2027-02-20")
    seen = Seen.of(Details { kind: :reefer, arrived: on("2027-02-20") })
    expect staff.send(Server.gate.depart(reference, seen, on("2027-02-19"))) fails e
      and e.message == "It only arrived on 20 Feb 2027."
    leaving = Server.gate.depart(reference, seen, on("2027-03-02"))
    expect staff.send(leaving) fails e and e.message == not_yet
    wait(7h)
    staff.send(leaving)
    expect staff.send(leaving) fails e
      and e.message == "{box_a} is already recorded as leaving on 2 Mar 2027."
  })
}

test "a container can come back, but is never in the yard twice" with scenarios {
  play(() => {
    staff = empty_rising_yard()
    first = record_stay(staff, "MER", box_a, :dry_20, "2027-02-01", "2027-02-10")
    expect record_stay(
      staff,
      "KES",
      box_a,
      :dry_20,
      each("2027-01-20", "2027-02-01", "2027-02-09"),
    ) fails e and e.message == "{box_a} is already recorded in the yard then, as MER-0001."
    expect record_stay(staff, "KES", box_a, :dry_20, "2027-02-10") == "KES-0001"

    was = Details { kind: :dry_20, arrived: on("2027-02-01"), departed: on("2027-02-10") }
    never_left = Edit.of(was, Details { ..was, departed: none })
    expect staff.send(Server.gate.correct(first, never_left, "A slip")) fails e
      and e.message.ends_with("as KES-0001.")
  })
}

test "a visit of one day can't fall inside another stay" with scenarios {
  play(() => {
    staff = empty_rising_yard()
    _ = record_stay(staff, "MER", box_a, :dry_20, "2027-03-01", "2027-03-01")
    expect record_stay(staff, "KES", box_a, :dry_20, each("2027-02-28", "2027-03-01")) fails e
      and e.message.ends_with("as MER-0001.")
  })
}

test "a void stay frees its container, and can't be changed again" with scenarios {
  play(() => {
    staff = empty_rising_yard()
    mistaken = record_stay(staff, "MER", box_a, :dry_20, "2027-02-01")
    seen = Seen.of(Details { kind: :dry_20, arrived: on("2027-02-01") })
    staff.send(Server.gate.void(mistaken, seen, "The wrong date"))
    expect record_stay(staff, "MER", box_a, :dry_20, "2027-02-02") == "MER-0002"
    expect staff.send(Server.gate.depart(mistaken, seen, on("2027-02-02"))) fails e
      and e.message == "That stay has been voided."
  })
}

test "a void stay can be recorded again, though its container has since come back"
    with scenarios, test_tabs {
  play(() => {
    staff = empty_rising_yard()
    mistaken = record_stay(staff, "MER", box_a, :dry_20, "2027-02-01", "2027-02-10")
    _ = record_stay(staff, "MER", box_a, :dry_20, "2027-02-20")
    details = Details { kind: :dry_20, arrived: on("2027-02-01"), departed: on("2027-02-10") }
    staff.send(Server.gate.void(mistaken, Seen.of(details), "It was Kestrel's"))

    tab = staff.open_tab("/containers")
    tab.click("Record arrivals")
    tab.type("Container numbers", box_a)
    tab.type("Shipping line", "KES")
    tab.type("Arrived on", "2027-02-01")
    tab.type("Left on", "2027-01-31")
    tab.click("Record")
    expect tab.is_visible("It only arrived on 1 Feb 2027.")
    tab.type("Left on", "2027-02-10")
    tab.click("Record")
    tab.visit("/containers/KES-0001")
    expect tab.texts(css(".total")) == ["Total to 10 Feb 2027, before GST S$110.00"]
    expect tab.texts(css(".history span")) == ["Arrived on 1 Feb 2027 and left on 10 Feb 2027"]
  })
}

test "when two people record the same arrival at once, it's saved once" with scenarios {
  play(() => {
    clerks = [empty_rising_yard(), invited("sam", :staff).0]
    arrival = Server.gate.arrive(box_a, "MER", :dry_20, on("2027-03-01"))
    simulate(only: [], () => {
      replies = tasks.map_index(2, i => clerks[i].post_call(arrival))
      expect replies.count(reply => reply.status() == 200) == 1
    })
  })
}

test "a list of arrivals is saved whole and once, even if the server crashes" with scenarios {
  play(() => {
    staff = empty_rising_yard()
    arrivals = Server.gate.arrive("{box_a}\n{box_e}", "MER", :dry_20, on("2027-03-01"))
    same_call = staff.with_header("idempotency-key", "first-list")
    _ = simulate(() => same_call.post_call(arrivals))
    expect same_call.send(arrivals) == ["MER-0001", "MER-0002"]
    expect record_stay(staff, "MER", "{box_c}\n{box_a}", :dry_20, "2027-03-01") fails _
    expect record_stay(staff, "MER", box_c, :dry_20, "2027-03-01") == "MER-0003"
  })
}
