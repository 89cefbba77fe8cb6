import calls { Edit }
import test_tabs { css }
import server/scenarios { becomes_true, wait }
import ../share/helpers { edition, on }
import ./container_number { read_all }
import ./drafts
import ./gate
import ./helpers/accounts { invited, signed_in }
import ./helpers/boxes { Gap, box_a, box_b, box_c, box_e, spelled }
import ./helpers/screens { table_rows }
import ./helpers/staff_work { add_line, draft_and_publish, record_stay }
import ./helpers/yards { busy_rising_yard, empty_flat_yard, empty_rising_yard }
import ./lines
import ./main { play }

test "staff see every line's containers, and can sort, filter and search"
    with scenarios, test_tabs {
  play(() => {
    tab = busy_rising_yard().open_tab("/containers")
    expect table_rows(tab, "Containers") == [
      "{box_e} MER-0002 | Merlion Line | 40 ft dry | 28 Feb 2027 | 2 | Free Edition 1 | S$0.00 | Depart",
      "{box_c} KES-0001 | Kestrel | Reefer | 25 Feb 2027 | 5 | S$30.00 Edition 1 | S$60.00 | Depart",
      "{box_a} MER-0001 | Merlion Line | 20 ft dry | 18 Feb 2027 | 12 | S$40.00 Edition 1 | S$190.00 | Depart",
    ]

    for (address, expected) in [
      ("sort=-charged", "{box_a} {box_c} {box_e}"),
      ("filter=line:KES", box_c),
      ("filter=kind:dry_40", box_e),
      ("search=csqu", box_a),
      ("search=kes-0001", box_c),
    ] {
      tab.visit("/containers?{address}")
      expect tab.texts(css("a.container-number")).join(" ") == expected
    }
  })
}

test "departed containers are newest first, and sort by type, departure and days"
    with scenarios, test_tabs {
  play(() => {
    director = empty_flat_yard()
    _ = record_stay(director, "MER", box_a, :reefer, "2027-02-01", "2027-02-20")
    _ = record_stay(director, "KES", box_b, :dry_40, "2027-02-10", "2027-02-12")
    _ = record_stay(director, "MER", box_c, :dangerous, "2027-02-15", "2027-02-25")
    tab = director.open_tab("/")
    for (sort, expected) in [
      ("", [box_c, box_b, box_a]),
      ("kind", [box_b, box_a, box_c]),
      ("departed", [box_b, box_a, box_c]),
      ("day", [box_b, box_c, box_a]),
      ("-day", [box_a, box_c, box_b]),
    ] {
      tab.visit("/containers?status=departed&sort={sort}")
      expect tab.texts(css("a.container-number")).join(" ") == expected.join(" ")
    }
  })
}

test "a shipping line sees only its own containers, and can't record any"
    with scenarios, test_tabs {
  play(() => {
    _ = busy_rising_yard()
    tab = invited("ann").0.open_tab("/containers")
    expect tab.texts(css("a.container-number")) == [box_e, box_a]
    expect not tab.is_visible("Record arrivals") and not tab.is_visible("Depart {box_a}")
    tab.click("Departed")
    expect tab.has_text(css("hgroup"), "Those that left in the last 90 days.")
    expect table_rows(tab, "Containers")
      == ["{box_c} MER-0003 | 40 ft dry | 28 Jan 2027 | 3 Feb 2027 | 7 | S$100.00"]
  })
}

test "an arrival is recorded once though its reply is lost, and its line sees it come and go"
    with scenarios, test_tabs {
  play(() => {
    (gate, customer) =
      (empty_rising_yard().open_tab("/containers"), invited("ann").0.open_tab("/containers"))
    gate.click("Record arrivals")
    gate.type("Container numbers", "csqu 305438 4")
    gate.type("Shipping line", "MER")
    gate.click("Record")
    expect gate.is_visible("CSQU3054384 fails its check digit. If the rest is right, it's {box_a}.")
    gate.type("Container numbers", box_a)
    gate.set_network(:lost_reply(1))
    gate.click("Record")
    wait(45s)
    expect table_rows(customer, "Containers")
      == ["{box_a} MER-0001 | 20 ft dry | 1 Mar 2027 | 1 | Free Edition 1 | S$0.00"]

    gate.click("Depart {box_a}")
    gate.click("Record")
    expect becomes_true(5s, () => customer.is_visible("There are no containers here."))
  })
}

test "a departure can be recorded after the stay was corrected under its open dialog"
    with scenarios, test_tabs {
  play(() => {
    director = busy_rising_yard()
    tab = invited("sam", :staff).0.open_tab("/containers")
    tab.click("Depart {box_a}")
    was = Details { kind: :dry_20, arrived: on("2027-02-18") }
    correction = Edit.of(was, Details { ..was, arrived: on("2027-02-20") })
    _ = director.send(Server.gate.correct("MER-0001", correction, "The ship was late"))
    wait(3s)
    tab.click("Record")
    expect tab.has_text(css("dialog"), "has changed")
    wait(1s)
    tab.click("Record")
    expect tab.is_visible("Recorded the departure of {box_a}.")
  })
}

// The correction takes the stay off the filtered list.
test "each open dialog about a stay shows what one that's opened afresh does"
    with scenarios, test_tabs {
  set_time_limit(5m)
  play(() => {
    director = busy_rising_yard()
    id = director.send(Server.drafts.add(edition("Next", "2027-03-10", :switch, 3, 15)))
    (address, button) = each(
      (Text("/containers"), "Depart {box_a}"),
      (Text("/containers?filter=kind:dry_20"), "Depart {box_a}"),
      (Text("/containers/MER-0001"), "Record departure"),
      (Text("/containers/MER-0001"), "Correct"),
      (Text("/containers/MER-0001"), "Void"),
      (Text("/drafts/{id}"), box_a),
    )
    tab = director.open_tab(address)
    tab.click(button)
    was = Details { kind: :dry_20, arrived: on("2027-02-18") }
    correction = Edit.of(was, Details { kind: :reefer, arrived: on("2027-02-20") })
    _ = director.send(Server.gate.correct("MER-0001", correction, "Two slips"))
    _ = director.send(Server.lines.rename("MER", Edit.of("Merlion Line", "Lion City")))
    wait(3s)
    left_open = tab.texts(css("dialog"))

    tab.visit(address.cut('?').0)
    tab.reload()
    tab.click(button)
    expect tab.has_text(css("dialog"), "Lion City") and left_open == tab.texts(css("dialog"))
  })
}

test "a search finds a departure that's too old to be listed" with scenarios {
  play(() => {
    director = signed_in("director")
    draft_and_publish(director, edition("Old", "2026-06-01", :keep, 3, 10))
    add_line(director, "MER")
    _ = record_stay(director, "MER", box_a, :dry_20, "2026-11-28", "2026-12-01")
    _ = record_stay(director, "MER", box_e, :dry_20, "2026-11-28", "2026-12-02")
    listed = director.send(Server.containers.list(:departed, Query {}))
    expect listed.rows.map(row => row.reference) == ["MER-0002"]
    expect director.send(Server.containers.list(:departed, Query { search: "CSQU" })).total == 1
  })
}

test "a list's filter can name a thousand lines, but can't be made much longer" with scenarios {
  play(() => {
    (_, (ann, _)) = (busy_rising_yard(), invited("ann"))
    filter = List.filled_by(999, i => "line:{i.zero_pad(4)},").join("") + "line:MER"
    expect ann.send(Server.containers.list(:in_yard, Query { filter })).total == 2
    expect ann.send(Server.containers.list(:in_yard, Query { filter: filter.repeat(2) })) fails e
      and e.message == "That search is too long."
  })
}

test "a search finds a number that's written with its space and hyphen" with scenarios {
  play(() => {
    searching = Server.containers.list(:in_yard, Query { search: "CSQU 305438-3" })
    expect busy_rising_yard().send(searching).rows.map(row => row.reference) == ["MER-0001"]
  })
}

test "a search finds a container by any spelling that the gate takes" (
  gaps: [Gap; 11],
  is_lower: Bool,
) with scenarios {
  number = if is_lower { box_a.lower_ascii() } else { box_a }
  search = spelled(number, gaps)
  expect read_all(search) == [box_a]
  play(() => {
    found = busy_rising_yard().send(Server.containers.list(:in_yard, Query { search }))
    expect found.rows.map(row => row.reference) == ["MER-0001"]
  })
}
