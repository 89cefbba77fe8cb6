import calls { Edit, Seen }
import test_tabs { css }
import server/scenarios { TestClient, wait }
import ../share/helpers { edition, flat, on }
import ../share/price_book { Transition }
import ../share/tariff { Step, StepDay }
import ./drafts
import ./estimates
import ./gate
import ./helpers/accounts { invited }
import ./helpers/boxes { box_a, box_c, box_e }
import ./helpers/screens { figures, rates_shown, table_rows }
import ./helpers/staff_work { add_line, draft_and_publish, publishing, record_stay }
import ./helpers/yards { busy_rising_yard, flat_yard_with_a }
import ./main { play }

// This has two free days in place of three, and rates that are half as high again.
fn dearer(transition: Transition) -> Edition { edition("Dearer", "2027-03-02", transition, 2, 15) }

fn cost_to_march_8(staff: TestClient, reference: Str) -> Sgd {
  total(staff.send(Server.estimates.for_stay(reference, on("2027-03-08"))).days)
}

test "once it's published, each estimate changes by just what the preview said" with scenarios {
  play(() => {
    director = busy_rising_yard()
    id = director.send(Server.drafts.add(dearer(each(:keep, :switch))))
    :ready(_, containers) = director.send(Server.impact.preview(id, 7)) else never
    foreseen = containers.map(it => cost_to_march_8(director, it.reference) + it.yard.change)
    _ = director.send(publishing(director, id))
    expect containers.size == 3
    expect containers.map(it => cost_to_march_8(director, it.reference)) == foreseen
  })
}

// From 2 to 8 March, the 20 ft container has days 13 to 19, at 40 a day. The 40 ft one has days 3
// to 9, for 0 + 3 × 20 + 3 × 40, and the reefer has days 6 to 12, for 30 + 4 × 60 + 2 × 120.
test "staff see a switch's effect on each customer and container" with scenarios, test_tabs {
  play(() => {
    (_, (sam, _)) = (busy_rising_yard(), invited("sam", :staff))
    tab = sam.open_tab("/drafts/{sam.send(Server.drafts.add(dearer(:switch)))}")
    expect not tab.is_visible("Publish")
    expect figures(tab) == [
      "In the yard | 3 | For 2 lines",
      "Their charges, 2–8 Mar | S$1,455.00 | S$970.00 on their old terms",
      "Change for them | +S$485.00 | No earlier day changes",
      "Future stays | +80.0% | Going by the last 90 days",
    ]
    expect table_rows(tab, "Customers") == [
      "Kestrel | 1 | S$510.00 | S$765.00 | +S$255.00 +50.0% | 2 Mar 2027 | No recent stays",
      "Merlion Line | 2 | S$460.00 | S$690.00 | +S$230.00 +50.0% | 2 Mar 2027 | +S$80.00 +80.0%",
    ]
    expect table_rows(tab, "Containers") == [
      "{box_c} Reefer | Kestrel | 6 | S$510.00 | S$765.00 | +S$255.00 +50.0%",
      "{box_a} 20 ft dry | Merlion Line | 13 | S$280.00 | S$420.00 | +S$140.00 +50.0%",
      "{box_e} 40 ft dry | Merlion Line | 3 | S$180.00 | S$270.00 | +S$90.00 +50.0%",
    ]

    expect tab.texts(css("th")).count(it => it == "Difference") == 2

    tab.click(box_e)
    expect figures(tab)[4..]
      == ["On old terms | S$180.00 | For all 9 days", "With this draft | S$270.00 | +S$90.00"]
    expect table_rows(tab, "Items")[1] == "2 Mar | Edition 2 | 1 | Free | S$0.00"
  })
}

test "a draft that keeps old terms changes nothing in the yard, and shows what a switch would"
    with scenarios, test_tabs {
  play(() => {
    director = busy_rising_yard()
    tab = director.open_tab("/drafts/{director.send(Server.drafts.add(dearer(:keep)))}")
    tab.click("14 days")
    expect table_rows(tab, "Customers")
      .has("Kestrel | 1 | S$1,350.00 | S$2,025.00 | No change | Never | No recent stays")
    expect figures(tab)[2] == "Change for them | No change | No earlier day changes"
  })
}

test "a line sees an edition from when it's published until it's withdrawn"
    with scenarios, test_tabs {
  play(() => {
    director = busy_rising_yard()
    office = director.open_tab("/drafts/{director.send(Server.drafts.add(dearer(:switch)))}")
    customer = invited("ann").0.open_tab("/editions?number=2")
    expect not customer.has_text(css("body"), "Dearer")
    office.click("30 days")
    office.click("Publish")
    office.click("Publish edition")
    wait(3s)
    expect office.texts(css(".history span"))[0]
      == "Published edition 2, “Dearer”, starting 2 Mar 2027"
    expect customer.texts(css("[role=tab] .badge")) == ["Upcoming", "Current"]
    expect rates_shown(customer, :dry_20)
      == "Days 1–2 Free Days 3–6 S$15.00 Days 7–10 S$30.00 Day 11 on S$60.00"
    expect customer.has_text(css("body"), "Containers in the yard switch to it on 2 Mar 2027")
    expect not customer.is_visible("Withdraw")

    office.click("Withdraw")
    office.click("Withdraw edition")
    wait(3s)
    expect office.is_visible("Publish") and not customer.has_text(css("body"), "Dearer")
  })
}

test "a draft whose date has passed says so, and has no Publish button" with scenarios, test_tabs {
  play(() => {
    director = busy_rising_yard()
    id = director.send(Server.drafts.add(dearer(:switch)))
    wait(7h)
    tab = director.open_tab("/drafts/{id}")
    expect tab.has_text(css(".alert.warning"), "It has to start tomorrow or later")
    expect not tab.is_visible("Publish")
  })
}

test "a director whose draft is edited while they confirm is stopped, and can look again"
    with scenarios, test_tabs {
  play(() => {
    (director, (sam, _)) = (busy_rising_yard(), invited("sam", :staff))
    id = sam.send(Server.drafts.add(dearer(:keep)))
    tab = director.open_tab("/drafts/{id}")
    tab.click("Publish")
    _ = sam.send(Server.drafts.change(id, Edit.of(dearer(:keep), dearer(:switch))))
    wait(5s)
    tab.click("Publish edition")
    expect tab.has_text(css("body"), "has changed")
    expect sam.send(Server.editions.book()).editions.size == 1

    wait(1s)
    tab.click("Publish")
    tab.click("Publish edition")
    expect sam.send(Server.editions.book()).editions.last() == dearer(:switch)
  })
}

// Edition 2 doubles the rates for new arrivals only. The draft then switches everyone, at half.
test "a draft is compared with each stay's own terms, and with the newest edition's"
    with scenarios, test_tabs {
  play(() => {
    director = busy_rising_yard()
    draft_and_publish(director, edition("Double", "2027-03-02", :keep, 3, 20))
    id = director.send(Server.drafts.add(edition("Half", "2027-03-20", :switch, 3, 5)))
    tab = director.open_tab("/editions")
    expect tab.has_text(css("body"), "For arrivals from 1 Jan 2027 to 1 Mar 2027.")
    tab.click("Half")
    expect tab.address() == "/drafts/{id}"
    expect table_rows(tab, "Customers").has(
      "Merlion Line | 2 | S$840.00 | S$420.00 | −S$420.00 −50.0% | 20 Mar 2027 | −S$150.00 −75.0%"
    )
    expect rates_shown(tab, :dry_20).ends_with("Day 11 on S$80.00 S$20.00")
  })
}

// ## The first change

// This has the flat yard's rates, until they rise to 1,000 a day.
fn late_rise(from_day: StepDay = 60, transition: Transition = :switch) -> Edition {
  flat("2027-03-15", transition, 10, steps: [Step { from_day, rate: 1_000 }])
}

// The container's day 60 is 20 April, which leaves 54 of the 90 days from 15 March.
test "every period gives the date of a late rise, and 90 days shows its cost"
    with scenarios, test_tabs {
  play(() => {
    director = flat_yard_with_a(lines: ["MER"])
    tab = director.open_tab("/drafts/{director.send(Server.drafts.add(late_rise()))}")
    for (days, amounts) in [
      (7, "S$70.00 | S$70.00 | No change"),
      (14, "S$140.00 | S$140.00 | No change"),
      (30, "S$300.00 | S$300.00 | No change"),
      (90, "S$900.00 | S$54,360.00 | +S$53,460.00 +5940.0%"),
    ] {
      tab.click("{days} days")
      expect table_rows(tab, "Customers")
        == ["Merlion Line | 1 | {amounts} | 20 Apr 2027 | No recent stays"]
    }
  })
}

test "the first change may be a fall, or a year away, or never come" with scenarios, test_tabs {
  play(() => {
    director = flat_yard_with_a()
    tab = director.open_tab("/")
    for (draft, first_change) in [
      (late_rise(from_day: 365), "19 Feb 2028"),
      (late_rise(transition: :keep), "Never"),
      (flat("2027-03-15", :switch, 10), "Never"),
      (flat("2027-03-15", :switch, 9), "15 Mar 2027"),
    ] {
      tab.visit("/drafts/{director.send(Server.drafts.add(draft))}")
      [kestrel, merlion] = table_rows(tab, "Customers").sorted() else panic("there are two lines")
      expect merlion.ends_with("| {first_change} | No recent stays")
      expect kestrel.ends_with("| Never | No recent stays")
    }
  })
}

// ## What may happen while a director confirms

test "work at the gate updates a director's figures, and doesn't stop them"
    with scenarios, test_tabs {
  play(() => {
    (director, (sam, _)) = (flat_yard_with_a(lines: ["MER"]), invited("sam", :staff))
    tab = director.open_tab("/drafts/{sam.send(Server.drafts.add(late_rise()))}")
    tab.click("Publish")
    add_line(sam, "KES")
    _ = record_stay(sam, "KES", "{box_e}\n{box_c}", :reefer, "2027-03-01")
    leaving = Seen.of(Details { kind: :dry_20, arrived: on("2027-02-20") })
    sam.send(Server.gate.depart("MER-0001", leaving, on("2027-03-01")))
    has_caught_up = each(false, true)
    if has_caught_up {
      wait(5s)
      expect figures(tab)[1] == "Their charges, 15–21 Mar | S$140.00 | S$140.00 on their old terms"
    }

    tab.click("Publish edition")
    expect sam.send(Server.editions.book()).editions.last() == late_rise()
    expect tab.is_visible("Edition 2 is published.")
  })
}

// Edition 2 keeps old terms, so the draft's figures are the same whatever its rates are.
test "a director is stopped if an edition is replaced while they confirm"
    with scenarios, test_tabs {
  play(() => {
    (director, (dee, _)) = (flat_yard_with_a(lines: ["MER"]), invited("dee", :director))
    draft_and_publish(dee, flat("2027-03-10", :keep, 20))
    tab = director.open_tab("/drafts/{dee.send(Server.drafts.add(late_rise()))}")
    tab.click("Publish")
    _ = dee.send(Server.editions.withdraw(Seen.of(flat("2027-03-10", :keep, 20))))
    draft_and_publish(dee, flat("2027-03-10", :keep, 25))
    wait(each(0s, 5s))
    tab.click("Publish edition")
    expect dee.send(Server.editions.book()).editions.size == 2
    expect tab.has_text(css("body"), "has changed")
  })
}

test "a director is stopped if one of the draft's rates changes while they confirm"
    with scenarios, test_tabs {
  play(() => {
    (director, (sam, _)) = (flat_yard_with_a(lines: ["MER"]), invited("sam", :staff))
    id = sam.send(Server.drafts.add(late_rise()))
    tab = director.open_tab("/drafts/{id}")
    tab.click("Publish")
    var edited = late_rise()
    edited.schedule.reefer.first_rate = 11
    _ = sam.send(Server.drafts.change(id, Edit.of(late_rise(), edited)))
    wait(each(0s, 5s))
    tab.click("Publish edition")
    expect sam.send(Server.editions.book()).editions.size == 1
    expect tab.has_text(css("body"), "has changed")
  })
}

test "the confirmation closes if the draft's date stops fitting" with scenarios, test_tabs {
  play(() => {
    director = flat_yard_with_a(lines: ["MER"])
    tab = director.open_tab("/drafts/{director.send(Server.drafts.add(late_rise()))}")
    tab.click("Publish")
    draft_and_publish(invited("dee", :director).0, flat("2027-03-20", :keep, 20))
    wait(5s)
    expect tab.has_text(css("body"), "This page changed before you could answer")
    expect tab.has_text(css(".alert.warning"), "It has to start after 20 Mar 2027")
  })
}
