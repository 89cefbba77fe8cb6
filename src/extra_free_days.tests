// Each of these starts on 1 March, when Merlion's 20 ft container and Kestrel's reefer arrive, as
// MER-0001 and KES-0001. Edition 1 gives them five free days, and then charges 10 a day.
import calls { Edit, Seen }
import test_tabs { BrowserTab, css }
import server/scenarios { TestClient, kill, start, wait }
import ../share/helpers { on }
import ../share/price_book { Edition, Transition }
import ../share/tariff { FreeDays, Schedule, Step, Tariff }
import ./drafts
import ./editions
import ./gate
import ./helpers/accounts { invited, signed_in }
import ./helpers/boxes { box_a, box_b, box_c, box_d }
import ./helpers/logs { log_of }
import ./helpers/screens { figures, table_rows }
import ./helpers/staff_work { draft_and_publish, record_stay, stays_listed }
import ./helpers/yards { empty_flat_yard }
import ./imports
import ./main { play }
import ./overview
import ./stay { Details }

// Returns the director.
fn flat_yard_with_two_arrivals() -> TestClient {
  director = empty_flat_yard()
  _ = record_stay(director, "MER", box_a, :dry_20, "2027-03-01")
  _ = record_stay(director, "KES", box_b, :reefer, "2027-03-01")
  director
}

// This gives reefers three free days, and the other kinds eight.
fn longer(transition: Transition = :switch_with_free_days) -> Edition {
  prices = Tariff { free_days: 8, first_rate: 20, steps: [Step { from_day: 11, rate: 30 }] }
  reefer = Tariff { ..prices, free_days: 3 }
  schedule = Schedule { dry_20: prices, dry_40: prices, reefer, dangerous: prices }
  Edition { title: "Longer", starts: on("2027-03-04"), transition, schedule }
}

fn third(transition: Transition, free_days: FreeDays) -> Edition {
  prices = Tariff { free_days, first_rate: 40, steps: [] }
  schedule = Schedule { dry_20: prices, dry_40: prices, reefer: prices, dangerous: prices }
  Edition { title: "Third", starts: on("2027-03-06"), transition, schedule }
}

// Restarts the server on that day of March, and returns the director.
fn skip_to_march(day: Int) -> TestClient {
  kill()
  wait(24h * (day - 1))
  start([])
  signed_in("director")
}

// Opens a container's screen, and gives its free days and what it costs if it leaves on 12 March.
fn terms_shown(tab: BrowserTab, reference: Str) -> Text {
  tab.visit("/containers/{reference}?leaves=2027-03-12")
  "{figures(tab)[1].replace("Free days | ", "")} | {tab.texts(css(".total b"))[0]}"
}

fn depart(staff: TestClient, date: Str) {
  seen = Seen.of(Details { kind: :dry_20, arrived: on("2027-03-01") })
  staff.send(Server.gate.depart("MER-0001", seen, on(date)))
}

test "extra free days are in the estimate at once, and then in the statement"
    with scenarios, test_tabs {
  play(() => {
    draft_and_publish(flat_yard_with_two_arrivals(), longer())
    items: List<Text> = [
      "1–3 Mar | Edition 1 | 3 | Free | S$0.00",
      "4–8 Mar | Edition 2 | 5 | Free | S$0.00",
      "9–10 Mar | Edition 2 | 2 | S$20.00 | S$40.00",
      "11–12 Mar | Edition 2 | 2 | S$30.00 | S$60.00",
    ]
    tab = invited("ann").0.open_tab("/")
    expect terms_shown(tab, "MER-0001") == "8 | Through 8 Mar 2027 | S$100.00"
    expect table_rows(tab, "Items") == items
    tab.close()

    depart(skip_to_march(12), "2027-03-12")
    if each(false, true) {
      kill()
      start([])
    }

    statement = signed_in("ann").open_tab("/statement")
    expect table_rows(statement, "Statement") == items.map(item => "{box_a} 20 ft dry | {item}")
    expect terms_shown(statement, "MER-0001") == "8 | Through 8 Mar 2027 | S$100.00"
  })
}

test "only the third choice adds free days, and none takes any away" with scenarios, test_tabs {
  play(() => {
    (transition, dry, reefer) = each(
      (Transition.switch_with_free_days, "8 | Through 8 Mar 2027 | S$100.00", "S$160.00"),
      (Transition.switch, "5 | Through 5 Mar 2027 | S$160.00", "S$160.00"),
      (Transition.keep, "5 | Through 5 Mar 2027 | S$70.00", "S$70.00"),
    )
    director = flat_yard_with_two_arrivals()
    draft_and_publish(director, longer(transition))
    tab = director.open_tab("/")
    expect terms_shown(tab, "MER-0001") == dry
    expect terms_shown(tab, "KES-0001") == "5 | Through 5 Mar 2027 | {reefer}"
  })
}

test "a preview counts the extra free days, and a change of choice stops a director"
    with scenarios, test_tabs {
  play(() => {
    (director, (sam, _)) = (flat_yard_with_two_arrivals(), invited("sam", :staff))
    id = sam.send(Server.drafts.add(longer()))
    tab = director.open_tab("/drafts/{id}")
    dearer = "S$50.00 | S$100.00 | +S$50.00 +100.0% | 6 Mar 2027 | No recent stays"
    expect table_rows(tab, "Customers") == [
      "Kestrel | 1 | {dearer}",
      "Merlion Line | 1 | S$50.00 | S$40.00 | −S$10.00 −20.0% | 6 Mar 2027 | No recent stays",
    ]
    tab.click("Publish")
    expect tab.has_text(css("dialog[open]"), "with any extra free days")

    _ = sam.send(Server.drafts.change(id, Edit.of(longer(), longer(:switch))))
    wait(each(0s, 5s))
    tab.click("Publish edition")
    expect tab.has_text(css("body"), "has changed")
    expect sam.send(Server.editions.book()).editions.size == 1
    wait(5s)
    expect table_rows(tab, "Customers").sorted()
      == ["Kestrel | 1 | {dearer}", "Merlion Line | 1 | {dearer}"]

    _ = sam.send(Server.drafts.change(id, Edit.of(longer(:switch), longer(:keep))))
    wait(5s)
    expect table_rows(tab, "Customers")
      .has("Merlion Line | 1 | S$50.00 | S$100.00 | No change | Never | No recent stays")
  })
}

test "arrivals on the day before the switch, and on its day, have the edition's free days"
    with scenarios, test_tabs {
  play(() => {
    draft_and_publish(flat_yard_with_two_arrivals(), longer())
    director = skip_to_march(4)
    tab = director.open_tab("/")
    expect terms_shown(tab, record_stay(director, "MER", box_c, :dry_40, "2027-03-03"))
      == "8 | Through 10 Mar 2027 | S$40.00"
    expect terms_shown(tab, record_stay(director, "MER", box_d, :dry_40, "2027-03-04"))
      == "8 | Through 11 Mar 2027 | S$20.00"
  })
}

test "a container that leaves before the starting date gets no extra free days"
    with scenarios, test_tabs {
  play(() => {
    draft_and_publish(flat_yard_with_two_arrivals(), longer())
    director = skip_to_march(4)
    tab = director.open_tab("/")
    (left, expected) = each(
      ("2027-03-03", "5 | Through 5 Mar 2027 | S$0.00"),
      ("2027-03-04", "8 | Through 8 Mar 2027 | S$0.00"),
    )
    depart(director, left)
    expect terms_shown(tab, "MER-0001") == expected
  })
}

test "only supposing an early departure leaves the free days as they're shown"
    with scenarios, test_tabs {
  play(() => {
    director = flat_yard_with_two_arrivals()
    draft_and_publish(director, longer())
    tab = director.open_tab("/containers/MER-0001?leaves=2027-03-03")
    expect figures(tab)[1] == "Free days | 8 | Through 8 Mar 2027"
  })
}

test "a later switch keeps the extra free days, and may add more" with scenarios, test_tabs {
  play(() => {
    (next, expected) = each(
      (third(:switch, 2), "8 | Through 8 Mar 2027 | S$160.00"),
      (third(:switch_with_free_days, 2), "8 | Through 8 Mar 2027 | S$160.00"),
      (third(:switch_with_free_days, 10), "10 | Through 10 Mar 2027 | S$80.00"),
      (third(:switch, 10), "8 | Through 8 Mar 2027 | S$160.00"),
    )
    director = flat_yard_with_two_arrivals()
    draft_and_publish(director, longer())
    draft_and_publish(director, next)
    expect terms_shown(director.open_tab("/"), "MER-0001") == expected
  })
}

test "a line reads of the extra free days, and loses them if the edition is withdrawn"
    with scenarios, test_tabs {
  play(() => {
    director = flat_yard_with_two_arrivals()
    draft_and_publish(director, longer())
    customer = invited("ann").0.open_tab("/")
    sentence = "Containers in the yard switch to it on 4 Mar 2027, with any extra free days"
    expect customer.has_text(css(".alert"), sentence)
    customer.visit("/editions?number=2")
    expect customer.has_text(css("[role=tabpanel]"), sentence)

    office = director.open_tab("/editions?number=2")
    office.click("Withdraw")
    office.click("Withdraw edition")
    expect terms_shown(customer, "MER-0001") == "5 | Through 5 Mar 2027 | S$70.00"
    expect director.send(Server.drafts.list()).map(it => it.edition) == [longer()]
  })
}

// The first pays for 3 March, which is its day 6. That's the second's last free day.
test "a container that pays for a day before the switch never gets another free one"
    with scenarios, test_tabs {
  play(() => {
    director = flat_yard_with_two_arrivals()
    paying = record_stay(director, "MER", box_c, :dry_20, "2027-02-26")
    just_in_time = record_stay(director, "MER", box_d, :dry_20, "2027-02-27")
    draft_and_publish(director, longer())
    tab = director.open_tab("/")
    expect terms_shown(tab, just_in_time) == "8 | Through 6 Mar 2027 | S$160.00"
    expect terms_shown(tab, paying) == "5 | Through 2 Mar 2027 | S$240.00"
    expect table_rows(tab, "Items")[1..3] == [
      "3 Mar | Edition 1 | 1 | S$10.00 | S$10.00",
      "4–7 Mar | Edition 2 | 4 | S$20.00 | S$80.00",
    ]
  })
}

test "lists, totals and the check of a log count the extra free days" with scenarios, test_tabs {
  play(() => {
    draft_and_publish(flat_yard_with_two_arrivals(), longer())
    director = skip_to_march(8)
    expect stays_listed(director)
      == ["KES-0001 {box_b} in_yard 60.00", "MER-0001 {box_a} in_yard 0.00"]
    totals = director.send(Server.overview.get()).lines
    expect totals.map(it => "{it.code} {it.still_free} free, {it.today}, {it.this_month}")
      == ["KES 0 free, 20.00, 60.00", "MER 1 free, 0.00, 0.00"]

    // The 40 ft container is free through 6 March, and pays for days 9 and 10.
    log = log_of(["{box_c},IN,2027-02-27,MER,40"])
    expect director.send(Server.imports.check(log)).lines.map(it => it.change) == [40]
  })
}
