import test_tabs
import server/scenarios { wait }
import ../share/helpers { edition }
import ./helpers/accounts { invited }
import ./helpers/boxes { box_a, box_c, box_e }
import ./helpers/screens { figures, table_rows }
import ./helpers/staff_work { draft_and_publish }
import ./helpers/yards { busy_rising_yard }
import ./main { play }

test "a line's statement has just the days that fall in its month" with scenarios, test_tabs {
  play(() => {
    _ = busy_rising_yard()
    tab = invited("ann").0.open_tab("/statement")
    expect figures(tab)[0] == "Total | S$40.00 | 1 day charged, 1 free"
    tab.type("Month", "2027-01")
    expect figures(tab)[0] == "Total | S$20.00 | 1 day charged, 3 free"
    tab.type("Month", "2027-02")
    expect figures(tab)[0] == "Total | S$230.00 | 11 days charged, 4 free"
    expect table_rows(tab, "Statement") == [
      "{box_a} 20 ft dry | 18–20 Feb | Edition 1 | 3 | Free | S$0.00",
      "{box_a} 20 ft dry | 21–23 Feb | Edition 1 | 3 | S$10.00 | S$30.00",
      "{box_a} 20 ft dry | 24–27 Feb | Edition 1 | 4 | S$20.00 | S$80.00",
      "{box_a} 20 ft dry | 28 Feb | Edition 1 | 1 | S$40.00 | S$40.00",
      "{box_c} 40 ft dry | 1–2 Feb | Edition 1 | 2 | S$20.00 | S$40.00",
      "{box_c} 40 ft dry | 3 Feb | Edition 1 | 1 | S$40.00 | S$40.00",
      "{box_e} 40 ft dry | 28 Feb | Edition 1 | 1 | Free | S$0.00",
    ]
  })
}

test "a statement is split by edition, and its spreadsheet agrees" with scenarios, test_tabs {
  play(() => {
    director = busy_rising_yard()
    draft_and_publish(director, edition("Next", "2027-03-02", :switch, 3, 12.25))
    wait(7h)
    tab = director.open_tab("/statement?line=MER")
    tab.type("Shipping line", "KES")
    expect figures(tab) == [
      "Total | S$66.75 | 2 days charged, 0 free",
      "Under edition 1 | S$30.00 | 1 day charged, 0 free",
      "Under edition 2 | S$36.75 | 1 day charged, 0 free",
    ]
    tab.click("Download CSV")
    expect tab.downloads()[0].text().lines()[1..] == [
      "KES-0001,{box_c},Reefer,2027-03-01,2027-03-01,1,1,30.00,30.00",
      "KES-0001,{box_c},Reefer,2027-03-02,2027-03-02,2,1,36.75,36.75",
    ]
  })
}

test "a line can't get another's statement, or tell that it exists" with scenarios {
  play(() => {
    (_, (ann, _)) = (busy_rising_yard(), invited("ann"))
    expect ann.send(Server.statements.for_month(each("KES", "XYZ"), none)) fails e
      and e.message == "There's no such shipping line."
  })
}
