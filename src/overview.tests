import test_tabs { css }
import server/scenarios
import ../share/helpers { edition }
import ./container_number { with_check_digit }
import ./helpers/accounts { invited }
import ./helpers/boxes { box_a, box_b, box_c, box_e }
import ./helpers/screens { figures, table_rows }
import ./helpers/staff_work { draft_and_publish, record_stay }
import ./helpers/yards { busy_rising_yard, flat_yard_with_a }
import ./main { play }

test "staff see the whole yard's totals, and each line's" with scenarios, test_tabs {
  play(() => {
    director = busy_rising_yard()
    _ = record_stay(director, "KES", box_b, :dry_20, "2027-02-26", "2027-03-01")
    tab = director.open_tab("/")
    expect figures(tab) == [
      "In the yard | 3 | 1 still in free days",
      "Their charges today | S$70.00 | For one day",
      "Their charges so far | S$250.00 | Since each arrived",
      "March 2027 | S$80.00 | Including those that have left",
    ]
    expect table_rows(tab, "Lines") == [
      "Merlion Line | 2 | S$40.00 | S$190.00 | S$40.00",
      "Kestrel | 1 | S$30.00 | S$60.00 | S$40.00",
    ]
    expect tab.texts(css(".rises li"))
      == ["{box_c} From 3 Mar S$30.00 → S$60.00", "{box_e} From 3 Mar Free → S$20.00"]
    expect tab.texts(css(".costliest li"))
      == ["{box_a} 20 ft dry · Day 12 S$190.00", "{box_c} Reefer · Day 5 S$60.00"]
  })
}

test "a line sees its own totals, and is warned of an edition that's coming"
    with scenarios, test_tabs {
  play(() => {
    draft_and_publish(busy_rising_yard(), edition("Next", "2027-03-02", :switch, 3, 15))
    tab = invited("kim", line: "KES").0.open_tab("/")
    expect figures(tab)[2] == "Their charges so far | S$60.00 | Since each arrived"
    expect tab.has_text(css(".alert"), "Edition 2 starts on 2 Mar 2027.")
    expect tab.texts(css(".rises small, .rises .number")) == ["From tomorrow", "S$30.00 → S$45.00"]
  })
}

test "the overview lists the six soonest rises, and only containers that have been charged"
    with scenarios, test_tabs {
  six_more = List.filled_by(6, i => with_check_digit("MERU{i.zero_pad(6)}"))
  play(() => {
    director = flat_yard_with_a()
    _ = record_stay(director, "MER", box_b, :dry_20, "2027-02-25")
    _ = record_stay(director, "MER", six_more.join(","), :dry_20, "2027-02-27")
    tab = director.open_tab("/")
    expect tab.texts(css(".rises li"))
      == ["{box_b} From tomorrow Free → S$10.00"]
        + six_more[..5].map(number => "{number} From 4 Mar Free → S$10.00")
    expect tab.is_visible("And 1 more.")
    expect tab.texts(css(".costliest li")) == ["{box_a} 20 ft dry · Day 10 S$50.00"]
  })
}
