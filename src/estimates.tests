import test_tabs { css }
import server/scenarios { anonymous, kill, start, wait }
import ../share/helpers { edition, on }
import ./helpers/accounts { invited }
import ./helpers/boxes { box_a, box_c }
import ./helpers/screens { figures, table_rows }
import ./helpers/staff_work { draft_and_publish }
import ./helpers/yards { busy_rising_yard }
import ./main { play }

test "a line reads a container's charges by edition and by day" with scenarios, test_tabs {
  play(() => {
    draft_and_publish(busy_rising_yard(), edition("Next", "2027-03-04", :switch, 5, 12.25))
    tab = invited("kim", line: "KES").0.open_tab("/containers")
    tab.click(box_c)
    expect figures(tab) == [
      "Arrived | 25 Feb | 5 days in the yard",
      "Free days | 3 | Through 27 Feb 2027",
      "Today's rate | S$30.00 | Under edition 1",
      "Charges so far | S$60.00 | Including today",
    ]
    expect table_rows(tab, "Items") == [
      "25–27 Feb | Edition 1 | 3 | Free | S$0.00",
      "28 Feb – 2 Mar | Edition 1 | 3 | S$30.00 | S$90.00",
      "3 Mar | Edition 1 | 1 | S$60.00 | S$60.00",
      "4–6 Mar | Edition 2 | 3 | S$73.50 | S$220.50",
      "7–8 Mar | Edition 2 | 2 | S$147.00 | S$294.00",
    ]
    expect tab.texts(css(".total")) == ["Total to 8 Mar 2027, before GST S$664.50"]
    expect tab.count(css(".day.edition-2")) == 5 and tab.count(css(".day.ahead")) == 7
    expect tab.attribute(css(".day.today .bar"), "style") == "height: 20%;"

    expect tab.attribute("If it leaves on", "max") == "2028-03-01"
    tab.type("If it leaves on", "2027-03-04")
    expect table_rows(tab, "Days")[4..] == [
      "1 Mar 2027 Today | 5 | Edition 1 | S$30.00 | S$60.00",
      "2 Mar 2027 | 6 | Edition 1 | S$30.00 | S$90.00",
      "3 Mar 2027 | 7 | Edition 1 | S$60.00 | S$150.00",
      "4 Mar 2027 | 8 | Edition 2 | S$73.50 | S$223.50",
    ]
  })
}

test "the chart's key has the color of each bar that's still to come" with scenarios, test_tabs {
  play(() => {
    draft_and_publish(busy_rising_yard(), edition("Next", "2027-03-04", :switch, 5, 12.25))
    tab = invited("ann").0.open_tab("/containers/MER-0001")
    for (leaves, first, second) in [
      ("2027-03-04", 1, 1), ("2027-03-03", 1, 0), ("2027-03-01", 0, 0),
    ] {
      tab.type("If it leaves on", leaves)
      expect tab.count(css(".ahead .swatch.edition-1")) == first
      expect tab.count(css(".ahead .swatch.edition-2")) == second
      expect tab.is_visible("Still to come") == (first > 0)
    }
  })
}

test "earlier days keep their prices after a switch has begun, and after a restart" with scenarios {
  play(() => {
    director = busy_rising_yard()
    earlier = director.send(Server.estimates.for_stay("MER-0001", on("2027-03-01"))).days
    draft_and_publish(director, edition("Next", "2027-03-02", :switch, 5, 15))
    wait(7h)
    kill()
    start([])
    later = director.send(Server.estimates.for_stay("MER-0001", none))
    expect earlier.size == 12 and later.days[..12] == earlier
    expect later.container.rate == 60 and later.container.charged == 250
  })
}

test "an estimate never ends before today, or more than a year ahead" with scenarios {
  play(() => {
    staff = busy_rising_yard()
    expect staff.send(Server.estimates.for_stay("MER-0001", on("0001-01-01"))).last
      == on("2027-03-01")
    expect staff.send(Server.estimates.for_stay("MER-0001", on("9999-12-31"))).last
      == on("2028-03-01")
    expect staff.send(Server.estimates.for_stay("MER-0003", on("2027-04-01"))).days.size == 7
  })
}

test "another line's container looks just like one that doesn't exist" with scenarios {
  play(() => {
    (_, (ann, _)) = (busy_rising_yard(), invited("ann"))
    call = Server.estimates.for_stay(each("KES-0001", "KES-0002"), none)
    expect ann.send(call) fails e
      and e.kind is :not_found
      and e.message == "There's no such container."
    expect anonymous().send(call) fails e and e.kind is :signed_out
  })
}

test "a line sees a correction and its reason, and loses sight of a void stay"
    with scenarios, test_tabs {
  play(() => {
    office = busy_rising_yard().open_tab("/containers/MER-0001")
    customer = invited("ann").0.open_tab("/containers/MER-0001")
    expect not customer.is_visible("Correct") and not customer.is_visible("Void")
    office.click("Correct")
    office.type("Arrived on", "2027-02-20")
    office.type("Left on", "2027-02-19")
    office.type("Reason", "The ship was late")
    office.click("Save correction")
    expect office.is_visible("A container can't leave before it arrives.")
    office.type("Left on", "2027-02-26")
    office.click("Save correction")
    wait(3s)
    expect figures(customer)[2..]
      == ["Left | 26 Feb | Under edition 1", "Charges | S$50.00 | For the whole stay"]
    expect customer.texts(css(".history span")) == [
      "Corrected the arrival from 18 Feb 2027 to 20 Feb 2027 and the departure from none to 26 Feb 2027: The ship was late",
      "Arrived on 18 Feb 2027",
    ]

    office.click("Void")
    office.type("Reason", "It's Kestrel's")
    office.click("Void this stay")
    customer.reload()
    expect customer.is_visible("There's no such container.")
    for tab in [copy office, copy customer] { tab.visit("/containers?status=voided") }
    expect office.is_visible(box_a) and not customer.is_visible(box_a)
  })
}
