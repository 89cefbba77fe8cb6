// Follows README.md's example step by step, so change the two together.
import test_tabs { BrowserTab, css, open_tab }
import time
import server/scenarios { checkpoint, kill, start, wait }
import ../share/dates { shifted, span, written }
import ../share/helpers { on }
import ../share/tariff { Kind }
import ./helpers/accounts { mailed_code, sign_in_by_form }
import ./helpers/boxes { box_a }
import ./helpers/screens { figures, table_rows }
import ./main { play }

// The later dates take the example over a year's end and over a leap day.
test "the README's example gives its figures on any date" with scenarios, test_tabs {
  set_time_limit(3m)
  today = on(each("2027-03-01", "2027-12-30", "2028-02-27"))
  (starts, leaves) = (shifted(today, 3), shifted(today, 7))
  play(() => {
    kill()
    wait(24h * time.days_between(on("2027-03-01"), today))
    start([])
    office = open_tab("/")
    sign_in_by_form(office, "director", "a-password")

    office.click("Draft it")
    office.type("Title", "Standard")
    office.type("Starting date", "{today}")
    for kind in Kind.all {
      office.type("{kind.label}: free days", "2")
      office.type("{kind.label}: first rate", "10")
    }

    office.click("Save draft")
    publish(office)

    office.click("Lines")
    office.click("Add a line")
    office.type("Name", "Merlion Line")
    office.type("Code", "MER")
    office.click("Add")

    office.click("Containers")
    office.click("Record arrivals")
    office.type("Container numbers", box_a)
    office.type("Shipping line", "MER")
    office.click("Record")
    expect table_rows(office, "Containers") == [
      "{box_a} MER-0001 | Merlion Line | 20 ft dry | {written(today)} | 1 | Free Edition 1 | S$0.00 | Depart",
    ]

    wait(10s)  // The toasts so far would cover Save draft.
    office.click("Price book")
    office.click("Draft an edition")
    office.type("Title", "Peak season")
    office.type("Starting date", "{starts}")
    office.click("Switch on the starting date")
    office.type("20 ft dry: first rate", "15")
    office.click("Save draft")
    expect table_rows(office, "Customers") == [
      "Merlion Line | 1 | S$70.00 | S$105.00 | +S$35.00 +50.0% | {written(starts)} | No recent stays",
    ]
    publish(office)
    expect office.is_visible("Edition 2 is published.")

    since = checkpoint()
    office.click("People")
    office.click("Invite someone")
    office.type("Their name", "Ann")
    office.type("Their email", "ann@example.com")
    office.type("Their shipping line", "MER")
    office.click("Invite")

    customer = open_tab("/reset#{mailed_code("ann", since)}", browser: "private")
    customer.type("Password", "try-the-estimate")
    customer.click("Set password")
    customer.click("Sign in with it")
    sign_in_by_form(customer, "ann", "try-the-estimate")
    customer.click("Containers")
    customer.click(box_a)
    expect figures(customer)[3] == "Charges so far | S$0.00 | Including today"
    expect table_rows(customer, "Items") == [
      "{span(today, shifted(today, 1))} | Edition 1 | 2 | Free | S$0.00",
      "{span(shifted(today, 2), shifted(today, 2))} | Edition 1 | 1 | S$10.00 | S$10.00",
      "{span(starts, leaves)} | Edition 2 | 5 | S$15.00 | S$75.00",
    ]
    expect customer.texts(css(".total")) == ["Total to {written(leaves)}, before GST S$85.00"]
  })
}

fn publish(tab: BrowserTab) {
  tab.click("Publish")
  tab.click("Publish edition")
}
