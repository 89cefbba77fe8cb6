import test_tabs { css }
import server/scenarios { wait }
import ../share/helpers { edition, on }
import ../share/tariff { Kind }
import ./helpers/accounts { invited, signed_in }
import ./helpers/screens { rates_shown }
import ./helpers/yards { rising_book_only }
import ./main { play }

test "a new draft begins from the newest rates, and shows what it changes"
    with scenarios, test_tabs {
  play(() => {
    director = rising_book_only()
    tab = director.open_tab("/editions")
    tab.click("Draft an edition")
    tab.type("Title", "Peak season")
    tab.click("Switch on the starting date")
    tab.type("Reefer: free days", "2")
    tab.click("Remove Reefer: step 2")
    tab.click("Reefer: add a higher rate")
    tab.type("Reefer: step 2 from day", "9")
    tab.type("Reefer: step 2 rate", "150")
    tab.click("Save draft")

    expect rates_shown(tab, :reefer)
      == "Days 1–2 Free Day 3 Free S$30.00 Days 4–6 S$30.00 Days 7–8 S$60.00 "
        + "Days 9–10 S$60.00 S$150.00 Day 11 on S$120.00 S$150.00"
    expect tab.attribute(css("[aria-label=Reefer] .rates"), "points")
      == "0,100 2,100 2,80 6,80 6,60 8,60 8,0 15,0"
    saved = copy director.send(Server.drafts.list())[0].edition
    expect saved.transition is :switch and saved.starts == on("2027-03-15")
  })
}

test "a draft can pass on its extra free days, and then says so" with scenarios, test_tabs {
  play(() => {
    director = rising_book_only()
    tab = director.open_tab("/new-draft")
    tab.type("Title", "Longer")
    tab.click("Switch, with any extra free days")
    tab.click("Save draft")
    expect director.send(Server.drafts.list())[0].edition.transition is :switch_with_free_days
    expect tab.texts(css(".alert")) == [
      "Starts on 15 Mar 2027. Containers in the yard switch to it on 15 Mar 2027, with any extra free days, counted from their arrival. Those charged for a day before then get no extra.",
    ]

    tab.click("Edit")
    expect tab.is_checked("Switch, with any extra free days")
    tab.click("Switch on the starting date")
    tab.click("Save draft")
    expect tab.texts(css(".alert")) == [
      "Starts on 15 Mar 2027. Containers in the yard switch to it on 15 Mar 2027, with their free days and day count unchanged.",
    ]
  })
}

test "the first draft is written from nothing, and can be deleted" with scenarios, test_tabs {
  play(() => {
    tab = signed_in("director").open_tab("/new-draft")
    tab.type("Title", "Flat rates")
    tab.type("Starting date", "2027-03-01")
    for i, kind in Kind.all {
      tab.type("{kind.label}: free days", "{i}")
      tab.type("{kind.label}: first rate", "{i + 1}.5")
    }

    tab.click("Save draft")
    expect Kind.all.map(kind => rates_shown(tab, kind)) == [
      "Day 1 on S$1.50",
      "Day 1 Free Day 2 on S$2.50",
      "Days 1–2 Free Day 3 on S$3.50",
      "Days 1–3 Free Day 4 on S$4.50",
    ]
    tab.click("Delete")
    tab.click("Delete draft")
    expect tab.is_visible("There are no drafts. Shipping lines never see one.")
  })
}

test "the first edition's form suggests no date, and says how early it has to start"
    with scenarios, test_tabs {
  play(() => {
    advice = "It has to start no later than the earliest arrival still in the yard."
    director = signed_in("director")
    tab = director.open_tab("/new-draft")
    expect tab.value("Starting date") == "" and tab.is_visible(advice)
    id = director.send(Server.drafts.add(edition("First", "2027-03-01", :keep, 3, 10)))
    tab.visit("/drafts/{id}/edit")
    expect tab.is_visible(advice)

    _ = rising_book_only()
    tab.visit("/new-draft")
    expect tab.value("Starting date") == "2027-03-15" and not tab.is_visible(advice)
  })
}

test "a rate that falls, or has part of a cent, is explained and not saved"
    with scenarios, test_tabs {
  play(() => {
    director = rising_book_only()
    tab = director.open_tab("/new-draft")
    tab.type("Title", "Mistaken")
    tab.type("Reefer: step 1 rate", "29")
    tab.click("Save draft")
    expect tab.is_visible("Each rate has to start later and cost more than the one before.")
    tab.type("Reefer: step 1 rate", "60.005")
    tab.click("Save draft")
    expect tab.attribute("Reefer: step 1 rate", "aria-invalid") == "true"
    expect director.send(Server.drafts.list()).is_empty()
  })
}

test "two people who edit one draft don't undo each other's rates" with scenarios, test_tabs {
  play(() => {
    (director, (sam, _)) = (rising_book_only(), invited("sam", :staff))
    id = sam.send(Server.drafts.add(edition("Next", "2027-04-01", :keep, 3, 10)))
    (first, second) = (sam.open_tab("/drafts/{id}/edit"), director.open_tab("/drafts/{id}/edit"))
    first.type("Reefer: first rate", "31")
    second.type("20 ft dry: first rate", "11")
    first.click("Save draft")
    wait(2s)
    second.click("Save draft")  // This press is stopped, to point out Sam's change.
    second.click("Save draft")
    saved = sam.send(Server.drafts.one(id)).edition.schedule
    expect saved.reefer.first_rate == 31 and saved.dry_20.first_rate == 11
  })
}

test "a line that follows a link to a draft is refused" with scenarios, test_tabs {
  play(() => {
    id = rising_book_only().send(Server.drafts.add(edition("Secret", "2027-04-01", :keep, 3, 10)))
    tab = invited("ann").0.open_tab(each("/drafts/{id}", "/new-draft"))
    expect tab.texts(css("h1")) == ["You don't have permission to do that."]
    expect not tab.has_text(css("body"), "Secret")
  })
}
