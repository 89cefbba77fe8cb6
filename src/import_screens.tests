import test_server { NetworkMode }
import test_tabs { BrowserTab, css }
import server/scenarios
import ../share/helpers { on }
import ./helpers/accounts { hire_sam }
import ./helpers/boxes { box_a, box_b, box_c, box_d, box_e }
import ./helpers/logs {
  log_of, mistaken_rows, outcomes, overruled_departure, returning_rows, usual_rows, usual_yard,
  void_a_mistyped_stay,
}
import ./helpers/screens { table_rows }
import ./helpers/staff_work { correct_stay, record_stay, stays_listed }
import ./helpers/yards { empty_flat_yard, flat_yard_with_a }
import ./main { play }
import ./stay { Details }

fn paste(tab: BrowserTab, log: Str) {
  tab.type("Paste a log", log)
  tab.click("Check")
}

fn choose_file(tab: BrowserTab, name: Str, bytes: [u8]) {
  tab.add_file(name, "text/csv", bytes)
  tab.type(css("input[type=file]"), name)
}

fn counts(tab: BrowserTab) -> Text {
  tab.texts(css(".stats dt, .stats dd:first-of-type")).join(" ")
}

test "staff paste a log, see its effect on each line, and record it" with scenarios, test_tabs {
  play(() => {
    sam = hire_sam(flat_yard_with_a())
    tab = sam.open_tab("/imports")
    paste(tab, log_of(usual_rows))
    expect counts(tab) == "New 4 Known 1 Overruled 0 Problem 0 Left out 0"
    expect tab.is_visible("Change through 1 Mar") and tab.is_visible("Before March 2027")
    expect table_rows(tab, "Lines")
      == ["Kestrel | 1 | 1 | +S$60.00 | +S$60.00", "Merlion Line | 1 | 1 | −S$30.00 | −S$20.00"]
    expect table_rows(tab, "Rows") == [
      "2 | {box_b} | OUT | 28 Feb 2027 2027-02-28 | KES | RF | New",
      "3 | {box_a} | OUT | 26 Feb 2027 26/02/2027 23:50 | MER | 20 | New It ends MER-0001.",
      "4 | {box_c} | IN | 1 Mar 2027 01/03/2027 | MER | 40 | New",
      "5 | {box_b} | IN | 18 Feb 2027 2027-02-18 | KES | Reefer | New",
      "6 | {box_a} | IN | 20 Feb 2027 2027-02-20 | MER | 20 | Known MER-0001 has it.",
    ]
    expect stays_listed(sam).size == 1

    _ = record_stay(sam, "MER", box_e, :dry_20, "2027-03-01")
    scenarios.wait(5s)
    tab.click("Record 4 moves")
    expect table_rows(tab, "Past imports")
      == ["Pasted log | sam | 1 Mar 2027, 17:00 | 2 | 2 | Recorded"]
    expect stays_listed(sam).size == 4 and tab.value("Paste a log") == ""

    paste(tab, log_of(usual_rows))
    expect counts(tab) == "New 0 Known 5 Overruled 0 Problem 0 Left out 0"
    expect tab.is_visible("There's nothing new to record.") and tab.count(css("main .primary")) == 0
  })
}

test "a repeated row is counted once" with scenarios, test_tabs {
  play(() => {
    tab = hire_sam(flat_yard_with_a()).open_tab("/imports")
    paste(tab, log_of(returning_rows))
    expect counts(tab).starts_with("New 6 ") and tab.is_visible("Record 6 moves")
    expect table_rows(tab, "Rows")[4].ends_with("New The same move as row 5.")
    tab.click("Cancel")
    expect tab.value("Paste a log") == log_of(returning_rows)
  })
}

test "staff filter the rows, and download, mend and import those left out"
    with scenarios, test_tabs {
  play(() => {
    sam = hire_sam(flat_yard_with_a())
    tab = sam.open_tab("/imports")
    paste(tab, log_of(mistaken_rows))
    expect counts(tab) == "New 1 Known 0 Overruled 0 Problem 5 Left out 1"
    expect table_rows(tab, "Lines") == ["Merlion Line | 1 | 0 | +S$10.00 | No change"]
    tab.click(css("button:not(th *)", text: "Outcome"))
    tab.click("Problem")
    expect table_rows(tab, "Rows").map(row => Text(row.first_bytes(1))) == ["2", "4", "5", "6", "7"]

    tab.click("Download 6 rows to mend")
    left_out = tab.downloads()[0].text()
    expect left_out.lines().size == 7
    for i, line in left_out.lines()[1..] { expect line.starts_with("{mistaken_rows[i]},{i + 2},") }
    expect left_out.lines()[2].ends_with(",Its container has a problem in row 4.")
    tab.click("Record 1 move")

    choose_file(tab, "mended.csv", left_out.replace("2027-03-02", "2027-03-01"))
    expect counts(tab) == "New 2 Known 0 Overruled 0 Problem 4 Left out 0"
    tab.click("Record 2 moves")
    expect tab.is_visible("mended.csv")
    expect stays_listed(sam)[1..]
      == ["MER-0002 {box_e} in_yard 10.00", "MER-0003 {box_b} departed 50.00"]
  })
}

test "an arrival whose departure is overruled is in the download, with its reason"
    with scenarios, test_tabs {
  arrival: Text = "{box_a},IN,2027-02-01,MER,20"
  play(() => {
    tab = void_a_mistyped_stay().open_tab("/imports")
    paste(tab, log_of([arrival, overruled_departure, "{box_b},IN,2027-02-20,MER,20"]))
    expect counts(tab) == "New 1 Known 0 Overruled 1 Problem 1 Left out 0"
    tab.click("Download 1 row to mend")
    expect tab.downloads()[0].text().lines()[1..] == [
      "{arrival},2,\"Its departure on 5 Feb 2027 is overruled, so it would be left in the yard. Record the stay by hand.\"",
    ]
  })
}

test "an arrival that would be left open and would overlap says to record the stay by hand"
    with scenarios, test_tabs {
  rows: List<Text> = [
    "{box_a},IN,2027-02-01,MER,20",
    overruled_departure,
    "{box_a},IN,2027-02-20,KES,20",
    "{box_a},OUT,2027-02-26,KES,20",
  ]
  play(() => {
    sam = void_a_mistyped_stay()
    _ = record_stay(sam, "KES", box_a, :dry_20, "2027-02-20")
    expect outcomes(sam, rows) == "problem overruled known left_out"
    tab = sam.open_tab("/imports")
    paste(tab, log_of(rows))
    tab.click("Download 2 rows to mend")
    expect tab.downloads()[0].text().lines()[1..] == [
      "{rows[0]},2,\"Its departure on 5 Feb 2027 is overruled, so it would be left in the yard. Record the stay by hand.\"",
      "{rows[3]},5,Its container has a problem in row 2.",
    ]
  })
}

test "a row with several problems gives its first, and shows its date if that can be read"
    with scenarios, test_tabs {
  play(() => {
    tab = hire_sam(empty_flat_yard()).open_tab("/imports")
    paste(tab, log_of([
      "{box_a},UP,soon,MER,45",
      "{box_b},IN,soon,MER,45",
      "{box_c},IN,2/3/2027,XYZ,45",
      "{box_d},IN,2/3/2027,XYZ,20",
      "{box_e},OUT,2/3/2027,MER,20",
    ]))
    expect table_rows(tab, "Rows") == [
      "2 | {box_a} | UP | soon | MER | 45 | Problem “UP” isn't IN or OUT.",
      "3 | {box_b} | IN | soon | MER | 45 | Problem “soon” isn't a date like 2027-02-20 or 20/02/2027.",
      "4 | {box_c} | IN | 2 Mar 2027 2/3/2027 | XYZ | 45 | Problem “45” isn't 20, 40, RF or DG.",
      "5 | {box_d} | IN | 2 Mar 2027 2/3/2027 | XYZ | 20 | Problem No shipping line has the code “XYZ”.",
      "6 | {box_e} | OUT | 2 Mar 2027 2/3/2027 | MER | 20 | Problem That day hasn't come yet. Today is 1 Mar 2027 in Singapore.",
    ]
  })
}

test "if what's new has changed, nothing is saved, and the fresh check is shown"
    with scenarios, test_tabs {
  play(() => {
    sam = hire_sam(flat_yard_with_a())
    tab = sam.open_tab("/imports")
    paste(tab, log_of(usual_rows))
    correct_stay(sam, "MER-0001", was => Details { ..was, departed: on("2027-02-27") })
    tab.click("Record 4 moves")
    expect tab.texts(css("main .alert"))
      == ["Nothing was recorded, since what's new in this log has changed. This is a fresh check."]
    expect table_rows(tab, "Rows")[1]
      .ends_with("Problem It has no stay to end with line MER and type 20 ft dry.")
    expect stays_listed(sam).size == 1
    tab.click("Record 3 moves")
    expect stays_listed(sam).size == 3
  })
}

const arrival_of_b: Text = log_of(["{box_b},IN,2027-02-01,MER,20"])

test "Cancel can't be pressed while Record is waiting" with scenarios, test_tabs {
  play(() => {
    sam = hire_sam(empty_flat_yard())
    tab = sam.open_tab("/imports")
    paste(tab, arrival_of_b)
    expect tab.attribute("Record 1 move", "aria-busy") is none
    tab.set_network(:offline)
    tab.click("Record 1 move")
    scenarios.wait(10s)
    expect tab.is_disabled("Cancel") and tab.attribute("Record 1 move", "aria-busy") == "true"
    tab.set_network(:ok)
    scenarios.wait(1m)
    expect stays_listed(sam) == ["MER-0001 {box_b} in_yard 240.00"]
    expect table_rows(tab, "Past imports").size == 1
  })
}

test "Cancel saves nothing, and keeps the log, before Record or after it's refused"
    with scenarios, test_tabs {
  play(() => {
    sam = hire_sam(empty_flat_yard())
    tab = sam.open_tab("/imports")
    log: Text = "{arrival_of_b}\n{box_c},IN,2027-03-01,MER,20"
    paste(tab, log)
    tab.set_network(:offline)
    tab.click("Cancel")
    tab.set_network(:ok)
    scenarios.wait(1m)
    expect stays_listed(sam).is_empty() and tab.value("Paste a log") == log

    tab.click("Check")
    _ = record_stay(sam, "MER", box_c, :dry_20, "2027-03-01")
    tab.click("Record 2 moves")
    expect tab.is_visible("Record 1 move")
    tab.click("Cancel")
    expect stays_listed(sam).size == 1 and tab.value("Paste a log") == log
  })
}

const bad_networks: List<(NetworkMode, Text)> = [
  (:offline, ""),
  (:late_request(20s), ""),
  (:late_reply(20s), ""),
  (:lost_request(test_server.every_time), ""),
  (:lost_reply(test_server.every_time), ""),
  (:lost_reply(test_server.every_time), "/_calls/"),
]

// The page stops trying after 30 seconds.
test "however Record fares, a cancelled log isn't recorded, and the next one isn't erased"
    with scenarios, test_tabs {
  set_time_limit(3m)
  ((mode, only), patience) = (each(bad_networks), each(1s, 1m))
  corrected = arrival_of_b.replace("MER", "KES")
  play(() => {
    sam = hire_sam(empty_flat_yard())
    tab = sam.open_tab("/imports")
    paste(tab, arrival_of_b)
    tab.set_network(mode, only: only)
    tab.click("Record 1 move")
    scenarios.wait(patience)
    is_cancelled = tab.is_visible("Cancel") and not tab.is_disabled("Cancel")
    if is_cancelled { tab.click("Cancel") }
    is_corrected = tab.is_visible("Paste a log")
    if is_corrected { tab.type("Paste a log", corrected) }

    tab.set_network(:ok)
    scenarios.wait(1m)
    if is_cancelled { expect stays_listed(sam).is_empty() }
    if is_corrected { expect tab.value("Paste a log") == corrected }
    if not is_corrected {
      expect stays_listed(sam) == ["MER-0001 {box_b} in_yard 240.00"]
    }
  })
}

test "Cancel works again once Record has failed for certain" with scenarios, test_tabs {
  play(() => {
    tab = hire_sam(empty_flat_yard()).open_tab("/imports")
    paste(tab, arrival_of_b)
    tab.set_network(:offline)
    tab.click("Record 1 move")
    scenarios.wait(1m)
    expect tab.is_visible("The server can't be reached. Please try again.")
    tab.click("Cancel")
    expect tab.value("Paste a log") == arrival_of_b
  })
}

test "if a log may have been recorded, its check gives way to the past imports"
    with scenarios, test_tabs {
  play(() => {
    tab = hire_sam(empty_flat_yard()).open_tab("/imports")
    paste(tab, arrival_of_b)
    tab.set_network(:lost_reply(test_server.every_time))
    tab.click("Record 1 move")
    scenarios.wait(1m)
    expect tab.is_visible("This may or may not have been saved. Please check.")
    expect table_rows(tab, "Past imports").size == 1 and tab.value("Paste a log") == arrival_of_b
  })
}

test "recording a log leaves any other in the box" with scenarios, test_tabs {
  play(() => {
    tab = hire_sam(empty_flat_yard()).open_tab("/imports")
    tab.type("Paste a log", log_of(usual_rows))
    choose_file(tab, "gate.csv", arrival_of_b)
    tab.click("Record 1 move")
    expect tab.value("Paste a log") == log_of(usual_rows)
  })
}

test "a spreadsheet's file is read in any of its usual encodings" with scenarios, test_tabs {
  log: Text = "{log_of(usual_rows)},Caf"
  var utf16 = List<u8>()
  for unit in "\u{feff}{log}é".to_utf16() { utf16.put_le16(unit) }
  bytes = each(concat(["\u{feff}{log}é"]), concat([log, [0xe9]]), utf16)
  play(() => {
    sam = hire_sam(flat_yard_with_a())
    tab = sam.open_tab("/imports")
    choose_file(tab, "gate.csv", bytes)
    tab.click("Record 4 moves")
    expect stays_listed(sam) == usual_yard
  })
}

fn january_visit_and(date: Str) -> Text {
  log_of([
    "{box_a},IN,01/02/2027,MER,20",
    "{box_a},OUT,01/03/2027,MER,20",
    "{box_b},IN,{date},MER,20",
  ])
}

test "a log with the month first is refused" with scenarios, test_tabs {
  play(() => {
    tab = hire_sam(empty_flat_yard()).open_tab("/imports")
    for date in ["01/24/2027", "01/24/2027 2:35 PM"] {
      paste(tab, january_visit_and(date))
      expect tab.texts(css("main .alert")) == [
        "Row 4 has the month first, in “{date}”. The day goes first in every date, as in 20/02/2027.",
      ]
    }
  })
}

test "a date that's real in neither order is a problem for its row, and the rest show as they're read"
    with scenarios, test_tabs {
  date = each("02/30/2027", "31/02/2027")
  play(() => {
    tab = hire_sam(empty_flat_yard()).open_tab("/imports")
    paste(tab, january_visit_and(date))
    expect table_rows(tab, "Rows") == [
      "2 | {box_a} | IN | 1 Feb 2027 01/02/2027 | MER | 20 | New",
      "3 | {box_a} | OUT | 1 Mar 2027 01/03/2027 | MER | 20 | New",
      "4 | {box_b} | IN | {date} | MER | 20 | Problem “{date}” isn't a date like 2027-02-20 or 20/02/2027.",
    ]
    expect table_rows(tab, "Lines") == ["Merlion Line | 1 | 1 | +S$240.00 | +S$230.00"]
    tab.click("Download 1 row to mend")
    expect tab.downloads()[0].text().lines()[1].starts_with("{box_b},IN,{date},MER,20,4,")
  })
}

test "a log that's refused whole says why" with scenarios, test_tabs {
  play(() => {
    tab = hire_sam(flat_yard_with_a()).open_tab("/imports")
    paste(tab, "Container,Move,Line,Type")
    expect tab.is_visible("That log has no Date column.")
    choose_file(tab, "short.csv", "Container,Move,Date,Type")
    expect tab.is_visible("That log has no Line column.")
    expect not tab.is_visible("That log has no Date column.")
    choose_file(tab, "huge.csv", List.filled(1_000_001, u8('x')))
    expect tab.is_visible("That log is over 1 MB. Import it in parts.")
  })
}
