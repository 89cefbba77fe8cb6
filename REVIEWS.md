# Reviews

## 8 January 2027, of commit 6414ddf
I found two bugs, and neither is in the prices. Unless a case says otherwise, today is 8 January 2027, and edition 1 gives 5 free days and then charges S$10 a day.

### Bugs, worst first
**1. Two stray quotes in a log's notes make moves vanish, with no warning.** MER has three 20 ft containers in the yard since 20 December. Paste this in Gate log, with tabs or commas. The last two notes are ditto marks.

    Container,Move,Date,Line,Type,Note
    CSQU3054383,OUT,2026-12-24,MER,20,by rail
    MSCU6639870,OUT,2026-12-24,MER,20,"
    MSKU9070323,OUT,2026-12-24,MER,20,"

- **Right:** three departures, or else a problem that points to the last row. NOTES.md says that other columns are ignored, and src/gate_log.tests means a stray quote not to swallow rows. Strict CSV can read this as one note of two lines, but the second is a whole move, and staff have to be told if it's skipped.
- **Seen:** the check lists two rows, with 2 new, 0 problems and 0 left out. After Record, MSKU9070323 is still in the yard at S$150, where it owes nothing, and goes on being charged.
- The quotes needn't be neighbors. With the note `"dented` in row 2 and `hole 5"` in row 5, rows 3 to 5 vanish, and row 6 is called row 3.

**2. A statement's search misses a container whose number is written with its hyphen.** CSQU3054383 has S$80 on MER's January statement. Search that statement for `CSQU 305438-3`.

- **Right:** its row. The arrival form, the log and the search in Containers all take that spelling.
- **Seen:** "No results", as if it hadn't been charged. A draft's "Container by container" misses it too.

### For the owner to decide
Each of these follows README.md or NOTES.md, and could still hurt someone.
- **Out, in and out again on one day overcharges.** A log has IN on 1 December, and then OUT at 08:00, IN at 12:00 and OUT at 18:00 on 5 December. The check shows no problem, and only notes that the last row is the same move as an earlier one. The second stay is left open, at S$300 so far, and the container's next arrival is refused as an overlap. Should the check warn when repeated rows have different times?
- **In, out and in again on one day is never charged.** With those three rows on 1 January, the second IN counts as a repeat, and the app has the container as gone. Its real departure on 8 January then has no stay to end. The rules for stays forbid that second arrival by hand too, and README.md only warns of a second departure.
- **An overlapping log brings back a voided stay that was recorded by hand.** Staff record an arrival on 1 December, a log shows it as known, and they void it. The same log then offers it as new, with no word of the void, and adds S$340. Only imported moves can be overruled.
- **One day decides who gets extra free days,** which is the open question in NOTES.md. A switch with 8 free days and S$20 a day starts on 10 January. Through 12 January, a container that arrived on 5 January pays nothing. One that arrived on 4 January pays S$70, though it was still free when the edition was published.
- **A clock that jumps ahead for a minute wipes the remembered date.** A container arrived on 20 February, and a switch to S$30 has started on 2 March. The server runs 40 days ahead for a minute, and is then set to 23:45 on 1 March. A director can withdraw the edition, and on 2 March the S$80 that was charged is S$60.

I also saw two gaps that the owner has already settled. One member of staff can change a past month's statement, and a corrected arrival made an import change a line's charges by −S$70 where its check said −S$90.

### What I tried, and found right
- **Prices:** 125 random editions with all three choices, on the built server, against a day-by-day model of my own. All 3,750 estimates agreed, and so did each preview's difference and first change.
- **Access:** a visitor and a customer asking for another line's data and for drafts, and the request that keeps a customer's screen up to date. Also a change of line, a demotion and a disabling with the screen open, and staff inviting someone who outranks them.
- **Repeats and restarts:** up to eight callers at once who record, import, undo or publish, two directors who disable each other, and a killed server.
- **Logs:** odd dates, times, quotes and encodings, the download to mend, and 1 MB of quotes, commas or blank rows.
- **The page, in Chromium:** two people editing one draft, stale dialogs, a reload while typing, oddly written rates, midnight, a phone's width, and printing a 200-day estimate.
- **Size:** with 361,000 stays, about 20,000 of them in the yard, no query took over 0.6 s. The screens for a yard of 20,000 opened in about a second.

## 8 January 2027, a second look, of commit d29e1c2
I looked where the review above didn't, and found two more bugs, both in the page. Neither is in the prices. Today and edition 1 are as above.

### Bugs, worst first
**1. While Record is waiting, Cancel seems to work. The log is recorded anyway, and the next one that was pasted is erased.** In Gate log, paste and check this:

    Container,Move,Date,Line,Type
    CSQU3054383,IN,2026-12-01,MER,20

Go offline, press Record, and then press Cancel. Back in the paste box, replace the log with one that has KES for MER. Go online again.

- **Right:** either Cancel stops the import, or it can't be pressed once it's too late, as in the dialog that voids a stay. Text that was entered since stays in the box.
- **Seen:** Cancel closes the check as usual. Once the network is back, the cancelled log is recorded, and MER is charged S$340. The box is emptied, and the page says "Recorded 1 move", though the log that was on the screen wasn't the one recorded.
- A link with 4 seconds of delay is enough. The import can be undone, if staff notice.

**2. Minor: large amounts are cut off in a window 1,024 or 1,180 pixels wide.** A line has 1,000 reefers that arrived on 19 December. Preview 90 days of a switch to S$120 a day from 13 January.

- **Right:** "If switched" shows S$10,800,000.00, as it does at 390 and 1,280 pixels.
- **Seen:** "S$10,800,00…", with no tooltip. At 1,024 pixels, the overview's table also drops the cents from S$2,880,270.00.

The first review's bug 2 reaches two more tables. An import's moves miss `CSQU 305438-3`, and a check's rows miss `MSCU6639870` if the log wrote it as `MSCU 663987-0`.

### For the owner to decide
None of these breaks a written rule, but each could overcharge a line.
- **Voiding a stay so that the log can put it right leaves it open.** An arrival is typed as 2 December, and a log ends the stay on 5 December. A fuller log has the true arrival, 1 December, which overlaps. Staff void the stay and import that log. The IN is new and the OUT is overruled, so the check has no problem, and the line owes S$340 so far instead of nothing. Undoing the first import doesn't free the OUT. Should a check warn when it begins a stay whose departure it skips?
- **An undo takes back a move that a later log also had.** One log ends a stay of 1 to 5 December. The next overlaps it, shows that OUT as known, and is recorded. Undoing the first puts the container back in the yard at S$340. Nothing says that the second log needs importing again.
- **A log with the month first is partly recorded, on the wrong days.** IN on `12/01/2026` and OUT on `12/05/2026`, meant as five free days of December, are new, at S$1,160. A row with `12/24/2026` is a problem, but only for its own container. The check shows dates as they were written, and not as they were read.
- **A row that runs into the one before it vanishes.** If the last column is Note, and a second piece of log is pasted with no line break before it, its first row is taken for more columns. An OUT was lost that way, with no problem shown, and left S$340. Should a row with more cells than headings be a problem?
- **A gate's dialog changes its suggested date at midnight.** In a scene under the tests' opening edition, Record departure was opened at 23:55 on 1 March and sent at 00:05. It saved 2 March, at S$230 instead of S$190. Arrivals do the same. An earlier date that was typed is kept.

### What I tried, and found right
- **The page, in Chromium:** Back with a dialog or a confirmation open, double clicks, removing a draft's rates, two corrections that clash, odd addresses, dates and searches typed over a slow link, a server killed under a form, and filters on oddly named lines.
- **A shared browser:** after a director signs out, or a member of staff's session ends, a customer who signs in finds no draft or log in the page, its history, its storage or another tab.
- **Accounts and mail:** replaced, withdrawn and expired links, odd addresses, and restarting with a demoted director's ADMIN_EMAIL. Invitations got through a relay that was down, a killed server, and other addresses that were refused or hung.
- **Upgrades:** data from adbca65 and e26faa3 gave the same figures. An old tab couldn't overwrite the new choice, and the old releases refused it without harming the data.
- **Damage:** each saved file cut short, changed, emptied or removed, a linked folder, and a second server on one folder. The server either refused to start or had everything.
- **Logs:** a row cut at each byte, a log inside a quoted note, two logs joined, and a file replaced after its check.
- **Size:** one line's statement of 114,000 items opened in 1.4 s, and its CSV had the same total.

I couldn't try out/backup, since this toolchain lacks the tool that `stet deploy docker` needs.
