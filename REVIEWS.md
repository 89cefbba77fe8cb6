# Reviews

## 8 January 2027, of commit 6414ddf
I found two bugs, and neither is in the prices. Unless a case says otherwise, today is 8 January 2027, and edition 1 gives 5 free days and then charges S$10 a day.

### Bugs, worst first
**1. Two stray quotes in a log's notes make moves vanish, with no warning.** MER has three 20 ft containers in the yard since 20 December. Paste this in Gate log, with tabs or commas. The last two notes are ditto marks.

    Container,Move,Date,Line,Type,Note
    CSQU3054383,OUT,2026-12-24,MER,20,by rail
    MSCU6639870,OUT,2026-12-24,MER,20,"
    MSKU9070323,OUT,2026-12-24,MER,20,"

- **Right:** three departures, or else a problem that points to the last row. NOTES.md says that other columns are ignored, and src/gate_log.tests means a stray quote not to swallow rows. Strict CSV can read this as one note of two lines, but the second is a whole move, and staff have to be told if it's skipped.
- **Seen:** the check lists two rows, with 2 new, 0 problems and 0 left out. After Record, MSKU9070323 is still in the yard at S$150, where it owes nothing, and goes on being charged.
- The quotes needn't be neighbors. With the note `"dented` in row 2 and `hole 5"` in row 5, rows 3 to 5 vanish, and row 6 is called row 3.

**2. A statement's search misses a container whose number is written with its hyphen.** CSQU3054383 has S$80 on MER's January statement. Search that statement for `CSQU 305438-3`.

- **Right:** its row. The arrival form, the log and the search in Containers all take that spelling.
- **Seen:** "No results", as if it hadn't been charged. A draft's "Container by container" misses it too.

### For the owner to decide
Each of these follows README.md or NOTES.md, and could still hurt someone.
- **Out, in and out again on one day overcharges.** A log has IN on 1 December, and then OUT at 08:00, IN at 12:00 and OUT at 18:00 on 5 December. The check shows no problem, and only notes that the last row is the same move as an earlier one. The second stay is left open, at S$300 so far, and the container's next arrival is refused as an overlap. Should the check warn when repeated rows have different times?
- **In, out and in again on one day is never charged.** With those three rows on 1 January, the second IN counts as a repeat, and the app has the container as gone. Its real departure on 8 January then has no stay to end. The rules for stays forbid that second arrival by hand too, and README.md only warns of a second departure.
- **An overlapping log brings back a voided stay that was recorded by hand.** Staff record an arrival on 1 December, a log shows it as known, and they void it. The same log then offers it as new, with no word of the void, and adds S$340. Only imported moves can be overruled.
- **One day decides who gets extra free days,** which is the open question in NOTES.md. A switch with 8 free days and S$20 a day starts on 10 January. Through 12 January, a container that arrived on 5 January pays nothing. One that arrived on 4 January pays S$70, though it was still free when the edition was published.
- **A clock that jumps ahead for a minute wipes the remembered date.** A container arrived on 20 February, and a switch to S$30 has started on 2 March. The server runs 40 days ahead for a minute, and is then set to 23:45 on 1 March. A director can withdraw the edition, and on 2 March the S$80 that was charged is S$60.

I also saw two gaps that the owner has already settled. One member of staff can change a past month's statement, and a corrected arrival made an import change a line's charges by −S$70 where its check said −S$90.

### What I tried, and found right
- **Prices:** 125 random editions with all three choices, on the built server, against a day-by-day model of my own. All 3,750 estimates agreed, and so did each preview's difference and first change.
- **Access:** a visitor and a customer asking for another line's data and for drafts, and the request that keeps a customer's screen up to date. Also a change of line, a demotion and a disabling with the screen open, and staff inviting someone who outranks them.
- **Repeats and restarts:** up to eight callers at once who record, import, undo or publish, two directors who disable each other, and a killed server.
- **Logs:** odd dates, times, quotes and encodings, the download to mend, and 1 MB of quotes, commas or blank rows.
- **The page, in Chromium:** two people editing one draft, stale dialogs, a reload while typing, oddly written rates, midnight, a phone's width, and printing a 200-day estimate.
- **Size:** with 361,000 stays, about 20,000 of them in the yard, no query took over 0.6 s. The screens for a yard of 20,000 opened in about a second.
