# Notes

## Rules that always hold
Those about today and the past hold even if the server's clock is set back, within the limits that README.md gives.

### Who may see and do what
- A visitor can only sign in or choose a password. Nobody gets an account without an invitation.
- Someone from a shipping line sees that line's containers and charges, and the published editions. They change nothing but their own password.
- A shipping line never sees another line's containers, or a gate's log, its name or its counts. It never sees a draft or learns that there is one.
- A customer's line is always one that exists. Drafts and decisions belong to the terminal, which is never a line.
- Staff see every line. They add lines, invite the lines' people, record and correct stays, import the gate's log, undo an import, and write drafts.
- A director may do all that staff may. Only a director publishes or withdraws an edition, gives out roles, or loads the sample data.
- Disabling someone, or lowering their role, withdraws every unaccepted invitation that's theirs, for any role. An invitation belongs to whoever last sent it or raised its invitee's role. Enabling them restores none, and accepted accounts stay.

### Prices
- Each day of a stay is priced once, in whole cents, under exactly one edition.
- A new edition never changes the price of today or of an earlier day. Once a stay has been recorded, even one that's now void, an edition that has started is never changed or removed.
- A container's free days are those that it was given on arrival, and only a switch with extra free days adds to them. No edition restarts them or takes one away, and no free day follows a paid one.
- Within an edition, the daily rate never falls as a stay gets longer.
- If an edition lets current stays keep their terms, it changes nothing for a container that arrived before it starts. If it switches them, it prices every container from its starting date, even one that had kept older terms, until a later one takes over.
- An item of an estimate or a statement has one edition and one rate. A stay's monthly statements add up to its charges so far, with each day once.
- A director publishes only the draft that they saw, onto the price book that they saw it against. Only a change to one of those, or a starting date that no longer fits, stops them. Work on stays or lines never does.
- For the yard as it stands, publishing changes each line's charges by just what the preview shows. It changes no amount for a line's containers before the date that the preview gives, and none at all if it gives none.

### Stays
- A container is never in the yard twice at once, and never leaves before it arrives.
- No arrival or departure is recorded for a day that hasn't come.
- A stay always has a price, so none begins before the first edition, and that edition can't be withdrawn once there's a stay.
- A stay is never erased or given to another line or container, and every change to it is added to its history.

### Imports
- Quotes never hide a log's move without staff being told, within the limit that README.md gives. A log that's refused for its quotes names the first row that could hide one. If a quote is never closed, each line is a row, so nothing is joined.
- However logs overlap, no move is imported twice, unless an undo took it back.
- An import records exactly the moves that its check showed, all or none, whatever the order of its rows.
- An import never begins a stay and leaves it in the yard while skipping its departure in the same log. A row that repeats another's five values isn't a second departure.
- A log that staff have cancelled is never recorded.
- Undoing an import straight away puts every line's charges and statements back as they were.
- An import stays on record, and is undone at most once.

## Other rules

### Editions and previews
- An edition prices four types of container: 20 ft dry, 40 ft dry, reefer and dangerous goods. Each has 0 to 90 free days, and one or more rates from S$0.01 to S$100,000, each higher than the last.
- An edition starts after the one before it, and within a year of the day that it's published. Today has been charged already, so only the first can start before tomorrow. A draft whose date doesn't fit is kept, and its screen says why it can't be previewed or published.
- The first edition's form suggests no date, and says that it has to start no later than the earliest arrival still in the yard.
- Every screen that describes a draft's choice for the containers in the yard tells the three choices apart.
- A container gets extra free days even if its own run out on the day before the switch, and a later switch can raise them again. Its screen shows them as soon as the edition is published. One that leaves before the starting date isn't switched and gets none, but only supposing that departure in an estimate doesn't take them off its screen.
- If a container's free days are used up, and the edition that it switched to would still have been free, it pays that edition's first rate.
- A preview covers 7, 14, 30 or 90 days from the starting date, and supposes that every container now in the yard stays for the whole period. Its figures keep up with the yard. “If switched” is a plain switch, unless the draft passes on extra free days.
- Whatever its period, a preview gives each line the first date on which the draft would raise or lower a day's amount for any of its containers now in the yard, however long they stayed, or else says "Never". A new edition number with the same amount is no change.
- A director may publish a draft that they wrote themselves. Lines see the edition at once, and it's in their estimates for the days to come.
- A director can turn the newest edition back into a draft until it starts, or at any time before the first stay, and the next one takes its number. Lines can guess that it's a draft again, but what becomes of it is hidden.

### Stays and charges
- The days of arrival and departure both count, as whole calendar days in Singapore.
- An estimate can suppose a departure up to a year ahead. This month's statement runs through today. The figures are estimates before GST, and aren't invoices.
- A container's number needs a correct ISO 6346 check digit. Up to 500 arrivals are recorded together, and if one is refused, none is saved.
- A container can come back on the day that it left, unless it also arrived that day. That's a new stay with its own free days, and the day counts in both.
- A stay that's already over can be recorded with both of its dates, even if its container has been back since.
- A departure is recorded once. To change it, or a stay's arrival or type, staff correct the stay and give a reason. Its charges change to match.
- A stay with the wrong number or line is voided and recorded again. A void stay costs nothing, is seen only by staff, and can't be restored.
- A month is never closed. Any of the staff can change a past month's statement, by a correction, a late record or a void. A void stay just vanishes from it.
- A line can read its stays' histories, with the reasons and the names of the staff who made each change. A history says if a move came from the gate's log, and if that was undone.

### Searches, lines and people
- Every search among containers finds a number whatever its case, spaces or hyphens, in the search or in a log. Part of a number will do. In a statement, a draft, an import or a check, a word that starts with a hyphen, like -30, is only taken for part of a number if the search has all of that number.
- A list's search, filters and order can have up to 12,000 bytes in all.
- No two lines have the same code or name. Case, spaces and invisible characters don't make a name different. A line can be renamed, but not removed.
- An invitation from before the app recorded senders belongs to nobody, and runs out its week, unless someone sends it again, raises its invitee's role or withdraws it.
- The sample data can only be loaded while there are no lines or editions, and can't be removed.

### Reading a log
- A log has commas or tabs, and is refused whole unless it has each of its five headings once, in any order. Other columns, blank rows, case and surrounding spaces are ignored.
- Every row needs all five values, even if it only has text in another column. Move is IN or OUT, Line is a code, and Type is 20, 40, RF, DG or the app's name for it.
- A date is like 2027-02-20, 20/02/2027 or 1/3/2027. A time after it is ignored, but one with a time zone can't be read, since its day may not be Singapore's.
- The refusal of a log with the month first names the first such row, whatever else is wrong with that row or its time.
- Rows are numbered as in a spreadsheet, so the headings and blank rows count. A move that's in several rows is counted once.
- A check shows what was written below each date that it read. Its search and its download use what was written.

### Checking, recording and undoing a log
- A move is known if a stay that isn't void has it. Otherwise it's overruled, and skipped, if an import recorded it and no undo took it back. Otherwise it's a problem if it can't be read, is an OUT with no stay, or breaks a rule, and it gives only its first reason. Otherwise it's new.
- OUTs are taken by date, and each ends the earliest stay that has its container, line and type, and no departure. The rules for stays apply to each container after all its moves. If two new stays overlap, both of their arrivals are problems.
- An IN is a problem if it would begin a stay that's left in the yard, while the same log has an overruled OUT for that container, line and type, on or after that day. Its reason tells staff to record the stay by hand, even if it would also overlap another.
- A container with any problem is left out whole. Its known and overruled rows keep those outcomes, and only its other rows are in the download, with reasons. A row whose container can't be read is left out alone.
- New stays get references by date, and then by container number.
- A check gives each line's arrivals and departures, the change in its charges through today, and how much of that falls before this month.
- Recording is refused, and the fresh check is shown, if the new moves have changed or a departure would end another stay. Other gate work doesn't stop it. Nor does a corrected arrival of a stay that it ends, though the change in charges may then differ from the check's. With nothing new, nothing is saved.
- Cancel can't be pressed while Record is waiting. If Record ends without knowing whether the log was saved, the page says so, and closes the check instead of offering Cancel.
- Recording empties the paste box only if it still has the log that was recorded.
- Undoing takes a reason. It voids the stays that the import began, and removes the departures that it added to others, and those moves can then be imported again. A stay that has been voided since is left alone, and its moves stay overruled.
- An undo is refused whole, naming the stays, if any other's type or dates differ from how the import left them, or a container would be in the yard twice. So is one that would reopen a stay while the clock is set back to before its arrival.
