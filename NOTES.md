# Notes

## Open questions
The brief leaves these open. Each has the answer that the app gives today.

- **Whose free days does a container have after it switches?** Those that it was given on arrival. A new edition neither adds to them nor takes any away. If they're used up, and the new edition would still have been free, it pays the new edition's first rate.
- **Do the days of arrival and departure count?** Both do, as whole calendar days in Singapore.
- **Is today a past day?** Yes, since it has been charged already. A new edition starts tomorrow at the earliest. Only the first may start earlier, as there's nothing to reprice.
- **May staff correct a stay's dates?** Yes, and that changes its charges. They have to give a reason, which the shipping line can read.
- **Is GST included?** No. The figures are estimates before tax, and aren't invoices.

## Rules that always hold

### Who may see and do what
- A visitor sees only the sign-in form. Nobody gets an account without an invitation.
- Someone from a shipping line sees that line's containers and charges, and the published editions. They change nothing but their own password.
- A shipping line never sees another line's containers, and never sees a draft or learns that there is one.
- Staff see every line. They add lines, invite the lines' people, record and correct stays, and write drafts.
- A director may do all that staff may. Only a director publishes or withdraws an edition, gives out roles, or loads the sample data.

### Prices
- Each day of a stay is priced once, in whole cents, under exactly one edition.
- A new edition never changes the price of today or of an earlier day.
- A new edition never restarts the free days. Once a container has paid for a day, it never gets another free one.
- Within an edition, the daily rate never falls as a stay gets longer.
- If an edition lets current stays keep their terms, it changes nothing for a container that arrived before it starts. If it switches them, it prices every container from its starting date.
- An edition that has started is never changed or removed.
- A director publishes only the draft that they saw, with the effect on each customer that they saw.

### Stays
- A container is never in the yard twice at once, and never leaves before it arrives.
- No arrival or departure is recorded for a day that hasn't come, or before the first edition starts.
- A stay is never erased or moved to another line, and every change to it is added to its history.
