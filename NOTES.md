# Notes

## Open questions about the spec
1. **What is a spill?** The spec doesn't say whether leftovers or overspending spill, so a budget
   may have rules of both sorts. They run at the month's end, once each, in the order listed.
2. **What if the old app spilled money out of a yearly bill?** That happened, so it's replayed and
   isn't treated as a merge. The report points out each time that such money went to an envelope of
   another kind. It also says to keep making that move by hand, as for any spill that ends. We could
   refuse such a budget, or advise against the move.
3. **Which envelopes are compatible?** Those of the same kind: everyday, savings or yearly bill. So
   two yearly bills may share a category, but only when nothing else can be combined. One bill's
   shortfall is then hidden by the other's savings: -200.00 and 900.00 show as 700.00, with no
   notice.
4. **Who pays for a shortfall that the new app resets?** We assume that it's taken from unassigned
   money at the start of the next month.
5. **Does the new app accept a negative allocation?** We assume so. It's the only way to keep an
   envelope overspent for a second month, or to move a leftover out of one.
6. **Is the file's last month over?** We assume so, and run its spills. If Food has 360.00 left on
   the 9th and its leftover spills into Holiday, the new budget leaves Food with nothing for the
   rest of that month. The file or an option could say that the last month is still open.
7. **Should a date that's far from all the others be refused?** It's taken as written, with no
   warning. So 2062 for 2026 moves that purchase and adds 36 years of months, and 9026 writes about
   1 GB for 30 envelopes. We could refuse a long gap, or point it out.
8. **Should a name that's easy to mistake be refused?** It's accepted, and the figures are right. But
   a category called "Unassigned" reads like the report's own row, and names that differ only in an
   inner space or an invisible character look alike.
9. **Must the old budget be safe from another program that swaps files during a run?** It isn't. If
   `--out` becomes a link to it between the check and the save, it's written over. Refusing an
   `--out` that exists would prevent that, but a rerun would then need a new name.

## Rules that must always hold
1. In every month, our envelopes plus our unassigned money come to the same total in both apps, to
   the cent.
2. Money that we set aside means the same: each new category ends each month with just what its old
   envelopes held, and unassigned money ends it unchanged.
3. Every purchase keeps its date and its amount. None is lost, and none is added.
4. Money for a yearly bill is never merged into an everyday envelope. The new budget tells its
   categories apart by name, so no two of them have the same one.
5. The new budget has no more categories than the new app allows.
6. Every figure that changed is explained, and the explanation adds up.
7. Our old budget's file is never changed, and we never get half of a new one.

## Other rules
- The history covers every month from the earliest entry's to the latest's, including empty ones.
  Entries may come in any order.
- A negative opening balance is a shortfall, which the new app resets in the first month.
- Unassigned money may be negative in either app.
- An overspending spill moves the whole shortfall, even if that overspends the other envelope.
- Names are compared without regard to case or the spaces around them. A name can't be blank or hold
  a control character, two envelopes can't share one, and an envelope can't spill into itself.
- An unknown field, or an amount with a part of a cent, is refused.
- So that no figure can overflow, a file's amounts, taken without their signs, may add up to at most
  1,000,000,000,000,000.00.
- When envelopes tie for least used, the ones that are listed first are combined.
- A combined category is called "A + B + C", or "A + 3 more" if it has over three envelopes. If that
  name is taken, it gets a number, as in "A + B (2)".
- `--out` replaces an existing file, unless it's the old budget. It's saved before the report prints.
