# Notes

## Open questions about the spec
1. **What is a spill?** The spec doesn't say whether leftovers or overspending spill, so a budget
   may have rules of both sorts. They run at the month's end, once each, in the order listed.
2. **What if the old app spilled money out of a yearly bill?** That happened, so it's replayed and
   isn't treated as a merge. The report points out each time that such money went to an envelope of
   another kind.
3. **Which envelopes are compatible?** Those of the same kind: everyday, savings or yearly bill. So
   two yearly bills may share a category, but only when nothing else can be combined.
4. **Who pays for a shortfall that the new app resets?** We assume that it's taken from unassigned
   money at the start of the next month.
5. **Does the new app accept a negative allocation?** We assume so. It's the only way to keep an
   envelope overspent for a second month, or to move a leftover out of one.

## Rules that must always hold
1. In every month, our envelopes plus our unassigned money come to the same total in both apps, to
   the cent.
2. Money that we set aside means the same: each new category ends each month with just what its old
   envelopes held, and unassigned money ends it unchanged.
3. Every purchase keeps its date and its amount. None is lost, and none is added.
4. Money for a yearly bill is never merged into an everyday envelope. The new budget tells its
   categories apart by name, so no two of them have the same one.
5. The new budget has no more categories than the new app allows.
6. Every figure that changed is explained, and the explanation adds up.
7. Our old budget's file is never changed, and we never get half of a new one.

## Other rules
- The history covers every month from the earliest entry's to the latest's, including empty ones.
  Entries may come in any order.
- A negative opening balance is a shortfall, which the new app resets in the first month.
- Unassigned money may be negative in either app.
- An overspending spill moves the whole shortfall, even if that overspends the other envelope.
- Names are compared without regard to case or the spaces around them. A name can't be blank or hold
  a control character, two envelopes can't share one, and an envelope can't spill into itself.
- An unknown field, or an amount with a part of a cent, is refused.
- So that no figure can overflow, a file's amounts, taken without their signs, may add up to at most
  1,000,000,000,000,000.00.
- When envelopes tie for least used, the ones that are listed first are combined.
- A combined category is called "A + B + C", or "A + 3 more" if it has over three envelopes. If that
  name is taken, it gets a number, as in "A + B (2)".
- `--out` replaces an existing file, unless it's the old budget. It's saved before the report prints.
