# Notes

## Rules that must always hold
1. In every month, our envelopes plus our unassigned money come to the same total in both apps, to
   the cent.
2. Money that we set aside means the same: each new category ends each month with just what its old
   envelopes held, and unassigned money ends it unchanged.
3. Every purchase keeps its date and its amount. None is lost, and none is added.
4. Money for a yearly bill is never merged into an everyday envelope. The new budget tells its
   categories apart by name, so no two of them have the same one.
5. The new budget has no more categories than the new app allows.
6. Every figure that changed is explained, and so is any share in a skipped month. Every explanation
   adds up, in the history and in the plan, and no planned allocation is below zero.
7. Our old budget's file is never changed, and we never get half of a new one.
8. No spill moves money in a month that isn't over.
9. We're never told simply to move a yearly bill's money into another kind of envelope. With a plan,
   we're never told to move any money out of a category that holds a bill with a cost.
10. We're always told of a bill that ends below zero and so uses another bill's money, and of one
    that falls due before the plan starts.
11. If we follow the plan in the new app, each bill has its whole cost when it's paid, without using
    any other bill's money.
12. A plan changes none of the history's categories, months or purchases, and a planned payment
    never becomes a purchase. Skipping a month changes none of those either, nor any payment's month
    or amount.

## Other rules
- The history covers every month from the earliest entry's to the latest's, including empty ones.
  Entries may come in any order.
- When a budget is refused for a gap of over 24 months, the message gives the months of the entries
  on both sides of the earliest one.
- `current_month` isn't an entry, so it adds no months and bridges no gap. It may lie before or
  after all the entries. A value that isn't a month is refused, even `null`.
- Any listed spill is enough for the notice to check `current_month`, even one that's inside a
  category or never moved money.
- Spills run at a month's end, once each, in the order listed. In a month that isn't over they move
  nothing, so they add nothing to an envelope's use, but the new app's resets still happen.
- A spill out of a yearly bill is replayed, and isn't a merge. A notice points out each time that
  such money went to an envelope of another kind.
- The notice for an ended spill says to move that money by hand. But for a leftover spill from a
  yearly bill into another kind, or an overspending spill from another kind into a bill, it says to
  move only what the bill won't need, whether or not the spill ever moved money.
- With a plan, if an ended spill's money would come out of a category in which any bill has a cost,
  its notice says instead to leave that money where it is, whatever the other envelope's kind.
- With no months, the notices about overspending go by the opening balances, and say that a category
  "ends" overspent, whatever `current_month` is.
- The notices come in this order: money that left a bill, overspent categories, bills that use
  another's money, bills that a plan saves nothing for, bills that are due before it starts (all
  three in the envelopes' order), ended spills, and a last month that was taken as over or a
  `current_month` to check.
- A bill that's due before the plan starts gets its notice even if it already has its whole cost.
- With a plan, the notice for an overspent category of yearly bills says that the plan allows for
  it, even if the history's last month isn't over.
- A `cost` or a `due` that's `null` counts as left out, like an envelope's `category`.
- How far a `due` is from the plan's start is only checked with `--plan`. If several are too far,
  the first such bill is named.
- A budget that can't be grouped exits with 1, even if its plan would be refused too.
- If `current_month` leaves months between the history and the plan, nothing is allocated or paid in
  them.
- In the month that `--skip` names, each bill's share is 0.00, unless it's paid then and still lacks
  something. Such a plan isn't refused, and an overdue bill's second payment isn't saved for any
  earlier. No skipped month counts among the months left, even after the plan's end.
- What a bill "lacks" in a skipped month's explanation is its share. If it began overspent, its
  extra has a sentence of its own.
- The new app takes a shortfall from unassigned money at the start of the next month.
- The new app accepts a negative allocation.
- A negative opening balance is a shortfall, which the new app resets in the first month.
- Unassigned money may be negative in either app.
- An overspending spill moves the whole shortfall, even if that overspends the other envelope.
- Names are compared without regard to case or the spaces around them. A name can't be blank or hold
  a control character, two envelopes can't share one, and an envelope can't spill into itself.
- A name that's easy to mistake is accepted, such as a category called "Unassigned", or two names
  that differ only in an inner space or an invisible character.
- An unknown field, or an amount with a part of a cent, is refused.
- So that no figure can overflow, a file's amounts and costs, taken without their signs, may add up
  to at most 1,000,000,000,000,000.00.
- When envelopes tie for least used, the ones that are listed first are combined.
- A combined category is called "A + B + C", or "A + 3 more" if it has over three envelopes. If that
  name is taken, it gets a number, as in "A + B (2)".
- `--out` replaces an existing file, unless it's the old budget. It's saved before the report
  prints.
- The old budget isn't safe from another program that swaps files during a run. If `--out` becomes a
  link to it between the check and the save, it's written over.
