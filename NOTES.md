# Notes

## Rules that must always hold
1. In every month, our envelopes plus our unassigned money come to the same total in both apps, to
   the cent.
2. Money that we set aside means the same: each new category ends each month with just what its old
   envelopes held, and unassigned money ends it unchanged.
3. Every purchase keeps its date and its amount. None is lost, and none is added.
4. Money for a yearly bill is never merged into an everyday envelope. The new budget tells its
   categories apart by name, so no two of them have the same one.
5. The new budget has no more categories than the new app allows.
6. Every figure that changed is explained, and so is any share in a skipped month. Every explanation
   adds up, in the history and in the plan, and no planned allocation is below zero.
7. Our old budget's file is never changed, and we never get half of a new one.
8. No spill moves money in a month that isn't over.
9. We're never told simply to move a yearly bill's money into another kind of envelope. With a plan,
   we're never told to move any money out of a category that holds a bill with a cost.
10. We're always told of a bill that ends below zero and so uses another bill's money, and of one
    that falls due before the plan starts.
11. If we follow the plan in the new app, each bill has its whole cost when it's paid, without using
    any other bill's money.
12. A plan changes none of the history's categories, months or purchases, and a planned payment
    never becomes a purchase. Skipping a month changes none of those either, nor any payment's month
    or amount.

## Other rules
### The old budget's file
- Entries may come in any order.
- `current_month` isn't an entry, so it adds no months and bridges no gap. It may lie before or
  after all the entries. A value that isn't a month is refused, even `null`.
- A `cost` or a `due` that's `null` counts as left out, like an envelope's `category`.
- Names are compared without regard to case or the spaces around them. A name can't be blank or hold
  a control character, two envelopes can't share one, and an envelope can't spill into itself.
- An unknown field, or an amount with a part of a cent, is refused.
- So that no figure can overflow, a file's amounts and costs, taken without their signs, may add up
  to at most 1,000,000,000,000,000.00.
- When a budget is refused for a gap of over 24 months, the message gives the months of the entries
  on both sides of the earliest one.

### The two apps
- Spills run once each, in the order listed. An overspending spill moves the whole shortfall, even
  if that overspends the other envelope.
- The new app's resets happen even in a month that isn't over. A negative opening balance is a
  shortfall, which it resets in the first month.
- The new app accepts a negative allocation, and unassigned money may be negative in either app.

### Categories
- When envelopes tie for least used, the ones that are listed first are combined.
- A combined category is called "A + B + C", or "A + 3 more" if it has over three envelopes. If that
  name is taken, it gets a number, as in "A + B (2)".

### The plan
- A budget that can't be grouped exits with 1, even if its plan would be refused too.
- If several bills are due too far from the plan's start, the refusal names the first.
- If `current_month` leaves months between the history and the plan, nothing is allocated or paid in
  them.
- What a bill "lacks" in a skipped month's explanation is its share. If it began overspent, its
  extra has a sentence of its own.

### The report
- The new budget is saved before the report prints.
- The notices come in this order: money that left a bill, overspent categories, bills that use
  another's money, bills that a plan saves nothing for, bills that are due before it starts (all
  three in the envelopes' order), ended spills, and a last month that was taken as over or a
  `current_month` to check.
- With no months, the notices about overspending go by the opening balances, and say that a category
  "ends" overspent, whatever `current_month` is.
