The new categories
==================
Category    For           Opening balance
Tax + TV    yearly bills           900.00
Car         yearly bills          -200.00
Unassigned                           0.00

Tax + TV
  - It combines 2 envelopes for yearly bills, to fit the limit.
  - Its opening balance is Tax 900.00 + TV 0.00.

The plan for yearly bills
=========================
Bill  Due        Cost  Held now
Tax   2026-04  900.00    900.00

2026-03, planned
================
Category  Allocation  Spent  Balance
Tax + TV        0.00   0.00   900.00
Car             0.00   0.00     0.00
Total           0.00   0.00   900.00

Tax + TV
  - The shares are Tax 0.00 + TV 0.00.
  - Spending is Tax 0.00 + TV 0.00.
  - The balance is Tax 900.00 + TV 0.00.

Car
  - Car began 200.00 overspent, so it gets that much extra.
  - The new app has already taken 200.00 of that from unassigned money, so it
    isn't allocated again.

2026-04, planned
================
Category  Allocation   Spent  Balance
Tax + TV        0.00  900.00     0.00
Car             0.00    0.00     0.00
Total           0.00  900.00     0.00

Tax + TV
  - The shares are Tax 0.00 + TV 0.00.
  - Spending is Tax 900.00 + TV 0.00.
  - The balance is Tax 0.00 + TV 0.00.

Before you carry on
===================
- Car ends 200.00 overspent. Next month the new app will take that from
  unassigned money, and the plan allows for that.
- TV (now in the category Tax + TV) has no cost or due month, so the plan saves
  nothing for it.
- Car has no cost or due month, so the plan saves nothing for it.
- Overspending in Car will no longer spill into TV (now in the category Tax +
  TV). The plan counts on that money, so leave it where it is.
- A leftover in Car will no longer spill into Tax (now in the category Tax +
  TV). From now on, move that money yourself.
