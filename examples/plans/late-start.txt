The new categories
==================
Category    For           Opening balance
Tax + Car   yearly bills         1,300.00
Unassigned                           0.00

Tax + Car
  - It combines 2 envelopes for yearly bills, to fit the limit.
  - Its opening balance is Tax 900.00 + Car 400.00.

2026-03, with income of 0.00
============================
Category        Old allocation  New allocation   Spent  Balance
Tax + Car                 0.00            0.00  600.00   700.00
Unassigned                                                 0.00
Total, new app                                           700.00
Total, old app                                           700.00

Tax + Car
  - The old allocation is Tax 0.00 + Car 0.00.
  - Spending is Tax 0.00 + Car 600.00.
  - The balance is Tax 700.00 + Car 0.00.

The plan for yearly bills
=========================
Bill  Due        Cost  Held now
Tax   2028-06  900.00    700.00
Car   2025-07  100.00      0.00

2026-06, planned
================
Category   Allocation   Spent  Balance
Tax + Car      108.00  100.00   708.00
Total          108.00  100.00   708.00

Tax + Car
  - The shares are Tax 8.00 + Car 100.00.
  - Spending is Tax 0.00 + Car 100.00.
  - The balance is Tax 708.00 + Car 0.00.

2026-07, planned
================
Category   Allocation   Spent  Balance
Tax + Car      108.00  100.00   716.00
Total          108.00  100.00   716.00

Tax + Car
  - The shares are Tax 8.00 + Car 100.00.
  - Spending is Tax 0.00 + Car 100.00.
  - The balance is Tax 716.00 + Car 0.00.

Before you carry on
===================
- Car (now in the category Tax + Car) is due in 2025-07, but the plan only pays
  it in 2026-06. Check that it has its 100.00 in time. If it's already paid,
  move its due on a year.
- The last entry is in 2026-03, but current_month is 2026-06. Check both, since
  spills run only before current_month.
