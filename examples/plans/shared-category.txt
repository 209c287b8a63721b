The new categories
==================
Category    For           Opening balance
Tax + Car   yearly bills         1,300.00
Unassigned                           0.00

Tax + Car
  - It combines 2 envelopes for yearly bills, to fit the limit.
  - Its opening balance is Tax 900.00 + Car 400.00.

2026-03, with income of 0.00
============================
Category        Old allocation  New allocation   Spent  Balance
Tax + Car                 0.00            0.00  600.00   700.00
Unassigned                                                 0.00
Total, new app                                           700.00
Total, old app                                           700.00

Tax + Car
  - The old allocation is Tax 0.00 + Car 0.00.
  - Spending is Tax 0.00 + Car 600.00.
  - The balance is Tax 900.00 + Car -200.00.

The plan for yearly bills
=========================
Bill  Due          Cost  Held now
Tax   2027-01  1,000.00    900.00
Car   2026-05    600.00   -200.00

2026-04, planned
================
Category   Allocation  Spent   Balance
Tax + Car      510.00   0.00  1,210.00
Total          510.00   0.00  1,210.00

Tax + Car
  - The shares are Tax 10.00 + Car 300.00.
  - Car began 200.00 overspent, so it gets that much extra.
  - Spending is Tax 0.00 + Car 0.00.
  - The balance is Tax 910.00 + Car 300.00.

2026-05, planned
================
Category   Allocation   Spent  Balance
Tax + Car      310.00  600.00   920.00
Total          310.00  600.00   920.00

Tax + Car
  - The shares are Tax 10.00 + Car 300.00.
  - Spending is Tax 0.00 + Car 600.00.
  - The balance is Tax 920.00 + Car 0.00.

2026-06, planned
================
Category   Allocation  Spent  Balance
Tax + Car       60.00   0.00   980.00
Total           60.00   0.00   980.00

Tax + Car
  - The shares are Tax 10.00 + Car 50.00.
  - Spending is Tax 0.00 + Car 0.00.
  - The balance is Tax 930.00 + Car 50.00.

Before you carry on
===================
- Car (now in the category Tax + Car) ends 200.00 overspent, and is using money
  that was set aside for another bill.
