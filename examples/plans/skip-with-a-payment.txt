The new categories
==================
Category        For           Opening balance
TV + Car + Tax  yearly bills           980.00
Unassigned                               0.00

TV + Car + Tax
  - It combines 3 envelopes for yearly bills, to fit the limit.
  - Its opening balance is TV -20.00 + Car 100.00 + Tax 900.00.

The plan for yearly bills
=========================
Bill  Due        Cost  Held now
TV    2027-01  120.00    -20.00
Car   2026-12  400.00    100.00
Tax   2026-12  900.00    900.00

2026-12, planned (skipped)
==========================
Category        Allocation     Spent  Balance
TV + Car + Tax      320.00  1,300.00     0.00
Total               320.00  1,300.00     0.00

TV + Car + Tax
  - The shares are TV 0.00 + Car 300.00 + Tax 0.00.
  - Car is paid this month and lacks 300.00, so it gets that much though the
    month is skipped.
  - TV began 20.00 overspent, so it gets that much extra.
  - Spending is TV 0.00 + Car 400.00 + Tax 900.00.
  - The balance is TV 0.00 + Car 0.00 + Tax 0.00.

2027-01, planned
================
Category        Allocation   Spent  Balance
TV + Car + Tax      238.19  120.00   118.19
Total               238.19  120.00   118.19

TV + Car + Tax
  - The shares are TV 120.00 + Car 36.37 + Tax 81.82.
  - Spending is TV 120.00 + Car 0.00 + Tax 0.00.
  - The balance is TV 0.00 + Car 36.37 + Tax 81.82.

Before you carry on
===================
- TV (now in the category TV + Car + Tax) ends 20.00 overspent, and is using
  money that was set aside for another bill.
