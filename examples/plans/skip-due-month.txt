The new categories
==================
Category    For           Opening balance
Tax + Car   yearly bills            99.99
Unassigned                           0.00

Tax + Car
  - It combines 2 envelopes for yearly bills, to fit the limit.
  - Its opening balance is Tax 99.99 + Car 0.00.

The plan for yearly bills
=========================
Bill  Due        Cost  Held now
Tax   2026-12  300.00     99.99
Car   2027-01  100.00      0.00

2026-10, planned
================
Category   Allocation  Spent  Balance
Tax + Car      133.35   0.00   233.34
Total          133.35   0.00   233.34

Tax + Car
  - The shares are Tax 100.01 + Car 33.34.
  - Spending is Tax 0.00 + Car 0.00.
  - The balance is Tax 200.00 + Car 33.34.

2026-11, planned
================
Category   Allocation  Spent  Balance
Tax + Car      133.33   0.00   366.67
Total          133.33   0.00   366.67

Tax + Car
  - The shares are Tax 100.00 + Car 33.33.
  - Spending is Tax 0.00 + Car 0.00.
  - The balance is Tax 300.00 + Car 66.67.

2026-12, planned (skipped)
==========================
Category   Allocation   Spent  Balance
Tax + Car        0.00  300.00    66.67
Total            0.00  300.00    66.67

Tax + Car
  - The shares are Tax 0.00 + Car 0.00.
  - Spending is Tax 300.00 + Car 0.00.
  - The balance is Tax 0.00 + Car 66.67.

2027-01, planned
================
Category   Allocation   Spent  Balance
Tax + Car       60.61  100.00    27.28
Total           60.61  100.00    27.28

Tax + Car
  - The shares are Tax 27.28 + Car 33.33.
  - Spending is Tax 0.00 + Car 100.00.
  - The balance is Tax 27.28 + Car 0.00.
