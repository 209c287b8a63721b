The new categories
==================
Category    For                Opening balance
Food        everyday spending             0.00
Tax         yearly bills                  0.00
Unassigned                                0.00

2026-06, with income of 500.00
==============================
Category        Old allocation  New allocation   Spent  Balance
Food                    300.00          300.00  280.00    20.00
Tax                     100.00          100.00  150.00   -50.00
Unassigned                                               100.00
Total, new app                                            70.00
Total, old app                                            70.00

The plan for yearly bills
=========================
Bill  Due        Cost  Held now
Tax   2026-09  240.00    -50.00

2026-07, planned (skipped)
==========================
Category  Allocation  Spent  Balance
Tax             0.00   0.00     0.00
Total           0.00   0.00     0.00

Tax
  - Tax began 50.00 overspent, so it gets that much extra.
  - The new app has already taken 50.00 of that from unassigned money, so it
    isn't allocated again.

2026-08, planned
================
Category  Allocation  Spent  Balance
Tax           120.00   0.00   120.00
Total         120.00   0.00   120.00

2026-09, planned
================
Category  Allocation   Spent  Balance
Tax           120.00  240.00     0.00
Total         120.00  240.00     0.00

Before you carry on
===================
- Tax ends 50.00 overspent. Next month the new app will take that from
  unassigned money, and the plan allows for that.
