The new categories
==================
Category    For           Opening balance
Car         yearly bills           550.00
Tax         yearly bills           950.00
Holiday     savings                  0.00
Unassigned                           0.00

2026-03, with income of 0.00
============================
Category        Old allocation  New allocation  Spent   Balance
Car                      55.00           55.00   0.00    605.00
Tax                       0.00            0.00   0.00    950.00
Holiday                   0.00            0.00   0.00      0.00
Unassigned                                               -55.00
Total, new app                                         1,500.00
Total, old app                                         1,500.00

The plan for yearly bills
=========================
Bill  Due        Cost  Held now
Car   2026-03  660.00    605.00
Tax   2026-04  900.00    950.00

2026-04, planned
================
Category  Allocation     Spent  Balance
Car            55.00    660.00     0.00
Tax             0.00    900.00    50.00
Total          55.00  1,560.00    50.00

2026-05, planned
================
Category  Allocation  Spent  Balance
Car            60.00   0.00    60.00
Tax            70.84   0.00   120.84
Total         130.84   0.00   180.84

Before you carry on
===================
- Car is due in 2026-03, but the plan only pays it in 2026-04. Check that it has
  its 660.00 in time. If it's already paid, move its due on a year.
- Anything above 900.00 in Tax will no longer spill into Holiday. The plan
  counts on that money, so leave it where it is.
