The new categories
==================
Category    For                Opening balance
Food        everyday spending             0.00
Tax         yearly bills                725.00
Unassigned                                0.00

2026-03, with income of 500.00
==============================
Category        Old allocation  New allocation   Spent  Balance
Food                    400.00          400.00  380.50    19.50
Tax                      75.00           75.00    0.00   800.00
Unassigned                                                25.00
Total, new app                                           844.50
Total, old app                                           844.50

The plan for yearly bills
=========================
Bill  Due        Cost  Held now
Tax   2026-06  900.00    800.00

2026-04, planned
================
Category  Allocation  Spent  Balance
Tax            33.34   0.00   833.34
Total          33.34   0.00   833.34

2026-05, planned
================
Category  Allocation  Spent  Balance
Tax            33.33   0.00   866.67
Total          33.33   0.00   866.67

2026-06, planned
================
Category  Allocation   Spent  Balance
Tax            33.33  900.00     0.00
Total          33.33  900.00     0.00

2026-07, planned
================
Category  Allocation  Spent  Balance
Tax            75.00   0.00    75.00
Total          75.00   0.00    75.00
