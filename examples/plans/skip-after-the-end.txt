The new categories
==================
Category    For           Opening balance
Roof        yearly bills             0.00
TV          yearly bills             0.00
Unassigned                           0.00

The plan for yearly bills
=========================
Bill  Due          Cost  Held now
Roof  2028-04  2,300.00      0.00
TV    2026-09    180.00      0.00

2026-04, planned
================
Category  Allocation  Spent  Balance
Roof          100.00   0.00   100.00
TV             30.00   0.00    30.00
Total         130.00   0.00   130.00
