The new categories
==================
Category    For           Opening balance
Car         yearly bills           300.00
Unassigned                           0.00

The plan for yearly bills
=========================
Bill  Due        Cost  Held now
Car   2027-02  600.00    300.00

2026-11, planned
================
Category  Allocation  Spent  Balance
Car           100.00   0.00   400.00
Total         100.00   0.00   400.00

2026-12, planned (skipped)
==========================
Category  Allocation  Spent  Balance
Car             0.00   0.00   400.00
Total           0.00   0.00   400.00

2027-01, planned
================
Category  Allocation  Spent  Balance
Car           100.00   0.00   500.00
Total         100.00   0.00   500.00

2027-02, planned
================
Category  Allocation   Spent  Balance
Car           100.00  600.00     0.00
Total         100.00  600.00     0.00

2027-03, planned
================
Category  Allocation  Spent  Balance
Car            54.55   0.00    54.55
Total          54.55   0.00    54.55
