The new categories
==================
Category    For           Opening balance
Car         yearly bills           650.00
Unassigned                           0.00

The plan for yearly bills
=========================
Bill  Due        Cost  Held now
Car   2025-12  600.00    650.00

2026-11, planned
================
Category  Allocation   Spent  Balance
Car             0.00  600.00    50.00
Total           0.00  600.00    50.00

2026-12, planned (skipped)
==========================
Category  Allocation   Spent  Balance
Car           550.00  600.00     0.00
Total         550.00  600.00     0.00

Car
  - Car is paid this month and lacks 550.00, so it gets that much though the
    month is skipped.

2027-01, planned
================
Category  Allocation  Spent  Balance
Car            54.55   0.00    54.55
Total          54.55   0.00    54.55

Before you carry on
===================
- Car is due in 2025-12, but the plan only pays it in 2026-11. Check that it has
  its 600.00 in time. If it's already paid, move its due on a year.
