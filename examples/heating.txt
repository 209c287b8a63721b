The new categories
==================
Category    For                Opening balance
Heating     everyday spending           -30.00
Unassigned                                0.00

2026-01, with income of 100.00
==============================
Category        Old allocation  New allocation  Spent  Balance
Heating                 100.00           70.00  60.00    10.00
Unassigned                                                0.00
Total, new app                                           10.00
Total, old app                                           10.00

Heating
  - The allocation changes from 100.00 to 70.00.
  - It gets 30.00 less because the month began that much overspent. The old app
    carried that forward, but the new one has already taken it from unassigned
    money.
