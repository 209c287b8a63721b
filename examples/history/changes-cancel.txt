The new categories
==================
Category    For                Opening balance
Heating     everyday spending           -30.00
Food        everyday spending             0.00
Holiday     savings                     500.00
Unassigned                              120.00

2026-01, with income of 500.00
==============================
Category        Old allocation  New allocation   Spent  Balance
Heating                 100.00          100.00   90.00    10.00
Food                    400.00          370.00  370.00     0.00
Holiday                   0.00            0.00    0.00   500.00
Unassigned                                               120.00
Total, new app                                           630.00
Total, old app                                           630.00

Heating
  - The allocation stays at 100.00, since its changes cancel out.
  - It gets 30.00 less because the month began that much overspent. The old app
    carried that forward, but the new one has already taken it from unassigned
    money.
  - It gets 30.00 more because the old app spilled that much from Food into
    Heating.

Food
  - The allocation changes from 400.00 to 370.00.
  - It gets 30.00 less because the old app spilled that much from Food into
    Heating.

Before you carry on
===================
- A leftover in Food will no longer spill into Heating. From now on, move that
  money yourself.
