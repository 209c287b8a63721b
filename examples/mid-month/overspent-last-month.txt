The new categories
==================
Category    For                Opening balance
Food        everyday spending             0.00
Heating     everyday spending             0.00
Holiday     savings                     500.00
Unassigned                                0.00

2026-03, with income of 0.00
============================
Category        Old allocation  New allocation  Spent  Balance
Food                      0.00           30.00  30.00     0.00
Heating                   0.00            0.00  45.00   -45.00
Holiday                   0.00          -30.00   0.00   470.00
Unassigned                                                0.00
Total, new app                                          425.00
Total, old app                                          425.00

Food
  - The allocation changes from 0.00 to 30.00.
  - It gets 30.00 more because the old app took that much from Holiday to cover
    overspending in Food.

Holiday
  - The allocation changes from 0.00 to -30.00.
  - It gets 30.00 less because the old app took that much from Holiday to cover
    overspending in Food.
  - An allocation below zero hands money back to unassigned.

Before you carry on
===================
- Heating ends 45.00 overspent. Next month the new app will take that from
  unassigned money, so allocate that much less than usual to stay as you were.
- Overspending in Food will no longer spill into Holiday. From now on, move that
  money yourself.
