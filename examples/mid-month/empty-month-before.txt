The new categories
==================
Category    For                Opening balance
Food        everyday spending             0.00
Treats      everyday spending             0.00
Holiday     savings                       0.00
Unassigned                                0.00

2026-01, with income of 100.00
==============================
Category        Old allocation  New allocation  Spent  Balance
Food                    100.00            0.00   0.00     0.00
Treats                    0.00          100.00   0.00   100.00
Holiday                   0.00            0.00   0.00     0.00
Unassigned                                                0.00
Total, new app                                          100.00
Total, old app                                          100.00

Food
  - The allocation changes from 100.00 to 0.00.
  - It gets 100.00 less because the old app spilled that much from Food into
    Treats.

Treats
  - The allocation changes from 0.00 to 100.00.
  - It gets 100.00 more because the old app spilled that much from Food into
    Treats.

Before you carry on
===================
- A leftover in Treats will no longer spill into Holiday. From now on, move that
  money yourself.
- A leftover in Food will no longer spill into Treats. From now on, move that
  money yourself.
- The last entry is in 2026-01, but current_month is 2026-03. Check both, since
  spills run only before current_month.
