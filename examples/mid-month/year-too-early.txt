The new categories
==================
Category    For                Opening balance
Food        everyday spending             0.00
Holiday     savings                       0.00
Unassigned                                0.00

2026-02, with income of 0.00
============================
Category        Old allocation  New allocation  Spent  Balance
Food                    100.00          100.00   0.00   100.00
Holiday                   0.00            0.00   0.00     0.00
Unassigned                                             -100.00
Total, new app                                            0.00
Total, old app                                            0.00

2026-03, with income of 0.00
============================
Category        Old allocation  New allocation  Spent  Balance
Food                    360.00          360.00   0.00   460.00
Holiday                   0.00            0.00   0.00     0.00
Unassigned                                             -460.00
Total, new app                                            0.00
Total, old app                                            0.00

Before you carry on
===================
- A leftover in Food will no longer spill into Holiday. From now on, move that
  money yourself.
- The last entry is in 2026-03, but current_month is 2025-03. Check both, since
  spills run only before current_month.
