The new categories
==================
Category    For                Opening balance
Food        everyday spending             0.00
Holiday     savings                     500.00
Unassigned                                0.00

2026-03, with income of 0.00
============================
Category        Old allocation  New allocation  Spent  Balance
Food                      0.00            0.00  30.00   -30.00
Holiday                   0.00            0.00   0.00   500.00
Unassigned                                                0.00
Total, new app                                          470.00
Total, old app                                          470.00

Before you carry on
===================
- Food is 30.00 overspent so far in 2026-03. The new app will take whatever you
  haven't covered by the month's end from unassigned money, so next month
  allocate less by only that much.
- Overspending in Food will no longer spill into Holiday. From now on, move that
  money yourself.
