The new categories
==================
Category    For           Opening balance
Gifts       savings                  0.00
Car         yearly bills             0.00
Unassigned                           0.00

2026-03, with income of 0.00
============================
Category        Old allocation  New allocation  Spent  Balance
Gifts                     0.00            0.00   0.00     0.00
Car                      50.00           50.00   0.00    50.00
Unassigned                                              -50.00
Total, new app                                            0.00
Total, old app                                            0.00

2026-04, with income of 0.00
============================
Category        Old allocation  New allocation  Spent  Balance
Gifts                     0.00            0.00   0.00     0.00
Car                       0.00            0.00   0.00    50.00
Unassigned                                              -50.00
Total, new app                                            0.00
Total, old app                                            0.00

2026-05, with income of 0.00
============================
Category        Old allocation  New allocation  Spent  Balance
Gifts                     0.00            0.00   0.00     0.00
Car                       0.00            0.00   0.00    50.00
Unassigned                                              -50.00
Total, new app                                            0.00
Total, old app                                            0.00

2026-06, with income of 0.00
============================
Category        Old allocation  New allocation  Spent  Balance
Gifts                     0.00            0.00   0.00     0.00
Car                       0.00            0.00   0.00    50.00
Unassigned                                              -50.00
Total, new app                                            0.00
Total, old app                                            0.00

2026-07, with income of 0.00
============================
Category        Old allocation  New allocation  Spent  Balance
Gifts                     0.00            0.00   0.00     0.00
Car                       0.00            0.00   0.00    50.00
Unassigned                                              -50.00
Total, new app                                            0.00
Total, old app                                            0.00

2026-08, with income of 0.00
============================
Category        Old allocation  New allocation  Spent  Balance
Gifts                     0.00            0.00   0.00     0.00
Car                       0.00            0.00   0.00    50.00
Unassigned                                              -50.00
Total, new app                                            0.00
Total, old app                                            0.00

2026-09, with income of 0.00
============================
Category        Old allocation  New allocation  Spent  Balance
Gifts                     0.00            0.00   0.00     0.00
Car                       0.00            0.00   0.00    50.00
Unassigned                                              -50.00
Total, new app                                            0.00
Total, old app                                            0.00

2026-10, with income of 0.00
============================
Category        Old allocation  New allocation  Spent  Balance
Gifts                     0.00            0.00   0.00     0.00
Car                       0.00            0.00   0.00    50.00
Unassigned                                              -50.00
Total, new app                                            0.00
Total, old app                                            0.00

2026-11, with income of 0.00
============================
Category        Old allocation  New allocation  Spent  Balance
Gifts                     0.00            0.00   0.00     0.00
Car                       0.00            0.00   0.00    50.00
Unassigned                                              -50.00
Total, new app                                            0.00
Total, old app                                            0.00

2026-12, with income of 0.00
============================
Category        Old allocation  New allocation  Spent  Balance
Gifts                   100.00          100.00   0.00   100.00
Car                       0.00            0.00   0.00    50.00
Unassigned                                             -150.00
Total, new app                                            0.00
Total, old app                                            0.00

The plan for yearly bills
=========================
Bill  Due        Cost  Held now
Car   2026-06  600.00     50.00

2027-01, planned
================
Category  Allocation   Spent  Balance
Car           550.00  600.00     0.00
Total         550.00  600.00     0.00

Before you carry on
===================
- Car is due in 2026-06, but the plan only pays it in 2027-01. Check that it has
  its 600.00 in time. If it's already paid, move its due on a year.
