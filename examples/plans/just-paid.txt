The new categories
==================
Category        For           Opening balance
Car + Tax + TV  yearly bills         2,100.00
Holiday         savings                  0.00
Unassigned                               0.00

Car + Tax + TV
  - It combines 3 envelopes for yearly bills, to fit the limit.
  - Its opening balance is Car 1,200.00 + Tax 900.00 + TV 0.00.

2026-03, with income of 0.00
============================
Category        Old allocation  New allocation     Spent  Balance
Car + Tax + TV            0.00            0.00  1,200.00   900.00
Holiday                   0.00            0.00      0.00     0.00
Unassigned                                                   0.00
Total, new app                                             900.00
Total, old app                                             900.00

Car + Tax + TV
  - The old allocation is Car 0.00 + Tax 0.00 + TV 0.00.
  - Spending is Car 1,200.00 + Tax 0.00 + TV 0.00.
  - The balance is Car 0.00 + Tax 900.00 + TV 0.00.

The plan for yearly bills
=========================
Bill  Due          Cost  Held now
Car   2026-03  1,200.00      0.00
Tax   2026-04    900.00    900.00

2026-04, planned
================
Category        Allocation     Spent  Balance
Car + Tax + TV    1,200.00  2,100.00     0.00
Total             1,200.00  2,100.00     0.00

Car + Tax + TV
  - The shares are Car 1,200.00 + Tax 0.00 + TV 0.00.
  - Spending is Car 1,200.00 + Tax 900.00 + TV 0.00.
  - The balance is Car 0.00 + Tax 0.00 + TV 0.00.

Before you carry on
===================
- TV (now in the category Car + Tax + TV) has no cost or due month, so the plan
  saves nothing for it.
- Car (now in the category Car + Tax + TV) is due in 2026-03, but the plan only
  pays it in 2026-04. Check that it has its 1,200.00 in time. If it's already
  paid, move its due on a year.
- Anything above 500.00 in Holiday will no longer spill into TV (now in the
  category Car + Tax + TV). From now on, move that money yourself.
