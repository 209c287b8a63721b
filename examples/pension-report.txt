The new categories
==================
Category       For                Opening balance
Food + Treats  everyday spending            15.00
Heating        everyday spending            40.00
Holiday        savings                     600.00
Property tax   yearly bills                900.00
Car insurance  yearly bills                480.00
Unassigned                                 120.00

Food + Treats
  - It combines 2 envelopes for everyday spending, to fit the limit.
  - Its opening balance is Food 0.00 + Treats 15.00.

2026-01, with income of 950.00
==============================
Category        Old allocation  New allocation   Spent   Balance
Food + Treats           480.00          480.00  454.75     40.25
Heating                 180.00          180.00  265.30    -45.30
Holiday                  80.00           80.00    0.00    680.00
Property tax            150.00          150.00    0.00  1,050.00
Car insurance            60.00           60.00    0.00    540.00
Unassigned                                                120.00
Total, new app                                          2,384.95
Total, old app                                          2,384.95

Food + Treats
  - The old allocation is Food 420.00 + Treats 60.00.
  - Spending is Food 436.25 + Treats 18.50.
  - The balance is Food 0.00 + Treats 40.25.

2026-02, with income of 950.00
==============================
Category        Old allocation  New allocation   Spent   Balance
Food + Treats           480.00          453.75  422.10     71.90
Heating                 180.00          134.70  152.75    -18.05
Holiday                  80.00          106.25    0.00    786.25
Property tax            150.00          150.00    0.00  1,200.00
Car insurance            60.00           60.00  590.00     10.00
Unassigned                                                120.00
Total, new app                                          2,170.10
Total, old app                                          2,170.10

Food + Treats
  - The old allocation is Food 420.00 + Treats 60.00.
  - The allocation changes from 480.00 to 453.75.
  - It gets 26.25 less because the old app spilled that much from Treats into
    Holiday.
  - Spending is Food 398.10 + Treats 24.00.
  - The balance is Food 21.90 + Treats 50.00.

Heating
  - The allocation changes from 180.00 to 134.70.
  - It gets 45.30 less because the month began that much overspent. The old app
    carried that forward, but the new one has already taken it from unassigned
    money.

Holiday
  - The allocation changes from 80.00 to 106.25.
  - It gets 26.25 more because the old app spilled that much from Treats into
    Holiday.

Before you carry on
===================
- Heating ends 18.05 overspent. Next month the new app will take that from
  unassigned money, so allocate that much less than usual to stay as you were.
- Anything above 50.00 in Treats (now in the category Food + Treats) will no
  longer spill into Holiday. From now on, move that money yourself.
- The history takes 2026-02 as over, and ran its spills. If it isn't over yet,
  give it as current_month.
