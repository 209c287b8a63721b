The new categories
==================
Category    For                Opening balance
Food        everyday spending             0.00
Tax + TV    yearly bills                 50.00
Boiler      yearly bills                  0.00
Unassigned                                0.00

Tax + TV
  - It combines 2 envelopes for yearly bills, to fit the limit.
  - Its opening balance is Tax 50.00 + TV 0.00.

2026-03, with income of 0.00
============================
Category        Old allocation  New allocation   Spent  Balance
Food                      0.00            0.00   30.00   -30.00
Tax + TV                  0.00            0.00  200.00  -150.00
Boiler                    0.00            0.00   45.00   -45.00
Unassigned                                                 0.00
Total, new app                                          -225.00
Total, old app                                          -225.00

Tax + TV
  - The old allocation is Tax 0.00 + TV 0.00.
  - Spending is Tax 0.00 + TV 200.00.
  - The balance is Tax 50.00 + TV -200.00.

The plan for yearly bills
=========================
Bill    Due        Cost  Held now
Tax     2026-05  150.00     50.00
Boiler  2027-03  120.00    -45.00

2026-04, planned
================
Category  Allocation  Spent  Balance
Tax + TV      100.00   0.00   100.00
Boiler         10.00   0.00    10.00
Total         110.00   0.00   110.00

Tax + TV
  - The shares are Tax 50.00 + TV 0.00.
  - TV began 200.00 overspent, so it gets that much extra.
  - The new app has already taken 150.00 of that from unassigned money, so it
    isn't allocated again.
  - Spending is Tax 0.00 + TV 0.00.
  - The balance is Tax 100.00 + TV 0.00.

Boiler
  - Boiler began 45.00 overspent, so it gets that much extra.
  - The new app has already taken 45.00 of that from unassigned money, so it
    isn't allocated again.

2026-05, planned
================
Category  Allocation   Spent  Balance
Tax + TV       50.00  150.00     0.00
Boiler         10.00    0.00    20.00
Total          60.00  150.00    20.00

Tax + TV
  - The shares are Tax 50.00 + TV 0.00.
  - Spending is Tax 150.00 + TV 0.00.
  - The balance is Tax 0.00 + TV 0.00.

Before you carry on
===================
- Food ends 30.00 overspent. Next month the new app will take that from
  unassigned money, so allocate that much less than usual to stay as you were.
- Tax + TV ends 150.00 overspent. Next month the new app will take that from
  unassigned money, and the plan allows for that.
- Boiler ends 45.00 overspent. Next month the new app will take that from
  unassigned money, and the plan allows for that.
- TV (now in the category Tax + TV) ends 200.00 overspent, and is using money
  that was set aside for another bill.
- TV (now in the category Tax + TV) has no cost or due month, so the plan saves
  nothing for it.
