The new categories
==================
Category           For                Opening balance
Food + 3 more (2)  everyday spending            75.00
food + 3 more      savings                     600.00
Tax                yearly bills                900.00
Unassigned                                       0.00

Food + 3 more (2)
  - It combines 4 envelopes for everyday spending, to fit the limit.
  - Its opening balance is Food 40.00 + Bus 10.00 + Papers 5.00 + Treats 20.00.

food + 3 more
  - This is Holiday, under the name that you chose.
