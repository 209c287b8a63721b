The new categories
==================
Category    For           Opening balance
Tax         yearly bills           -20.00
TV          yearly bills            10.00
Unassigned                           0.00

Before you carry on
===================
- Tax ends 20.00 overspent. Next month the new app will take that from
  unassigned money, so allocate that much less than usual to stay as you were.
