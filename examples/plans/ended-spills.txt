The new categories
==================
Category    For                Opening balance
Food        everyday spending             0.00
Car         yearly bills                300.00
Tax         yearly bills                  0.00
TV          yearly bills                 20.00
Unassigned                                0.00

The plan for yearly bills
=========================
Bill  Due        Cost  Held now
Car   2026-06  600.00    300.00
Tax   2026-06   90.00      0.00

2026-04, planned
================
Category  Allocation  Spent  Balance
Car           100.00   0.00   400.00
Tax            30.00   0.00    30.00
TV              0.00   0.00    20.00
Total         130.00   0.00   450.00

Before you carry on
===================
- TV has no cost or due month, so the plan saves nothing for it.
- A leftover in Car will no longer spill into Tax. The plan counts on that
  money, so leave it where it is.
- Overspending in TV will no longer spill into Car. The plan counts on that
  money, so leave it where it is.
- Anything above 90.00 in Tax will no longer spill into Food. The plan counts on
  that money, so leave it where it is.
- A leftover in TV will no longer spill into Tax. From now on, move that money
  yourself.
- A leftover in TV will no longer spill into Food. That money is for a yearly
  bill, so move only what the bill won't need.
- Overspending in Car will no longer spill into Food. From now on, move that
  money yourself.
