The new categories
==================
Category    For                Opening balance
Food        everyday spending             0.00
Car         yearly bills                300.00
Tax         yearly bills                  0.00
TV          yearly bills                 20.00
Unassigned                                0.00

Before you carry on
===================
- A leftover in Car will no longer spill into Tax. From now on, move that money
  yourself.
- Overspending in TV will no longer spill into Car. From now on, move that money
  yourself.
- Anything above 90.00 in Tax will no longer spill into Food. That money is for
  a yearly bill, so move only what the bill won't need.
- A leftover in TV will no longer spill into Tax. From now on, move that money
  yourself.
- A leftover in TV will no longer spill into Food. That money is for a yearly
  bill, so move only what the bill won't need.
- Overspending in Car will no longer spill into Food. From now on, move that
  money yourself.
