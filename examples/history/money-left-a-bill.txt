The new categories
==================
Category    For                Opening balance
Food        everyday spending             0.00
Holiday     savings                       0.00
House       yearly bills              1,000.00
Unassigned                                0.00

House
  - This is Tax, under the name that you chose.

2026-03, with income of 0.00
============================
Category        Old allocation  New allocation  Spent  Balance
Food                      0.00           30.00  30.00     0.00
Holiday                   0.00           70.00   0.00    70.00
House                     0.00         -100.00   0.00   900.00
Unassigned                                                0.00
Total, new app                                          970.00
Total, old app                                          970.00

Food
  - The allocation changes from 0.00 to 30.00.
  - It gets 30.00 more because the old app took that much from Tax to cover
    overspending in Food.

Holiday
  - The allocation changes from 0.00 to 70.00.
  - It gets 70.00 more because the old app spilled that much from Tax into
    Holiday.

House
  - The allocation changes from 0.00 to -100.00.
  - It gets 30.00 less because the old app took that much from Tax to cover
    overspending in Food.
  - It gets 70.00 less because the old app spilled that much from Tax into
    Holiday.
  - An allocation below zero hands money back to unassigned.

Before you carry on
===================
- In 2026-03 the old app moved 30.00 from the yearly bill Tax (now in the
  category House) to Food. The history keeps that move, so check that the bill
  is still covered.
- In 2026-03 the old app moved 70.00 from the yearly bill Tax (now in the
  category House) to Holiday. The history keeps that move, so check that the
  bill is still covered.
- Overspending in Food will no longer spill into Tax (now in the category
  House). That money is for a yearly bill, so move only what the bill won't
  need.
- Anything above 900.00 in Tax (now in the category House) will no longer spill
  into Holiday. That money is for a yearly bill, so move only what the bill
  won't need.
