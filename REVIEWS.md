# Reviews

## 2027-01-09, at 6769853: no bug found

### What was tried
- 6,000 random budgets against a separate model of both apps and the plan. 3,973 converted, 3,103
  with a plan and 2,357 with `--skip`. Exit codes, balances, planned figures, the sums of the
  explained changes, and which notices and advice appear all agreed. The model allows for point 2.
- Odd values of `--skip`, odd amounts, dates and names, repeated fields, a file that's empty, cut
  short or doubled, the program's own output as its input, and a plan that ends in 9999-12.
- `--out` leading to the old budget by a linked folder or standard input, four runs saving to one
  file, and runs killed at various times. The old budget was kept, and the new one was always whole.
- A million purchases over 50 years (1.6 s), a 120-month plan for 5,000 bills in one category
  (0.7 s), and the most money allowed, spilling back and forth.

### For the owner to decide
Each of these follows a ticket or is a known gap, but could hurt a user. The worst is first.

1. **An entry in a later month puts off the whole plan, with no warning.** With `-n 2 --plan 2`:

       {"current_month": "2026-03",
        "envelopes": [{"name": "Gifts", "kind": "savings"},
                      {"name": "Car", "kind": "yearly_bill", "cost": 600, "due": "2026-06"}],
        "allocations": [{"month": "2026-03", "envelope": "Car", "amount": 50},
                        {"month": "2026-12", "envelope": "Gifts", "amount": 100}]}

   Because Gifts is allocated ahead, the plan starts in 2027-01, and pays Car then. When Car really
   falls due, in June, it has 50.00 of its 600.00. There's no notice, and the exit code is 0. A
   purchase that's mistyped as 2027 does the same. That's the start that the plan's ticket asks for,
   but not its aim of each bill being ready when it's due. Should there be a notice or a refusal
   when a bill falls due between `current_month` and the plan's start?

2. **A skipped month can ask for a bill's whole cost, and the report doesn't say why** (NOTES.md's
   question 1). With `-n 1 --plan 2 --skip 12`:

       {"current_month": "2026-11", "envelopes": [
        {"name": "Car", "kind": "yearly_bill", "opening": 600, "cost": 600, "due": "2025-12"}]}

   November allocates 0.00, and `2026-12, planned (skipped)` allocates 600.00, where the ticket says
   0.00. Here November could have saved it. The commoner case is a plan that starts in December with
   a bill due then, which gets what it lacks. Neither has an explanation or a notice.

3. **With a plan, advice for an ended spill can still drain a bill that has a cost.** With
   `-n 2 --plan 2`:

       {"current_month": "2026-03", "envelopes": [
         {"name": "Tax", "kind": "yearly_bill", "opening": 900, "cost": 900, "due": "2026-04"},
         {"name": "TV", "kind": "yearly_bill"},
         {"name": "Car", "kind": "yearly_bill", "opening": -200, "category": "Car"}],
        "spills": [{"from": "Car", "into": "TV", "what": "overspending"}]}

   The notice says that Car's overspending "will no longer spill into TV (now in the category Tax +
   TV). From now on, move that money yourself." TV has nothing, so whatever is moved is Tax's, and
   Tax is short in April. The ticket goes by the envelope's own cost. Should its category count?

4. **Without a plan, nothing says that one bill paid for another's overspending.** Tax opens with
   900.00, Car spends 200.00 that it doesn't have, and its overspending spills into Tax. With `-n 1`,
   Tax ends at 700.00 and there are no notices. Rule 10 allows this "since the plan makes it up", but
   that takes `--plan`, and a `cost` for Tax.

5. **`--skip 11 --skip 12` skips only December,** with exit code 0. Someone who wants two months off
   has only the headings to tell them. Should a repeated option be refused?

6. **The plan doesn't check income.** With 950.00 a month, a 2,400.00 bill that's due next month gets
   an allocation of 2,400.00, with no notice.

7. **The file swap that NOTES.md names is still possible.** With `--out` as a link that another
   program flipped in a tight loop, the old budget was written over in 18 of 300 runs. A household is
   unlikely to meet this.
