# Reviews

The owner has since decided on every point below. Points 1, 2, 3, 8, 9 and 11 now get a notice, an
explanation or other advice, as README.md describes, and the rest need no change.

## 2027-01-09, at 6769853: no bug found

### What was tried
- 6,000 random budgets against a separate model of both apps and the plan. 3,973 converted, 3,103
  with a plan and 2,357 with `--skip`. Exit codes, balances, planned figures, the sums of the
  explained changes, and which notices and advice appear all agreed. The model allows for point 2.
- Odd values of `--skip`, odd amounts, dates and names, repeated fields, a file that's empty, cut
  short or doubled, the program's own output as its input, and a plan that ends in 9999-12.
- `--out` leading to the old budget by a linked folder or standard input, four runs saving to one
  file, and runs killed at various times. The old budget was kept, and the new one was always whole.
- A million purchases over 50 years (1.6 s), a 120-month plan for 5,000 bills in one category
  (0.7 s), and the most money allowed, spilling back and forth.

### For the owner to decide
Each of these follows a ticket or is a known gap, but could hurt a user. The worst is first.

1. **An entry in a later month puts off the whole plan, with no warning.** With `-n 2 --plan 2`:

       {"current_month": "2026-03",
        "envelopes": [{"name": "Gifts", "kind": "savings"},
                      {"name": "Car", "kind": "yearly_bill", "cost": 600, "due": "2026-06"}],
        "allocations": [{"month": "2026-03", "envelope": "Car", "amount": 50},
                        {"month": "2026-12", "envelope": "Gifts", "amount": 100}]}

   Because Gifts is allocated ahead, the plan starts in 2027-01, and pays Car then. When Car really
   falls due, in June, it has 50.00 of its 600.00. There's no notice, and the exit code is 0. A
   purchase that's mistyped as 2027 does the same. That's the start that the plan's ticket asks for,
   but not its aim of each bill being ready when it's due. Should there be a notice or a refusal
   when a bill falls due between `current_month` and the plan's start?

2. **A skipped month can ask for a bill's whole cost, and the report doesn't say why** (NOTES.md's
   question 1). With `-n 1 --plan 2 --skip 12`:

       {"current_month": "2026-11", "envelopes": [
        {"name": "Car", "kind": "yearly_bill", "opening": 600, "cost": 600, "due": "2025-12"}]}

   November allocates 0.00, and `2026-12, planned (skipped)` allocates 600.00, where the ticket says
   0.00. Here November could have saved it. The commoner case is a plan that starts in December with
   a bill due then, which gets what it lacks. Neither has an explanation or a notice.

3. **With a plan, advice for an ended spill can still drain a bill that has a cost.** With
   `-n 2 --plan 2`:

       {"current_month": "2026-03", "envelopes": [
         {"name": "Tax", "kind": "yearly_bill", "opening": 900, "cost": 900, "due": "2026-04"},
         {"name": "TV", "kind": "yearly_bill"},
         {"name": "Car", "kind": "yearly_bill", "opening": -200, "category": "Car"}],
        "spills": [{"from": "Car", "into": "TV", "what": "overspending"}]}

   The notice says that Car's overspending "will no longer spill into TV (now in the category Tax +
   TV). From now on, move that money yourself." TV has nothing, so whatever is moved is Tax's, and
   Tax is short in April. The ticket goes by the envelope's own cost. Should its category count?

4. **Without a plan, nothing says that one bill paid for another's overspending.** Tax opens with
   900.00, Car spends 200.00 that it doesn't have, and its overspending spills into Tax. With `-n 1`,
   Tax ends at 700.00 and there are no notices. Rule 10 allows this "since the plan makes it up", but
   that takes `--plan`, and a `cost` for Tax.

5. **`--skip 11 --skip 12` skips only December,** with exit code 0. Someone who wants two months off
   has only the headings to tell them. Should a repeated option be refused?

6. **The plan doesn't check income.** With 950.00 a month, a 2,400.00 bill that's due next month gets
   an allocation of 2,400.00, with no notice.

7. **The file swap that NOTES.md names is still possible.** With `--out` as a link that another
   program flipped in a tight loop, the old budget was written over in 18 of 300 runs. A household is
   unlikely to meet this.

## 2027-01-09, at b951ce8: no bug found

This one looked where the review above didn't. That review's seven points still stand.

### What was tried
- 8,000 random budgets against a new model that also chooses the categories, makes up their names,
  and writes the whole report. 4,848 converted, 2,242 with envelopes combined to fit, 186 with a
  numbered name and 1,802 with a plan. Every exit code, table, sentence and notice agreed. They had
  many ties, and names like "A + B (2)", "Total", "2026-01, planned" and "食費", in mixed case.
- Emoji and invisible characters in names, payees that look like JSON or hold control characters,
  the same purchase twice, UTF-16, Latin-1, and a million open brackets.
- Reading from a pipe. `--out` as a folder, a pipe, standard output, a dangling or looping link, a
  private file, and a file that can't be written in full. The old budget was always kept, and a
  failed save exited with 3.
- 1,000 envelopes and 1,000 spills over 50 years (2.1 s), and 20,000 envelopes combined into three
  categories (0.9 s).
- Moving in mid-month and then doing as the notices say, and mistakes in `current_month` and `due`.

### For the owner to decide
Each of these follows a ticket or NOTES.md, but could hurt a user. The worst is first, and the
numbers go on from those above.

8. **A mistyped year in `current_month` changes the balances, with no warning.** With `-n 2`:

       {"current_month": "2025-03",
        "envelopes": [{"name": "Food", "kind": "everyday"}, {"name": "Holiday", "kind": "savings"}],
        "spills": [{"from": "Food", "into": "Holiday", "what": "leftover"}],
        "allocations": [{"month": "2026-02", "envelope": "Food", "amount": 100},
                        {"month": "2026-03", "envelope": "Food", "amount": 360}]}

   With the 2026-03 that was meant, Food ends with 360.00 and Holiday with 100.00. With 2025-03 no
   spill ever runs, so they end with 460.00 and 0.00. With 2062-03 they end with 0.00 and 460.00,
   and there's nothing to eat on. All three exit with 0 and have the same notice, and the report
   never shows `current_month`. The ticket lets it lie before or after all the entries. Should the
   report say which months it took as not over?

9. **After a move in mid-month, doing as the notices say corrects overspending twice.** With `-n 2`:

       {"current_month": "2026-03",
        "envelopes": [{"name": "Food", "kind": "everyday"},
                      {"name": "Holiday", "kind": "savings", "opening": 500}],
        "spills": [{"from": "Food", "into": "Holiday", "what": "overspending"}],
        "purchases": [{"date": "2026-03-09", "envelope": "Food", "amount": 30}]}

   One notice says to allocate 30.00 less to Food next month "to stay as you were", and the next says
   to move its overspending to Holiday yourself. Do both, with a usual 400.00, and Food has 370.00 in
   April, where the old app gives 400.00. The other 30.00 stays unassigned. Only the second notice
   should be followed, and nothing says so. If April's 400.00 was allocated ahead, it's saved as
   370.00, since "The old app carried that forward", though the old app would have spilled it.
   Should a shortfall that a spill is about to cover get other advice?

10. **Allocating ahead hides that a bill is using another's money now.** With `-n 1`:

        {"current_month": "2026-03", "envelopes": [
          {"name": "Tax", "kind": "yearly_bill", "opening": 900, "cost": 900, "due": "2026-06"},
          {"name": "Car", "kind": "yearly_bill", "cost": 600, "due": "2026-12"}],
         "purchases": [{"date": "2026-03-05", "envelope": "Car", "amount": 200}],
         "allocations": [{"month": "2026-08", "envelope": "Car", "amount": 200}]}

    Car uses 200.00 of Tax's money from March to July, so their category has 700.00 when Tax is due
    in June. There are no notices, since rule 10 goes by the history's last month, which is August.
    Should it look at every month from `current_month` on?

11. **A bill that was just paid is planned again, if its `due` wasn't moved on.** Car opens with
    600.00, has a `cost` of 600.00 and a `due` of 2026-03, and has a purchase of 600.00 on
    2026-03-05. With `--plan 1`, April allocates and pays another 600.00, with no notice. The mistake
    is the user's, but it's an easy one. Should there be a notice for each bill that's overdue when
    the plan starts?

12. **No spill runs in the empty months between the last entry and `current_month`.** Treats'
    leftover spills into Holiday, and then Food's into Treats. Food gets 100.00 in 2026-01, and
    `current_month` is 2026-03. The history ends with the 100.00 in Treats, though the old app moved
    it on to Holiday at the end of February. An entry of 0.00 in February gives that answer.

13. **A name with a direction mark is refused, and the message doesn't say why.** "Food" followed by
    U+200E, which comes with text pasted from Hebrew or Arabic, gets "must be a name on one line, and
    can't be blank". The mark can't be seen, and other invisible characters are accepted.
