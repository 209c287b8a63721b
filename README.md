# rebudget

rebudget is a command that moves a household's budget from an old budgeting app to a new one with
different rules. It rewrites each month's allocations so that the money you set aside means the same
in both, and explains every figure that it changes. It can also plan how to save for yearly bills.

- An **envelope** holds money for one purpose, such as food or heating. Each month you *allocate*
  money to it, and your purchases come out of it. Money that's in no envelope is *unassigned*. The
  new app calls its envelopes *categories* and allows fewer, so some may have to be combined.
- A **spill** is a rule in the old app that passes one envelope's leftover money, or its
  overspending, to another at the end of each month. The new app has no spills.
- A **reset** is what the new app does to an overspent category. As the next month starts, it brings
  the category back to zero with unassigned money. The old app carried overspending forward instead.

## A first example
In [examples/heating.json](examples/heating.json), Heating begins January 30.00 overspent.

    {
      "envelopes": [{"name": "Heating", "kind": "everyday", "opening": -30}],
      "income": [{"date": "2026-01-02", "amount": 100}],
      "allocations": [{"month": "2026-01", "envelope": "Heating", "amount": 100}],
      "purchases": [{"date": "2026-01-28", "envelope": "Heating", "amount": 60}]
    }

From the top of this project, build the program and run it on that file:

    stet build
    tmp/main examples/heating.json --max-categories 1

It prints this report. Heating ends January with 10.00, just as it did in the old app.

    The new categories
    ==================
    Category    For                Opening balance
    Heating     everyday spending           -30.00
    Unassigned                                0.00

    2026-01, with income of 100.00
    ==============================
    Category        Old allocation  New allocation  Spent  Balance
    Heating                 100.00           70.00  60.00    10.00
    Unassigned                                                0.00
    Total, new app                                           10.00
    Total, old app                                           10.00

    Heating
      - The allocation changes from 100.00 to 70.00.
      - It gets 30.00 less because the month began that much overspent. The old app
        carried that forward, but the new one has already taken it from unassigned
        money.

## Moving your budget
### 1. Write down the old budget
The old budget is a JSON file like [examples/pension.json](examples/pension.json). Only `envelopes`
is required.

| Field | What each entry has |
|-|-|
| `envelopes` | `name` and `kind` (`everyday`, `savings` or `yearly_bill`), and optionally an `opening` balance and a `category`. A yearly bill may have both a `cost`, above zero, and `due`, the month of its next unpaid bill |
| `spills` | `from`, `into` and `what`. A `leftover` spill passes on whatever is `above` an amount, or all of it. An `overspending` spill passes on the shortfall |
| `income` | `date`, `amount`, and optionally `source` |
| `allocations` | `month`, `envelope` and `amount`. Several in one month add up |
| `purchases` | `date`, `envelope`, `amount` (negative for a refund), and optionally `payee` |
| `opening_unassigned` | Just an amount: the money that was in no envelope at the start |
| `current_month` | Just a month, such as `"2026-03"`: the first one that isn't over |

The budget's *history* is every month from its first income, allocation or purchase to its last. If
you move in the middle of a month, give that month as `current_month`. No spill runs in it or in any
later one, so what's left for food stays there. Without it, every month is taken as over.

### 2. Run the program
Give it the file, the number of categories that the new app allows, and where to save the new
budget.

    tmp/main examples/pension.json --max-categories 5 --out tmp/new.json

That saves [the new budget](#the-new-budgets-file) and prints
[a report](examples/pension-report.txt). Leave out `--out` to see the report without saving
anything. The program exits with 1 if the envelopes can't be grouped as asked, 2 for a mistake in
the file or the options, and 3 if the new budget or the report couldn't be written.

### 3. Check which envelopes were combined
Only envelopes of one kind share a category, and no more are combined than the limit needs. Everyday
envelopes go first, then savings, then yearly bills. Within a kind, two that one of the `spills`
joins go first, even if it never moved any money, and then the two that are least used. An
envelope's use is its opening balance and each month's allocation, spending and spills, all taken
without their signs.

To choose for yourself, give envelopes a `category`. Those with the same one are combined under that
name, along with an envelope that has that name and no `category`. Nothing else is added to it, so
to keep an envelope by itself, give it its own name as its `category`.

### 4. Read the notices
The report ends with any *notices*, which say what to watch for as you carry on in the new app.

- A notice points out each time that a spill moved a yearly bill's money to an envelope of another
  kind. The new budget keeps that move, so check that the bill is still covered.
- A notice for each overspent category says how much less to allocate next month. If the history's
  last month isn't over, you can still cover that overspending by hand, so
  [the notice](examples/mid-month/overspent-so-far.txt) says to allocate less by only what you
  haven't covered.
- When yearly bills share a category, its balance can hide that one of them is short. So a notice
  points out each bill that ends below zero while another in its category ends above zero.
- Each spill between two categories has now ended, so its notice says to move that money yourself.
  If the money would go from a yearly bill to another kind of envelope, it says to move only what
  the bill won't need. You get this notice even if the spill never moved any money.
- If you gave no `current_month`, and a spill moved money between two categories in the last month,
  the final notice says that it took that month as over.
- A mistyped `current_month` changes which spills run. So if the budget lists any spill and has a
  history, and `current_month` is neither the last entry's month nor the next,
  [the final notice](examples/mid-month/year-too-early.txt) asks you to check both.

## Planning for yearly bills
Give each bill its `cost` and its `due` month, and `--plan N` adds a plan of 1 to 120 months to
[the report](examples/plans/shared-category.txt) and to the new budget.

    tmp/main examples/plans/shared-category.json --max-categories 1 --plan 3

The plan starts in the month after the history's last, or in `current_month` if that's later or
there's no history. Each bill starts with what its own envelope ended with, and no spills run. Each
month has three steps:

1. A bill below zero, with or without a cost, gets enough extra to reach zero.
2. A bill with a cost gets its share: what it still lacks, divided by the months left, rounded up to
   the cent. The months left include this one and the one it's paid in.
3. A bill that's due pays its cost, keeps any surplus, and is next due 12 months after its `due`.
   One that was due before the start is paid in the first month.

A category's allocation is its bills' shares and extras, less any shortfall that the new app has
reset.

To put nothing aside in one month of every year, add `--skip M`, where M is from 1 to 12. In
[that month](examples/plans/skip-december.txt) each share is 0.00, and it never counts among the
months left, even after the plan's end. It still counts toward the plan's length, and its extras,
resets and payments are as usual.

    tmp/main examples/plans/skip-december.json --max-categories 1 --plan 5 --skip 12

With a plan, the notices change in these ways:
- A notice names each bill that has no cost, since the plan saves nothing for it, and another names
  each bill that's due before the plan starts.
- The notice for an overspent category of yearly bills says that the plan allows for it, whether or
  not the history's last month is over.
- If an ended spill would take money out of a category in which any bill has a cost,
  [its notice](examples/plans/spill-through-category.txt) says to leave that money where it is.

A plan is refused, with exit code 2, if there's no month to start in, it would pass 9999-12, no bill
has a cost, or a `due` is more than 11 months before its start or more than 24 after it. So is
`--skip` without `--plan`.

## Caveats
### Dates and spills
- To catch a mistyped year, a budget is refused if, between two entries, more than 24 months in a
  row have no income, allocation or purchase. An entry of 0.00 counts, so it can bridge a real gap.
  A smaller slip, such as 2027 for 2026, isn't refused.
- A `current_month` that's mistyped as the last entry's month, or as the next, isn't caught.
- No spill runs in [the empty months](examples/mid-month/empty-month-before.txt) between the last
  entry and `current_month`. An entry of 0.00 in the last of them makes those spills run.
- Months that you've allocated ahead are worked out as if you move nothing by hand.

### Yearly bills
- The notice that a bill is using another's money goes by the history's last month, so allocating
  ahead can hide it.
- If the old app spilled money between two bills, the new budget moves it too, and no notice points
  out that move. A bill whose overspending spilled into another isn't below zero, so it isn't said
  to be using another's money. If that left the other bill short of its `cost`, a plan makes it up.
- The plan doesn't check that your income covers it.
- The plan starts after your last entry, even one that's months ahead, so a bill that falls due
  before then isn't saved for in time. When [a notice](examples/plans/allocated-ahead.txt) names
  such a bill, check that it has its cost in time, or if it's already paid, move its `due` on a
  year.
- A skipped month can still ask for money, since a bill is never paid short. If a bill is paid in a
  skipped month with no earlier month to save in, it gets what it lacks as its share, and
  [the report says so](examples/plans/skip-with-a-payment.txt). That can only be in the plan's first
  month, or in [its second](examples/plans/skip-second-month.txt) for a bill that was 11 months
  overdue, whose second payment isn't saved for any earlier.

### Options, names and files
- A repeated option takes its last value, so `--skip 11 --skip 12` skips only December.
- A name with a direction mark, such as U+200E, is refused as not being a name on one line. The mark
  can't be seen, and may come with text that's pasted from Hebrew or Arabic.
- Other names that are easy to mistake are accepted, such as a category called "Unassigned", or two
  names that differ only in an inner space or another invisible character.
- `--out` replaces an existing file, unless it's the old budget. That check can't stop another
  program from swapping files during a run. If `--out` becomes a link to the old budget between the
  check and the save, the old budget is written over.

## The new budget's file
`--out` saves a JSON file with these fields.

| Field | What it has |
|-|-|
| `opening_unassigned`, `income` | The same as before |
| `categories` | Each one's `name`, `kind`, `old_envelopes`, `opening` balance and `explanation` |
| `months` | Each `month`'s `income`, closing `unassigned` money, `total` and `old_total`, and its `lines`: a `category` with its `old_allocation`, new `allocation`, `spent`, `balance` and `explanation` |
| `purchases` | The same purchases in the same order, each with its new `category` and its `old_envelope` |
| `plan` | Only with `--plan`: its `skip`, `bills` and `months`, as below |
| `notices` | What to watch for from now on, such as a spill that no longer happens. An envelope that was combined or renamed is given with its new category |

| Field of `plan` | What it has |
|-|-|
| `skip` | Only with `--skip`: the month of the year that's skipped |
| `bills` | Each bill that has a cost: its `name`, `due` and `cost`, and what it `held` when the history ended |
| `months` | Each `month`'s `total_allocation`, `total_spent` and `total_balance`, and its `lines`: each `category` of yearly bills with its `allocation`, `spent`, `balance` and `explanation` |

## What's proved, and what's tested
A rule that's proved holds for every input, and `stet prove` checks those. One that's only tested
has been tried on examples and on generated budgets, by `stet test --scripts`.

The proofs start from the old budget's entries as they were parsed, and end at the JSON that's
handed to the one save. `convert` in [src/new_file.stet](src/new_file.stet) lists the promises about
the two files, and [src/promises.stet](src/promises.stet) and [src/promises/](src/promises) define
them. They're judged by the old app's rules in [src/old_history.stet](src/old_history.stet), and the
plan's in [src/plan_rules.stet](src/plan_rules.stet). Those files, and the tests' slow models in
[src/models/](src/models), look like copies of the program. They share no code with what they check,
so that one slip can't change both.

These are proved for every budget that the program converts:
- Each saved month has the same total in both apps, to the cent, and only that month's income and
  purchases change it. The months run from the first entry's to the last's, and no more than 24 in a
  row have no entry.
- Each saved category opens, and ends each month, with just what its envelopes held under the old
  app's rules, spills included. Unassigned money is the same too, and each `old_allocation` is what
  you allocated to those envelopes.
- In `current_month` and every later month, a category's balance changes only by its old allocation
  and its spending, so no spill moves its money.
- Playing the saved income, allocations and purchases under the new app's rules gives the saved
  spending, balances and unassigned money.
- The income and the purchases are the same, in the same order. Each purchase keeps its date, amount
  and payee, and is under the name of the category that lists its envelope.
- Each envelope is listed by just one category, which is of its own kind, and no two categories have
  the same name. So a yearly bill never shares a category with everyday money. The notice that a
  spill moved a bill's money to another kind of envelope is only tested.
- A category that you chose has that name, and just the envelopes that asked for it. There are no
  more categories than the limit.
- In the history, an allocation that changed, or whose category combines envelopes, is saved with an
  explanation. What the sentences say, and that their figures add up, is only tested.
- If a yearly bill ends the history below zero, while another in its category ends it above zero, a
  saved notice says that it's using another bill's money. The amount and the category in that
  notice, and that no other envelope gets one, are only tested.
- The saved JSON reads back as the converted budget. It's the only file that's written, and goes to
  `--out` after a check that this isn't the old budget.

These are proved for every plan:
- A plan is saved just when it's asked for, with its months and any month to skip. It starts as
  described above, and each category's allocation, spending and balance follow the three steps.
- Entering the plan in the new app after the history gives its categories the saved balances. No
  planned allocation or balance is below zero.
- Each bill pays its whole cost out of its own money, and nothing else is paid from that money, even
  if a month is skipped. That's in the month in which the plan pays it, if you move none of its
  category's money by hand.
- If a bill is due before the plan starts, a saved notice names it, and says to move its `due` on if
  it's already paid. The months, cost and category in that notice, and that no other bill gets one,
  are only tested.
- Nothing is saved toward a bill's cost in a skipped month, unless the bill is paid that month and
  is short. Then it gets just what it lacks. That can only be in the plan's first month, or in its
  second if the bill was paid in the first too.
- A bill that has a share in a skipped month is named in its category's saved explanation, in a
  sentence that says why. The amount in that sentence is only tested.
- Each category pays the same amounts in the same months, whether or not a month is skipped.
- A plan changes none of the history's categories, months or purchases.

The proofs say nothing about a run that's refused or panics. They rely on Stet's library for which
names count as the same, and on the reading of both apps' rules that this page and NOTES.md give.

These are only tested, mostly on generated budgets against the slow models:
- The options and the old file are read correctly, the right budgets and plans are refused, and a
  budget that can fit the limit does.
- The right envelopes are combined to fit the limit, no more are than it needs, and they get the
  right made-up names.
- The explanations and the notices have the right words and figures, and each notice leads to the
  right categories.
- Without a plan, doing as the notices say corrects a category that ends the history overspent just
  once.
- You're asked to check a `current_month` that may be mistyped.
- The plan's list of bills and its monthly totals are right, its other explanations are there, and
  they all add up.
- No notice simply says to move a yearly bill's money into another kind of envelope, or, with a
  plan, to move any out of a category that holds a bill with a cost.
- The printed report has the saved budget's figures and sentences, signs included.
- The exit codes are as described, and a simulated crash leaves no half-written file.

Arithmetic is checked for overflow as the program runs, and so are positions in lists. The tests
reach the most money that a file may hold.
