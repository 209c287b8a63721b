# rebudget

Moves a household's envelope budget from an app that carried overspending forward and let envelopes
spill into each other, to one that resets shortfalls and allows fewer categories. It replays both
sets of rules, combines compatible envelopes, and rewrites each month's allocations so that every
category ends the month with what its envelopes held before. It can also plan what to allocate from
then on, so that each yearly bill is ready when it's due.

    stet build
    tmp/main examples/pension.json --max-categories 5 --out tmp/new.json

That saves the new history and prints [a report](examples/pension-report.txt), which explains each
changed figure. Leave out `--out` to see the report without saving anything.

    Heating
      - The allocation changes from 180.00 to 134.70.
      - It gets 45.30 less because the month began that much overspent. The old app
        carried that forward, but the new one has already taken it from unassigned
        money.

It exits with 1 if the envelopes can't be grouped as asked, 2 for a mistake in the file or the
options, and 3 if the new budget or the report couldn't be written.

## The old budget
It's a JSON file like [examples/pension.json](examples/pension.json). Only `envelopes` is required.

| Field | What each entry has |
|-|-|
| `envelopes` | `name` and `kind` (`everyday`, `savings` or `yearly_bill`), and optionally an `opening` balance and a `category`. A yearly bill may have both a `cost`, above zero, and `due`, the month of its next unpaid bill |
| `spills` | `from`, `into` and `what`. A `leftover` spill passes on whatever is `above` an amount, or all of it. An `overspending` spill passes on the shortfall |
| `income` | `date`, `amount`, and optionally `source` |
| `allocations` | `month`, `envelope` and `amount`. Several in one month add up |
| `purchases` | `date`, `envelope`, `amount` (negative for a refund), and optionally `payee` |
| `opening_unassigned` | Just an amount: the money that was in no envelope at the start |
| `current_month` | Just a month, such as `"2026-03"`: the first one that isn't over |

If you move in the middle of a month, give it as `current_month`. No spill runs in that month or in
any later one, so what's left for food stays there. Without it, every month is taken as over, and
the final notice says so if a spill moved money between two categories in the last one.

If the history's last month isn't over, you can still cover its overspending by hand. So
[the notice](examples/mid-month/overspent-so-far.txt) for an overspent category says to allocate
less next month by only what you haven't covered, unless a plan allows for it. Months that you've
allocated ahead are worked out as if you move nothing by hand.

A mistyped `current_month` changes which spills run. So if the budget has a spill and a history, and
`current_month` is neither the last entry's month nor the next,
[the final notice](examples/mid-month/year-too-early.txt) asks you to check both. A slip to one of
those two months isn't caught.

To catch an entry's mistyped year, a budget is refused if, between two entries, more than 24 months
in a row have no income, allocation or purchase. An entry of 0.00 counts, so it can bridge a real
gap. A smaller slip, such as 2027 for 2026, isn't refused.

## Which envelopes are combined
Only envelopes of one kind share a category, and no more are combined than the limit needs. Everyday
envelopes go first, then savings, then yearly bills. Within a kind, two that one of the `spills`
joins go first, even if it never moved any money, and then the two with the least money passing
through. That's the opening balance and each month's allocation, spending and spills, all taken
without their signs.

When yearly bills share a category, its balance can hide that one of them is short. So a notice
points out each bill that ends below zero while another in its category ends above zero. A bill
whose overspending has spilled into another isn't below zero, so it gets no such notice. If that
left the other bill short of its `cost`, a plan makes it up.

To choose for yourself, give envelopes a `category`. Those with the same one are combined under that
name, along with an envelope that has that name and no `category`. Nothing else is added to it, so
to keep an envelope by itself, give it its own name as its `category`.

## Planning for yearly bills
Give each bill its `cost` and its `due` month, and `--plan N` adds a plan of 1 to 120 months to
[the report](examples/plans/shared-category.txt) and to the new budget.

    tmp/main examples/plans/shared-category.json --max-categories 1 --plan 3

It starts in the month after the history's last, or in `current_month` if that's later or there's no
history. Each bill starts with what its own envelope ended with, and no spills run. Each month:

1. A bill below zero, with or without a cost, gets enough extra to reach zero.
2. A bill with a cost gets its share: what it still lacks, divided by the months left, rounded up to
   the cent. The months left include this one and the one it's paid in.
3. A bill that's due pays its cost, keeps any surplus, and is next due 12 months after its `due`.
   One that was due before the start is paid in the first month.

A category's allocation is its bills' shares and extras, less any shortfall that the new app has
reset. A notice names each bill that has no cost, since the plan saves nothing for it.

The plan starts after your last entry, even one that's months ahead, so a bill may fall due before
then. [A notice](examples/plans/allocated-ahead.txt) names each such bill. Check that it has its
cost in time, or if it's already paid, move its `due` on a year.

To put nothing aside in one month of every year, add `--skip M`, where M is from 1 to 12. In
[that month](examples/plans/skip-december.txt) each share is 0.00, and it never counts among the
months left, even after the plan's end. It still counts toward the plan's length, and its extras,
resets and payments are as usual.

    tmp/main examples/plans/skip-december.json --max-categories 1 --plan 5 --skip 12

But a bill is never paid short. If it's paid in a skipped month with no earlier month to save in, it
gets what it lacks as its share, and [the report says so](examples/plans/skip-with-a-payment.txt).
That can only be in the plan's first month, or in its second for a bill that was 11 months overdue.

The plan doesn't check that your income covers it. If an ended spill would take money out of a
category in which any bill has a cost, [its notice](examples/plans/spill-through-category.txt) says
to leave that money where it is.

It's refused, with exit code 2, if there's no month to start in, it would pass 9999-12, no bill has
a cost, or a `due` is more than 11 months before its start or more than 24 after it. So is `--skip`
without `--plan`.

## The new budget
| Field | What it has |
|-|-|
| `opening_unassigned`, `income` | The same as before |
| `categories` | Each one's `name`, `kind`, `old_envelopes`, `opening` balance and `explanation` |
| `months` | Each `month`'s `income`, closing `unassigned` money, `total` and `old_total`, and its `lines`: a `category` with its `old_allocation`, new `allocation`, `spent`, `balance` and `explanation` |
| `purchases` | The same purchases in the same order, each with its new `category` and its `old_envelope` |
| `plan` | Only with `--plan`: its `skip`, `bills` and `months`, as below |
| `notices` | What to watch for from now on, such as a spill that no longer happens. An envelope that was combined or renamed is given with its new category |

| Field of `plan` | What it has |
|-|-|
| `skip` | Only with `--skip`: the month of the year that's skipped |
| `bills` | Each bill that has a cost: its `name`, `due` and `cost`, and what it `held` when the history ended |
| `months` | Each `month`'s `total_allocation`, `total_spent` and `total_balance`, and its `lines`: each `category` of yearly bills with its `allocation`, `spent`, `balance` and `explanation` |

## What's proved, and what's tested
The proofs start from the old budget's entries as they were parsed, and end at the JSON that's
handed to the one save. [src/promises.stet](src/promises.stet) has the rules about the two files.
They're judged by the old app's rules in [src/old_history.stet](src/old_history.stet), and the
plan's in [src/plan_rules.stet](src/plan_rules.stet).

Proved, for every budget that the program converts:
- Each saved month has the same total in both apps, to the cent, and only that month's income and
  purchases change it. The months run from the first entry's to the last's, and no more than 24 in a
  row have no entry.
- Each saved category opens, and ends each month, with just what its envelopes held under the old
  app's rules, spills included. Unassigned money is the same too, and each `old_allocation` is what
  you allocated to those envelopes.
- In `current_month` and every later month, a category's balance changes only by its old allocation
  and its spending, so no spill moves its money.
- Playing the saved income, allocations and purchases under the new app's rules gives the saved
  spending, balances and unassigned money.
- The income and the purchases are the same, in the same order. Each purchase keeps its date, amount
  and payee, and is under the name of the category that lists its envelope.
- Each envelope is listed by just one category, which is of its own kind, and no two categories have
  the same name. So a yearly bill never shares a category with everyday money. But if the old app
  spilled a bill's money into another envelope, the new budget moves it too. A notice says so only
  if that envelope is of another kind, and that's only tested.
- A category that you chose has that name, and just the envelopes that asked for it. There are no
  more categories than the limit.
- In the history, an allocation that changed, or whose category combines envelopes, is saved with an
  explanation. What the sentences say, and that their figures add up, is only tested.
- If a yearly bill ends the history below zero, while another in its category ends it above zero, a
  saved notice says that it's using another bill's money. The amount and the category in that
  notice, and that no other envelope gets one, are only tested.
- The saved JSON reads back as the converted budget. It's the only file that's written, and goes to
  `--out` after a check that this isn't the old budget. Another program could still swap the files
  after that check.

Proved, for every plan:
- A plan is saved just when it's asked for, with its months and any month to skip. It starts as
  described above, and each category's allocation, spending and balance follow the three steps.
- Entering the plan in the new app after the history gives its categories the saved balances. No
  planned allocation or balance is below zero.
- Each bill pays its whole cost out of its own money, and nothing else is paid from that money, even
  if a month is skipped.
- If a bill is due before the plan starts, a saved notice names it, and says to move its `due` on if
  it's already paid. The months, cost and category in that notice, and that no other bill gets one,
  are only tested.
- Nothing is saved toward a bill's cost in a skipped month, unless the bill is paid that month and
  is short. Then it gets just what it lacks. That can only be in the plan's first month, or in its
  second if the bill was paid in the first too.
- A bill that has a share in a skipped month is named in its category's saved explanation, in a
  sentence that says why. The amount in that sentence is only tested.
- Each category pays the same amounts in the same months, whether or not a month is skipped.
- A plan changes none of the history's categories, months or purchases.

A bill is only proved ready for the month in which the plan pays it, and only if you move none of
its category's money by hand. One that's due before the plan starts isn't saved for in time.

The proofs say nothing about a run that's refused or panics. They rely on Stet's library for which
names count as the same, and on the reading of both apps' rules that NOTES.md gives.

Only tested, mostly on generated budgets against separate models:
- Reading the options and the old file, which budgets and plans are refused, and that a budget which
  can fit the limit does.
- Which envelopes are combined to fit the limit, that no more are than it needs, and the names that
  are made up for them.
- The words and figures in the explanations and the notices, and which categories a notice leads to.
- That without a plan, doing as the notices say corrects a category that ends the history overspent
  just once.
- That you're asked to check a `current_month` that may be mistyped.
- The plan's list of bills, its monthly totals, and that its other explanations are there and that
  they all add up.
- That no notice simply says to move a yearly bill's money into another kind of envelope, or, with a
  plan, to move any out of a category that holds a bill with a cost.
- The printed report, which is read back and compared with the saved budget, signs included.
- The exit codes, and, in a simulation, that a crash leaves no half-written file.

Checked as it runs: arithmetic for overflow, and positions in lists. Tests reach the most money that
a file may hold.
