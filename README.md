# rebudget

Moves a household's envelope budget from an app that carried overspending forward and let envelopes
spill into each other, to one that resets shortfalls and allows fewer categories. It replays both
sets of rules, combines compatible envelopes, and rewrites each month's allocations so that every
category ends the month with what its envelopes held before.

    stet build
    tmp/main examples/pension.json --max-categories 5 --out tmp/new.json

That saves the new history and prints [a report](examples/pension-report.txt), which explains each
changed figure. Leave out `--out` to see the report without saving anything.

    Heating
      - The allocation changes from 180.00 to 134.70.
      - It gets 45.30 less because the month began that much overspent. The old app
        carried that forward, but the new one has already taken it from unassigned
        money.

It exits with 1 if the envelopes can't be grouped as asked, 2 for a mistake in the file or the
options, and 3 if the new budget or the report couldn't be written.

## The old budget
It's a JSON file like [examples/pension.json](examples/pension.json). Only `envelopes` is required.

| Field | What each entry has |
|-|-|
| `envelopes` | `name` and `kind` (`everyday`, `savings` or `yearly_bill`), and optionally an `opening` balance and a `category` |
| `spills` | `from`, `into` and `what`. A `leftover` spill passes on whatever is `above` an amount, or all of it. An `overspending` spill passes on the shortfall |
| `income` | `date`, `amount`, and optionally `source` |
| `allocations` | `month`, `envelope` and `amount`. Several in one month add up |
| `purchases` | `date`, `envelope`, `amount` (negative for a refund), and optionally `payee` |
| `opening_unassigned` | Just an amount: the money that was in no envelope at the start |

## Which envelopes are combined
Only envelopes of one kind share a category, and no more are combined than the limit needs. Everyday
envelopes go first, then savings, then yearly bills. Within a kind, those that spilled into each
other go first, and then the two with the least money passing through.

To choose for yourself, give envelopes a `category`. Those with the same one are combined under that
name, along with an envelope that has that name and no `category`. Nothing else is added to it, so
to keep an envelope by itself, give it its own name as its `category`.

## The new budget
| Field | What it has |
|-|-|
| `opening_unassigned`, `income` | The same as before |
| `categories` | Each one's `name`, `kind`, `old_envelopes`, `opening` balance and `explanation` |
| `months` | Each `month`'s `income`, closing `unassigned` money, `total` and `old_total`, and its `lines`: a `category` with its `old_allocation`, new `allocation`, `spent`, `balance` and `explanation` |
| `purchases` | The same purchases in the same order, each with its new `category` and its `old_envelope` |
| `notices` | What to watch for from now on, such as a spill that no longer happens |

## What's proved, and what's tested
Proved, for every budget that the program converts:
- Each month ends with the same total under both apps' rules, to the cent, and only income and
  spending change it.
- Each category ends each month with just what its envelopes held, and unassigned money is the same.
- The new budget lists the same purchases, with the same dates and amounts.
- Every envelope is grouped into one category of its own kind, so a yearly bill is never grouped
  with everyday spending. There are no more categories than the limit.
- Each new allocation is the old one plus its adjustments.
- The only write is one save, made after checking that its file isn't the old budget.

Only tested, mostly by playing generated budgets and their saved files in a separate model of both
apps: reading the file and adding up its entries by month, how much a spill moves, which envelopes
are chosen and that a budget which can fit does, the names on categories and purchases, the wording
of the explanations, and writing the JSON and the report. A simulation tests that a crash leaves no
half-written file. Arithmetic is checked for overflow as it runs.
