// Checks the old budget's file as a whole, and adds up its entries by month.
import time { YearMonth }
import unicode
import ./ledger { Activity, Balances, Money }
import ./old_file { Envelope, Income, OldFile, all_differ, same_name }
import ./old_history { allocated_to, covers, has_entry_in, income_in, spent_from }
import ./old_rules { Overflow, Spill }

// A purchase, with the position of its envelope in place of the name.
pub data Purchase { date: time.Date, envelope: Size, amount: Money, payee: Text? }

pub data Period { month: YearMonth, activity: Activity }

pub data OldBudget {
  envelopes: List<Envelope>,
  spills: List<Spill>,
  current_month: YearMonth?,  // the first month that isn't over; without it, they all are
  opening: Balances,
  periods: List<Period>,  // every month from the first entry's to the last's, even an empty one
  income: List<Income>,
  purchases: List<Purchase>,
}

pub fn OldBudget.is_over(self, month: YearMonth) -> Bool {
  current = @current_month else return true
  month < current
}

// Spills run at a month's end, so none has run yet in a month that isn't over.
pub fn OldBudget.spills_in(self, month: YearMonth) -> [Spill] {
  if @is_over(month) { @spills } else { [] }
}

// Just one envelope has this name, and it's at this position.
pub spec fn is_position_of(name: Str, position: Int, envelopes: [Envelope]) -> Bool {
  0 <= position < envelopes.size
    and every at, envelope in envelopes { same_name(envelope.name, name) == (at == position) }
}

pub spec fn same_purchases(
  written: [old_file.Purchase],
  purchases: [Purchase],
  envelopes: [Envelope],
) -> Bool {
  purchases.size == written.size and every at, purchase in purchases {
    (purchase.date, purchase.amount, purchase.payee)
        == (written[at].date, written[at].amount, written[at].payee)
      and is_position_of(written[at].envelope, purchase.envelope, envelopes)
  }
}

pub spec fn same_spill(written: old_file.Spill, spill: Spill, envelopes: [Envelope]) -> Bool {
  is_position_of(written.from, spill.from, envelopes)
    and is_position_of(written.into, spill.into, envelopes)
    and match spill.what {
      :leftover(above) => written.what is :leftover and above == Money(written.above else 0)
      :overspending => written.what is :overspending
    }
}

pub spec fn same_spills(written: [old_file.Spill], spills: [Spill], envelopes: [Envelope]) -> Bool {
  spills.size == written.size
    and every at, spill in spills { same_spill(written[at], spill, envelopes) }
}

pub spec fn adds_up(file: OldFile, period: Period) -> Bool {
  period.activity.income == income_in(file.income, period.month)
    and period.activity.allocated.size == file.envelopes.size
    and every at, envelope in file.envelopes {
      period.activity.allocated[at] == allocated_to(file.allocations, envelope.name, period.month)
        and period.activity.spent[at] == spent_from(file.purchases, envelope.name, period.month)
    }
}

// The budget has just what the file says.
pub spec fn is_read_from(file: OldFile, budget: OldBudget) -> Bool {
  budget.envelopes == file.envelopes
    and all_differ(file.envelopes.map(envelope => Text(envelope.name)))
    and budget.opening.held == file.envelopes.map(envelope => envelope.opening)
    and budget.opening.unassigned == file.opening_unassigned
    and covers(file, budget.periods.map(period => period.month))
    and (every period in budget.periods { adds_up(file, period) })
    and same_spills(file.spills, budget.spills, file.envelopes)
    and budget.current_month == file.current_month
    and budget.income == file.income
    and same_purchases(file.purchases, budget.purchases, file.envelopes)
}

pub type Flaw =
  | repeated_name(name: Text)
  | unknown_envelope(name: Text, entry: Text)
  | spills_into_itself(name: Text)
  | too_much_money
  | long_gap(before: YearMonth, after: YearMonth)

pub fn Flaw.message(self) -> Text {
  match self {
    :repeated_name(name) => "two envelopes are called \"{name}\""
    :unknown_envelope(name, entry) => "{entry} names \"{name}\", which isn't one of the envelopes"
    :spills_into_itself(name) => "\"{name}\" can't spill into itself"
    :too_much_money => "the amounts add up to more than {max_sum_of_amounts.text().with_commas()}"
    :long_gap(before, after) => "more than {max_gap} months between {before} and {after} have no "
      + "income, allocation or purchase, so check the dates. If the gap is real, bridge it with "
      + "entries of 0.00"
  }
}

// No figure in either app is more than a few times the sum of the file's amounts, so below this
// limit they all fit in Money.
const max_sum_of_amounts: Money = 1_000_000_000_000_000

fn check_sum_of_amounts(file: OldFile) {
  amounts = file.envelopes.map(envelope => envelope.opening)
    + file.envelopes.map(envelope => Money(envelope.cost else 0))
    + file.income.map(payment => payment.amount)
    + file.allocations.map(allocation => allocation.amount)
    + file.purchases.map(purchase => purchase.amount)
    + file.spills.map(spill => Money(spill.above else 0))
    + [file.opening_unassigned]

  var room = max_sum_of_amounts
  for amount in amounts {
    if not -room <= amount <= room { fail Flaw.too_much_money }
    room -= amount.abs()
  }
}

// Finds an envelope by its name, whatever its case and the spaces around it.
type Directory { positions: Map<Text, Size> }

spec fn Directory.is_for(self, envelopes: [Envelope]) -> Bool {
  (every at, envelope in envelopes { @positions.get(unicode.name_key(envelope.name)) == at })
    and every key, at in @positions {
      at < envelopes.size and key == unicode.name_key(envelopes[at].name)
    }
}

fn Directory.new(envelopes: [Envelope]) -> Directory {
  claim if succeeds { result.is_for(envelopes) }

  var positions = Map<Text, Size>()
  for position, envelope in envelopes {
    key = unicode.name_key(envelope.name)
    if positions.has(key) { fail Flaw.repeated_name(envelope.name) }
    positions[key] = position
  }

  Directory { positions }
}

// `entry` says what gave the name, for the message if it's unknown.
fn Directory.find(self, name: Str, entry: Str) -> Size {
  @positions.get(unicode.name_key(name)) else fail Flaw.unknown_envelope(name, entry)
}

fn resolve_spill(spill: old_file.Spill, directory: Directory) -> Spill {
  from = directory.find(spill.from, "a spill")
  into = directory.find(spill.into, "a spill")
  if from == into { fail Flaw.spills_into_itself(spill.from) }
  what: Overflow = match spill.what {
    :leftover => :leftover(spill.above else 0)
    :overspending => :overspending
  }

  Spill { from, into, what }
}

fn resolve_purchases(file: OldFile, directory: Directory) -> List<Purchase> {
  proved require directory.is_for(file.envelopes)
  claim if succeeds { same_purchases(file.purchases, result, file.envelopes) }

  var purchases = List<Purchase>()
  for at, purchase in file.purchases {
    invariant same_purchases(file.purchases[..at], purchases, file.envelopes)

    purchases.push(Purchase {
      date: purchase.date,
      envelope: directory.find(purchase.envelope, "a purchase on {purchase.date}"),
      amount: purchase.amount,
      payee: purchase.payee,
    })
  }

  purchases
}

fn entry_months(file: OldFile) -> List<YearMonth> {
  claim every month in result { has_entry_in(file, month) }
  claim every month: YearMonth {
    if has_entry_in(file, month) { result.has(month) }
  }

  file.income.map(payment => payment.date.year_month())
    + file.allocations.map(allocation => allocation.month)
    + file.purchases.map(purchase => purchase.date.year_month())
}

// More months in a row than this with no entry are taken for a mistyped year.
const max_gap = 24

// Unless an entry is in the last month, another follows it soon enough.
pub spec fn has_short_gaps(file: OldFile) -> Bool {
  every early: YearMonth {
    every late: YearMonth {
      if has_entry_in(file, early) and has_entry_in(file, late) and early < late {
        any next: YearMonth {
          has_entry_in(file, next) and 0 < early.months_until(next) <= max_gap + 1
        }
      }
    }
  }
}

fn check_gaps(file: OldFile) {
  claim if succeeds { has_short_gaps(file) }

  months = entry_months(file).sorted()
  for at in 1..months.size {
    invariant every early in months.first_items(at) {
      if early < months[at - 1] {
        any next in months { 0 < early.months_until(next) <= max_gap + 1 }
      }
    }

    (before, after) = (months[at - 1], months[at])
    if before.months_until(after) - 1 > max_gap { fail Flaw.long_gap(before, after) }
  }

  prove every month in months {
    has_entry_in(file, month) and month <= months[months.size - 1]
  }

  prove every month: YearMonth {
    if has_entry_in(file, month) { months.has(month) }
  }
}

fn months_covered(file: OldFile) -> List<YearMonth> {
  claim covers(file, result)

  months = entry_months(file)
  first = months.min() else return []
  last = months.max() else panic("a list with a least item has a greatest")
  prove every month in months {
    first.months_until(month) >= 0 and month.months_until(last) >= 0
  }

  covered = first.through(last)
  prove covered.size == first.months_until(last) + 1
  prove every at, month in covered { first.months_until(month) == at }
  prove every month in months { covered[first.months_until(month)] == month }
  covered
}

// The periods count this many of the file's payments, allocations and purchases.
spec fn adds_up_so_far(
  file: OldFile,
  months: [YearMonth],
  periods: [Period],
  payments: Int,
  allocations: Int,
  purchases: Int,
) -> Bool {
  0 <= payments <= file.income.size
    and 0 <= allocations <= file.allocations.size
    and 0 <= purchases <= file.purchases.size
    and periods.size == months.size
    and every at, period in periods {
      period.month == months[at]
        and period.activity.income == income_in(file.income[..payments], months[at])
        and period.activity.allocated.size == file.envelopes.size
        and every position, envelope in file.envelopes {
          period.activity.allocated[position]
              == allocated_to(file.allocations[..allocations], envelope.name, months[at])
            and period.activity.spent[position]
              == spent_from(file.purchases[..purchases], envelope.name, months[at])
        }
    }
}

fn add_up_by_month(file: OldFile, purchases: [Purchase], directory: Directory) -> List<Period> {
  proved require directory.is_for(file.envelopes)
  proved require same_purchases(file.purchases, purchases, file.envelopes)
  claim if succeeds { covers(file, result.map(period => period.month)) }
  claim if succeeds {
    every period in result { adds_up(file, period) }
  }

  nothing = ledger.zeros(file.envelopes.size)
  months = months_covered(file)
  var periods = months.map(month => {
    Period { month, activity: Activity { income: 0, allocated: nothing, spent: nothing } }
  })

  first = periods.first()?.month else return []

  for done, payment in file.income {
    invariant adds_up_so_far(file, months, periods, done, 0, 0)

    periods[first.months_until(payment.date.year_month())].activity.income += payment.amount
  }

  for done, allocation in file.allocations {
    invariant adds_up_so_far(file, months, periods, file.income.size, done, 0)

    envelope = directory.find(allocation.envelope, "an allocation for {allocation.month}")
    periods[first.months_until(allocation.month)].activity.allocated[envelope] += allocation.amount
  }

  for done, purchase in purchases {
    invariant adds_up_so_far(file, months, periods, file.income.size, file.allocations.size, done)

    at = first.months_until(purchase.date.year_month())
    periods[at].activity.spent[purchase.envelope] += purchase.amount
  }

  periods
}

pub fn from_file(file: OldFile) -> OldBudget {
  claim if succeeds { is_read_from(file, result) }
  claim if succeeds { has_short_gaps(file) }

  check_sum_of_amounts(file)
  directory = Directory(file.envelopes)
  var spills = List<Spill>()
  for done, spill in file.spills {
    invariant same_spills(file.spills[..done], spills, file.envelopes)

    spills.push(resolve_spill(spill, directory))
  }

  purchases = resolve_purchases(file, directory)
  check_gaps(file)
  held = file.envelopes.map(envelope => envelope.opening)
  OldBudget {
    envelopes: file.envelopes,
    spills,
    current_month: file.current_month,
    opening: Balances { held, unassigned: file.opening_unassigned },
    periods: add_up_by_month(file, purchases, directory),
    income: file.income,
    purchases,
  }
}
