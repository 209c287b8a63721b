// What the old budget's file means, worked out slowly and by name. Only claims use this, so it
// mustn't share any code with the modules that it judges.
import time { YearMonth }
import ./ledger { Money }
import ./old_file { Allocation, Envelope, Income, OldFile, Purchase, Spill, same_name }

pub spec fn is_in(date: time.Date, month: YearMonth) -> Bool {
  date.year == month.year and date.month == month.month
}

pub spec fn has_entry_in(file: OldFile, month: YearMonth) -> Bool {
  (any payment in file.income { is_in(payment.date, month) })
    or (any allocation in file.allocations { allocation.month == month })
    or any purchase in file.purchases { is_in(purchase.date, month) }
}

// The months run from the earliest entry's to the latest's, with none left out or repeated.
pub spec fn covers(file: OldFile, months: [YearMonth]) -> Bool {
  (every at, month in months { months[0].months_until(month) == at })
    and (every month: YearMonth {
      if has_entry_in(file, month) { months.has(month) }
    })
    and (months.size == 0
      or (has_entry_in(file, months[0]) and has_entry_in(file, months[months.size - 1])))
}

pub spec fn income_in(income: [Income], month: YearMonth) -> Money {
  income.sum(payment => if is_in(payment.date, month) { payment.amount } else { Money(0) })
}

pub spec fn allocated_to(allocations: [Allocation], envelope: Str, month: YearMonth) -> Money {
  allocations.sum(entry => {
    if entry.month == month and same_name(entry.envelope, envelope) {
      entry.amount
    } else {
      Money(0)
    }
  })
}

pub spec fn spent_from(purchases: [Purchase], envelope: Str, month: YearMonth) -> Money {
  purchases.sum(entry => {
    if is_in(entry.date, month) and same_name(entry.envelope, envelope) {
      entry.amount
    } else {
      Money(0)
    }
  })
}

pub spec fn all_spent_in(purchases: [Purchase], month: YearMonth) -> Money {
  purchases.sum(entry => if is_in(entry.date, month) { entry.amount } else { Money(0) })
}

// Each list of balances has one for each of the file's envelopes, in their order.
pub spec fn balance_of(name: Str, envelopes: [Envelope], held: [Money]) -> Money {
  at = envelopes.find_where(envelope => same_name(envelope.name, name)) else return 0
  held.get(at) else 0
}

// A leftover is whatever is above the amount that's kept. Overspending is the whole shortfall.
pub spec fn spilled(spill: Spill, balance: Money) -> Money {
  match spill.what {
    :leftover => max(balance - Money(spill.above else 0), 0)
    :overspending => min(balance, 0)
  }
}

pub spec fn after_spills(envelopes: [Envelope], held: [Money], spills: [Spill]) -> [Money] {
  spill = spills.last() else return held
  before = after_spills(envelopes, held, spills[..spills.size - 1])
  amount = spilled(spill, balance_of(spill.from, envelopes, before))
  range_list(0, min(envelopes.size, before.size)).map(at => {
    received: Money = if same_name(envelopes[at].name, spill.into) { amount } else { 0 }
    given: Money = if same_name(envelopes[at].name, spill.from) { amount } else { 0 }
    before[at] + received - given
  })
}

pub spec fn before_spills(file: OldFile, opening: [Money], month: YearMonth) -> [Money] {
  range_list(0, min(file.envelopes.size, opening.size)).map(at => {
    name = file.envelopes[at].name
    opening[at]
      + allocated_to(file.allocations, name, month)
      - spent_from(file.purchases, name, month)
  })
}

pub spec fn is_over(file: OldFile, month: YearMonth) -> Bool {
  current = file.current_month else return true
  month.months_until(current) > 0
}

pub spec fn after_month(file: OldFile, opening: [Money], month: YearMonth) -> [Money] {
  held = before_spills(file, opening, month)
  if is_over(file, month) { after_spills(file.envelopes, held, file.spills) } else { held }
}

// What each envelope holds in the old app at the end of these months.
pub spec fn held_after(file: OldFile, months: [YearMonth]) -> [Money] {
  month = months.last() else return file.envelopes.map(envelope => envelope.opening)
  after_month(file, held_after(file, months[..months.size - 1]), month)
}

pub spec fn allocated_in(file: OldFile, month: YearMonth) -> [Money] {
  file.envelopes.map(envelope => allocated_to(file.allocations, envelope.name, month))
}

pub spec fn unassigned_after(file: OldFile, months: [YearMonth]) -> Money {
  month = months.last() else return file.opening_unassigned
  unassigned_after(file, months[..months.size - 1])
    + income_in(file.income, month)
    - allocated_in(file, month).sum()
}
