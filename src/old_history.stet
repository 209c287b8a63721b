// What the old budget's file means, worked out slowly and by name. Only claims use this, so it
// mustn't share any code with the modules that it judges.
import time { YearMonth }
import ./ledger { Money }
import ./old_file { Allocation, Income, OldFile, Purchase, same_name }

pub spec fn is_in(date: time.Date, month: YearMonth) -> Bool {
  date.year == month.year and date.month == month.month
}

pub spec fn has_entry_in(file: OldFile, month: YearMonth) -> Bool {
  (any payment in file.income { is_in(payment.date, month) })
    or (any allocation in file.allocations { allocation.month == month })
    or any purchase in file.purchases { is_in(purchase.date, month) }
}

// The months run from the earliest entry's to the latest's, with none left out or repeated.
pub spec fn covers(file: OldFile, months: [YearMonth]) -> Bool {
  (every at, month in months { months[0].months_until(month) == at })
    and (every month: YearMonth {
      if has_entry_in(file, month) { months.has(month) }
    })
    and (months.size == 0
      or (has_entry_in(file, months[0]) and has_entry_in(file, months[months.size - 1])))
}

pub spec fn income_in(income: [Income], month: YearMonth) -> Money {
  income.sum(payment => if is_in(payment.date, month) { payment.amount } else { Money(0) })
}

pub spec fn allocated_to(allocations: [Allocation], envelope: Str, month: YearMonth) -> Money {
  allocations.sum(entry => {
    if entry.month == month and same_name(entry.envelope, envelope) {
      entry.amount
    } else {
      Money(0)
    }
  })
}

pub spec fn spent_from(purchases: [Purchase], envelope: Str, month: YearMonth) -> Money {
  purchases.sum(entry => {
    if is_in(entry.date, month) and same_name(entry.envelope, envelope) {
      entry.amount
    } else {
      Money(0)
    }
  })
}
