// What the saved months have to say, by the rules of both apps.
part of promises

pub spec fn opens_the_same(file: OldFile, saved: NewFile) -> Bool {
  saved.opening_unassigned == file.opening_unassigned and every category in saved.categories {
    category.opening == part_for(category, file.envelopes, file.envelopes.map(each => each.opening))
  }
}

// Each category holds what its envelopes held in the old app at the end of the last of these
// months.
pub spec fn matches_old_app(
  file: OldFile,
  months: [YearMonth],
  categories: [Category],
  month: Month,
) -> Bool {
  held = old_history.held_after(file, months)
  allocated = old_history.allocated_in(file, month.month)
  month.unassigned == old_history.unassigned_after(file, months)
    and month.old_total == held.sum() + month.unassigned
    and month.income == old_history.income_in(file.income, month.month)
    and month.lines.size == categories.size
    and every at, line in month.lines {
      line.category == categories[at].name
        and line.balance == part_for(categories[at], file.envelopes, held)
        and line.old_allocation == part_for(categories[at], file.envelopes, allocated)
    }
}

pub spec fn means_the_same(file: OldFile, saved: NewFile) -> Bool {
  old_history.covers(file, months_of(saved)) and every at, month in saved.months {
    matches_old_app(file, months_of(saved)[..at + 1], saved.categories, month)
  }
}

// The harm to rule out: a stray date pads the history with years in which nothing happened.
pub spec fn has_no_long_gap(file: OldFile, months: [YearMonth]) -> Bool {
  every start in 0..months.size - 24 {
    any at in start..start + 25 { old_history.has_entry_in(file, months[at]) }
  }
}

pub spec fn spent_in(purchases: [Purchase], category: Text, month: YearMonth) -> Money {
  purchases.sum(entry => {
    if old_history.is_in(entry.date, month) and entry.category == category {
      entry.amount
    } else {
      Money(0)
    }
  })
}

// Given what each category and unassigned money began with, the new app's rules end the month with
// the figures that are saved.
pub spec fn follows_new_rules(
  saved: NewFile,
  held: [Money],
  unassigned: Money,
  month: Month,
) -> Bool {
  held.size == month.lines.size
    and month.unassigned
      == unassigned
        + old_history.income_in(saved.income, month.month)
        - month.lines.sum(line => line.allocation)
        + held.sum(balance => min(balance, 0))
    and every at, line in month.lines {
      line.spent == spent_in(saved.purchases, line.category, month.month)
        and line.balance == max(held[at], 0) + line.allocation - line.spent
    }
}

pub spec fn plays_month(saved: NewFile, at: Int) -> Bool {
  month = saved.months.get(at) else return false
  if saved.months.get(at - 1) is some(last) {
    follows_new_rules(saved, last.lines.map(line => line.balance), last.unassigned, month)
  } else {
    follows_new_rules(
      saved,
      saved.categories.map(each => each.opening),
      saved.opening_unassigned,
      month,
    )
  }
}

// Entering the saved income, allocations and purchases in the new app gives the saved balances.
pub spec fn plays_in_new_app(saved: NewFile) -> Bool {
  every at in 0..saved.months.size { plays_month(saved, at) }
}

// The harm to rule out, whatever either app's rules are: money never appears or disappears.
pub spec fn loses_no_money(file: OldFile, saved: NewFile) -> Bool {
  at_first = file.opening_unassigned + file.envelopes.sum(envelope => envelope.opening)
  every at, month in saved.months {
    month.total
      == (saved.months.get(at - 1)?.total else at_first)
        + old_history.income_in(file.income, month.month)
        - old_history.all_spent_in(file.purchases, month.month)
  }
}

// In this month, each balance changes only by what the household allocated to it and spent from it.
pub spec fn moves_nothing(saved: NewFile, at: Int) -> Bool {
  month = saved.months.get(at) else return false
  every category, line in month.lines {
    balance_before(saved, at, category) is some(before)
      and line.balance == before + line.old_allocation - line.spent
  }
}

// The harm to rule out, whatever the spills are: no money is moved in a month that isn't over.
pub spec fn leaves_open_months_alone(file: OldFile, saved: NewFile) -> Bool {
  every at, month in saved.months {
    if file.current_month is some(current) and month.month >= current { moves_nothing(saved, at) }
  }
}
