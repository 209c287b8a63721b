// What the saved budget has to say, given the old one's file. `new_file.convert` claims all of it.
// These definitions go by what's written in the two files, and call none of the program's code.
import time { YearMonth }
import ./ledger { Money }
import ./new_file { Category, Month, NewFile, Plan, PlannedLine, PlannedMonth, Purchase }
import ./old_file { Envelope, OldFile, all_differ, same_name }
import ./old_history
import ./plan_rules

pub spec fn lists(category: Category, envelope: Str) -> Bool {
  any member in category.old_envelopes { same_name(member, envelope) }
}

// Given an amount for each of the file's envelopes, adds up those that a category lists.
pub spec fn part_for(category: Category, envelopes: [Envelope], amounts: [Money]) -> Money {
  range_list(0, min(envelopes.size, amounts.size))
    .sum(at => if lists(category, envelopes[at].name) { amounts[at] } else { Money(0) })
}

pub spec fn names_differ(saved: NewFile) -> Bool {
  all_differ(saved.categories.map(category => category.name))
}

// Each envelope is listed by just one category, which is of its kind, and nothing else is listed.
pub spec fn places_each_envelope(file: OldFile, saved: NewFile) -> Bool {
  (every envelope in file.envelopes {
    any home, category in saved.categories {
      category.kind == envelope.kind
        and every at, other in saved.categories { lists(other, envelope.name) == (at == home) }
    }
  })
    and every category in saved.categories {
      all_differ(category.old_envelopes) and every member in category.old_envelopes {
        any envelope in file.envelopes { envelope.name == member }
      }
    }
}

// A category that the household chose has that name, and just the envelopes that asked for it.
pub spec fn keeps_choices(file: OldFile, saved: NewFile) -> Bool {
  every envelope in file.envelopes {
    every category in saved.categories {
      if envelope.category is some(chosen) and lists(category, envelope.name) {
        same_name(category.name, chosen) and every other in file.envelopes {
          lists(category, other.name) == same_name(old_file.asks_for(other), chosen)
        }
      }
    }
  }
}

pub spec fn opens_the_same(file: OldFile, saved: NewFile) -> Bool {
  saved.opening_unassigned == file.opening_unassigned and every category in saved.categories {
    category.opening == part_for(category, file.envelopes, file.envelopes.map(each => each.opening))
  }
}

// Each purchase is as it was, and its category's name is that of the one that lists its envelope.
pub spec fn keeps_purchases(file: OldFile, saved: NewFile) -> Bool {
  saved.purchases.size == file.purchases.size and every at, now in saved.purchases {
    was = file.purchases[at]
    (now.date, now.amount, now.payee) == (was.date, was.amount, was.payee)
      and same_name(now.old_envelope, was.envelope)
      and (any category in saved.categories { category.name == now.category })
      and every category in saved.categories {
        same_name(category.name, now.category) == lists(category, was.envelope)
      }
  }
}

// The harm to rule out: no name that's given to everyday money leads to a yearly bill's envelope.
pub spec fn bills_are_safe(file: OldFile, saved: NewFile) -> Bool {
  every bill in file.envelopes {
    every other in file.envelopes {
      if bill.kind == :yearly_bill and other.kind == :everyday {
        every first in saved.categories {
          every second in saved.categories {
            if lists(first, bill.name) and lists(second, other.name) {
              not same_name(first.name, second.name)
            }
          }
        }
      }
    }
  }
}

pub spec fn months_of(saved: NewFile) -> [YearMonth] { saved.months.map(month => month.month) }

// Each category holds what its envelopes held in the old app at the end of the last of these
// months.
pub spec fn matches_old_app(
  file: OldFile,
  months: [YearMonth],
  categories: [Category],
  month: Month,
) -> Bool {
  held = old_history.held_after(file, months)
  allocated = old_history.allocated_in(file, month.month)
  month.unassigned == old_history.unassigned_after(file, months)
    and month.old_total == held.sum() + month.unassigned
    and month.income == old_history.income_in(file.income, month.month)
    and month.lines.size == categories.size
    and every at, line in month.lines {
      line.category == categories[at].name
        and line.balance == part_for(categories[at], file.envelopes, held)
        and line.old_allocation == part_for(categories[at], file.envelopes, allocated)
    }
}

pub spec fn means_the_same(file: OldFile, saved: NewFile) -> Bool {
  old_history.covers(file, months_of(saved)) and every at, month in saved.months {
    matches_old_app(file, months_of(saved)[..at + 1], saved.categories, month)
  }
}

// The harm to rule out: a stray date pads the history with years in which nothing happened.
pub spec fn has_no_long_gap(file: OldFile, months: [YearMonth]) -> Bool {
  every start in 0..months.size - 24 {
    any at in start..start + 25 { old_history.has_entry_in(file, months[at]) }
  }
}

pub spec fn spent_in(purchases: [Purchase], category: Text, month: YearMonth) -> Money {
  purchases.sum(entry => {
    if old_history.is_in(entry.date, month) and entry.category == category {
      entry.amount
    } else {
      Money(0)
    }
  })
}

// Given what each category and unassigned money began with, the new app's rules end the month with
// the figures that are saved.
pub spec fn follows_new_rules(
  saved: NewFile,
  held: [Money],
  unassigned: Money,
  month: Month,
) -> Bool {
  held.size == month.lines.size
    and month.unassigned
      == unassigned
        + old_history.income_in(saved.income, month.month)
        - month.lines.sum(line => line.allocation)
        + held.sum(balance => min(balance, 0))
    and every at, line in month.lines {
      line.spent == spent_in(saved.purchases, line.category, month.month)
        and line.balance == max(held[at], 0) + line.allocation - line.spent
    }
}

pub spec fn plays_month(saved: NewFile, at: Int) -> Bool {
  month = saved.months.get(at) else return false
  if saved.months.get(at - 1) is some(last) {
    follows_new_rules(saved, last.lines.map(line => line.balance), last.unassigned, month)
  } else {
    follows_new_rules(
      saved,
      saved.categories.map(each => each.opening),
      saved.opening_unassigned,
      month,
    )
  }
}

// Entering the saved income, allocations and purchases in the new app gives the saved balances.
pub spec fn plays_in_new_app(saved: NewFile) -> Bool {
  every at in 0..saved.months.size { plays_month(saved, at) }
}

// The harm to rule out, whatever either app's rules are: money never appears or disappears.
pub spec fn loses_no_money(file: OldFile, saved: NewFile) -> Bool {
  at_first = file.opening_unassigned + file.envelopes.sum(envelope => envelope.opening)
  every at, month in saved.months {
    month.total
      == (saved.months.get(at - 1)?.total else at_first)
        + old_history.income_in(file.income, month.month)
        - old_history.all_spent_in(file.purchases, month.month)
  }
}

pub spec fn balance_before(saved: NewFile, month: Int, category: Int) -> Money? {
  if saved.months.get(month - 1) is some(last) { return last.lines.get(category)?.balance }
  saved.categories.get(category)?.opening
}

// In this month, each balance changes only by what the household allocated to it and spent from it.
pub spec fn moves_nothing(saved: NewFile, at: Int) -> Bool {
  month = saved.months.get(at) else return false
  every category, line in month.lines {
    balance_before(saved, at, category) is some(before)
      and line.balance == before + line.old_allocation - line.spent
  }
}

// The harm to rule out, whatever the spills are: no money is moved in a month that isn't over.
pub spec fn leaves_open_months_alone(file: OldFile, saved: NewFile) -> Bool {
  every at, month in saved.months {
    if file.current_month is some(current) and month.month >= current { moves_nothing(saved, at) }
  }
}

pub spec fn warns_of(notice: Str, bill: Str) -> Bool {
  notice.starts_with("{bill} (now in the category ")
    and notice.ends_with(" overspent, and is using money that was set aside for another bill.")
}

// The harm to rule out: a bill ends below zero, another in its category covers for it, and nothing
// says so.
pub spec fn points_out_short_bills(file: OldFile, saved: NewFile) -> Bool {
  held = old_history.held_after(file, months_of(saved))
  held.size == file.envelopes.size and every category in saved.categories {
    every at, bill in file.envelopes {
      every other_at, other in file.envelopes {
        are_together = lists(category, bill.name) and lists(category, other.name)
        if bill.kind == :yearly_bill and are_together and held[at] < 0 < held[other_at] {
          any notice in saved.notices { warns_of(notice, bill.name) }
        }
      }
    }
  }
}

// A changed allocation comes with an explanation, and so does every figure that's combined.
pub spec fn explains_changes(saved: NewFile) -> Bool {
  every at, category in saved.categories {
    is_combined = category.old_envelopes.size > 1
    (not is_combined or category.explanation.size > 0) and every month in saved.months {
      month.lines.get(at) is some(line)
        and if is_combined or line.allocation != line.old_allocation { line.explanation.size > 0 }
    }
  }
}

pub spec fn bill_positions(saved: NewFile) -> [Int] {
  range_list(0, saved.categories.size).filter(at => saved.categories[at].kind == :yearly_bill)
}

// A planned line has what its category's bills get, pay and keep, `at` months into the plan.
pub spec fn plans_category(
  envelopes: [Envelope],
  opening: [Money],
  skip: time.Month?,
  start: YearMonth,
  at: Int,
  category: Category,
  line: PlannedLine,
) -> Bool {
  began = plan_rules.all_held(envelopes, opening, skip, start, at)
  line.category == category.name
    and line.allocation
      == part_for(category, envelopes, plan_rules.all_shares(envelopes, began, skip, start, at))
        + part_for(category, envelopes, plan_rules.all_extras(envelopes, began))
        + min(part_for(category, envelopes, began), 0)
    and line.spent == part_for(category, envelopes, plan_rules.all_payments(envelopes, start, at))
    and line.balance
      == part_for(category, envelopes, plan_rules.all_held(envelopes, opening, skip, start, at + 1))
}

pub spec fn plans_month(
  file: OldFile,
  saved: NewFile,
  skip: time.Month?,
  start: YearMonth,
  at: Int,
  month: PlannedMonth,
) -> Bool {
  opening = old_history.held_after(file, months_of(saved))
  positions = bill_positions(saved)
  start.months_until(month.month) == at
    and month.lines.size == positions.size
    and every each, line in month.lines {
      saved.categories.get(positions[each]) is some(category)
        and plans_category(file.envelopes, opening, skip, start, at, category, line)
    }
}

// The plan starts when it should, and each month has a line for each category of yearly bills.
pub spec fn follows_plan_rules(file: OldFile, saved: NewFile) -> Bool {
  plan = saved.plan else return true
  start = plan.months.first()?.month else return false
  plan_rules.is_start(start, months_of(saved).last(), file.current_month)
    and every at, month in plan.months { plans_month(file, saved, plan.skip, start, at, month) }
}

// `follows_plan_rules` says that a category holds just its bills' own money, and pays just their
// costs. So this says that each of them is paid in full, and by itself.
pub spec fn bills_are_ready(file: OldFile, saved: NewFile) -> Bool {
  plan = saved.plan else return true
  start = plan.months.first()?.month else return false
  opening = old_history.held_after(file, months_of(saved))
  opening.size == file.envelopes.size and every at in 0..plan.months.size {
    every each, bill in file.envelopes {
      if bill.kind == :yearly_bill {
        plan_rules.pays_its_way(bill, opening[each], plan.skip, start, at)
      }
    }
  }
}

pub spec fn warns_of_overdue(notice: Str, bill: Str) -> Bool {
  (notice.starts_with("{bill} is due in ") or notice.starts_with("{bill} (now in the category "))
    and notice.ends_with(" in time. If it's already paid, move its due on a year.")
}

// The harm to rule out: a bill falls due before the plan can save for it, and nothing says so.
pub spec fn points_out_overdue_bills(file: OldFile, saved: NewFile) -> Bool {
  plan = saved.plan else return true
  start = plan.months.first()?.month else return false
  every bill in file.envelopes {
    if bill.due is some(due) and due < start {
      any notice in saved.notices { warns_of_overdue(notice, bill.name) }
    }
  }
}

// A skipped month saves only for a payment that no earlier month of the plan could save for.
pub spec fn skips_its_month(file: OldFile, saved: NewFile) -> Bool {
  plan = saved.plan else return true
  start = plan.months.first()?.month else return false
  opening = old_history.held_after(file, months_of(saved))
  opening.size == file.envelopes.size and every at, month in plan.months {
    plan_rules.is_skipped(plan.skip, start, at) == (plan.skip == month.month.month)
      and every each, bill in file.envelopes {
        plan_rules.respects_skip(bill, opening[each], plan.skip, start, at)
      }
  }
}

pub spec fn explains_share(sentence: Str, bill: Str) -> Bool {
  sentence.starts_with("{bill} is paid this month and lacks ")
    and sentence.ends_with(", so it gets that much though the month is skipped.")
}

// Given a share for each envelope, each that's above zero has a sentence in its category's line.
pub spec fn explains_shares(
  file: OldFile,
  saved: NewFile,
  shares: [Money],
  month: PlannedMonth,
) -> Bool {
  positions = bill_positions(saved)
  shares.size == file.envelopes.size
    and month.lines.size == positions.size
    and every each, line in month.lines {
      every at, bill in file.envelopes {
        if shares[at] > 0 and lists(saved.categories[positions[each]], bill.name) {
          any sentence in line.explanation { explains_share(sentence, bill.name) }
        }
      }
    }
}

// The harm to rule out: a skipped month asks for money for a bill, and doesn't say why.
pub spec fn explains_skipped_months(file: OldFile, saved: NewFile) -> Bool {
  plan = saved.plan else return true
  start = plan.months.first()?.month else return false
  opening = old_history.held_after(file, months_of(saved))
  every at, month in plan.months {
    began = plan_rules.all_held(file.envelopes, opening, plan.skip, start, at)
    shares = plan_rules.all_shares(file.envelopes, began, plan.skip, start, at)
    if plan.skip == month.month.month { explains_shares(file, saved, shares, month) }
  }
}

// Both plans have the same months, and each category pays the same in each of them.
pub spec fn pay_the_same(first: Plan, second: Plan) -> Bool {
  first.months.size == second.months.size and every at, month in first.months {
    other = second.months[at]
    month.month == other.month
      and month.lines.size == other.lines.size
      and every each, line in month.lines {
        (line.category, line.spent) == (other.lines[each].category, other.lines[each].spent)
      }
  }
}

pub spec fn plays_planned_month(saved: NewFile, months: [PlannedMonth], at: Int) -> Bool {
  month = months.get(at) else return false
  every each, line in month.lines {
    before = if at == 0 {
      balance_before(saved, saved.months.size, bill_positions(saved).get(each) else -1)
    } else {
      months[at - 1].lines.get(each)?.balance
    }

    before is some(held)
      and line.balance == max(held, 0) + line.allocation - line.spent
      and line.allocation >= 0
      and line.balance >= 0
  }
}

// The harm to rule out, whatever the plan's rules are: entering it in the new app after the history
// takes money back, overspends a category, or gives other balances than those that are saved.
pub spec fn plan_plays_in_new_app(saved: NewFile) -> Bool {
  plan = saved.plan else return true
  every at in 0..plan.months.size { plays_planned_month(saved, plan.months, at) }
}
