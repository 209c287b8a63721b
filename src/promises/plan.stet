// What a saved plan has to allocate, pay and keep.
part of promises

// A planned line has what its category's bills get, pay and keep, `at` months into the plan.
pub spec fn plans_category(
  envelopes: [Envelope],
  opening: [Money],
  skip: time.Month?,
  start: YearMonth,
  at: Int,
  category: Category,
  line: PlannedLine,
) -> Bool {
  began = plan_rules.all_held(envelopes, opening, skip, start, at)
  line.category == category.name
    and line.allocation
      == part_for(category, envelopes, plan_rules.all_shares(envelopes, began, skip, start, at))
        + part_for(category, envelopes, plan_rules.all_extras(envelopes, began))
        + min(part_for(category, envelopes, began), 0)
    and line.spent == part_for(category, envelopes, plan_rules.all_payments(envelopes, start, at))
    and line.balance
      == part_for(category, envelopes, plan_rules.all_held(envelopes, opening, skip, start, at + 1))
}

pub spec fn plans_month(
  file: OldFile,
  saved: NewFile,
  skip: time.Month?,
  start: YearMonth,
  at: Int,
  month: PlannedMonth,
) -> Bool {
  opening = old_history.held_after(file, months_of(saved))
  positions = bill_positions(saved)
  start.months_until(month.month) == at
    and month.lines.size == positions.size
    and every each, line in month.lines {
      saved.categories.get(positions[each]) is some(category)
        and plans_category(file.envelopes, opening, skip, start, at, category, line)
    }
}

// The plan starts when it should, and each month has a line for each category of yearly bills.
pub spec fn follows_plan_rules(file: OldFile, saved: NewFile) -> Bool {
  plan = saved.plan else return true
  start = plan.months.first()?.month else return false
  plan_rules.is_start(start, months_of(saved).last(), file.current_month)
    and every at, month in plan.months { plans_month(file, saved, plan.skip, start, at, month) }
}

// `follows_plan_rules` says that a category holds just its bills' own money, and pays just their
// costs. So this says that each of them is paid in full, and by itself.
pub spec fn bills_are_ready(file: OldFile, saved: NewFile) -> Bool {
  plan = saved.plan else return true
  start = plan.months.first()?.month else return false
  opening = old_history.held_after(file, months_of(saved))
  opening.size == file.envelopes.size and every at in 0..plan.months.size {
    every each, bill in file.envelopes {
      if bill.kind == :yearly_bill {
        plan_rules.pays_its_way(bill, opening[each], plan.skip, start, at)
      }
    }
  }
}

// A skipped month saves only for a payment that no earlier month of the plan could save for.
pub spec fn skips_its_month(file: OldFile, saved: NewFile) -> Bool {
  plan = saved.plan else return true
  start = plan.months.first()?.month else return false
  opening = old_history.held_after(file, months_of(saved))
  opening.size == file.envelopes.size and every at, month in plan.months {
    plan_rules.is_skipped(plan.skip, start, at) == (plan.skip == month.month.month)
      and every each, bill in file.envelopes {
        plan_rules.respects_skip(bill, opening[each], plan.skip, start, at)
      }
  }
}

// Both plans have the same months, and each category pays the same in each of them.
pub spec fn pay_the_same(first: Plan, second: Plan) -> Bool {
  first.months.size == second.months.size and every at, month in first.months {
    other = second.months[at]
    month.month == other.month
      and month.lines.size == other.lines.size
      and every each, line in month.lines {
        (line.category, line.spent) == (other.lines[each].category, other.lines[each].spent)
      }
  }
}

pub spec fn plays_planned_month(saved: NewFile, months: [PlannedMonth], at: Int) -> Bool {
  month = months.get(at) else return false
  every each, line in month.lines {
    before = if at == 0 {
      balance_before(saved, saved.months.size, bill_positions(saved).get(each) else -1)
    } else {
      months[at - 1].lines.get(each)?.balance
    }

    before is some(held)
      and line.balance == max(held, 0) + line.allocation - line.spent
      and line.allocation >= 0
      and line.balance >= 0
  }
}

// The harm to rule out, whatever the plan's rules are: entering it in the new app after the history
// takes money back, overspends a category, or gives other balances than those that are saved.
pub spec fn plan_plays_in_new_app(saved: NewFile) -> Bool {
  plan = saved.plan else return true
  every at in 0..plan.months.size { plays_planned_month(saved, plan.months, at) }
}
