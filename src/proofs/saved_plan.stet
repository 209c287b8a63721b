// The plan goes month by month and by positions, and its promises bill by bill and by names. These
// lemmas join the two.
part of new_file

import ../plan_rules

// A saved month has the figures of the one that was planned, and explains its shares if it's
// skipped.
spec fn shows_planned(entry: PlannedMonth, migration: Migration, month: bill_plan.Month) -> Bool {
  entry.month == month.month
    and entry.lines.size == month.lines.size
    and every at, line in entry.lines {
      planned = month.lines[at]
      migration.names.get(planned.category) == line.category
        and (line.allocation, line.spent, line.balance)
          == (planned.allocation, planned.spent, planned.balance)
        and if month.is_skipped {
          explain.cover_shares(migration, month.shares, planned.category, line.explanation)
        }
    }
}

spec fn shows_plan(entry: Plan, migration: Migration, plan: bill_plan.Plan) -> Bool {
  entry.skip == plan.calendar.skip
    and entry.months.size == plan.months.size
    and every at, month in entry.months { shows_planned(month, migration, plan.months[at]) }
}

spec fn held_before(plan: bill_plan.Plan, at: Int) -> [Money] {
  plan.months.get(at - 1)?.held else plan.opening
}

proof fn bills_agree(migration: Migration, plan: bill_plan.Plan, at: Int) {
  require bill_plan.is_run(migration.grouping, plan.opening, plan.calendar, plan.months)
  require plan.opening.size == migration.budget.envelopes.size, 0 <= at <= plan.months.size
  claim held_before(plan, at) == plan_rules.all_held(
    migration.budget.envelopes, plan.opening, plan.calendar.skip, plan.calendar.start, at,
  )
  decreases at

  if at > 0 { bills_agree(migration, plan, at - 1) }
}

proof fn positions_agree(migration: Migration, saved: NewFile) {
  require describes_all(saved.categories, migration)
  claim promises.bill_positions(saved) == bill_plan.bill_positions(migration.grouping)
}

proof fn planned_month_is_right(
  file: OldFile,
  migration: Migration,
  plan: bill_plan.Plan,
  saved: NewFile,
  at: Int,
  entry: PlannedMonth,
) {
  require file.envelopes == migration.budget.envelopes, describes_all(saved.categories, migration)
  require plan.opening == old_history.held_after(file, promises.months_of(saved))
  require plan.opening.size == file.envelopes.size
  require bill_plan.is_run(migration.grouping, plan.opening, plan.calendar, plan.months)
  require 0 <= at < plan.months.size, shows_planned(entry, migration, plan.months[at])
  claim promises.plans_month(file, saved, plan.calendar.skip, plan.calendar.start, at, entry)

  bill_plan.Calendar { start, skip } = plan.calendar
  month = plan.months[at]
  positions_agree(migration, saved)
  bills_agree(migration, plan, at)
  bills_agree(migration, plan, at + 1)
  prove bill_plan.follows_rules(migration.grouping, held_before(plan, at), plan.calendar, at, month)
  prove every each, line in month.lines {
    line.category < saved.categories.size
      and promises.plans_category(
        file.envelopes,
        plan.opening,
        skip,
        start,
        at,
        saved.categories[line.category],
        entry.lines[each],
      )
  } by {
    category = saved.categories[line.category]
    part_is_total(category, migration, line.category, held_before(plan, at))
    part_is_total(category, migration, line.category, month.extras)
    part_is_total(category, migration, line.category, month.shares)
    part_is_total(category, migration, line.category, month.spent)
    part_is_total(category, migration, line.category, month.held)
  }
}

proof fn shares_are_explained(
  file: OldFile,
  migration: Migration,
  plan: bill_plan.Plan,
  saved: NewFile,
  at: Int,
  entry: PlannedMonth,
) {
  require file.envelopes == migration.budget.envelopes, describes_all(saved.categories, migration)
  require bill_plan.is_run(migration.grouping, plan.opening, plan.calendar, plan.months)
  require 0 <= at < plan.months.size, shows_planned(entry, migration, plan.months[at])
  claim if plan.calendar.skip == entry.month.month {
    promises.explains_shares(file, saved, plan.months[at].shares, entry)
  }

  positions_agree(migration, saved)
}

proof fn skipped_months_are_explained(
  file: OldFile,
  migration: Migration,
  plan: bill_plan.Plan,
  saved: NewFile,
) {
  require file.envelopes == migration.budget.envelopes, describes_all(saved.categories, migration)
  require plan.opening == old_history.held_after(file, promises.months_of(saved))
  require plan.opening.size == file.envelopes.size, bill_plan.is_plan_for(migration, plan)
  require saved.plan is some(shown) and shows_plan(shown, migration, plan)
  claim promises.explains_skipped_months(file, saved)

  entry = saved.plan else return
  bill_plan.Calendar { start, skip } = plan.calendar
  prove entry.months[0].month == start
  prove every at, month in entry.months {
    began = plan_rules.all_held(file.envelopes, plan.opening, skip, start, at)
    plan.months[at].shares == plan_rules.all_shares(file.envelopes, began, skip, start, at)
      and if skip == month.month.month {
        promises.explains_shares(file, saved, plan.months[at].shares, month)
      }
  } by {
    bills_agree(migration, plan, at)
    shares_are_explained(file, migration, plan, saved, at, month)
  }
}

// A category's shortfall is never more than its bills' extras, so what's left to allocate isn't
// negative.
proof fn line_plays(
  grouping: Grouping,
  opening: [Money],
  calendar: bill_plan.Calendar,
  at: Int,
  month: bill_plan.Month,
  line: bill_plan.Line,
) {
  require bill_plan.follows_rules(grouping, opening, calendar, at, month), at >= 0
  require bill_plan.adds_up(line, grouping.category_of, opening, month)
  require grouping.categories.get(line.category)?.kind == :yearly_bill
  claim line.balance
    == max(category_total(grouping.category_of, opening, line.category), 0)
      + line.allocation
      - line.spent
  claim line.allocation >= 0 and line.balance >= 0

  category_of = grouping.category_of
  prove every each, its_category in category_of {
    if its_category == line.category {
      month.shares[each] >= 0
        and month.extras[each] == max(-opening[each], 0)
        and month.held[each] >= 0
    }
  }

  prove category_total(category_of, month.shares, line.category) >= 0
  prove category_total(category_of, month.extras, line.category) >= 0
  prove category_total(category_of, month.extras, line.category)
      + category_total(category_of, opening, line.category)
    >= 0
  prove category_total(category_of, month.held, line.category)
    == category_total(category_of, opening, line.category)
      + category_total(category_of, month.extras, line.category)
      + category_total(category_of, month.shares, line.category)
      - category_total(category_of, month.spent, line.category)
}

proof fn history_ends_with(migration: Migration, saved: NewFile) {
  require describes_all(saved.categories, migration), shows_all(saved.months, migration)
  claim every category in 0..saved.categories.size {
    promises.balance_before(saved, saved.months.size, category)
      == category_total(migration.grouping.category_of, migration.old_closing().held, category)
  }
}

proof fn planned_month_plays(
  migration: Migration,
  plan: bill_plan.Plan,
  saved: NewFile,
  entry: Plan,
  at: Int,
) {
  require describes_all(saved.categories, migration), shows_all(saved.months, migration)
  require bill_plan.is_plan_for(migration, plan),
    shows_plan(entry, migration, plan),
    0 <= at < plan.months.size
  claim promises.plays_planned_month(saved, entry.months, at)

  month = plan.months[at]
  opening = held_before(plan, at)
  positions_agree(migration, saved)
  history_ends_with(migration, saved)
  prove bill_plan.follows_rules(migration.grouping, opening, plan.calendar, at, month)
  prove every line in month.lines {
    line.balance
        == max(category_total(migration.grouping.category_of, opening, line.category), 0)
          + line.allocation
          - line.spent
      and line.allocation >= 0
      and line.balance >= 0
  } by {
    line_plays(migration.grouping, opening, plan.calendar, at, month, line)
  }
}

proof fn plan_is_right(file: OldFile, migration: Migration, plan: bill_plan.Plan, saved: NewFile) {
  require old_budget.is_read_from(file, migration.budget),
    describes_all(saved.categories, migration)
  require shows_all(saved.months, migration), bill_plan.is_plan_for(migration, plan)
  require every at in 0..saved.months.size { replays_month(file, migration, at) }
  require saved.plan is some(shown) and shows_plan(shown, migration, plan)
  claim promises.follows_plan_rules(file, saved)
  claim promises.bills_are_ready(file, saved)
  claim promises.skips_its_month(file, saved)
  claim promises.explains_skipped_months(file, saved)
  claim promises.plan_plays_in_new_app(saved)

  entry = saved.plan else return
  bill_plan.Calendar { start, skip } = plan.calendar
  closings_agree(file, migration, saved)
  prove every at, month in entry.months {
    promises.plans_month(file, saved, skip, start, at, month)
  } by {
    planned_month_is_right(file, migration, plan, saved, at, month)
  }

  prove every at in 0..plan.months.size {
    promises.plays_planned_month(saved, entry.months, at)
  } by {
    planned_month_plays(migration, plan, saved, entry, at)
  }

  skipped_months_are_explained(file, migration, plan, saved)

  // A bill is ready by the rules alone, whatever it began with and whichever category it's in.
  prove every at in 0..plan.months.size {
    every each, bill in file.envelopes {
      if bill.kind == :yearly_bill {
        plan_rules.pays_its_way(bill, plan.opening[each], skip, start, at)
      }
    }
  } by {
    if bill.kind == :yearly_bill {
      plan_rules.bill_is_ready(bill, plan.opening[each], skip, start, at)
    }
  }

  prove every at in 0..plan.months.size {
    every each, bill in file.envelopes {
      plan_rules.respects_skip(bill, plan.opening[each], skip, start, at)
    }
  } by {
    plan_rules.skip_is_respected(bill, plan.opening[each], skip, start, at)
  }
}
