// Replays the history under both sets of rules, and adjusts each month's allocations so that the
// new app ends that month where the old one did.
import time { YearMonth }
import ./grouping { Grouping, category_total }
import ./ledger { Activity, Balances, Money, total }
import ./old_budget { OldBudget, Period }
import ./old_rules { Move, OldMonth, Spill, carries_forward, gain }
import ./new_rules

part proofs/rewrite

pub type Cause =
  | reset        // the new app has cleared last month's shortfall
  | spill(Move)  // the old app moved money into or out of this category

pub data Adjustment { amount: Money, cause: Cause }

// A category's allocation for one month, in the old app and in the new.
pub data Allocation { was: Money, adjustments: List<Adjustment>, now: Money }

pub data Month {
  month: YearMonth,
  old_activity: Activity,
  old_month: OldMonth,
  allocations: List<Allocation>,
  new_activity: Activity,
  new_closing: Balances,
}

pub data History { new_opening: Balances, months: List<Month> }

// Each category holds just what its envelopes hold, and unassigned money is the same.
pub spec fn means_the_same(grouping: Grouping, was: Balances, now: Balances) -> Bool {
  was.held.size == grouping.envelopes.size
    and now.held.size == grouping.categories.size
    and now.unassigned == was.unassigned
    and every category, held in now.held {
      held == category_total(grouping.category_of, was.held, category)
    }
}

// Only allocations are rewritten: income is the same, and a category spends what its envelopes did.
pub spec fn keeps_the_facts(grouping: Grouping, was: Activity, now: Activity) -> Bool {
  now.income == was.income and every category, spent in now.spent {
    spent == category_total(grouping.category_of, was.spent, category)
  }
}

// The adjustments account for the whole difference between each old allocation and the new one.
pub spec fn is_explained(grouping: Grouping, month: Month) -> Bool {
  month.new_activity.allocated == month.allocations.map(allocation => allocation.now)
    and every category, allocation in month.allocations {
      allocation.was == category_total(grouping.category_of, month.old_activity.allocated, category)
        and allocation.now == allocation.was + allocation.adjustments.sum(each => each.amount)
    }
}

// The month's closing balances are what each app makes of its own opening ones and its activity.
pub spec fn follows_from(
  old_opening: Balances,
  new_opening: Balances,
  spills: [Spill],
  month: Month,
) -> Bool {
  old_rules.closes(old_opening, month.old_activity, spills, month.old_month.closing)
    and carries_forward(old_opening.held, month.old_activity, month.old_month)
    and total(month.old_month.closing)
      == total(old_opening) + month.old_activity.income - month.old_activity.spent.sum()
    and new_rules.resets_shortfalls(new_opening, month.new_activity, month.new_closing)
}

// In both apps, each month starts where the one before it ended.
pub spec fn is_replay(budget: OldBudget, new_opening: Balances, months: [Month]) -> Bool {
  every at, month in months {
    spills = budget.spills_in(month.month)
    if at == 0 {
      follows_from(budget.opening, new_opening, spills, month)
    } else {
      follows_from(months[at - 1].old_month.closing, months[at - 1].new_closing, spills, month)
    }
  }
}

pub spec fn is_rewritten(budget: OldBudget, grouping: Grouping, history: History) -> Bool {
  history.months.size == budget.periods.size
    and means_the_same(grouping, budget.opening, history.new_opening)
    and is_replay(budget, history.new_opening, history.months)
    and every at, month in history.months {
      month.month == budget.periods[at].month
        and month.old_activity == budget.periods[at].activity
        and total(month.new_closing) == total(month.old_month.closing)
        and means_the_same(grouping, month.old_month.closing, month.new_closing)
        and keeps_the_facts(grouping, month.old_activity, month.new_activity)
        and is_explained(grouping, month)
    }
}

// A spill between two envelopes of one category changes nothing, and gets no adjustment.
fn adjustments_for(
  category: Size,
  opening: Money,
  moves: [Move],
  category_of: [Size],
) -> List<Adjustment> {
  claim result.sum(adjustment => adjustment.amount)
    == min(opening, 0) + moves.sum(move => category_gain(category_of, move, category))

  var adjustments = List<Adjustment>()
  if opening < 0 {
    adjustments.push(Adjustment { amount: opening, cause: :reset })
  }

  for move in moves {
    gives = category_of[move.from] == category
    receives = category_of[move.into] == category
    if gives == receives { continue }
    amount = if receives { move.amount } else { -move.amount }
    adjustments.push(Adjustment { amount, cause: :spill(move) })
  }

  adjustments
}

fn rewrite_month(
  grouping: Grouping,
  spills: [Spill],
  period: Period,
  old_opening: Balances,
  new_opening: Balances,
) -> Month {
  proved require means_the_same(grouping, old_opening, new_opening)
  claim result.month == period.month and result.old_activity == period.activity
  claim follows_from(old_opening, new_opening, spills, result)
  claim means_the_same(grouping, result.old_month.closing, result.new_closing)
  claim total(result.new_closing) == total(result.old_month.closing)
  claim keeps_the_facts(grouping, result.old_activity, result.new_activity)
  claim is_explained(grouping, result)

  old_activity = period.activity
  old_month = old_rules.close_month(old_opening, old_activity, spills)

  var allocations = List<Allocation>()
  for category, was in grouping.combine(old_activity.allocated) {
    invariant allocations.size == category
    invariant every done, allocation in allocations {
      allocation.now
        == category_total(grouping.category_of, old_activity.allocated, done)
          + min(new_opening.held[done], 0)
          + old_month.moves.sum(move => category_gain(grouping.category_of, move, done))
    }

    opening = new_opening.held[category]
    adjustments = adjustments_for(category, opening, old_month.moves, grouping.category_of)
    now = was + adjustments.sum(adjustment => adjustment.amount)
    allocations.push(Allocation { was, adjustments, now })
  }

  new_activity = Activity {
    income: old_activity.income,
    allocated: allocations.map(allocation => allocation.now),
    spent: grouping.combine(old_activity.spent),
  }

  new_closing = new_rules.close_month(new_opening, new_activity)
  prove every category, held in new_closing.held {
    held == category_total(grouping.category_of, old_month.closing.held, category)
  } by {
    totals_carry_forward(grouping.category_of, old_opening.held, old_activity, old_month, category)
  }

  proof totals_add_up(grouping.category_of, old_opening.held, new_opening.held)
  proof totals_add_up(grouping.category_of, old_month.closing.held, new_closing.held)
  Month { month: period.month, old_activity, old_month, allocations, new_activity, new_closing }
}

pub fn rewrite(budget: OldBudget, grouping: Grouping) -> History {
  claim is_rewritten(budget, grouping, result)

  new_opening = Balances { ..budget.opening, held: grouping.combine(budget.opening.held) }
  var months = List<Month>(), was = budget.opening, now = new_opening
  for period in budget.periods {
    invariant was == (months.last()?.old_month.closing else budget.opening)
    invariant now == (months.last()?.new_closing else new_opening)

    month = rewrite_month(grouping, budget.spills_in(period.month), period, was, now)
    was = month.old_month.closing
    now = month.new_closing
    months.push(month)
  }

  History { new_opening, months }
}
