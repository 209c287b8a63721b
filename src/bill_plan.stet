// Works out what to allocate after the history, so that each yearly bill is ready when it's due.
import time { YearMonth }
import ./grouping { Grouping }
import ./ledger { Money }
import ./migration { Migration }
import ./old_budget { OldBudget }
import ./old_file { Envelope }

// How many months a plan has.
pub type Length = Int where 1 <= it <= 120

// A category's figures for one month. `reset` is the shortfall that the new app has cleared.
pub data Line { category: Size, reset: Money, allocation: Money, spent: Money, balance: Money }

// Each list of amounts has one for each envelope. One that isn't a yearly bill is left as it was.
pub data Month {
  month: YearMonth,
  extras: List<Money>,  // what brings an overspent bill back to zero
  shares: List<Money>,  // what's saved toward its cost
  spent: List<Money>,
  held: List<Money>,
  lines: List<Line>,  // one for each category of yearly bills
}

// `opening` is what each envelope ended the history with.
pub data Plan { opening: List<Money>, months: List<Month> }

// A due month that's further than this from the plan's start is taken for a mistake.
const max_months_overdue = 11
const max_months_ahead = 24

pub type Refusal =
  | no_start
  | past_last_month
  | no_costs
  | long_overdue(bill: Text, due: YearMonth, start: YearMonth)
  | far_ahead(bill: Text, due: YearMonth, start: YearMonth)

pub fn Refusal.message(self) -> Text {
  match self {
    :no_start => "the plan has no month to start in: the budget has no history, so give it a "
      + "current_month"
    :past_last_month => "the plan would pass 9999-12"
    :no_costs => "there's nothing to plan: give a yearly bill its cost and due month"
    :long_overdue(bill, due, start) => "\"{bill}\" is due in {due}, more than {max_months_overdue} "
      + "months before the plan starts in {start}, so check the month of its next unpaid bill"
    :far_ahead(bill, due, start) => "\"{bill}\" is due in {due}, more than {max_months_ahead} "
      + "months after the plan starts in {start}, so check the month of its next unpaid bill"
  }
}

fn first_month(budget: OldBudget) -> YearMonth {
  last = budget.periods.last() else return (budget.current_month else fail Refusal.no_start)
  next = last.month.plus_months(1) else fail Refusal.past_last_month
  if budget.current_month is some(current) and current > next { current } else { next }
}

fn check_bills(envelopes: [Envelope], start: YearMonth) {
  if envelopes.all(envelope => envelope.cost is none) { fail Refusal.no_costs }
  for bill in envelopes {
    due = bill.due else continue
    wait = start.months_until(due)
    if wait < -max_months_overdue { fail Refusal.long_overdue(bill.name, due, start) }
    if wait > max_months_ahead { fail Refusal.far_ahead(bill.name, due, start) }
  }
}

// Counts this month and the one that the bill is next paid in, so it's 1 in a month when it's paid.
// It's a count since the next payment may come after 9999-12.
fn months_left(due: YearMonth, start: YearMonth, month: YearMonth) -> Int {
  wait = month.months_until(due)
  if wait >= 0 { return wait + 1 }
  if month == start { 1 } else { wait.floor_mod(12) + 1 }
}

data Step { extra: Money, share: Money, spent: Money }

// One month of an envelope that begins it with `held`.
fn step(envelope: Envelope, held: Money, start: YearMonth, month: YearMonth) -> Step {
  extra: Money = if envelope.kind == :yearly_bill and held < 0 { -held } else { 0 }
  (some(cost), some(due)) = (envelope.cost, envelope.due)
    else return Step { extra, share: 0, spent: 0 }

  left = months_left(due, start, month)
  lacking = max(Money(cost) - (held + extra), 0)
  share = Money.units(lacking.units.ceil_div(left))
  Step { extra, share, spent: if left == 1 { cost } else { 0 } }
}

fn bill_categories(grouping: Grouping) -> List<Size> {
  List
    .filled_by(grouping.categories.size, at => Size(at))
    .filter(at => grouping.categories[at].kind == :yearly_bill)
}

fn plan_month(grouping: Grouping, opening: [Money], start: YearMonth, month: YearMonth) -> Month {
  steps =
    List.filled_by(opening.size, at => step(grouping.envelopes[at], opening[at], start, month))
  extras = steps.map(each => each.extra)
  shares = steps.map(each => each.share)
  spent = steps.map(each => each.spent)
  held = List.filled_by(opening.size, at => opening[at] + extras[at] + shares[at] - spent[at])

  began = grouping.combine(opening)
  all_extras = grouping.combine(extras)
  all_shares = grouping.combine(shares)
  all_spent = grouping.combine(spent)
  ended = grouping.combine(held)
  lines = bill_categories(grouping).map(category => {
    reset = max(-began[category], 0)
    allocation = all_shares[category] + all_extras[category] - reset
    Line { category, reset, allocation, spent: all_spent[category], balance: ended[category] }
  })

  Month { month, extras, shares, spent, held, lines }
}

pub fn make(migration: Migration, length: Length) -> Plan {
  start = first_month(migration.budget)
  last = start.plus_months(length - 1) else fail Refusal.past_last_month
  check_bills(migration.budget.envelopes, start)

  closing = migration.history.months.last()?.old_month.closing else migration.budget.opening
  var months = List<Month>()
  for month in start.through(last) {
    opening = months.last()?.held else closing.held
    months.push(plan_month(migration.grouping, opening, start, month))
  }

  Plan { opening: closing.held, months }
}
