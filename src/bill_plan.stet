// Works out what to allocate after the history, so that each yearly bill is ready when it's due.
import time { YearMonth }
import ./grouping { Grouping, share }
import ./ledger { Money }
import ./migration { Migration }
import ./old_budget { OldBudget }
import ./old_file { Envelope }
import ./plan_rules

// How many months a plan has.
pub type Length = Int where 1 <= it <= 120

// The plan that the household asks for. It may name a month of the year to `skip`.
pub data Request { length: Length, skip: time.Month? = none }

// A category's figures for one month. `reset` is the shortfall that the new app has cleared.
pub data Line { category: Size, reset: Money, allocation: Money, spent: Money, balance: Money }

// Each list of amounts has one for each envelope. One that isn't a yearly bill is left as it was.
pub data Month {
  month: YearMonth,
  extras: List<Money>,  // what brings an overspent bill back to zero
  shares: List<Money>,  // what's saved toward its cost
  spent: List<Money>,
  held: List<Money>,
  lines: List<Line>,  // one for each category of yearly bills
}

// `opening` is what each envelope ended the history with, and `skip` is the month of the year in
// which nothing is put aside.
pub data Plan { opening: List<Money>, skip: time.Month?, months: List<Month> }

pub spec fn bill_positions(grouping: Grouping) -> [Int] {
  range_list(0, grouping.categories.size).filter(at => grouping.categories[at].kind == :yearly_bill)
}

// A category's figures are those of its bills, less the shortfall that it began the month with.
pub spec fn adds_up(line: Line, homes: [Size], opening: [Money], month: Month) -> Bool {
  line.reset == max(-share(homes, opening, line.category), 0)
    and line.allocation
      == share(homes, month.shares, line.category)
        + share(homes, month.extras, line.category)
        - line.reset
    and line.spent == share(homes, month.spent, line.category)
    and line.balance == share(homes, month.held, line.category)
}

// This is the month that comes `at` months after the start, if the envelopes began it with
// `opening`.
pub spec fn follows_rules(
  grouping: Grouping,
  opening: [Money],
  skip: time.Month?,
  start: YearMonth,
  at: Int,
  month: Month,
) -> Bool {
  start.months_until(month.month) == at
    and opening.size == grouping.envelopes.size
    and month.held.size == opening.size
    and month.extras == plan_rules.all_extras(grouping.envelopes, opening)
    and month.shares == plan_rules.all_shares(grouping.envelopes, opening, skip, start, at)
    and month.spent == plan_rules.all_payments(grouping.envelopes, start, at)
    and (every each, held in month.held {
      held == opening[each] + month.extras[each] + month.shares[each] - month.spent[each]
    })
    and month.lines.size == bill_positions(grouping).size
    and (every each, line in month.lines { line.category == bill_positions(grouping)[each] })
    and every line in month.lines { adds_up(line, grouping.category_of, opening, month) }
}

// Each month starts where the one before it ended.
pub spec fn is_run(
  grouping: Grouping,
  opening: [Money],
  skip: time.Month?,
  start: YearMonth,
  months: [Month],
) -> Bool {
  every at, month in months {
    follows_rules(
      grouping,
      if at == 0 { opening } else { months[at - 1].held },
      skip,
      start,
      at,
      month,
    )
  }
}

pub spec fn is_plan_for(migration: Migration, plan: Plan) -> Bool {
  start = plan.months.first()?.month else return false
  budget = migration.budget
  plan_rules.is_start(start, budget.periods.last()?.month, budget.current_month)
    and plan.opening
      == (migration.history.months.last()?.old_month.closing else budget.opening).held
    and is_run(migration.grouping, plan.opening, plan.skip, start, plan.months)
}

// A due month that's further than this from the plan's start is taken for a mistake.
const max_months_overdue = 11
const max_months_ahead = 24

pub type Refusal =
  | no_start
  | past_last_month
  | no_costs
  | long_overdue(bill: Text, due: YearMonth, start: YearMonth)
  | far_ahead(bill: Text, due: YearMonth, start: YearMonth)

pub fn Refusal.message(self) -> Text {
  match self {
    :no_start => "the plan has no month to start in: the budget has no history, so give it a "
      + "current_month"
    :past_last_month => "the plan would pass 9999-12"
    :no_costs => "there's nothing to plan: give a yearly bill its cost and due month"
    :long_overdue(bill, due, start) => "\"{bill}\" is due in {due}, more than {max_months_overdue} "
      + "months before the plan starts in {start}, so check the month of its next unpaid bill"
    :far_ahead(bill, due, start) => "\"{bill}\" is due in {due}, more than {max_months_ahead} "
      + "months after the plan starts in {start}, so check the month of its next unpaid bill"
  }
}

fn first_month(budget: OldBudget) -> YearMonth {
  claim if succeeds {
    plan_rules.is_start(result, budget.periods.last()?.month, budget.current_month)
  }

  last = budget.periods.last() else return (budget.current_month else fail Refusal.no_start)
  next = last.month.plus_months(1) else fail Refusal.past_last_month
  if budget.current_month is some(current) and current > next { current } else { next }
}

fn check_bills(envelopes: [Envelope], start: YearMonth) {
  if envelopes.all(envelope => envelope.cost is none) { fail Refusal.no_costs }
  for bill in envelopes {
    due = bill.due else continue
    wait = start.months_until(due)
    if wait < -max_months_overdue { fail Refusal.long_overdue(bill.name, due, start) }
    if wait > max_months_ahead { fail Refusal.far_ahead(bill.name, due, start) }
  }
}

// Counts this month and the one that the bill is next paid in, so it's 1 in a month when it's paid.
// It's a count since the next payment may come after 9999-12.
fn months_left(due: YearMonth, start: YearMonth, month: YearMonth) -> Int {
  proved require start <= month
  claim result == plan_rules.months_left(due, start, start.months_until(month))
  claim (result == 1) == plan_rules.is_paid(due, start, start.months_until(month))

  wait = month.months_until(due)
  if wait >= 0 { return wait + 1 }
  if month == start { 1 } else { wait.floor_mod(12) + 1 }
}

// How many of the `count` months from this one on aren't skipped.
fn saving_months(skip: time.Month?, month: YearMonth, count: Int) -> Int {
  skipped = skip else return count
  wait = (skipped - month.month).floor_mod(12)
  count - (count - wait).ceil_div(12)
}

proof fn saving_months_agree(skip: time.Month?, start: YearMonth, month: YearMonth, count: Int) {
  require start <= month, count >= 0
  claim saving_months(skip, month, count)
    == plan_rules.saving_months(skip, start, start.months_until(month), count)
  decreases count

  if count > 0 { saving_months_agree(skip, start, month, count - 1) }
}

data Step { extra: Money, share: Money, spent: Money }

// One month of an envelope that begins it with `held`.
fn step(
  envelope: Envelope,
  held: Money,
  skip: time.Month?,
  start: YearMonth,
  month: YearMonth,
) -> Step {
  proved require start <= month
  claim result.extra == plan_rules.extra(envelope, held)
  claim result.share == plan_rules.share(envelope, held, skip, start, start.months_until(month))
  claim result.spent == plan_rules.payment(envelope, start, start.months_until(month))

  extra: Money = if envelope.kind == :yearly_bill and held < 0 { -held } else { 0 }
  (some(cost), some(due)) = (envelope.cost, envelope.due)
    else return Step { extra, share: 0, spent: 0 }

  left = months_left(due, start, month)
  lacking = max(Money(cost) - (held + extra), 0)

  // A bill can't be paid short, so it gets all that it still lacks, even in a skipped month.
  if left == 1 { return Step { extra, share: lacking, spent: cost } }
  if skip == month.month { return Step { extra, share: 0, spent: 0 } }
  proof saving_months_agree(skip, start, month, left)
  share = Money.units(lacking.units.ceil_div(saving_months(skip, month, left)))
  Step { extra, share, spent: 0 }
}

fn bill_categories(grouping: Grouping) -> List<Size> {
  claim result == bill_positions(grouping)

  var positions = List<Size>()
  for at, category in grouping.categories {
    if category.kind == :yearly_bill { positions.push(at) }
  }

  positions
}

fn plan_month(
  grouping: Grouping,
  opening: [Money],
  skip: time.Month?,
  start: YearMonth,
  month: YearMonth,
) -> Month {
  proved require start <= month and opening.size == grouping.envelopes.size
  claim follows_rules(grouping, opening, skip, start, start.months_until(month), result)

  steps = List.filled_by(
    opening.size,
    at => step(grouping.envelopes[at], opening[at], skip, start, month),
  )
  extras = steps.map(each => each.extra)
  shares = steps.map(each => each.share)
  spent = steps.map(each => each.spent)
  held = List.filled_by(opening.size, at => opening[at] + extras[at] + shares[at] - spent[at])

  began = grouping.combine(opening)
  all_extras = grouping.combine(extras)
  all_shares = grouping.combine(shares)
  all_spent = grouping.combine(spent)
  ended = grouping.combine(held)
  lines = bill_categories(grouping).map(category => {
    reset = max(-began[category], 0)
    allocation = all_shares[category] + all_extras[category] - reset
    Line { category, reset, allocation, spent: all_spent[category], balance: ended[category] }
  })

  Month { month, extras, shares, spent, held, lines }
}

pub fn make(migration: Migration, request: Request) -> Plan {
  claim if succeeds {
    result.months.size == request.length and result.skip == request.skip
  }

  claim if succeeds { is_plan_for(migration, result) }

  Request { length, skip } = request
  start = first_month(migration.budget)
  last = start.plus_months(length - 1) else fail Refusal.past_last_month
  check_bills(migration.budget.envelopes, start)

  closing = migration.history.months.last()?.old_month.closing else migration.budget.opening
  dates = start.through(last)
  prove dates.size == start.months_until(last) + 1 == length
  prove every at, month in dates { start.months_until(month) == at }
  var months = List<Month>()
  for at, month in dates {
    invariant months.size == at and is_run(migration.grouping, closing.held, skip, start, months)

    opening = months.last()?.held else closing.held
    months.push(plan_month(migration.grouping, opening, skip, start, month))
  }

  Plan { opening: closing.held, skip, months }
}
