// Works out what to allocate after the history, so that each yearly bill is ready when it's due.
import time { YearMonth }
import ./grouping { Grouping, category_total }
import ./ledger { Money }
import ./migration { Migration }
import ./old_budget { OldBudget }
import ./old_file { Envelope }
import ./plan_rules

// How many months a plan has.
pub type Length = Int where 1 <= it <= 120

// The plan that the household asks for. It may name a month of the year to `skip`.
pub data Request { length: Length, skip: time.Month? = none }

// When a plan starts, and the month of each year in which it puts nothing aside.
pub data Calendar { start: YearMonth, skip: time.Month? }

pub fn Calendar.skips(self, month: YearMonth) -> Bool { @skip == month.month }

// A category's figures for one month. `reset` is the shortfall that the new app has cleared.
pub data Line { category: Size, reset: Money, allocation: Money, spent: Money, balance: Money }

// Each list of amounts has one for each envelope. One that isn't a yearly bill is left as it was.
pub data Month {
  month: YearMonth,
  is_skipped: Bool,
  extras: List<Money>,  // what brings an overspent bill back to zero
  shares: List<Money>,  // what's saved toward its cost
  spent: List<Money>,
  held: List<Money>,
  lines: List<Line>,  // one for each category of yearly bills
}

pub data Plan {
  calendar: Calendar,
  opening: List<Money>,  // what each envelope ended the history with
  months: List<Month>,
  categories: Set<Size>,  // those that it has lines for
  payers: Set<Size>,      // those of them in which a bill has a cost
}

// The plan allocates to this category, and makes up for any shortfall that the new app resets.
pub fn Plan.allows_for(self, category: Size) -> Bool { @categories.has(category) }

// The plan pays a bill from this category. The new app only has categories, so money that's taken
// for any of its envelopes may be that bill's.
pub fn Plan.counts_on(self, category: Size) -> Bool { @payers.has(category) }

pub spec fn bill_positions(grouping: Grouping) -> [Int] {
  range_list(0, grouping.categories.size).filter(at => grouping.categories[at].kind == :yearly_bill)
}

// A category's figures are those of its bills, less the shortfall that it began the month with.
pub spec fn adds_up(line: Line, category_of: [Size], opening: [Money], month: Month) -> Bool {
  line.reset == max(-category_total(category_of, opening, line.category), 0)
    and line.allocation
      == category_total(category_of, month.shares, line.category)
        + category_total(category_of, month.extras, line.category)
        - line.reset
    and line.spent == category_total(category_of, month.spent, line.category)
    and line.balance == category_total(category_of, month.held, line.category)
}

// This is the month that comes `at` months after the start, if the envelopes began it with
// `opening`.
pub spec fn follows_rules(
  grouping: Grouping,
  opening: [Money],
  calendar: Calendar,
  at: Int,
  month: Month,
) -> Bool {
  Calendar { start, skip } = calendar
  start.months_until(month.month) == at
    and month.is_skipped == (skip == month.month.month)
    and opening.size == grouping.envelopes.size
    and month.held.size == opening.size
    and month.extras == plan_rules.all_extras(grouping.envelopes, opening)
    and month.shares == plan_rules.all_shares(grouping.envelopes, opening, skip, start, at)
    and month.spent == plan_rules.all_payments(grouping.envelopes, start, at)
    and (every each, held in month.held {
      held == opening[each] + month.extras[each] + month.shares[each] - month.spent[each]
    })
    and month.lines.size == bill_positions(grouping).size
    and (every each, line in month.lines { line.category == bill_positions(grouping)[each] })
    and every line in month.lines { adds_up(line, grouping.category_of, opening, month) }
}

// Each month starts where the one before it ended.
pub spec fn is_run(
  grouping: Grouping,
  opening: [Money],
  calendar: Calendar,
  months: [Month],
) -> Bool {
  every at, month in months {
    began = if at == 0 { opening } else { months[at - 1].held }
    follows_rules(grouping, began, calendar, at, month)
  }
}

pub spec fn is_plan_for(migration: Migration, plan: Plan) -> Bool {
  budget = migration.budget
  plan.months.first()?.month == plan.calendar.start
    and plan_rules.is_start(plan.calendar.start, budget.periods.last()?.month, budget.current_month)
    and plan.opening == migration.old_closing().held
    and is_run(migration.grouping, plan.opening, plan.calendar, plan.months)
}

// A due month that's further than this from the plan's start is taken for a mistake.
const max_months_overdue = 11
const max_months_ahead = 24

pub type Refusal =
  | no_start
  | past_last_month
  | no_costs
  | long_overdue(bill: Text, due: YearMonth, start: YearMonth)
  | far_ahead(bill: Text, due: YearMonth, start: YearMonth)

pub fn Refusal.message(self) -> Text {
  match self {
    :no_start => "the plan has no month to start in: the budget has no history, so give it a "
      + "current_month"
    :past_last_month => "the plan would pass 9999-12"
    :no_costs => "there's nothing to plan: give a yearly bill its cost and due month"
    :long_overdue(bill, due, start) => "\"{bill}\" is due in {due}, more than {max_months_overdue} "
      + "months before the plan starts in {start}, so check the month of its next unpaid bill"
    :far_ahead(bill, due, start) => "\"{bill}\" is due in {due}, more than {max_months_ahead} "
      + "months after the plan starts in {start}, so check the month of its next unpaid bill"
  }
}

fn first_month(budget: OldBudget) -> YearMonth {
  claim if succeeds {
    plan_rules.is_start(result, budget.periods.last()?.month, budget.current_month)
  }

  last = budget.periods.last() else return (budget.current_month else fail Refusal.no_start)
  next = last.month.plus_months(1) else fail Refusal.past_last_month
  if budget.current_month is some(current) and current > next { current } else { next }
}

fn check_bills(envelopes: [Envelope], start: YearMonth) {
  if envelopes.all(envelope => envelope.cost is none) { fail Refusal.no_costs }
  for bill in envelopes {
    due = bill.due else continue
    wait = start.months_until(due)
    if wait < -max_months_overdue { fail Refusal.long_overdue(bill.name, due, start) }
    if wait > max_months_ahead { fail Refusal.far_ahead(bill.name, due, start) }
  }
}

// Counts this month and the one that the bill is next paid in, so it's 1 in a month when it's paid.
// It's a count since the next payment may come after 9999-12.
fn Calendar.months_left(self, due: YearMonth, month: YearMonth) -> Int {
  proved require @start <= month
  claim result == plan_rules.months_left(due, @start, @start.months_until(month))
  claim (result == 1) == plan_rules.is_paid(due, @start, @start.months_until(month))

  wait = month.months_until(due)
  if wait >= 0 { return wait + 1 }
  if month == @start { 1 } else { wait.floor_mod(12) + 1 }
}

// How many of the `count` months from this one on aren't skipped.
fn Calendar.saving_months(self, month: YearMonth, count: Int) -> Int {
  skipped = @skip else return count
  wait = (skipped - month.month).floor_mod(12)
  count - (count - wait).ceil_div(12)
}

proof fn saving_months_agree(calendar: Calendar, month: YearMonth, count: Int) {
  spec at = calendar.start.months_until(month)

  require calendar.start <= month, count >= 0

  claim calendar.saving_months(month, count)
    == plan_rules.saving_months(calendar.skip, calendar.start, at, count)

  decreases count

  if count > 0 { saving_months_agree(calendar, month, count - 1) }
}

data Step { extra: Money, share: Money, spent: Money }

// One month of an envelope that begins it with `held`.
fn step(envelope: Envelope, held: Money, calendar: Calendar, month: YearMonth) -> Step {
  spec at = calendar.start.months_until(month)
  proved require calendar.start <= month
  claim result.extra == plan_rules.extra(envelope, held)
  claim result.share == plan_rules.share(envelope, held, calendar.skip, calendar.start, at)
  claim result.spent == plan_rules.payment(envelope, calendar.start, at)

  extra: Money = if envelope.kind == :yearly_bill and held < 0 { -held } else { 0 }
  (some(cost), some(due)) = (envelope.cost, envelope.due)
    else return Step { extra, share: 0, spent: 0 }

  left = calendar.months_left(due, month)
  lacking = max(Money(cost) - (held + extra), 0)

  // A bill can't be paid short, so it gets all that it still lacks, even in a skipped month.
  if left == 1 { return Step { extra, share: lacking, spent: cost } }
  if calendar.skips(month) { return Step { extra, share: 0, spent: 0 } }
  proof saving_months_agree(calendar, month, left)
  share = Money.units(lacking.units.ceil_div(calendar.saving_months(month, left)))
  Step { extra, share, spent: 0 }
}

fn bill_categories(grouping: Grouping) -> List<Size> {
  claim result == bill_positions(grouping)

  var positions = List<Size>()
  for at, category in grouping.categories {
    if category.kind == :yearly_bill { positions.push(at) }
  }

  positions
}

fn paying_categories(grouping: Grouping) -> Set<Size> {
  var categories = Set<Size>()
  for at, envelope in grouping.envelopes {
    if envelope.cost is not none { categories.add(grouping.category_of[at]) }
  }

  categories
}

fn plan_month(grouping: Grouping, opening: [Money], calendar: Calendar, month: YearMonth) -> Month {
  proved require calendar.start <= month and opening.size == grouping.envelopes.size
  claim follows_rules(grouping, opening, calendar, calendar.start.months_until(month), result)

  steps =
    List.filled_by(opening.size, at => step(grouping.envelopes[at], opening[at], calendar, month))
  extras = steps.map(each => each.extra)
  shares = steps.map(each => each.share)
  spent = steps.map(each => each.spent)
  held = List.filled_by(opening.size, at => opening[at] + extras[at] + shares[at] - spent[at])

  began = grouping.combine(opening)
  all_extras = grouping.combine(extras)
  all_shares = grouping.combine(shares)
  all_spent = grouping.combine(spent)
  ended = grouping.combine(held)
  lines = bill_categories(grouping).map(category => {
    reset = max(-began[category], 0)
    allocation = all_shares[category] + all_extras[category] - reset
    Line { category, reset, allocation, spent: all_spent[category], balance: ended[category] }
  })

  Month { month, is_skipped: calendar.skips(month), extras, shares, spent, held, lines }
}

pub fn make(migration: Migration, request: Request) -> Plan {
  claim if succeeds {
    result.months.size == request.length and result.calendar.skip == request.skip
  }

  claim if succeeds { is_plan_for(migration, result) }

  start = first_month(migration.budget)
  last = start.plus_months(request.length - 1) else fail Refusal.past_last_month
  check_bills(migration.budget.envelopes, start)

  calendar = Calendar { start, skip: request.skip }
  closing = migration.old_closing()
  dates = start.through(last)
  prove dates.size == start.months_until(last) + 1 == request.length
  prove every at, month in dates { start.months_until(month) == at }
  var months = List<Month>()
  for at, month in dates {
    invariant months.size == at and is_run(migration.grouping, closing.held, calendar, months)

    opening = months.last()?.held else closing.held
    months.push(plan_month(migration.grouping, opening, calendar, month))
  }

  Plan {
    calendar,
    opening: closing.held,
    months,
    categories: Set.of(bill_categories(migration.grouping)),
    payers: paying_categories(migration.grouping),
  }
}
