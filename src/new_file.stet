// The new budget's history and plan, as they're saved. README.md describes each field.
import json { Json }
import time
import ./bill_plan { Request }
import ./explain
import ./grouping { Grouping, category_total }
import ./ledger { Money }
import ./migration { Migration, migrate, replays_month }
import ./old_file { Income, Kind, OldFile }
import ./rewrite
import ./notices
import ./old_budget
import ./old_history
import ./promises

part proofs/new_file, proofs/saved_plan

pub data Category {
  name: Text,
  kind: Kind,
  old_envelopes: List<Text>,
  opening: Money,
  explanation: List<Text>,
}

pub data Line {
  category: Text,
  old_allocation: Money,
  allocation: Money,
  spent: Money,
  balance: Money,
  explanation: List<Text>,
}

pub data Month {
  month: time.YearMonth,
  income: Money,
  lines: List<Line>,
  unassigned: Money,
  total: Money,
  old_total: Money,
}

pub data Purchase {
  date: time.Date,
  category: Text,
  old_envelope: Text,
  amount: Money,
  payee: Text?,
}

pub data Bill { name: Text, due: time.YearMonth, cost: Money, held: Money }

pub data PlannedLine {
  category: Text,
  allocation: Money,
  spent: Money,
  balance: Money,
  explanation: List<Text>,
}

pub data PlannedMonth {
  month: time.YearMonth,
  lines: List<PlannedLine>,
  total_allocation: Money,
  total_spent: Money,
  total_balance: Money,
}

pub data Plan { skip: time.Month?, bills: List<Bill>, months: List<PlannedMonth> }

// The file gives `skip` just once, so a saved month has no `is_skipped` of its own.
pub fn Plan.skips(self, month: PlannedMonth) -> Bool {
  bill_plan.Calendar { start: @months[0].month, skip: @skip }.skips(month.month)
}

pub data NewFile {
  opening_unassigned: Money,
  categories: List<Category>,
  months: List<Month>,
  income: List<Income>,
  purchases: List<Purchase>,
  plan: Plan?,
  notices: List<Text>,
}

pub NewFile is Json

fn category_entry(migration: Migration, category: Size) -> Category {
  proved require old_file.all_differ(migration.budget.envelopes.map(each => Text(each.name)))
  claim describes(result, migration, category)

  Category {
    name: migration.names[category],
    kind: migration.grouping.categories[category].kind,
    old_envelopes: migration.grouping.members(category).map(each => migration.envelope_name(each)),
    opening: migration.history.new_opening.held[category],
    explanation: explain.category(migration, category),
  }
}

fn month_entry(migration: Migration, month: rewrite.Month) -> Month {
  claim shows(result, migration, month)

  was = month.old_month.closing
  now = month.new_closing
  lines = List.filled_by(now.held.size, category => Line {
    category: migration.names[category],
    old_allocation: month.allocations[category].was,
    allocation: month.new_activity.allocated[category],
    spent: month.new_activity.spent[category],
    balance: now.held[category],
    explanation: explain.line(migration, month, category),
  })

  Month {
    month: month.month,
    income: month.new_activity.income,
    lines,
    unassigned: now.unassigned,
    total: now.held.sum() + now.unassigned,
    old_total: was.held.sum() + was.unassigned,
  }
}

fn purchase_entry(migration: Migration, purchase: old_budget.Purchase) -> Purchase {
  Purchase {
    date: purchase.date,
    category: migration.names[migration.grouping.category_of[purchase.envelope]],
    old_envelope: migration.envelope_name(purchase.envelope),
    amount: purchase.amount,
    payee: purchase.payee,
  }
}

fn planned_month_entry(migration: Migration, month: bill_plan.Month) -> PlannedMonth {
  claim shows_planned(result, migration, month)

  lines = month.lines.map(line => PlannedLine {
    category: migration.names[line.category],
    allocation: line.allocation,
    spent: line.spent,
    balance: line.balance,
    explanation: explain.planned_line(migration, month, line),
  })

  PlannedMonth {
    month: month.month,
    lines,
    total_allocation: lines.sum(line => line.allocation),
    total_spent: lines.sum(line => line.spent),
    total_balance: lines.sum(line => line.balance),
  }
}

fn plan_entry(migration: Migration, plan: bill_plan.Plan) -> Plan {
  claim shows_plan(result, migration, plan)

  var bills = List<Bill>()
  for at, envelope in migration.budget.envelopes {
    (some(cost), some(due)) = (envelope.cost, envelope.due) else continue
    bills.push(Bill { name: envelope.name, due, cost, held: plan.opening[at] })
  }

  Plan {
    skip: plan.calendar.skip,
    bills,
    months: plan.months.map(month => planned_month_entry(migration, month)),
  }
}

pub fn convert(file: OldFile, max_categories: Int, request: Request? = none) -> NewFile {
  // SPEC.md's three rules, from promises.stet.
  claim if succeeds { promises.totals_agree(result) }
  claim if succeeds { promises.keeps_purchases(file, result) }
  claim if succeeds { promises.bills_are_safe(file, result) }

  // The categories, from promises/categories.stet.
  claim if succeeds { result.categories.size <= max_categories }
  claim if succeeds { promises.names_differ(result) }
  claim if succeeds { promises.places_each_envelope(file, result) }
  claim if succeeds { promises.keeps_choices(file, result) }

  // The history, from promises/history.stet.
  claim if succeeds { result.income == file.income }
  claim if succeeds { promises.opens_the_same(file, result) }
  claim if succeeds { promises.means_the_same(file, result) }
  claim if succeeds { promises.has_no_long_gap(file, promises.months_of(result)) }
  claim if succeeds { promises.plays_in_new_app(result) }
  claim if succeeds { promises.loses_no_money(file, result) }
  claim if succeeds { promises.leaves_open_months_alone(file, result) }

  // The plan, from promises/plan.stet. The two lemmas below say what it leaves alone.
  claim if succeeds { result.plan?.months.size == request?.length }
  claim if succeeds { result.plan?.skip == request?.skip }
  claim if succeeds { promises.follows_plan_rules(file, result) }
  claim if succeeds { promises.bills_are_ready(file, result) }
  claim if succeeds { promises.skips_its_month(file, result) }
  claim if succeeds { promises.plan_plays_in_new_app(result) }

  // The notices and the explanations, from promises/notices.stet.
  claim if succeeds { promises.points_out_short_bills(file, result) }
  claim if succeeds { promises.points_out_overdue_bills(file, result) }
  claim if succeeds { promises.explains_changes(result) }
  claim if succeeds { promises.explains_skipped_months(file, result) }

  migration = migrate(file, max_categories)
  plan = request.map(asked => bill_plan.make(migration, asked))

  // The income is moved into `saved`, to spare a copy, and no proof step may read `migration` after
  // that. This keeps all of it for those steps, and costs nothing when the program runs.
  spec whole_migration = migration
  saved = NewFile {
    opening_unassigned: migration.history.new_opening.unassigned,
    categories: List.filled_by(
      migration.grouping.categories.size,
      at => category_entry(migration, at),
    ),
    months: migration.history.months.map(month => month_entry(migration, month)),
    income: migration.budget.income,
    purchases: migration.budget.purchases.map(purchase => purchase_entry(migration, purchase)),
    plan: plan.map(made => plan_entry(migration, made)),
    notices: notices.list(migration, plan),
  }

  proof categories_are_right(file, whole_migration, saved)
  proof choices_are_kept(file, whole_migration, saved)
  proof purchases_are_right(file, whole_migration, saved)
  proof months_are_right(file, whole_migration, saved)
  proof gaps_are_short(file, promises.months_of(saved))
  proof changes_are_explained(whole_migration, saved)
  proof open_months_are_left_alone(file, whole_migration, saved)
  proof short_bills_are_pointed_out(file, whole_migration, saved)
  proof money_is_kept(file, whole_migration, saved)
  prove every at in 0..saved.months.size { promises.plays_month(saved, at) } by {
    month_plays(file, whole_migration, saved, at)
  }

  if plan is some(made) {
    proof plan_is_right(file, whole_migration, made, saved)
  }

  saved
}

// A plan changes nothing in the history, and adds no purchase to it.
pub proof fn plan_leaves_history_alone(file: OldFile, limit: Int, request: Request) {
  claim if convert(file, limit, request) succeeds and convert(file, limit) succeeds {
    planned = convert(file, limit, request)
    unplanned = convert(file, limit)
    planned.categories == unplanned.categories
      and planned.months == unplanned.months
      and planned.purchases == unplanned.purchases
  }
}

// Skipping a month changes no payment's month or amount.
pub proof fn skip_leaves_payments_alone(file: OldFile, limit: Int, request: Request) {
  spec no_skip = Request { ..request, skip: none }
  claim if convert(file, limit, request) succeeds and convert(file, limit, no_skip) succeeds {
    convert(file, limit, request).plan is some(skipping)
      and convert(file, limit, no_skip).plan is some(plain)
      and promises.pay_the_same(skipping, plain)
  }
}

pub fn NewFile.encode(self) -> Text {
  claim json.try_decode<NewFile>(result) == self

  json.pretty(json.encode(self)) + "\n"
}
