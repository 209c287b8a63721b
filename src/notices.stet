// What the household should know before it carries on in the new app.
import time { YearMonth }
import ./bill_plan { Plan }
import ./explain { amount }
import ./ledger { Money }
import ./migration { Migration }
import ./old_rules { Move }
import ./promises

// The household acts on a notice in the new app, where the envelope's name may be gone, or may
// belong to another category.
fn place(migration: Migration, envelope: Size) -> Text {
  name = migration.envelope_name(envelope)
  category = migration.names[migration.grouping.category_of[envelope]]
  if migration.grouping.sharers(envelope).size == 1 and category == name { return name }
  "{name} (now in the category {category})"
}

// True if this would take money out of a yearly bill, for an envelope of another kind.
fn drains_bill(migration: Migration, giver: Size, receiver: Size) -> Bool {
  envelopes = migration.budget.envelopes
  envelopes[giver].kind == :yearly_bill and envelopes[receiver].kind != :yearly_bill
}

fn move_out_of_bill(migration: Migration, move: Move) -> Text? {
  (giver, receiver) = if move.amount > 0 { (move.from, move.into) } else { (move.into, move.from) }
  if not drains_bill(migration, giver, receiver) { return none }

  "the old app moved {amount(move.amount.abs())} from the yearly bill {place(migration, giver)} "
    + "to {place(migration, receiver)}. The history keeps that move, so check that the bill is "
    + "still covered."
}

fn moves_out_of_bills(migration: Migration) -> List<Text> {
  migration.history.months.flat_map(month => {
    month.old_month.moves.filter_map(
      move => "In {month.month} {try move_out_of_bill(migration, move)}"
    )
  })
}

fn reset_notice(migration: Migration, category: Size, held: Money, plan: Plan?) -> Text {
  name = migration.names[category]
  reset = "{name} ends {amount(-held)} overspent. Next month the new app will take that from "
    + "unassigned money"
  if plan?.allows_for(category) == true { return "{reset}, and the plan allows for that." }

  // Until the month is over they may still cover it, as the notice of an ended spill tells them to.
  if migration.history.months.last()?.month is some(last) and not migration.budget.is_over(last) {
    return "{name} is {amount(-held)} overspent so far in {last}. The new app will take whatever "
      + "you haven't covered by the month's end from unassigned money, so next month allocate less "
      + "by only that much."
  }

  "{reset}, so allocate that much less than usual to stay as you were."
}

// The history ends before the month in which the new app will reset these.
fn coming_resets(migration: Migration, plan: Plan?) -> List<Text> {
  var notices = List<Text>()
  for category, held in migration.new_closing().held {
    if held < 0 { notices.push(reset_notice(migration, category, held, plan)) }
  }

  notices
}

// Each of the first `count` envelopes has a notice, if it's a bill that's using another's money.
pub spec fn cover_short_bills(migration: Migration, notices: [Text], count: Int) -> Bool {
  closing = migration.old_closing()
  every bill, envelope in migration.budget.envelopes {
    every other in 0..migration.budget.envelopes.size {
      if bill < count
          and envelope.kind == :yearly_bill
          and migration.grouping.are_together(bill, other)
          and closing.held[bill] < 0 < closing.held[other] {
        any notice in notices { promises.warns_of(notice, envelope.name) }
      }
    }
  }
}

fn shortfall_notice(migration: Migration, bill: Size, held: Money) -> Text {
  proved require migration.grouping.sharers(bill).size > 1
  claim promises.warns_of(result, migration.budget.envelopes[bill].name)

  "{place(migration, bill)} ends {amount(-held)} overspent, and is using money that was set aside "
    + "for another bill."
}

// A category's balance doesn't show that one of its bills is living off another's money.
fn hidden_shortfalls(migration: Migration) -> List<Text> {
  claim cover_short_bills(migration, result, migration.budget.envelopes.size)

  closing = migration.old_closing()
  var notices = List<Text>()
  for bill, envelope in migration.budget.envelopes {
    invariant cover_short_bills(migration, notices, bill)

    if envelope.kind != :yearly_bill or closing.held[bill] >= 0 { continue }
    sharers = migration.grouping.sharers(bill)
    if not sharers.any(other => closing.held[other] > 0) { continue }
    prove sharers.has(bill)
    notices.push(shortfall_notice(migration, bill, closing.held[bill]))
  }

  notices
}

fn unplanned_bills(migration: Migration) -> List<Text> {
  var notices = List<Text>()
  for bill, envelope in migration.budget.envelopes {
    if envelope.kind != :yearly_bill or envelope.cost is not none { continue }
    notices.push(
      "{place(migration, bill)} has no cost or due month, so the plan saves nothing for it."
    )
  }

  notices
}

// Each of the first `count` envelopes has a notice, if it's a bill that's due before `start`.
pub spec fn cover_overdue_bills(
  migration: Migration,
  start: YearMonth,
  notices: [Text],
  count: Int,
) -> Bool {
  every bill, envelope in migration.budget.envelopes {
    if bill < count and envelope.due is some(due) and due < start {
      any notice in notices { promises.warns_of_overdue(notice, envelope.name) }
    }
  }
}

// The plan pays these in its first month, which is too late if they really are unpaid.
fn overdue_bills(migration: Migration, start: YearMonth) -> List<Text> {
  claim cover_overdue_bills(migration, start, result, migration.budget.envelopes.size)

  var notices = List<Text>()
  for bill, envelope in migration.budget.envelopes {
    invariant cover_overdue_bills(migration, start, notices, bill)

    (some(cost), some(due)) = (envelope.cost, envelope.due) else continue
    if due >= start { continue }
    notices.push(
      "{place(migration, bill)} is due in {due}, but the plan only pays it in {start}. Check that "
        + "it has its {amount(cost)} in time. If it's already paid, move its due on a year."
    )
  }

  notices
}

fn advice_for(migration: Migration, spill: old_rules.Spill, plan: Plan?) -> Text {
  (giver, receiver) = match spill.what {
    :leftover(_) => (spill.from, spill.into)
    :overspending => (spill.into, spill.from)
  }

  if plan?.counts_on(migration.grouping.category_of[giver]) == true {
    "The plan counts on that money, so leave it where it is."
  } else if drains_bill(migration, giver, receiver) {
    "That money is for a yearly bill, so move only what the bill won't need."
  } else {
    "From now on, move that money yourself."
  }
}

fn ended_spills(migration: Migration, plan: Plan?) -> List<Text> {
  migration.budget.spills.filter_map(spill => {
    if migration.grouping.are_together(spill.from, spill.into) { return none }
    what: Text = match spill.what {
      :leftover(above) if above > 0 => "Anything above {amount(above)}"
      :leftover(_) => "A leftover"
      :overspending => "Overspending"
    }

    "{what} in {place(migration, spill.from)} will no longer spill into "
      + "{place(migration, spill.into)}. {advice_for(migration, spill, plan)}"
  })
}

// A spill inside a category moves nothing in the new app, so it needs no warning.
fn month_taken_as_over(migration: Migration) -> List<Text> {
  if migration.budget.current_month is not none { return [] }
  last = migration.history.months.last() else return []
  if last.old_month.moves.all(move => migration.grouping.are_together(move.from, move.into)) {
    return []
  }

  [
    "The history takes {last.month} as over, and ran its spills. If it isn't over yet, give it as "
      + "current_month.",
  ]
}

// A household usually moves in the month of its last entry or the next, so any other may be a slip.
fn doubtful_current_month(migration: Migration) -> List<Text> {
  current = migration.budget.current_month else return []
  last = migration.history.months.last()?.month else return []
  if migration.budget.spills.is_empty() or 0 <= last.months_until(current) <= 1 { return [] }

  [
    "The last entry is in {last}, but current_month is {current}. Check both, since spills run "
      + "only before current_month.",
  ]
}

pub fn list(migration: Migration, plan: Plan? = none) -> List<Text> {
  claim cover_short_bills(migration, result, migration.budget.envelopes.size)
  claim if plan?.calendar.start is some(start) {
    cover_overdue_bills(migration, start, result, migration.budget.envelopes.size)
  }

  about_plan: List<Text> = if plan?.calendar.start is some(start) {
    unplanned_bills(migration) + overdue_bills(migration, start)
  } else {
    []
  }

  moves_out_of_bills(migration)
    + coming_resets(migration, plan)
    + hidden_shortfalls(migration)
    + about_plan
    + ended_spills(migration, plan)
    + month_taken_as_over(migration)
    + doubtful_current_month(migration)
}
