// Says in plain sentences why each figure in the new budget differs from the old one's, and what
// makes up each figure in the plan.
import ./bill_plan
import ./ledger { Money }
import ./migration { Migration }
import ./old_rules { Move }
import ./promises
import ./rewrite { Adjustment, Allocation, Month }

pub fn amount(money: Money) -> Text { money.text().with_commas() }

// Shows what went into a combined figure, as in "Food 420.00 + Treats 60.00".
fn breakdown(migration: Migration, members: [Size], amounts: [Money]) -> Text {
  members.map(each => "{migration.envelope_name(each)} {amount(amounts[each])}").join(" + ")
}

// Says what a category was made from, unless it's just the old envelope.
pub fn category(migration: Migration, at: Size) -> List<Text> {
  claim if migration.grouping.members(at).size > 1 { result.size > 0 }

  members = migration.grouping.members(at)
  if members is [only] {
    old_name = migration.envelope_name(only)
    if old_name == migration.names[at] { return [] }
    return ["This is {old_name}, under the name that you chose."]
  }

  combined = migration.grouping.categories[at]
  why = if combined.chosen_name is none { "to fit the limit" } else { "as you asked" }
  [
    "It combines {members.size} envelopes for {combined.kind.label}, {why}.",
    "Its opening balance is {breakdown(migration, members, migration.budget.opening.held)}.",
  ]
}

fn spill_reason(migration: Migration, move: Move) -> Text {
  from = migration.envelope_name(move.from)
  into = migration.envelope_name(move.into)
  if move.amount > 0 {
    "the old app spilled that much from {from} into {into}"
  } else {
    "the old app took that much from {into} to cover overspending in {from}"
  }
}

const reset_reason = "the month began that much overspent. The old app carried that forward, but "
  + "the new one has already taken it from unassigned money"

fn adjustment(migration: Migration, change: Adjustment) -> Text {
  direction = if change.amount < 0 { "less" } else { "more" }
  reason: Text = match change.cause {
    :reset => reset_reason
    :spill(move) => spill_reason(migration, move)
  }

  "It gets {amount(change.amount.abs())} {direction} because {reason}."
}

fn allocation(migration: Migration, rewritten: Allocation) -> List<Text> {
  claim if rewritten.adjustments.size > 0 { result.size > rewritten.adjustments.size }

  Allocation { was, adjustments, now } = rewritten
  if adjustments.is_empty() { return [] }

  headline = if now == was {
    "The allocation stays at {amount(was)}, since its changes cancel out."
  } else {
    "The allocation changes from {amount(was)} to {amount(now)}."
  }

  var sentences: List<Text> = [headline]
  for change in adjustments { sentences.push(adjustment(migration, change)) }
  if now < 0 {
    sentences.push("An allocation below zero hands money back to unassigned.")
  }

  sentences
}

fn outcome(migration: Migration, members: [Size], spent: [Money], held: [Money]) -> List<Text> {
  [
    "Spending is {breakdown(migration, members, spent)}.",
    "The balance is {breakdown(migration, members, held)}.",
  ]
}

// Explains one category's figures for one month. It's empty if they're the old envelope's own.
pub fn line(migration: Migration, month: Month, at: Size) -> List<Text> {
  claim if migration.grouping.members(at).size > 1 or month.allocations[at].adjustments.size > 0 {
    result.size > 0
  }

  changes = allocation(migration, month.allocations[at])
  members = migration.grouping.members(at)
  if members.size == 1 { return changes }

  ["The old allocation is {breakdown(migration, members, month.old_activity.allocated)}."]
    + changes
    + outcome(migration, members, month.old_activity.spent, month.old_month.closing.held)
}

// Each of the category's bills has a sentence, if its share is above zero.
pub spec fn cover_shares(
  migration: Migration,
  shares: [Money],
  category: Int,
  sentences: [Text],
) -> Bool {
  every bill, its_category in migration.grouping.category_of {
    if its_category == category and shares.get(bill) is some(share) and share > 0 {
      any sentence in sentences {
        promises.explains_share(sentence, migration.budget.envelopes[bill].name)
      }
    }
  }
}

// A skipped month has a share only for a bill that would otherwise be paid short.
fn skipped_shares(migration: Migration, shares: [Money], category: Size) -> List<Text> {
  claim cover_shares(migration, shares, category, result)

  // The proof needs the sentence's ending to be in one piece.
  migration.grouping.members(category).filter(bill => shares[bill] > 0).map(bill => {
    "{migration.envelope_name(bill)} is paid this month and lacks {amount(shares[bill])}"
      + ", so it gets that much though the month is skipped."
  })
}

// Explains one category's figures for a planned month. It's empty if they're just one bill's share,
// in a month that isn't skipped.
pub fn planned_line(
  migration: Migration,
  month: bill_plan.Month,
  planned: bill_plan.Line,
) -> List<Text> {
  claim if month.is_skipped {
    cover_shares(migration, month.shares, planned.category, result)
  }

  members = migration.grouping.members(planned.category)
  var changes = List<Text>()
  if month.is_skipped {
    changes += skipped_shares(migration, month.shares, planned.category)
  }

  changes += members.filter(bill => month.extras[bill] > 0).map(bill => {
    "{migration.envelope_name(bill)} began {amount(month.extras[bill])} overspent, so it gets that "
      + "much extra."
  })

  if planned.reset > 0 {
    changes.push(
      "The new app has already taken {amount(planned.reset)} of that from unassigned money, so it "
        + "isn't allocated again."
    )
  }

  if members.size == 1 { return changes }

  ["The shares are {breakdown(migration, members, month.shares)}."]
    + changes
    + outcome(migration, members, month.spent, month.held)
}
