// What the household should know before it carries on in the new app.
import ./explain { amount }
import ./migration { Migration }
import ./old_rules { Move }

// Describes a move if it took money out of a yearly bill, for an envelope of another kind.
fn move_out_of_bill(migration: Migration, move: Move) -> Text? {
  (giver, receiver) = if move.amount > 0 { (move.from, move.into) } else { (move.into, move.from) }
  bill = migration.budget.envelopes[giver]
  other = migration.budget.envelopes[receiver]
  if bill.kind != :yearly_bill or other.kind == :yearly_bill { return none }

  "the old app moved {amount(move.amount.abs())} from the yearly bill {bill.name} to "
    + "{other.name}. The history keeps that move, so check that the bill is still covered."
}

fn moves_out_of_bills(migration: Migration) -> List<Text> {
  migration.history.months.flat_map(month => {
    month.old_month.moves.filter_map(
      move => "In {month.month} {try move_out_of_bill(migration, move)}"
    )
  })
}

// The history ends before the month in which the new app will reset these.
fn coming_resets(migration: Migration) -> List<Text> {
  closing = migration.history.months.last()?.new_closing else migration.history.new_opening
  var notices = List<Text>()
  for category, held in closing.held {
    if held >= 0 { continue }
    notices.push(
      "{migration.names[category]} ends {amount(-held)} overspent. Next month the new app will take "
        + "that from unassigned money, so allocate that much less than usual to stay as you were."
    )
  }

  notices
}

fn ended_spills(migration: Migration) -> List<Text> {
  category_of = migration.grouping.category_of
  migration.budget.spills.filter_map(spill => {
    if category_of[spill.from] == category_of[spill.into] { return none }
    what: Text = match spill.what {
      :leftover(above) if above > 0 => "Anything above {amount(above)}"
      :leftover(_) => "A leftover"
      :overspending => "Overspending"
    }

    "{what} in {migration.envelope_name(spill.from)} will no longer spill into "
      + "{migration.envelope_name(spill.into)}. From now on, move that money yourself."
  })
}

pub fn list(migration: Migration) -> List<Text> {
  moves_out_of_bills(migration) + coming_resets(migration) + ended_spills(migration)
}
