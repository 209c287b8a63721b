// Takes the old budget's file through each stage of the move.
import ./fitting
import ./grouping { Grouping }
import ./ledger { Balances, Money }
import ./naming
import ./old_budget { OldBudget, Period }
import ./old_file { Envelope, OldFile }
import ./old_history
import ./old_rules { Spill }
import ./rewrite { History }

part proofs/migration

// `names` has a name for each of the grouping's categories.
pub type Migration {
  pub readonly budget: OldBudget,
  pub readonly grouping: Grouping,
  pub readonly names: List<Text>,
  pub readonly history: History,
}
  claim @grouping.envelopes == @budget.envelopes
  claim naming.are_names_for(@grouping, @names)
  claim rewrite.is_rewritten(@budget, @grouping, @history)

// The old app's side of this month is what the file says that it should be.
pub spec fn replays_month(file: OldFile, migration: Migration, at: Int) -> Bool {
  month = migration.history.months.get(at) else return false
  so_far = migration.history.months.map(each => each.month)[..at + 1]
  month.old_activity.allocated == old_history.allocated_in(file, month.month)
    and month.old_month.closing.held == old_history.held_after(file, so_far)
    and month.old_month.closing.unassigned == old_history.unassigned_after(file, so_far)
}

pub fn migrate(file: OldFile, max_categories: Int) -> Migration {
  claim if succeeds { old_budget.is_read_from(file, result.budget) }
  claim if succeeds { old_budget.has_short_gaps(file) }
  claim if succeeds { result.grouping.categories.size <= max_categories }
  claim if succeeds {
    every at in 0..result.history.months.size { replays_month(file, result, at) }
  }

  budget = old_budget.from_file(file)
  grouping = fitting.fit(budget, max_categories)
  history = rewrite.rewrite(budget, grouping)
  migration = Migration { budget, grouping, names: naming.name_categories(grouping), history }
  prove every at in 0..migration.history.months.size { replays_month(file, migration, at) } by {
    replay_agrees(file, migration, at)
  }

  migration
}

pub fn Migration.envelope_name(self, envelope: Size) -> Text { @budget.envelopes[envelope].name }

// What the envelopes ended the history with, or opened with if it has no months.
pub fn Migration.old_closing(self) -> read Balances {
  @history.months.last()?.old_month.closing else @budget.opening
}

// The same, for the categories in the new app.
pub fn Migration.new_closing(self) -> read Balances {
  @history.months.last()?.new_closing else @history.new_opening
}
