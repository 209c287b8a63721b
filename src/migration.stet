// Takes the old budget's file through each stage of the move.
import ./grouping { Grouping }
import ./old_budget { OldBudget }
import ./old_file { OldFile }
import ./planner
import ./rewrite { History }

// `names` has a name for each of the grouping's categories.
pub type Migration {
  pub readonly budget: OldBudget,
  pub readonly grouping: Grouping,
  pub readonly names: List<Text>,
  pub readonly history: History,
}
  claim @grouping.envelopes == @budget.envelopes
  claim planner.are_names_for(@grouping, @names)
  claim rewrite.means_the_same(@grouping, @budget.opening, @history.new_opening)

pub fn migrate(file: OldFile, max_categories: Int) -> Migration {
  claim if succeeds { old_budget.is_read_from(file, result.budget) }
  claim if succeeds { result.grouping.categories.size <= max_categories }

  budget = old_budget.from_file(file)
  grouping = planner.fit(budget, max_categories)
  history = rewrite.rewrite(budget, grouping)
  Migration { budget, grouping, names: planner.name_categories(grouping), history }
}

pub fn Migration.envelope_name(self, envelope: Size) -> Text { @budget.envelopes[envelope].name }
