// Takes the old budget's file through each stage of the move.
import ./grouping { Grouping }
import ./old_budget { OldBudget }
import ./old_file { OldFile }
import ./planner
import ./rewrite { History }

// `names` has a name for each of the grouping's categories.
pub data Migration { budget: OldBudget, grouping: Grouping, names: List<Text>, history: History }

pub fn migrate(file: OldFile, max_categories: Int) -> Migration {
  budget = old_budget.from_file(file)
  grouping = planner.fit(budget, max_categories)
  history = rewrite.rewrite(budget, grouping)
  Migration { budget, grouping, names: planner.name_categories(grouping), history }
}

pub fn Migration.envelope_name(self, envelope: Size) -> Text { @budget.envelopes[envelope].name }
