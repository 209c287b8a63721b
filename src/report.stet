// Lays out the new budget and its explanations for reading or printing.
import unicode
import unicode/wrapping
import ./explain { amount }
import ./new_file { Bill, Month, NewFile, PlannedMonth }

const page_width = 80.0

// Wraps a sentence as one item of a list.
fn bullet(sentence: Str, indent: Str) -> Text {
  width = page_width - F64(indent.size + 2)
  rows = wrapping.at_spaces(sentence, width, word => F64(unicode.display_width(word)))
  "{indent}- " + rows.join("\n{indent}  ") + "\n"
}

fn bullets(sentences: [Text], indent: Str) -> Text {
  sentences.map(sentence => bullet(sentence, indent)).join("")
}

fn heading(title: Str) -> Text { "{title}\n{"=".repeat(title.size)}\n" }

fn explanation(name: Str, sentences: [Text]) -> Text {
  if sentences.is_empty() { "" } else { "\n{name}\n{bullets(sentences, "  ")}" }
}

fn categories_section(budget: NewFile) -> Text {
  var rows: List<List<Text>> = [["Category", "For", "Opening balance"]]
  for category in budget.categories {
    rows.push([category.name, category.kind.label, amount(category.opening)])
  }

  rows.push(["Unassigned", "", amount(budget.opening_unassigned)])
  heading("The new categories")
    + unicode.format_table(rows, [:left, :left, :right])
    + budget.categories.map(category => explanation(category.name, category.explanation)).join("")
}

fn month_section(month: Month) -> Text {
  var rows: List<List<Text>> = [
    ["Category", "Old allocation", "New allocation", "Spent", "Balance"],
  ]
  for line in month.lines {
    figures = [line.old_allocation, line.allocation, line.spent, line.balance]
    rows.push([line.category] + figures.map(figure => amount(figure)))
  }

  rows.push(["Unassigned", "", "", "", amount(month.unassigned)])
  rows.push(["Total, new app", "", "", "", amount(month.total)])
  rows.push(["Total, old app", "", "", "", amount(month.old_total)])
  heading("{month.month}, with income of {amount(month.income)}")
    + unicode.format_table(rows, [:left, :right, :right, :right, :right])
    + month.lines.map(line => explanation(line.category, line.explanation)).join("")
}

fn bills_section(bills: [Bill]) -> Text {
  var rows: List<List<Text>> = [["Bill", "Due", "Cost", "Held now"]]
  for bill in bills {
    rows.push([bill.name, "{bill.due}", amount(bill.cost), amount(bill.held)])
  }

  heading("The plan for yearly bills") + unicode.format_table(rows, [:left, :left, :right, :right])
}

fn planned_section(month: PlannedMonth, is_skipped: Bool) -> Text {
  var rows: List<List<Text>> = [["Category", "Allocation", "Spent", "Balance"]]
  for line in month.lines {
    rows.push([line.category, amount(line.allocation), amount(line.spent), amount(line.balance)])
  }

  totals = [month.total_allocation, month.total_spent, month.total_balance]
  rows.push(["Total"] + totals.map(figure => amount(figure)))
  aside = if is_skipped { " (skipped)" } else { "" }
  heading("{month.month}, planned{aside}")
    + unicode.format_table(rows, [:left, :right, :right, :right])
    + month.lines.map(line => explanation(line.category, line.explanation)).join("")
}

// The notices come last, where they're still on the screen after a long history.
pub fn render(budget: NewFile) -> Text {
  var sections: List<Text> = [categories_section(budget)]
  for month in budget.months { sections.push(month_section(month)) }

  if budget.plan is some(plan) {
    sections.push(bills_section(plan.bills))
    for month in plan.months { sections.push(planned_section(month, plan.skips(month))) }
  }

  if not budget.notices.is_empty() {
    sections.push(heading("Before you carry on") + bullets(budget.notices, ""))
  }

  sections.join("\n")
}
