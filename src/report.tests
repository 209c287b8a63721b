import time
import ./bill_plan { Request }
import ./ledger { Money }
import ./old_file
import ./samples { Limit, PlanSample, Sample }

fn shown(money: Money) -> Text { samples.written(money.units) }

fn single_spaced(line: Str) -> Text { line.words().list().join(" ") }

// The report's lines without their layout: no padding, underlines, blank lines or wrapping.
fn read_back(report: Str) -> List<Text> {
  var lines = List<Text>()
  for line in report.lines() {
    if line.is_blank() or line.starts_with("=") { continue }
    if line.starts_with("  ") and not line.starts_with("  - ") {
      lines[lines.size - 1].add(" {single_spaced(line)}")
    } else {
      lines.push(single_spaced(line))
    }
  }

  lines
}

fn listed(title: Str, sentences: [Text]) -> List<Text> {
  if sentences.is_empty() { return [] }
  [Text(title)] + sentences.map(sentence => "- {sentence}")
}

fn plan_contents(plan: new_file.Plan) -> List<Text> {
  var lines: List<Text> = ["The plan for yearly bills", "Bill Due Cost Held now"]
  for bill in plan.bills {
    lines.push("{bill.name} {bill.due} {shown(bill.cost)} {shown(bill.held)}")
  }

  for month in plan.months {
    is_skipped = plan.skip is some(skip) and "{month.month}".ends_with("-{skip.zero_pad(2)}")
    lines.push(
      if is_skipped { "{month.month}, planned (skipped)" } else { "{month.month}, planned" }
    )
    lines.push("Category Allocation Spent Balance")
    for line in month.lines {
      lines.push(
        "{line.category} {shown(line.allocation)} {shown(line.spent)} {shown(line.balance)}"
      )
    }

    lines.push(
      "Total {shown(month.lines.sum(line => line.allocation))} "
        + "{shown(month.lines.sum(line => line.spent))} "
        + "{shown(month.lines.sum(line => line.balance))}"
    )
    for line in month.lines { lines += listed(line.category, line.explanation) }
  }

  lines
}

// All that the report has to say about a saved budget, in order.
fn contents(saved: NewFile) -> List<Text> {
  var lines: List<Text> = ["The new categories", "Category For Opening balance"]
  for category in saved.categories {
    lines.push("{category.name} {category.kind.label} {shown(category.opening)}")
  }

  lines.push("Unassigned {shown(saved.opening_unassigned)}")
  for category in saved.categories { lines += listed(category.name, category.explanation) }

  for month in saved.months {
    lines.push("{month.month}, with income of {shown(month.income)}")
    lines.push("Category Old allocation New allocation Spent Balance")
    for line in month.lines {
      lines.push(
        "{line.category} {shown(line.old_allocation)} {shown(line.allocation)} "
          + "{shown(line.spent)} {shown(line.balance)}"
      )
    }

    lines.push("Unassigned {shown(month.unassigned)}")
    lines.push("Total, new app {shown(month.total)}")
    lines.push("Total, old app {shown(month.old_total)}")
    for line in month.lines { lines += listed(line.category, line.explanation) }
  }

  if saved.plan is some(plan) { lines += plan_contents(plan) }
  lines += listed("Before you carry on", saved.notices)
  lines.map(line => single_spaced(line))
}

test "the report has every figure and sentence of the saved budget" (sample: Sample, limit: Limit) {
  // The tests of new_file check which budgets are refused.
  saved = new_file.convert(sample.file(), limit) catch _ { return }
  report = render(saved)
  expect read_back(report) == contents(saved)
  expect report.lines().all(line => not line.trim().starts_with("- ") or line.size <= 80)
}

test "it has those of a plan too" (sample: PlanSample, limit: Limit) {
  request = Request { length: sample.length, skip: each(none, sample.skip) }

  // The tests of new_file check which plans are refused.
  saved = new_file.convert(sample.file(), limit, request) catch _ { return }
  expect read_back(render(saved)) == contents(saved)
}

test "every figure that's below zero keeps its sign" {
  source = `{"opening_unassigned": -1000.05, `
    + `"envelopes": [{"name": "Food", "kind": "everyday", "opening": -20}], `
    + `"income": [{"date": "2026-01-02", "amount": -300}], `
    + `"allocations": [{"month": "2026-01", "envelope": "Food", "amount": -4}], `
    + `"purchases": [{"date": "2026-01-09", "envelope": "Food", "amount": -0.50}]}`
  expect render(new_file.convert(old_file.parse(source), 1)).lines()[..14] == [
    "The new categories",
    "==================",
    "Category    For                Opening balance",
    "Food        everyday spending           -20.00",
    "Unassigned                           -1,000.05",
    "",
    "2026-01, with income of -300.00",
    "===============================",
    "Category        Old allocation  New allocation  Spent    Balance",
    "Food                     -4.00          -24.00  -0.50     -23.50",
    "Unassigned                                             -1,296.05",
    "Total, new app                                         -1,319.55",
    "Total, old app                                         -1,319.55",
    "",
  ]
}

// The two are equal in any real conversion, so only a made-up month shows which row has which.
test "each app's total has its own row" {
  january = time.YearMonth { year: 2026, month: 1 }
  month = Month { month: january, income: 0, lines: [], unassigned: 1, total: 2, old_total: 3 }
  expect read_back(month_section(month))[2..]
    == ["Unassigned 1.00", "Total, new app 2.00", "Total, old app 3.00"]
}
