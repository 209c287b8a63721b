// These tests run the real main on a simulated machine.
import server/scenarios {
  CommandResult, check_all_or_nothing, check_concurrent, read_file, run_command, write_file,
}

const pension: Str = embed "../examples/pension.json"
const pension_report: Str = embed "../examples/pension-report.txt"
const readme: Str = embed "../README.md"
const examples = embed "../examples/"

fn example(path: Str) -> Text {
  found = examples.first_where(file => file.0 == path) else panic("that's an example")
  found.1.utf8_lossy()
}

fn with_tool(scene: fn()) {
  scenarios.run(main, autostart: false, files: [("old.json", pension)], scene)
}

fn refusal(exit_code: u8, message: Str) -> CommandResult {
  CommandResult { exit_code, stderr: "rebudget: {message}\n" }
}

test "the example is saved with its new allocations" with scenarios {
  with_tool(() => {
    expect run_command("old.json -n 5 --out new.json").exit_code == 0
    saved = json.decode_strict<new_file.NewFile>(read_file("new.json") else "")
    expect saved.categories.map(category => category.name)
      == ["Food + Treats", "Heating", "Holiday", "Property tax", "Car insurance"]
    expect saved.months[1].lines.map(line => line.allocation) == [453.75, 134.70, 106.25, 150, 60]
    expect saved.months.map(month => month.total) == [2384.95, 2170.10]
    expect read_file("old.json") == pension
  })
}

test "the example's report is printed, whether or not it's saved" with scenarios {
  options = each("", " --out new.json")
  with_tool(() => {
    expect run_command("old.json -n 5{options}") == CommandResult { stdout: pension_report }
    expect (read_file("new.json") is none) == options.is_empty()
  })
}

// A budget in examples/, and the report there that these options print for it.
data Example { budget: Text, options: Text, report: Text }

fn shown(name: Str, options: Str, report: Str? = none) -> Example {
  Example { budget: example("{name}.json"), options, report: example("{report else name}.txt") }
}

test "each of the other examples prints its report" with scenarios {
  Example { budget, options, report } = each(
    shown("heating", "--max-categories 1"),
    shown("history/name-taken", "-n 3"),
    shown("history/changes-cancel", "-n 3"),
    shown("history/money-left-a-bill", "-n 3"),
    shown("mid-month/year-too-early", "-n 2"),
    shown("mid-month/year-too-late", "-n 2"),
    shown("mid-month/overspent-so-far", "-n 2"),
    shown("mid-month/overspent-last-month", "-n 3"),
    shown("mid-month/empty-month-before", "-n 3"),
    shown("plans/one-bill", "-n 2 --plan 4"),
    shown("plans/shared-category", "-n 1 --plan 3"),
    shown("plans/overspent", "-n 3 --plan 2"),
    shown("plans/due-now", "-n 3 --plan 2"),
    shown("plans/late-start", "-n 1 --plan 2"),
    shown("plans/allocated-ahead", "-n 2 --plan 1"),
    shown("plans/just-paid", "-n 2 --plan 1"),
    shown("plans/no-plan", "-n 2"),
    shown("plans/ended-spills", "-n 4 --plan 1"),
    shown("plans/ended-spills", "-n 4", report: "plans/ended-spills-no-plan"),
    shown("plans/spill-through-category", "-n 2 --plan 2"),
    shown("plans/skip-december", "-n 1 --plan 5 --skip 12"),
    shown("plans/skip-due-month", "-n 1 --plan 4 --skip 12"),
    shown("plans/skip-first-month", "-n 2 --plan 3 --skip 7"),
    shown("plans/skip-after-the-end", "-n 2 --plan 1 --skip 12"),
    shown("plans/skip-with-a-payment", "-n 1 --plan 2 --skip 12"),
    shown("plans/skip-second-month", "-n 1 --plan 3 --skip 11 --skip 12"),
  )
  with_tool(() => {
    write_file("example.json", budget)
    expect run_command("example.json {options}") == CommandResult { stdout: report }
  })
}

test "README.md shows its first example just as it is" {
  lines =
    example(each("heating.json", "heating.txt")).lines().map(line => Text("    {line}".trim_end()))
  expect readme.contains(lines.join("\n"))
}

test "a budget with no history has only its categories" with scenarios {
  with_tool(() => {
    write_file("empty.json", `{"envelopes": [], "opening_unassigned": 1234.5}`)
    expect run_command("empty.json -n 1").stdout.lines() == [
      "The new categories",
      "==================",
      "Category    For  Opening balance",
      "Unassigned              1,234.50",
    ]
  })
}

// A household that moves in on 9 March, and has already allocated for April.
const mid_month = `{"current_month": "2026-03", "envelopes": [`
  + `{"name": "Food", "kind": "everyday"}, {"name": "Treats", "kind": "everyday"}, `
  + `{"name": "Holiday", "kind": "savings"}], "spills": [`
  + `{"from": "Food", "into": "Holiday", "what": "leftover"}, `
  + `{"from": "Treats", "into": "Holiday", "what": "overspending"}], "income": [`
  + `{"date": "2026-02-02", "amount": 450}, {"date": "2026-03-02", "amount": 900}], `
  + `"allocations": [{"month": "2026-02", "envelope": "Food", "amount": 420}, `
  + `{"month": "2026-02", "envelope": "Treats", "amount": 30}, `
  + `{"month": "2026-03", "envelope": "Food", "amount": 420}, `
  + `{"month": "2026-03", "envelope": "Treats", "amount": 30}, `
  + `{"month": "2026-04", "envelope": "Food", "amount": 420}, `
  + `{"month": "2026-04", "envelope": "Treats", "amount": 30}], `
  + `"purchases": [{"date": "2026-02-10", "envelope": "Food", "amount": 400}, `
  + `{"date": "2026-02-11", "envelope": "Treats", "amount": 30}, `
  + `{"date": "2026-03-09", "envelope": "Food", "amount": 60}, `
  + `{"date": "2026-03-09", "envelope": "Treats", "amount": 45}]}`

test "from the current month on, nothing spills, but a shortfall is still reset" {
  saved = convert(mid_month, 3)
  expect saved.months.map(month => month.lines.map(line => line.allocation))
    == [[400, 30, 20], [420, 30, 0], [420, 15, 0]]
  expect saved.months.map(month => month.lines.map(line => line.balance))
    == [[0, 0, 20], [360, -15, 20], [780, 15, 20]]
  expect saved.months.map(month => month.unassigned) == [0, 450, 0]
  expect saved.notices == [
    "A leftover in Food will no longer spill into Holiday. From now on, move that money yourself.",
    "Overspending in Treats will no longer spill into Holiday. From now on, move that money "
      + "yourself.",
    "The last entry is in 2026-04, but current_month is 2026-03. Check both, since spills run only "
      + "before current_month.",
  ]
}

test "a budget that can't fit is refused, and nothing is saved" with scenarios {
  with_tool(() => {
    expect run_command("old.json -n 2 -o new.json") == refusal(
      1,
      "this budget needs at least 3 categories, and the limit is 2: different kinds of money are "
        + "never combined, and a category that you named is left as it is",
    )
    write_file("mixed.json", pension.replace(`"opening": 900.00`, `"category": "Food"`))
    expect run_command("mixed.json -n 9 -o new.json") == refusal(
      1,
      `"Property tax" is for yearly bills, so it can't share the category "Food" with money for `
        + "everyday spending",
    )
    expect read_file("new.json") is none
  })
}

const three_kinds = `{"envelopes": [{"name": "Food", "kind": "everyday"}, `
  + `{"name": "Holiday", "kind": "savings"}, {"name": "Tax", "kind": "yearly_bill"}]}`

test "a budget that can't fit is refused for that, even if its plan would be too" with scenarios {
  with_tool(() => {
    write_file("old.json", three_kinds)
    expect run_command("old.json -n 3 --plan 12").exit_code == 2
    expect run_command("old.json -n 2 --plan 12") == refusal(
      1,
      "this budget needs at least 3 categories, and the limit is 2: different kinds of money are "
        + "never combined, and a category that you named is left as it is",
    )
  })
}

test "a bill can't join everyday money by spelling its name another way" with scenarios {
  with_tool(() => {
    write_file(
      "old.json",
      `{"envelopes": [{"name": "Food", "kind": "everyday"}, `
        + `{"name": "Tax", "kind": "yearly_bill", "opening": 900, "category": "food"}]}`,
    )
    expect run_command("old.json -n 5") == refusal(
      1,
      `"Tax" is for yearly bills, so it can't share the category "food" with money for everyday `
        + "spending",
    )
  })
}

test "a mistake in the file or the options is named" with scenarios {
  with_tool(() => {
    expect run_command("x -n 5") == refusal(2, `"x": no such file or folder`)
    write_file("typo.json", pension.replace(`"Heating", "amount": 265`, `"Heat", "amount": 265`))
    expect run_command("typo.json -n 5")
      == refusal(2, `a purchase on 2026-01-28 names "Heat", which isn't one of the envelopes`)
    write_file("date.json", pension.replace("2026-02-26", "2026-02-29"))
    expect run_command("date.json -n 5") == refusal(
      2,
      `the old budget can't be read: "purchases[7].date": must be a date, such as 2026-01-02`,
    )
    write_file(
      "day.json",
      mid_month.replace(`: "2026-03", "envelopes"`, `: "2026-03-09", "envelopes"`),
    )
    expect run_command("day.json -n 5") == refusal(
      2,
      `the old budget can't be read: "current_month": must be a year and month, such as 2026-01`,
    )
    expect run_command("old.json").exit_code == 2
    expect run_command("old.json -n 0").exit_code == 2
    expect run_command("old.json -n 5 -o none/new.json").exit_code == 3
  })
}

test "a flaw in the budget as a whole is named" with scenarios {
  (written, mistake, message) = each(
    (`"name": "Treats"`, `"name": " food"`, `two envelopes are called " food"`),
    (`"into": "Treats"`, `"into": "FOOD"`, `"Food" can't spill into itself`),
    ("900.00", "1000000000000000", "the amounts add up to more than 1,000,000,000,000,000.00"),
  )
  with_tool(() => {
    write_file("flawed.json", pension.replace(written, mistake))
    expect run_command("flawed.json -n 5 -o new.json") == refusal(2, message)
    expect read_file("new.json") is none
  })
}

test "a mistyped year is refused, with no report and nothing saved" with scenarios {
  with_tool(() => {
    write_file(
      "year.json",
      `{"envelopes": [{"name": "Food", "kind": "everyday"}], `
        + `"income": [{"date": "2026-03-02", "amount": 420}], `
        + `"allocations": [{"month": "2026-03", "envelope": "Food", "amount": 420}], `
        + `"purchases": [{"date": "2062-03-09", "envelope": "Food", "amount": 60}]}`,
    )
    expect run_command("year.json -n 2 -o new.json") == refusal(
      2,
      "more than 24 months between 2026-03 and 2062-03 have no income, allocation or purchase, so "
        + "check the dates. If the gap is real, bridge it with entries of 0.00",
    )
    expect read_file("new.json") is none
  })
}

test "a bill that's due too far ahead is named, and so is a cost on savings" with scenarios {
  with_tool(() => {
    write_file(
      "far.json",
      `{"envelopes": [{"name": "Tax", "kind": "yearly_bill", "cost": 900, "due": "2028-05"}], `
        + `"allocations": [{"month": "2026-03", "envelope": "Tax", "amount": 75}]}`,
    )
    expect run_command("far.json -n 1 --plan 12") == refusal(
      2,
      `"Tax" is due in 2028-05, more than 24 months after the plan starts in 2026-04, so check `
        + "the month of its next unpaid bill",
    )
    write_file(
      "savings.json",
      `{"envelopes": [{"name": "Holiday", "kind": "savings", "cost": 900, "due": "2026-07"}], `
        + `"allocations": [{"month": "2026-03", "envelope": "Holiday", "amount": 75}]}`,
    )
    expect run_command("savings.json -n 1") == refusal(
      2,
      `the old budget can't be read: "envelopes[0]": `
        + "`cost` and `due` are only for a yearly bill",
    )
  })
}

const one_bill = `{"current_month": "2026-04", "envelopes": [`
  + `{"name": "Tax", "kind": "yearly_bill", "opening": -20, "cost": 900, "due": "2026-05"}]}`

test "a plan is saved with these fields, and only if it's asked for" with scenarios {
  with_tool(() => {
    write_file("bill.json", one_bill)
    expect run_command("bill.json -n 1 -o new.json").exit_code == 0
    expect read_file("new.json")?.contains(`"plan"`) == false

    expect run_command("bill.json -n 1 --plan 1 -o new.json").exit_code == 0
    plan = json.pretty(
      `{"bills":[{"name":"Tax","due":"2026-05","cost":900.00,"held":-20.00}],`
        + `"months":[{"month":"2026-04","lines":[{"category":"Tax","allocation":450.00,`
        + `"spent":0.00,"balance":450.00,"explanation":[`
        + `"Tax began 20.00 overspent, so it gets that much extra.",`
        + `"The new app has already taken 20.00 of that from unassigned money, so it isn't `
        + `allocated again."]}],`
        + `"total_allocation":450.00,"total_spent":0.00,"total_balance":450.00}]}`
    )
    expect json.pretty(json.parse(read_file("new.json") else "").at("plan").json()) == plan
  })
}

test "a plan has 1 to 120 months" with scenarios {
  with_tool(() => {
    write_file("bill.json", one_bill)
    expect run_command("bill.json -n 1 --plan 120").stdout.count(", planned\n") == 120
    for length in ["0", "121", "-1", "1.5", ""] {
      refused = run_command("bill.json -n 1 --plan {length}")
      expect refused.exit_code == 2 and refused.stdout == ""
    }
  })
}

test "the month that a plan skips is saved with it" with scenarios {
  skip = each(1, 12)
  with_tool(() => {
    write_file("bill.json", one_bill)
    expect run_command("bill.json -n 1 --plan 1 --skip {skip} -o new.json").exit_code == 0
    expect json.parse(read_file("new.json") else "").at("plan").at("skip").json() == "{skip}"
  })
}

test "--skip needs a plan and a month of the year, or nothing is printed or saved" with scenarios {
  options = each(
    "--skip 12",
    "--plan 3 --skip 13",
    "--plan 3 --skip 0",
    "--plan 3 --skip -1",
    "--plan 3 --skip 1.5",
    "--plan 3 --skip december",
    "--plan 3 --skip",
  )
  with_tool(() => {
    write_file("bill.json", example("plans/skip-december.json"))
    refused = run_command("bill.json -n 1 -o new.json {options}")
    expect refused.exit_code == 2 and refused.stdout == ""
    expect refused.stderr.lines()[0].contains("--skip")
    expect read_file("new.json") is none
  })
}

test "a plan that can't be made is refused, with no report and nothing saved" with scenarios {
  (written, mistake, message) = each(
    (
      `"current_month": "2026-04", `,
      "",
      "the plan has no month to start in: the budget has no history, so give it a current_month",
    ),
    ("2026-0", "9999-0", "the plan would pass 9999-12"),
    (
      `, "cost": 900, "due": "2026-05"`,
      "",
      "there's nothing to plan: give a yearly bill its cost and due month",
    ),
    (
      "2026-05",
      "2025-04",
      `"Tax" is due in 2025-04, more than 11 months before the plan starts in 2026-04, so `
        + "check the month of its next unpaid bill",
    ),
    (
      "2026-05",
      "2028-05",
      `"Tax" is due in 2028-05, more than 24 months after the plan starts in 2026-04, so `
        + "check the month of its next unpaid bill",
    ),
  )
  with_tool(() => {
    write_file("bill.json", one_bill.replace(written, mistake))
    expect run_command("bill.json -n 1 --plan 12 -o new.json") == refusal(2, message)
    expect read_file("new.json") is none
    expect run_command("bill.json -n 1").exit_code == 0
  })
}

test "an earlier new budget is replaced by a run that succeeds, and by no other" with scenarios {
  with_tool(() => {
    write_file("new.json", "earlier")
    expect run_command("old.json -n 2 -o new.json").exit_code == 1
    expect read_file("new.json") == "earlier"
    expect run_command("old.json -n 5 -o new.json").exit_code == 0
    expect read_file("new.json") == convert(pension, 5).encode()
  })
}

test "the old budget is never written over" with scenarios {
  (budget, options): (Str, Str) = each((pension, "-n 5 -o"), (three_kinds, "-n 3 --out"))
  with_tool(() => {
    write_file("old.json", budget)
    expect run_command("old.json {options} ./old.json")
      == refusal(2, "--out names the old budget, so choose another file")
    expect read_file("old.json") == budget
  })
}

test "whatever fails, the new budget is whole or absent" with scenarios {
  with_tool(() => check_all_or_nothing("old.json -n 5 -o new.json"))
}

test "whatever fails, an earlier new budget is kept or wholly replaced" with scenarios {
  with_tool(() => {
    write_file("new.json", "earlier")
    check_all_or_nothing("old.json -n 5 -o new.json")
  })
}

test "two runs that save to one file act as if one came after the other" with scenarios {
  with_tool(() => check_concurrent("old.json -n 5 -o new.json", "old.json -n 3 -o new.json"))
}

// Changes one byte of the example, or cuts it short there.
test "a damaged file is moved or refused, and never causes a panic" (position: u16, new_byte: u8?) {
  var source = copy pension.bytes
  at = Int(position) % source.size
  if new_byte is some(byte) { source[at] = byte } else { source.truncate(at) }
  saved = convert(source, 4) catch Failure { .. } { return }
  expect saved.purchases.size == 8
}
