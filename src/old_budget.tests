import random
import ./samples

// Reads a budget that has the envelopes Food and Tax, and these other fields.
fn budget_with(fields: Str) -> OldBudget {
  envelopes = `[{"name": "Food", "kind": "everyday"}, {"name": "Tax", "kind": "yearly_bill"}]`
  from_file(old_file.parse(`{"envelopes": ` + envelopes + ", " + fields + `}`))
}

test "entries are added up by month, in any order, and an empty month is kept" {
  budget = budget_with(
    `"income": [{"date": "2026-01-15", "amount": 50}, {"date": "2026-01-01", "amount": 40}],`
      + `"allocations": [{"month": "2026-01", "envelope": "Tax", "amount": 30},`
      + `{"month": "2026-01", "envelope": " tax", "amount": 5}],`
      + `"purchases": [{"date": "2026-01-31", "envelope": "FOOD", "amount": -2},`
      + `{"date": "2025-11-30", "envelope": "Food", "amount": 7.25}]`
  )
  expect budget.periods.map(period => "{period.month}") == ["2025-11", "2025-12", "2026-01"]
  expect budget.periods.map(period => period.activity) == [
    Activity { income: 0, allocated: [0, 0], spent: [7.25, 0] },
    Activity { income: 0, allocated: [0, 0], spent: [0, 0] },
    Activity { income: 90, allocated: [0, 35], spent: [-2, 0] },
  ]
}

test "a budget with no entries has no months" {
  budget = budget_with(`"opening_unassigned": 12`)
  expect budget.periods == [] and budget.opening == Balances { held: [0, 0], unassigned: 12 }
}

test "the current month isn't an entry, so it adds no months" {
  current = `"current_month": ` + each(`"0000-01"`, `"2026-02"`, `"9999-12"`)
  expect budget_with(current).periods == []
  expect budget_with(current + `, "income": [{"date": "2026-01-15", "amount": 50}]`).periods.size
    == 1
}

test "a spill has to join two different envelopes" {
  expect budget_with(`"spills": [{"from": "Tax", "into": "Food", "what": "leftover"}]`).spills
    == [Spill { from: 1, into: 0, what: :leftover(0) }]
  expect budget_with(
    `"spills": [{"from": "Tax", "into": "tax", "what": "leftover"}]`
  ) fails :spills_into_itself("Tax")
  expect budget_with(
    `"spills": [{"from": "Tax", "into": "Fun", "what": "leftover"}]`
  ) fails :unknown_envelope("Fun", "a spill")
}

test "an entry for an unknown envelope is refused" {
  expect budget_with(
    `"purchases": [{"date": "2026-01-31", "envelope": "Fod", "amount": 1}]`
  ) fails :unknown_envelope("Fod", "a purchase on 2026-01-31")
  expect budget_with(
    `"allocations": [{"month": "2026-01", "envelope": "Fod", "amount": 1}]`
  ) fails :unknown_envelope("Fod", "an allocation for 2026-01")
}

test "two envelopes can't share a name" {
  envelopes = ["Food", "food "].map(name => Envelope { name, kind: :everyday, category: none })
  expect from_file(OldFile { envelopes }) fails :repeated_name("food ")
}

test "amounts that might overflow are refused, even if they cancel out" {
  payment = `"income": [{"date": "2026-01-01", "amount": 500000000000000}], "opening_unassigned": `
  expect budget_with(payment + "-500000000000000").periods.size == 1
  expect budget_with(
    payment + each("-500000000000000.01", "-92233720368547758.08")
  ) fails :too_much_money
}

test "every sort of entry counts toward that limit" {
  entry = each(
    `"income": [{"date": "2026-01-01", "amount": 0.01}]`,
    `"allocations": [{"month": "2026-01", "envelope": "Tax", "amount": 0.01}]`,
    `"purchases": [{"date": "2026-01-31", "envelope": "Food", "amount": -0.01}]`,
    `"spills": [{"from": "Tax", "into": "Food", "what": "leftover", "above": 0.01}]`,
  )
  expect budget_with(entry + `, "opening_unassigned": 999999999999999.99`) succeeds
  expect budget_with(entry + `, "opening_unassigned": 1000000000000000`) fails :too_much_money
}

test "a bill's cost counts toward it too" {
  due = YearMonth { year: 2026, month: 10 }
  envelopes = [Envelope { name: "Tax", kind: :yearly_bill, category: none, cost: 0.01, due }]
  expect from_file(OldFile { envelopes, opening_unassigned: 999_999_999_999_999.99 }) succeeds
  expect from_file(OldFile {
    envelopes,
    opening_unassigned: max_sum_of_amounts,
  }) fails :too_much_money
}

test "24 months in a row may be empty, but not 25, and an entry of 0.00 bridges them" {
  income = `"income": [{"date": "2024-01-02", "amount": 10}], `
  purchase = `"purchases": [{"date": "2026-03-01", "envelope": "Food", "amount": 5}]`
  bridge = `"allocations": [{"month": "2026-02", "envelope": "Food", "amount": 0}]`
  expect budget_with(income + purchase) fails :long_gap(
    YearMonth { year: 2024, month: 1 },
    YearMonth { year: 2026, month: 3 },
  )
  expect budget_with(income + bridge).periods.size == 26
  expect budget_with(income + purchase + ", " + bridge).periods.size == 27
}

// Each entry comes this many months after the one before it.
type Step = Int where 0 <= it <= 27
type Sort = income | allocation | purchase
type Timeline = List<(Step, Sort, samples.Cents)> where it.size <= 8

test "a budget is refused for its earliest gap of over 24 months, and only for one" (
  timeline: Timeline,
  seed: u8,
) {
  var file = OldFile { envelopes: [Envelope { name: "Food", kind: :everyday, category: none }] }
  var date = time.Date { year: 2023, month: 11, day: 28 }, gaps = List<(YearMonth, YearMonth)>()
  for at, (step, sort, cents) in timeline {
    before = date.year_month()
    date = date.plus_months(step) else panic("that's a date")
    (month, amount) = (date.year_month(), Money.units(cents))
    if at > 0 and step > 25 { gaps.push((before, month)) }
    match sort {
      :income => file.income.push(Income { date, amount, source: none })
      :allocation => file.allocations.push(old_file.Allocation { month, envelope: "Food", amount })
      :purchase =>
        file.purchases.push(old_file.Purchase { date, envelope: "Food", amount, payee: none })
    }
  }

  var order = random.new(seed)
  order.shuffle(edit file.income)
  order.shuffle(edit file.allocations)
  order.shuffle(edit file.purchases)

  budget = from_file(file) catch flaw {
    (before, after) = gaps.first() else fail flaw
    expect flaw.message().contains("between {before} and {after} ")
    return
  }

  expect gaps == [] and budget.periods.is_empty() == timeline.is_empty()
}
