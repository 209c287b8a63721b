import ./old_file { Envelope }

// Rewrites a budget of three everyday envelopes that start empty. The first two share a category.
fn rewritten(spills: [Spill], activities: [Activity]) -> List<Month> {
  envelopes = [
    Envelope { name: "Food", kind: :everyday, category: none },
    Envelope { name: "Treats", kind: :everyday, category: "Food" },
    Envelope { name: "Heating", kind: :everyday, category: none },
  ]
  periods = List.filled_by(activities.size, at => {
    Period { month: YearMonth { year: 2026, month: at + 1 }, activity: activities[at] }
  })

  opening = Balances { held: [0, 0, 0], unassigned: 0 }
  budget = OldBudget {
    envelopes,
    spills,
    current_month: none,
    opening,
    periods,
    income: [],
    purchases: [],
  }

  rewrite(budget, Grouping.as_chosen(envelopes)).months
}

fn spending(spent: [Money]) -> Activity {
  Activity { income: 500, allocated: [300, 50, 100], spent }
}

test "a shortfall is carried by allocating less, for as long as it lasts" {
  idle = Activity { income: 0, allocated: [0, 0, 0], spent: [0, 0, 0] }
  months = rewritten([], [spending([0, 0, 130]), idle, spending([0, 0, 0]), spending([0, 0, 0])])
  expect months.map(month => month.allocations[1].now) == [100, -30, 70, 100]
  expect months.map(month => month.new_closing.held[1]) == [-30, -30, 70, 170]
  expect months.map(month => month.new_closing.unassigned) == [50, 50, 100, 150]
  expect months[2].allocations[1].adjustments == [Adjustment { amount: -30, cause: :reset }]
}

test "a shortfall that its own category covers needs no adjustment" {
  months = rewritten([], [spending([320, 0, 0]), spending([0, 0, 0])])
  expect months[1].allocations[0] == Allocation { was: 350, adjustments: [], now: 350 }
}

test "a spill between categories changes both allocations, and one inside a category neither" {
  inside = Spill { from: 0, into: 1, what: :leftover(0) }
  across = Spill { from: 2, into: 1, what: :overspending }
  months = rewritten([inside, across], [spending([280, 0, 110])])
  cause = Cause.spill(Move { from: 2, into: 1, amount: -10 })
  expect months[0].allocations == [
    Allocation { was: 350, adjustments: [Adjustment { amount: -10, cause }], now: 340 },
    Allocation { was: 100, adjustments: [Adjustment { amount: 10, cause }], now: 110 },
  ]
  expect months[0].new_closing == Balances { held: [60, 0], unassigned: 50 }
}
