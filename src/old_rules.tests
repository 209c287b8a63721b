import ./ledger

// Closes a month in which nothing was allocated or spent.
fn close_quiet_month(held: [Money], spills: [Spill]) -> OldMonth {
  nothing = ledger.zeros(held.size)
  activity = Activity { income: 0, allocated: nothing, spent: nothing }
  close_month(Balances { held, unassigned: 0 }, activity, spills)
}

test "leftovers and overspending both carry forward" {
  opening = Balances { held: [20, -30.50], unassigned: 5 }
  activity = Activity { income: 500, allocated: [300, 100], spent: [250.25, 90] }
  expect close_month(opening, activity, [])
    == OldMonth { closing: Balances { held: [69.75, -20.50], unassigned: 105 }, moves: [] }
}

test "a leftover spills only above the amount that's kept" {
  spill = Spill { from: 0, into: 1, what: :leftover(50) }
  month = close_quiet_month([50.01, 7], [spill])
  expect month.closing.held == [50, 7.01]
  expect month.moves == [Move { from: 0, into: 1, amount: 0.01 }]
  expect close_quiet_month([each(50, 0, -10), 7], [spill]).moves == []
}

test "overspending spills whole, even if the other envelope can't cover it" {
  spill = Spill { from: 0, into: 1, what: :overspending }
  expect close_quiet_month([-30, 20], [spill]).closing.held == [0, -10]
  expect close_quiet_month([each(0, 10), 20], [spill]).moves == []
}

test "spills run once each, in order, even in a circle" {
  first = Spill { from: 0, into: 1, what: :leftover(0) }
  second = Spill { from: 1, into: 2, what: :leftover(0) }
  back = Spill { from: 1, into: 0, what: :leftover(0) }
  expect close_quiet_month([10, 1, 0], [first, second]).closing.held == [0, 0, 11]
  expect close_quiet_month([10, 1, 0], [second, first]).closing.held == [0, 10, 1]
  expect close_quiet_month([10, 1, 0], [first, back]).closing.held == [11, 0, 0]
}
