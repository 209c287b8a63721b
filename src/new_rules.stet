// The new app's rules: nothing spills, and a category that ended last month overspent starts again
// from zero, with its shortfall taken from unassigned money.
import ./ledger { Activity, Balances, total }

pub spec fn resets_shortfalls(opening: Balances, activity: Activity, closing: Balances) -> Bool {
  activity.allocated.size == opening.held.size
    and closing.held.size == opening.held.size
    and closing.unassigned
      == opening.unassigned
        + activity.income
        - activity.allocated.sum()
        + opening.held.sum(balance => min(balance, 0))
    and every category, held in closing.held {
      held
        == max(opening.held[category], 0) + activity.allocated[category] - activity.spent[category]
    }
}

pub fn close_month(opening: Balances, activity: Activity) -> Balances {
  require activity.allocated.size == opening.held.size

  // Only income and purchases change the total, so a reset doesn't forgive a debt.
  claim total(result) == total(opening) + activity.income - activity.spent.sum()
  claim resets_shortfalls(opening, activity, result)

  held = List.filled_by(opening.held.size, category => {
    max(opening.held[category], 0) + activity.allocated[category] - activity.spent[category]
  })

  shortfalls = opening.held.sum(balance => max(-balance, 0))
  unassigned = opening.unassigned - shortfalls + activity.income - activity.allocated.sum()
  Balances { held, unassigned }
}

test "a leftover carries forward, and a shortfall comes out of unassigned money" {
  opening = Balances { held: [20, -30.50], unassigned: 5 }
  activity = Activity { income: 500, allocated: [300, 100], spent: [250.25, 90] }
  expect close_month(opening, activity) == Balances { held: [69.75, 10], unassigned: 74.50 }
}

test "overspending shows until the month is over" {
  activity = Activity { income: 0, allocated: [10], spent: [25] }
  expect close_month(Balances { held: [0], unassigned: 10 }, activity)
    == Balances { held: [-15], unassigned: 0 }
}
