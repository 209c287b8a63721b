// The old app's rules: every balance carries forward, even an overspent one, and at the end of a
// month some envelopes spill into others.
import ./ledger { Activity, Balances, Money, total }

// What passes from one envelope to another.
pub type Overflow =
  | leftover(above: Money)  // whatever it holds above this amount
  | overspending            // its whole shortfall, even if that overspends the other envelope

pub data Spill { from: Size, into: Size, what: Overflow }

// A spill that happened. Its amount is negative for overspending, since a debt is what moves.
pub data Move { from: Size, into: Size, amount: Money }

pub data OldMonth { closing: Balances, moves: List<Move> }

pub spec fn gain(move: Move, envelope: Int) -> Money {
  received: Money = if move.into == envelope { move.amount } else { 0 }
  given: Money = if move.from == envelope { move.amount } else { 0 }
  received - given
}

// Each envelope ends the month with what it had, plus its allocation and spills, less its spending.
pub spec fn carries_forward(opening: [Money], activity: Activity, month: OldMonth) -> Bool {
  activity.allocated.size == opening.size
    and month.closing.held.size == opening.size
    and month.moves.all(move => move.from < opening.size and move.into < opening.size)
    and every envelope, held in month.closing.held {
      held
        == opening[envelope]
          + activity.allocated[envelope]
          - activity.spent[envelope]
          + month.moves.sum(move => gain(move, envelope))
    }
}

// The balances once each spill has run, in order.
pub spec fn after_spills(held: [Money], spills: [Spill]) -> [Money] {
  claim result.size == held.size

  spill = spills.last() else return held
  before = after_spills(held, spills[..spills.size - 1])
  balance = before.get(spill.from) else 0
  amount: Money = match spill.what {
    :leftover(above) => if balance > above { balance - above } else { 0 }
    :overspending => if balance < 0 { balance } else { 0 }
  }

  range_list(0, before.size).map(at => {
    received: Money = if at == spill.into { amount } else { 0 }
    given: Money = if at == spill.from { amount } else { 0 }
    before[at] + received - given
  })
}

// A month's closing balances, from its opening ones.
pub spec fn closes(
  opening: Balances,
  activity: Activity,
  spills: [Spill],
  closing: Balances,
) -> Bool {
  activity.allocated.size == opening.held.size
    and closing.unassigned == opening.unassigned + activity.income - activity.allocated.sum()
    and closing.held == after_spills(before_spills(opening.held, activity), spills)
}

pub spec fn before_spills(opening: [Money], activity: Activity) -> [Money] {
  range_list(0, min(opening.size, activity.spent.size))
    .map(at => opening[at] + activity.allocated[at] - activity.spent[at])
}

fn Overflow.amount(self, balance: Money) -> Money {
  match self {
    :leftover(above) => max(balance - above, 0)
    :overspending => min(balance, 0)
  }
}

// Applies each spill once, in order, so a later one sees what an earlier one moved.
fn apply_spills(edit held: List<Money>, spills: [Spill]) -> List<Move> {
  claim held.size == old held.size and held.sum() == (old held).sum()
  claim held == after_spills(old held, spills)
  claim every move in result { move.from < held.size and move.into < held.size }
  claim every envelope in 0..held.size {
    held[envelope] == (old held)[envelope] + result.sum(move => gain(move, envelope))
  }

  var moves = List<Move>()
  for spill in spills {
    amount = spill.what.amount(held[spill.from])
    if amount == 0 { continue }
    held[spill.from] -= amount
    held[spill.into] += amount
    moves.push(Move { from: spill.from, into: spill.into, amount })
  }

  moves
}

pub fn close_month(opening: Balances, activity: Activity, spills: [Spill]) -> OldMonth {
  require activity.allocated.size == opening.held.size

  // Only income and purchases change the total.
  claim total(result.closing) == total(opening) + activity.income - activity.spent.sum()
  claim carries_forward(opening.held, activity, result)
  claim closes(opening, activity, spills, result.closing)

  var held = List.filled_by(opening.held.size, envelope => {
    opening.held[envelope] + activity.allocated[envelope] - activity.spent[envelope]
  })

  moves = apply_spills(edit held, spills)
  unassigned = opening.unassigned + activity.income - activity.allocated.sum()
  OldMonth { closing: Balances { held, unassigned }, moves }
}
