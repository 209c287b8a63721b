// Lemmas about a category's total of its envelopes' amounts.
part of rewrite

spec fn category_gain(category_of: [Size], move: Move, category: Int) -> Money {
  received: Money = if category_of.get(move.into) == category { move.amount } else { 0 }
  given: Money = if category_of.get(move.from) == category { move.amount } else { 0 }
  received - given
}

// The cents that one envelope's amount adds to a category's total.
spec fn cents_in(category_of: [Size], category: Int, envelope: Int, amount: Money) -> Int {
  if category_of.get(envelope) == category { amount.units } else { 0 }
}

pub proof fn sum_of_one(count: Int, at: Int, value: Int) {
  claim range_list(0, count).sum(i => if i == at { value } else { 0 })
    == if 0 <= at < count { value } else { 0 }
  decreases count

  if count > 0 { sum_of_one(count - 1, at, value) }
}

// If each category holds its envelopes' total, then together they hold all that the envelopes do.
proof fn totals_add_up(category_of: [Size], amounts: [Money], combined: [Money]) {
  require category_of.size == amounts.size
  require every category in category_of { category < combined.size }
  require every category, amount in combined {
    amount == category_total(category_of, amounts, category)
  }

  claim combined.sum() == amounts.sum()

  categories = range_list(0, combined.size)
  envelopes = range_list(0, amounts.size)
  prove every envelope in envelopes {
    amounts[envelope].units
      == categories.sum(category => cents_in(category_of, category, envelope, amounts[envelope]))
  } by {
    sum_of_one(combined.size, category_of[envelope], amounts[envelope].units)
  }

  sum_by_rows_or_columns(
    categories,
    envelopes,
    (category, envelope) => cents_in(category_of, category, envelope, amounts.get(envelope) else 0),
    category => (combined.get(category) else 0).units,
    envelope => (amounts.get(envelope) else 0).units,
  )
}

proof fn gains_add_up(category_of: [Size], move: Move, category: Int) {
  claim range_list(0, category_of.size)
      .sum(envelope => cents_in(category_of, category, envelope, gain(move, envelope)))
    == category_gain(category_of, move, category).units

  sum_of_one(category_of.size, move.into, cents_in(category_of, category, move.into, move.amount))
  sum_of_one(category_of.size, move.from, cents_in(category_of, category, move.from, move.amount))
}

// What's true of each envelope under the old rules is true of a category's total.
proof fn totals_carry_forward(
  category_of: [Size],
  opening: [Money],
  activity: Activity,
  month: OldMonth,
  category: Int,
) {
  require category_of.size == opening.size, carries_forward(opening, activity, month)
  claim category_total(category_of, month.closing.held, category)
    == category_total(category_of, opening, category)
      + category_total(category_of, activity.allocated, category)
      - category_total(category_of, activity.spent, category)
      + month.moves.sum(move => category_gain(category_of, move, category))

  envelopes = range_list(0, opening.size)
  prove every move in month.moves {
    envelopes.sum(envelope => cents_in(category_of, category, envelope, gain(move, envelope)))
      == category_gain(category_of, move, category).units
  } by {
    gains_add_up(category_of, move, category)
  }

  sum_by_rows_or_columns(
    envelopes,
    month.moves,
    (envelope, move) => cents_in(category_of, category, envelope, gain(move, envelope)),
    envelope => cents_in(
      category_of,
      category,
      envelope,
      month.moves.sum(move => gain(move, envelope)),
    ),
    move => category_gain(category_of, move, category).units,
  )
}
