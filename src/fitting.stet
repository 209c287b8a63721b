// Combines envelopes until they fit the new app's limit on categories.
import ./grouping { Category, Grouping }
import ./ledger { Money }
import ./old_budget { OldBudget }
import ./old_file { Kind }
import ./old_rules { Spill }

// Even with all the compatible envelopes combined, there would be `needed` categories.
pub data TooFewCategories { allowed: Int, needed: Size }

pub fn TooFewCategories.message(self) -> Text {
  "this budget needs at least {@needed} categories, and the limit is {@allowed}: different kinds "
    + "of money are never combined, and a category that you named is left as it is"
}

// Money that's set aside loses the most by being pooled, so it comes last.
const merge_order: [Kind] = [:everyday, :savings, :yearly_bill]

// An envelope's use is how many cents have passed through it. Spills can move the same money again
// every month, so the limit on a file's amounts doesn't keep this within Money.
fn use_by_envelope(budget: OldBudget) -> List<i128> {
  var envelope_use = budget.opening.held.map(held => cents_in(held)), balances = budget.opening
  for period in budget.periods {
    for envelope, edit cents in envelope_use {
      cents += cents_in(period.activity.allocated[envelope])
      cents += cents_in(period.activity.spent[envelope])
    }

    month = old_rules.close_month(balances, period.activity, budget.spills_in(period.month))
    for move in month.moves {
      envelope_use[move.from] += cents_in(move.amount)
      envelope_use[move.into] += cents_in(move.amount)
    }

    balances = month.closing
  }

  envelope_use
}

fn cents_in(amount: Money) -> i128 { i128(amount.units).abs() }

fn may_merge(grouping: Grouping, category: Size, kind: Kind) -> Bool {
  grouping.categories[category].kind == kind and grouping.categories[category].chosen_name is none
}

spec fn is_pair_of(grouping: Grouping, pair: (Size, Size), kind: Kind) -> Bool {
  pair.0 != pair.1
    and grouping.categories.get(pair.0) == Category { kind, chosen_name: none }
    and grouping.categories.get(pair.1) == Category { kind, chosen_name: none }
}

// Two categories that a spill joins already share their money.
fn joined_by_spill(grouping: Grouping, kind: Kind, spills: [Spill]) -> (Size, Size)? {
  claim if result is some(pair) { is_pair_of(grouping, pair, kind) }

  for spill in spills {
    from = grouping.category_of[spill.from]
    into = grouping.category_of[spill.into]
    if from != into and may_merge(grouping, from, kind) and may_merge(grouping, into, kind) {
      return (from, into)
    }
  }

  none
}

fn use_by_category(grouping: Grouping, envelope_use: [i128]) -> List<i128> {
  var sums = List.filled(grouping.categories.size, i128(0))
  for envelope, category in grouping.category_of { sums[category] += envelope_use[envelope] }

  sums
}

// A tie goes to the category that's listed first.
fn least_used(grouping: Grouping, kind: Kind, envelope_use: [i128]) -> (Size, Size)? {
  claim if result is some(pair) { is_pair_of(grouping, pair, kind) }

  var candidates = List<Size>()
  for category in 0..grouping.categories.size {
    if may_merge(grouping, category, kind) { candidates.push(category) }
  }

  category_use = use_by_category(grouping, envelope_use)
  least = try candidates.min_by(category => category_use[category])
  others = candidates.filter(category => category != least)
  (least, try others.min_by(category => category_use[category]))
}

// Makes no more merges than the limit calls for.
pub fn fit(budget: OldBudget, max_categories: Int) -> Grouping {
  claim if succeeds {
    result.categories.size <= max_categories and result.envelopes == budget.envelopes
  }

  var grouping = Grouping.as_chosen(budget.envelopes)
  envelope_use = use_by_envelope(budget)
  for kind in merge_order {
    while grouping.categories.size > max_categories {
      pair =
        joined_by_spill(grouping, kind, budget.spills) else least_used(grouping, kind, envelope_use)
      (first, second) = pair else break
      grouping.merge(min(first, second), max(first, second))
    }
  }

  needed = grouping.categories.size
  if needed > max_categories { fail TooFewCategories { allowed: max_categories, needed } }
  grouping
}
