// The stages of the move go by positions, and the promises by names. These lemmas join the two.
part of new_file

// A saved category stands for the grouping's category at this position.
spec fn describes(category: Category, moved: Migration, at: Int) -> Bool {
  0 <= at < moved.grouping.categories.size
    and category.name == moved.names[at]
    and category.kind == moved.grouping.categories[at].kind
    and category.opening == moved.history.new_opening.held[at]
    and old_file.all_differ(category.old_envelopes)
    and (every member in category.old_envelopes {
      any envelope in moved.budget.envelopes { envelope.name == member }
    })
    and every envelope, home in moved.grouping.category_of {
      promises.lists(category, moved.budget.envelopes[envelope].name) == (home == at)
    }
}

spec fn describes_all(categories: [Category], moved: Migration) -> Bool {
  categories.size == moved.grouping.categories.size
    and every at, category in categories { describes(category, moved, at) }
}

proof fn part_is_share(category: Category, moved: Migration, at: Int, amounts: [Money]) {
  require describes(category, moved, at)
  claim promises.part_for(category, moved.budget.envelopes, amounts)
    == grouping.share(moved.grouping.category_of, amounts, at)
}

proof fn categories_are_right(file: OldFile, moved: Migration, saved: NewFile) {
  require old_budget.is_read_from(file, moved.budget), describes_all(saved.categories, moved)
  require saved.opening_unassigned == moved.history.new_opening.unassigned
  claim promises.names_differ(saved)
  claim promises.places_each_envelope(file, saved)
  claim promises.keeps_choices(file, saved)
  claim promises.bills_are_safe(file, saved)
  claim promises.opens_the_same(file, saved)

  prove every at, category in saved.categories {
    category.opening == promises.part_for(category, file.envelopes, moved.budget.opening.held)
  } by {
    part_is_share(category, moved, at, moved.budget.opening.held)
  }
}

spec fn is_entry_for(entry: Purchase, moved: Migration, purchase: old_budget.Purchase) -> Bool {
  (entry.date, entry.amount, entry.payee) == (purchase.date, purchase.amount, purchase.payee)
    and purchase.envelope < moved.budget.envelopes.size
    and entry.old_envelope == moved.budget.envelopes[purchase.envelope].name
    and entry.category == moved.names[moved.grouping.category_of[purchase.envelope]]
}

proof fn purchases_are_right(file: OldFile, moved: Migration, saved: NewFile) {
  require old_budget.is_read_from(file, moved.budget), describes_all(saved.categories, moved)
  require saved.purchases.size == moved.budget.purchases.size
  require every at, entry in saved.purchases {
    is_entry_for(entry, moved, moved.budget.purchases[at])
  }

  claim promises.keeps_purchases(file, saved)
}
