// The stages of the move go by positions, and the promises by names. These lemmas join the two.
part of new_file

// A saved category stands for the grouping's category at this position.
spec fn describes(category: Category, moved: Migration, at: Int) -> Bool {
  0 <= at < moved.grouping.categories.size
    and category.name == moved.names[at]
    and category.kind == moved.grouping.categories[at].kind
    and category.opening == moved.history.new_opening.held[at]
    and old_file.all_differ(category.old_envelopes)
    and (every member in category.old_envelopes {
      any envelope in moved.budget.envelopes { envelope.name == member }
    })
    and every envelope, home in moved.grouping.category_of {
      promises.lists(category, moved.budget.envelopes[envelope].name) == (home == at)
    }
}

spec fn describes_all(categories: [Category], moved: Migration) -> Bool {
  categories.size == moved.grouping.categories.size
    and every at, category in categories { describes(category, moved, at) }
}

proof fn part_is_share(category: Category, moved: Migration, at: Int, amounts: [Money]) {
  require describes(category, moved, at)
  claim promises.part_for(category, moved.budget.envelopes, amounts)
    == grouping.share(moved.grouping.category_of, amounts, at)
}

proof fn categories_are_right(file: OldFile, moved: Migration, saved: NewFile) {
  require old_budget.is_read_from(file, moved.budget), describes_all(saved.categories, moved)
  require saved.opening_unassigned == moved.history.new_opening.unassigned
  claim promises.names_differ(saved)
  claim promises.places_each_envelope(file, saved)
  claim promises.bills_are_safe(file, saved)
  claim promises.opens_the_same(file, saved)

  prove every at, category in saved.categories {
    category.opening == promises.part_for(category, file.envelopes, moved.budget.opening.held)
  } by {
    part_is_share(category, moved, at, moved.budget.opening.held)
  }
}

proof fn choices_are_kept(file: OldFile, moved: Migration, saved: NewFile) {
  require file.envelopes == moved.grouping.envelopes, describes_all(saved.categories, moved)
  claim promises.keeps_choices(file, saved)

  prove every at, envelope in file.envelopes {
    if envelope.category is some(chosen) {
      home = moved.grouping.category_of[at]
      moved.grouping.categories[home].chosen_name is some(name)
        and old_file.same_name(name, chosen)
        and saved.categories[home].name == name
    }
  }
}

spec fn is_entry_for(entry: Purchase, moved: Migration, purchase: old_budget.Purchase) -> Bool {
  (entry.date, entry.amount, entry.payee) == (purchase.date, purchase.amount, purchase.payee)
    and purchase.envelope < moved.budget.envelopes.size
    and entry.old_envelope == moved.budget.envelopes[purchase.envelope].name
    and entry.category == moved.names[moved.grouping.category_of[purchase.envelope]]
}

proof fn purchases_are_right(file: OldFile, moved: Migration, saved: NewFile) {
  require old_budget.is_read_from(file, moved.budget), describes_all(saved.categories, moved)
  require saved.purchases.size == moved.budget.purchases.size
  require every at, entry in saved.purchases {
    is_entry_for(entry, moved, moved.budget.purchases[at])
  }

  claim promises.keeps_purchases(file, saved)
}

// A saved month has the figures of the one that was replayed.
spec fn shows(entry: Month, moved: Migration, month: rewrite.Month) -> Bool {
  entry.month == month.month
    and entry.income == month.new_activity.income
    and entry.unassigned == month.new_closing.unassigned
    and entry.total == ledger.total(month.new_closing)
    and entry.old_total == ledger.total(month.old_month.closing)
    and entry.lines.map(line => line.balance) == month.new_closing.held
    and every at, line in entry.lines {
      moved.names.get(at) == line.category
        and month.allocations.get(at)?.was == line.old_allocation
        and month.new_activity.allocated.get(at) == line.allocation
        and month.new_activity.spent.get(at) == line.spent
    }
}

spec fn shows_all(entries: [Month], moved: Migration) -> Bool {
  entries.size == moved.history.months.size
    and every at, entry in entries { shows(entry, moved, moved.history.months[at]) }
}

proof fn month_is_right(file: OldFile, moved: Migration, saved: NewFile, at: Int) {
  require old_budget.is_read_from(file, moved.budget), describes_all(saved.categories, moved)
  require shows_all(saved.months, moved), migration.replays_month(file, moved, at)
  claim promises.matches_old_app(
    file,
    promises.months_of(saved)[..at + 1],
    saved.categories,
    saved.months[at],
  )

  month = moved.history.months[at]
  prove promises.months_of(saved) == moved.history.months.map(each => each.month)
  prove every category, line in saved.months[at].lines {
    line.balance == promises.part_for(
      saved.categories[category],
      file.envelopes,
      month.old_month.closing.held,
    )
      and line.old_allocation == promises.part_for(
        saved.categories[category],
        file.envelopes,
        month.old_activity.allocated,
      )
  } by {
    part_is_share(saved.categories[category], moved, category, month.old_month.closing.held)
    part_is_share(saved.categories[category], moved, category, month.old_activity.allocated)
  }
}

proof fn months_are_right(file: OldFile, moved: Migration, saved: NewFile) {
  require old_budget.is_read_from(file, moved.budget), describes_all(saved.categories, moved)
  require shows_all(saved.months, moved)
  require every at in 0..saved.months.size { migration.replays_month(file, moved, at) }
  claim promises.means_the_same(file, saved)

  months = promises.months_of(saved)
  prove months == moved.budget.periods.map(period => period.month)
  prove every at, month in saved.months {
    promises.matches_old_app(file, months[..at + 1], saved.categories, month)
  } by {
    month_is_right(file, moved, saved, at)
  }
}
