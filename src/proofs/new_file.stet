// The stages of the move go by positions, and the promises by names. These lemmas join the two.
part of new_file

import ../new_rules
import ../old_rules

// A saved category stands for the grouping's category at this position.
spec fn describes(category: Category, migration: Migration, at: Int) -> Bool {
  0 <= at < migration.grouping.categories.size
    and category.name == migration.names[at]
    and category.kind == migration.grouping.categories[at].kind
    and category.opening == migration.history.new_opening.held[at]
    and category.old_envelopes.size == migration.grouping.members(at).size
    and (category.old_envelopes.size <= 1 or category.explanation.size > 0)
    and old_file.all_differ(category.old_envelopes)
    and (every member in category.old_envelopes {
      any envelope in migration.budget.envelopes { envelope.name == member }
    })
    and every envelope, its_category in migration.grouping.category_of {
      promises.lists(category, migration.budget.envelopes[envelope].name) == (its_category == at)
    }
}

spec fn describes_all(categories: [Category], migration: Migration) -> Bool {
  categories.size == migration.grouping.categories.size
    and every at, category in categories { describes(category, migration, at) }
}

proof fn part_is_total(category: Category, migration: Migration, at: Int, amounts: [Money]) {
  require describes(category, migration, at)
  claim promises.part_for(category, migration.budget.envelopes, amounts)
    == category_total(migration.grouping.category_of, amounts, at)
}

proof fn categories_are_right(file: OldFile, migration: Migration, saved: NewFile) {
  require old_budget.is_read_from(file, migration.budget),
    describes_all(saved.categories, migration)
  require saved.opening_unassigned == migration.history.new_opening.unassigned
  claim promises.names_differ(saved)
  claim promises.places_each_envelope(file, saved)
  claim promises.bills_are_safe(file, saved)
  claim promises.opens_the_same(file, saved)

  prove every at, category in saved.categories {
    category.opening == promises.part_for(category, file.envelopes, migration.budget.opening.held)
  } by {
    part_is_total(category, migration, at, migration.budget.opening.held)
  }
}

proof fn choices_are_kept(file: OldFile, migration: Migration, saved: NewFile) {
  require file.envelopes == migration.grouping.envelopes, describes_all(saved.categories, migration)
  claim promises.keeps_choices(file, saved)

  prove every at, envelope in file.envelopes {
    if envelope.category is some(chosen) {
      its_category = migration.grouping.category_of[at]
      migration.grouping.categories[its_category].chosen_name is some(name)
        and old_file.same_name(name, chosen)
        and saved.categories[its_category].name == name
    }
  }
}

spec fn is_entry_for(entry: Purchase, migration: Migration, purchase: old_budget.Purchase) -> Bool {
  (entry.date, entry.amount, entry.payee) == (purchase.date, purchase.amount, purchase.payee)
    and purchase.envelope < migration.budget.envelopes.size
    and entry.old_envelope == migration.budget.envelopes[purchase.envelope].name
    and entry.category == migration.names[migration.grouping.category_of[purchase.envelope]]
}

proof fn purchases_are_right(file: OldFile, migration: Migration, saved: NewFile) {
  require old_budget.is_read_from(file, migration.budget),
    describes_all(saved.categories, migration)
  require lists_purchases(saved.purchases, migration)
  claim promises.keeps_purchases(file, saved)
}

// A saved month has the figures of the one that was replayed.
spec fn shows(entry: Month, migration: Migration, month: rewrite.Month) -> Bool {
  entry.month == month.month
    and entry.income == month.new_activity.income
    and entry.unassigned == month.new_closing.unassigned
    and entry.total == ledger.total(month.new_closing)
    and entry.old_total == ledger.total(month.old_month.closing)
    and entry.lines.map(line => line.balance) == month.new_closing.held
    and every at, line in entry.lines {
      migration.names.get(at) == line.category
        and month.allocations.get(at)?.was == line.old_allocation
        and month.new_activity.allocated.get(at) == line.allocation
        and month.new_activity.spent.get(at) == line.spent
        and if migration.grouping.members(at).size > 1
            or month.allocations[at].adjustments.size > 0 {
              line.explanation.size > 0
            }
    }
}

spec fn shows_all(entries: [Month], migration: Migration) -> Bool {
  entries.size == migration.history.months.size
    and every at, entry in entries { shows(entry, migration, migration.history.months[at]) }
}

proof fn month_is_right(file: OldFile, migration: Migration, saved: NewFile, at: Int) {
  require old_budget.is_read_from(file, migration.budget),
    describes_all(saved.categories, migration)
  require shows_all(saved.months, migration), replays_month(file, migration, at)
  claim promises.matches_old_app(
    file,
    promises.months_of(saved)[..at + 1],
    saved.categories,
    saved.months[at],
  )

  month = migration.history.months[at]
  prove promises.months_of(saved) == migration.history.months.map(each => each.month)
  prove every category, line in saved.months[at].lines {
    line.balance == promises.part_for(
      saved.categories[category],
      file.envelopes,
      month.old_month.closing.held,
    )
      and line.old_allocation == promises.part_for(
        saved.categories[category],
        file.envelopes,
        month.old_activity.allocated,
      )
  } by {
    part_is_total(saved.categories[category], migration, category, month.old_month.closing.held)
    part_is_total(saved.categories[category], migration, category, month.old_activity.allocated)
  }
}

proof fn months_are_right(file: OldFile, migration: Migration, saved: NewFile) {
  require old_budget.is_read_from(file, migration.budget),
    describes_all(saved.categories, migration)
  require shows_all(saved.months, migration)
  require every at in 0..saved.months.size { replays_month(file, migration, at) }
  claim promises.means_the_same(file, saved)

  months = promises.months_of(saved)
  prove every at, month in saved.months {
    promises.matches_old_app(file, months[..at + 1], saved.categories, month)
  } by {
    month_is_right(file, migration, saved, at)
  }
}

proof fn entry_comes_soon(file: OldFile, months: [time.YearMonth], start: Int) {
  require old_budget.has_short_gaps(file), old_history.covers(file, months)
  require 0 <= start < months.size - 24
  claim any at in start..start + 25 { old_history.has_entry_in(file, months[at]) }
  decreases start

  if start > 0 { entry_comes_soon(file, months, start - 1) }
}

proof fn gaps_are_short(file: OldFile, months: [time.YearMonth]) {
  require old_budget.has_short_gaps(file), old_history.covers(file, months)
  claim promises.has_no_long_gap(file, months)

  prove every start in 0..months.size - 24 {
    any at in start..start + 25 { old_history.has_entry_in(file, months[at]) }
  } by {
    entry_comes_soon(file, months, start)
  }
}

// Adding up the marked envelopes' spending is the same as adding up their purchases.
proof fn spending_adds_up(
  envelopes: [old_file.Envelope],
  written: [old_file.Purchase],
  purchases: [old_budget.Purchase],
  is_marked: [Bool],
  month: time.YearMonth,
) {
  require old_budget.same_purchases(written, purchases, envelopes), is_marked.size == envelopes.size
  claim marked_spending(envelopes, written, is_marked, month)
    == marked_purchases(purchases, is_marked, month)
  decreases written.size

  if written.size > 0 {
    last = written.size - 1
    purchase = purchases[last]
    cents = marked_amount(purchase, is_marked, month).units
    spending_adds_up(envelopes, written[..last], purchases[..last], is_marked, month)
    rewrite.sum_of_one(envelopes.size, purchase.envelope, cents)
    prove every at, envelope in envelopes {
      old_history.spent_from(written, envelope.name, month)
        == old_history.spent_from(written[..last], envelope.name, month)
          + if at == purchase.envelope and old_history.is_in(purchase.date, month) {
            purchase.amount
          } else {
            Money(0)
          }
    }
  }
}

spec fn marked_spending(
  envelopes: [old_file.Envelope],
  written: [old_file.Purchase],
  is_marked: [Bool],
  month: time.YearMonth,
) -> Money {
  range_list(0, envelopes.size).sum(at => {
    if is_marked.get(at) == true {
      old_history.spent_from(written, envelopes[at].name, month)
    } else {
      Money(0)
    }
  })
}

spec fn marked_amount(
  purchase: old_budget.Purchase,
  is_marked: [Bool],
  month: time.YearMonth,
) -> Money {
  if old_history.is_in(purchase.date, month) and is_marked.get(purchase.envelope) == true {
    purchase.amount
  } else {
    0
  }
}

spec fn marked_purchases(
  purchases: [old_budget.Purchase],
  is_marked: [Bool],
  month: time.YearMonth,
) -> Money {
  purchases.sum(purchase => marked_amount(purchase, is_marked, month))
}

spec fn lists_purchases(entries: [Purchase], migration: Migration) -> Bool {
  entries.size == migration.budget.purchases.size and every at, entry in entries {
    is_entry_for(entry, migration, migration.budget.purchases[at])
  }
}

proof fn category_spends(
  file: OldFile,
  migration: Migration,
  entries: [Purchase],
  period: old_budget.Period,
  category: Int,
) {
  require old_budget.same_purchases(file.purchases, migration.budget.purchases, file.envelopes)
  require file.envelopes == migration.budget.envelopes, old_budget.adds_up(file, period)
  require lists_purchases(entries, migration), 0 <= category < migration.names.size
  claim category_total(migration.grouping.category_of, period.activity.spent, category)
    == promises.spent_in(entries, migration.names[category], period.month)

  is_member = migration.grouping.category_of.map(its_category => its_category == category)
  spending_adds_up(
    file.envelopes, file.purchases, migration.budget.purchases, is_member, period.month,
  )
  prove category_total(migration.grouping.category_of, period.activity.spent, category)
    == marked_spending(file.envelopes, file.purchases, is_member, period.month)
  prove every at, entry in entries {
    (entry.category == migration.names[category])
      == is_member[migration.budget.purchases[at].envelope]
  }
}

proof fn household_spends(
  file: OldFile,
  purchases: [old_budget.Purchase],
  period: old_budget.Period,
) {
  require old_budget.same_purchases(file.purchases, purchases, file.envelopes)
  require old_budget.adds_up(file, period)
  claim period.activity.spent.sum() == old_history.all_spent_in(file.purchases, period.month)

  all = file.envelopes.map(_ => true)
  spending_adds_up(file.envelopes, file.purchases, purchases, all, period.month)
  prove period.activity.spent.sum()
    == marked_spending(file.envelopes, file.purchases, all, period.month)
}

proof fn month_plays(file: OldFile, migration: Migration, saved: NewFile, at: Int) {
  require old_budget.is_read_from(file, migration.budget),
    describes_all(saved.categories, migration)
  require shows_all(saved.months, migration), lists_purchases(saved.purchases, migration)
  require saved.income == file.income, saved.opening_unassigned == file.opening_unassigned
  require 0 <= at < saved.months.size
  claim promises.plays_month(saved, at)

  month = migration.history.months[at]
  entry = saved.months[at]
  prove every category, line in entry.lines {
    line.spent == promises.spent_in(saved.purchases, line.category, entry.month)
  } by {
    category_spends(file, migration, saved.purchases, migration.budget.periods[at], category)
  }

  opening = if at == 0 {
    migration.history.new_opening
  } else {
    migration.history.months[at - 1].new_closing
  }

  prove saved.categories.map(each => each.opening) == migration.history.new_opening.held
  prove new_rules.resets_shortfalls(opening, month.new_activity, month.new_closing)
  prove entry.lines.sum(line => line.allocation) == month.new_activity.allocated.sum()
  prove promises.follows_new_rules(saved, opening.held, opening.unassigned, entry)
}

proof fn nothing_spills(migration: Migration, saved: NewFile, at: Int) {
  require describes_all(saved.categories, migration), shows_all(saved.months, migration)
  require 0 <= at < saved.months.size, migration.budget.spills_in(saved.months[at].month).size == 0
  claim promises.moves_nothing(saved, at)

  months = migration.history.months
  opening = if at == 0 { migration.budget.opening } else { months[at - 1].old_month.closing }
  activity = months[at].old_activity
  closing = months[at].old_month.closing
  category_of = migration.grouping.category_of
  prove closing.held == old_rules.before_spills(opening.held, activity)
  prove every category in 0..migration.names.size {
    category_total(category_of, closing.held, category)
      == category_total(category_of, opening.held, category)
        + category_total(category_of, activity.allocated, category)
        - category_total(category_of, activity.spent, category)
  }
}

proof fn open_months_are_left_alone(file: OldFile, migration: Migration, saved: NewFile) {
  require migration.budget.current_month == file.current_month
  require describes_all(saved.categories, migration), shows_all(saved.months, migration)
  claim promises.leaves_open_months_alone(file, saved)

  prove every at, month in saved.months {
    if migration.budget.spills_in(month.month).size == 0 { promises.moves_nothing(saved, at) }
  } by {
    if migration.budget.spills_in(month.month).size == 0 { nothing_spills(migration, saved, at) }
  }
}

proof fn money_is_kept(file: OldFile, migration: Migration, saved: NewFile) {
  require old_budget.is_read_from(file, migration.budget), shows_all(saved.months, migration)
  claim promises.loses_no_money(file, saved)

  prove every period in migration.budget.periods {
    period.activity.spent.sum() == old_history.all_spent_in(file.purchases, period.month)
  } by {
    household_spends(file, migration.budget.purchases, period)
  }
}

proof fn changes_are_explained(migration: Migration, saved: NewFile) {
  require describes_all(saved.categories, migration), shows_all(saved.months, migration)
  claim promises.explains_changes(saved)

  prove every at, entry in saved.months {
    every category, line in entry.lines {
      if line.allocation != line.old_allocation {
        migration.history.months[at].allocations[category].adjustments.size > 0
      }
    }
  }
}

// The notices and the plan go by the replay's last balances, and their promises by the file's.
proof fn closings_agree(file: OldFile, migration: Migration, saved: NewFile) {
  require old_budget.is_read_from(file, migration.budget), shows_all(saved.months, migration)
  require every at in 0..saved.months.size { replays_month(file, migration, at) }
  claim migration.old_closing().held == old_history.held_after(file, promises.months_of(saved))
  claim migration.old_closing().held.size == file.envelopes.size

  months = promises.months_of(saved)
  if months.size > 0 {
    prove months == migration.history.months.map(each => each.month)[..months.size]
  }
}

proof fn short_bills_are_pointed_out(file: OldFile, migration: Migration, saved: NewFile) {
  require old_budget.is_read_from(file, migration.budget),
    describes_all(saved.categories, migration)
  require shows_all(saved.months, migration)
  require every at in 0..saved.months.size { replays_month(file, migration, at) }
  require notices.cover_short_bills(migration, saved.notices, file.envelopes.size)
  claim promises.points_out_short_bills(file, saved)

  closings_agree(file, migration, saved)
}
