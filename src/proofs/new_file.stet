// The stages of the move go by positions, and the promises by names. These lemmas join the two.
part of new_file

import ../new_rules
import ../old_rules

// A saved category stands for the grouping's category at this position.
spec fn describes(category: Category, moved: Migration, at: Int) -> Bool {
  0 <= at < moved.grouping.categories.size
    and category.name == moved.names[at]
    and category.kind == moved.grouping.categories[at].kind
    and category.opening == moved.history.new_opening.held[at]
    and category.old_envelopes.size == moved.grouping.members(at).size
    and (category.old_envelopes.size <= 1 or category.explanation.size > 0)
    and old_file.all_differ(category.old_envelopes)
    and (every member in category.old_envelopes {
      any envelope in moved.budget.envelopes { envelope.name == member }
    })
    and every envelope, its_category in moved.grouping.category_of {
      promises.lists(category, moved.budget.envelopes[envelope].name) == (its_category == at)
    }
}

spec fn describes_all(categories: [Category], moved: Migration) -> Bool {
  categories.size == moved.grouping.categories.size
    and every at, category in categories { describes(category, moved, at) }
}

proof fn part_is_total(category: Category, moved: Migration, at: Int, amounts: [Money]) {
  require describes(category, moved, at)
  claim promises.part_for(category, moved.budget.envelopes, amounts)
    == category_total(moved.grouping.category_of, amounts, at)
}

proof fn categories_are_right(file: OldFile, moved: Migration, saved: NewFile) {
  require old_budget.is_read_from(file, moved.budget), describes_all(saved.categories, moved)
  require saved.opening_unassigned == moved.history.new_opening.unassigned
  claim promises.names_differ(saved)
  claim promises.places_each_envelope(file, saved)
  claim promises.bills_are_safe(file, saved)
  claim promises.opens_the_same(file, saved)

  prove every at, category in saved.categories {
    category.opening == promises.part_for(category, file.envelopes, moved.budget.opening.held)
  } by {
    part_is_total(category, moved, at, moved.budget.opening.held)
  }
}

proof fn choices_are_kept(file: OldFile, moved: Migration, saved: NewFile) {
  require file.envelopes == moved.grouping.envelopes, describes_all(saved.categories, moved)
  claim promises.keeps_choices(file, saved)

  prove every at, envelope in file.envelopes {
    if envelope.category is some(chosen) {
      its_category = moved.grouping.category_of[at]
      moved.grouping.categories[its_category].chosen_name is some(name)
        and old_file.same_name(name, chosen)
        and saved.categories[its_category].name == name
    }
  }
}

spec fn is_entry_for(entry: Purchase, moved: Migration, purchase: old_budget.Purchase) -> Bool {
  (entry.date, entry.amount, entry.payee) == (purchase.date, purchase.amount, purchase.payee)
    and purchase.envelope < moved.budget.envelopes.size
    and entry.old_envelope == moved.budget.envelopes[purchase.envelope].name
    and entry.category == moved.names[moved.grouping.category_of[purchase.envelope]]
}

proof fn purchases_are_right(file: OldFile, moved: Migration, saved: NewFile) {
  require old_budget.is_read_from(file, moved.budget), describes_all(saved.categories, moved)
  require lists_purchases(saved.purchases, moved)
  claim promises.keeps_purchases(file, saved)
}

// A saved month has the figures of the one that was replayed.
spec fn shows(entry: Month, moved: Migration, month: rewrite.Month) -> Bool {
  entry.month == month.month
    and entry.income == month.new_activity.income
    and entry.unassigned == month.new_closing.unassigned
    and entry.total == ledger.total(month.new_closing)
    and entry.old_total == ledger.total(month.old_month.closing)
    and entry.lines.map(line => line.balance) == month.new_closing.held
    and every at, line in entry.lines {
      moved.names.get(at) == line.category
        and month.allocations.get(at)?.was == line.old_allocation
        and month.new_activity.allocated.get(at) == line.allocation
        and month.new_activity.spent.get(at) == line.spent
        and if moved.grouping.members(at).size > 1 or month.allocations[at].adjustments.size > 0 {
          line.explanation.size > 0
        }
    }
}

spec fn shows_all(entries: [Month], moved: Migration) -> Bool {
  entries.size == moved.history.months.size
    and every at, entry in entries { shows(entry, moved, moved.history.months[at]) }
}

proof fn month_is_right(file: OldFile, moved: Migration, saved: NewFile, at: Int) {
  require old_budget.is_read_from(file, moved.budget), describes_all(saved.categories, moved)
  require shows_all(saved.months, moved), migration.replays_month(file, moved, at)
  claim promises.matches_old_app(
    file,
    promises.months_of(saved)[..at + 1],
    saved.categories,
    saved.months[at],
  )

  month = moved.history.months[at]
  prove promises.months_of(saved) == moved.history.months.map(each => each.month)
  prove every category, line in saved.months[at].lines {
    line.balance == promises.part_for(
      saved.categories[category],
      file.envelopes,
      month.old_month.closing.held,
    )
      and line.old_allocation == promises.part_for(
        saved.categories[category],
        file.envelopes,
        month.old_activity.allocated,
      )
  } by {
    part_is_total(saved.categories[category], moved, category, month.old_month.closing.held)
    part_is_total(saved.categories[category], moved, category, month.old_activity.allocated)
  }
}

proof fn months_are_right(file: OldFile, moved: Migration, saved: NewFile) {
  require old_budget.is_read_from(file, moved.budget), describes_all(saved.categories, moved)
  require shows_all(saved.months, moved)
  require every at in 0..saved.months.size { migration.replays_month(file, moved, at) }
  claim promises.means_the_same(file, saved)

  months = promises.months_of(saved)
  prove every at, month in saved.months {
    promises.matches_old_app(file, months[..at + 1], saved.categories, month)
  } by {
    month_is_right(file, moved, saved, at)
  }
}

proof fn entry_comes_soon(file: OldFile, months: [time.YearMonth], start: Int) {
  require old_budget.has_short_gaps(file), old_history.covers(file, months)
  require 0 <= start < months.size - 24
  claim any at in start..start + 25 { old_history.has_entry_in(file, months[at]) }
  decreases start

  if start > 0 { entry_comes_soon(file, months, start - 1) }
}

proof fn gaps_are_short(file: OldFile, months: [time.YearMonth]) {
  require old_budget.has_short_gaps(file), old_history.covers(file, months)
  claim promises.has_no_long_gap(file, months)

  prove every start in 0..months.size - 24 {
    any at in start..start + 25 { old_history.has_entry_in(file, months[at]) }
  } by {
    entry_comes_soon(file, months, start)
  }
}

// Adding up the marked envelopes' spending is the same as adding up their purchases.
proof fn spending_adds_up(
  envelopes: [old_file.Envelope],
  written: [old_file.Purchase],
  purchases: [old_budget.Purchase],
  is_marked: [Bool],
  month: time.YearMonth,
) {
  require old_budget.same_purchases(written, purchases, envelopes), is_marked.size == envelopes.size
  claim marked_spending(envelopes, written, is_marked, month)
    == marked_purchases(purchases, is_marked, month)
  decreases written.size

  if written.size > 0 {
    last = written.size - 1
    purchase = purchases[last]
    cents = marked_amount(purchase, is_marked, month).units
    spending_adds_up(envelopes, written[..last], purchases[..last], is_marked, month)
    rewrite.sum_of_one(envelopes.size, purchase.envelope, cents)
    prove every at, envelope in envelopes {
      old_history.spent_from(written, envelope.name, month)
        == old_history.spent_from(written[..last], envelope.name, month)
          + if at == purchase.envelope and old_history.is_in(purchase.date, month) {
            purchase.amount
          } else {
            Money(0)
          }
    }
  }
}

spec fn marked_spending(
  envelopes: [old_file.Envelope],
  written: [old_file.Purchase],
  is_marked: [Bool],
  month: time.YearMonth,
) -> Money {
  range_list(0, envelopes.size).sum(at => {
    if is_marked.get(at) == true {
      old_history.spent_from(written, envelopes[at].name, month)
    } else {
      Money(0)
    }
  })
}

spec fn marked_amount(
  purchase: old_budget.Purchase,
  is_marked: [Bool],
  month: time.YearMonth,
) -> Money {
  if old_history.is_in(purchase.date, month) and is_marked.get(purchase.envelope) == true {
    purchase.amount
  } else {
    0
  }
}

spec fn marked_purchases(
  purchases: [old_budget.Purchase],
  is_marked: [Bool],
  month: time.YearMonth,
) -> Money {
  purchases.sum(purchase => marked_amount(purchase, is_marked, month))
}

spec fn lists_purchases(entries: [Purchase], moved: Migration) -> Bool {
  entries.size == moved.budget.purchases.size
    and every at, entry in entries { is_entry_for(entry, moved, moved.budget.purchases[at]) }
}

proof fn category_spends(
  file: OldFile,
  moved: Migration,
  entries: [Purchase],
  period: old_budget.Period,
  category: Int,
) {
  require old_budget.same_purchases(file.purchases, moved.budget.purchases, file.envelopes)
  require file.envelopes == moved.budget.envelopes, old_budget.adds_up(file, period)
  require lists_purchases(entries, moved), 0 <= category < moved.names.size
  claim category_total(moved.grouping.category_of, period.activity.spent, category)
    == promises.spent_in(entries, moved.names[category], period.month)

  is_member = moved.grouping.category_of.map(its_category => its_category == category)
  spending_adds_up(file.envelopes, file.purchases, moved.budget.purchases, is_member, period.month)
  prove category_total(moved.grouping.category_of, period.activity.spent, category)
    == marked_spending(file.envelopes, file.purchases, is_member, period.month)
  prove every at, entry in entries {
    (entry.category == moved.names[category]) == is_member[moved.budget.purchases[at].envelope]
  }
}

proof fn household_spends(
  file: OldFile,
  purchases: [old_budget.Purchase],
  period: old_budget.Period,
) {
  require old_budget.same_purchases(file.purchases, purchases, file.envelopes)
  require old_budget.adds_up(file, period)
  claim period.activity.spent.sum() == old_history.all_spent_in(file.purchases, period.month)

  all = file.envelopes.map(_ => true)
  spending_adds_up(file.envelopes, file.purchases, purchases, all, period.month)
  prove period.activity.spent.sum()
    == marked_spending(file.envelopes, file.purchases, all, period.month)
}

proof fn month_plays(file: OldFile, moved: Migration, saved: NewFile, at: Int) {
  require old_budget.is_read_from(file, moved.budget), describes_all(saved.categories, moved)
  require shows_all(saved.months, moved), lists_purchases(saved.purchases, moved)
  require saved.income == file.income, saved.opening_unassigned == file.opening_unassigned
  require 0 <= at < saved.months.size
  claim promises.plays_month(saved, at)

  month = moved.history.months[at]
  entry = saved.months[at]
  prove every category, line in entry.lines {
    line.spent == promises.spent_in(saved.purchases, line.category, entry.month)
  } by {
    category_spends(file, moved, saved.purchases, moved.budget.periods[at], category)
  }

  opening = if at == 0 {
    moved.history.new_opening
  } else {
    moved.history.months[at - 1].new_closing
  }

  prove saved.categories.map(each => each.opening) == moved.history.new_opening.held
  prove new_rules.resets_shortfalls(opening, month.new_activity, month.new_closing)
  prove entry.lines.sum(line => line.allocation) == month.new_activity.allocated.sum()
  prove promises.follows_new_rules(saved, opening.held, opening.unassigned, entry)
}

proof fn nothing_spills(moved: Migration, saved: NewFile, at: Int) {
  require describes_all(saved.categories, moved), shows_all(saved.months, moved)
  require 0 <= at < saved.months.size, moved.budget.spills_in(saved.months[at].month).size == 0
  claim promises.moves_nothing(saved, at)

  months = moved.history.months
  opening = if at == 0 { moved.budget.opening } else { months[at - 1].old_month.closing }
  activity = months[at].old_activity
  closing = months[at].old_month.closing
  category_of = moved.grouping.category_of
  prove closing.held == old_rules.before_spills(opening.held, activity)
  prove every category in 0..moved.names.size {
    category_total(category_of, closing.held, category)
      == category_total(category_of, opening.held, category)
        + category_total(category_of, activity.allocated, category)
        - category_total(category_of, activity.spent, category)
  }
}

proof fn open_months_are_left_alone(file: OldFile, moved: Migration, saved: NewFile) {
  require moved.budget.current_month == file.current_month
  require describes_all(saved.categories, moved), shows_all(saved.months, moved)
  claim promises.leaves_open_months_alone(file, saved)

  prove every at, month in saved.months {
    if moved.budget.spills_in(month.month).size == 0 { promises.moves_nothing(saved, at) }
  } by {
    if moved.budget.spills_in(month.month).size == 0 { nothing_spills(moved, saved, at) }
  }
}

proof fn money_is_kept(file: OldFile, moved: Migration, saved: NewFile) {
  require old_budget.is_read_from(file, moved.budget), shows_all(saved.months, moved)
  claim promises.loses_no_money(file, saved)

  prove every period in moved.budget.periods {
    period.activity.spent.sum() == old_history.all_spent_in(file.purchases, period.month)
  } by {
    household_spends(file, moved.budget.purchases, period)
  }
}

proof fn changes_are_explained(moved: Migration, saved: NewFile) {
  require describes_all(saved.categories, moved), shows_all(saved.months, moved)
  claim promises.explains_changes(saved)

  prove every at, entry in saved.months {
    every category, line in entry.lines {
      if line.allocation != line.old_allocation {
        moved.history.months[at].allocations[category].adjustments.size > 0
      }
    }
  }
}

// The notices and the plan go by the replay's last balances, and their promises by the file's.
proof fn closings_agree(file: OldFile, moved: Migration, saved: NewFile) {
  require old_budget.is_read_from(file, moved.budget), shows_all(saved.months, moved)
  require every at in 0..saved.months.size { migration.replays_month(file, moved, at) }
  claim moved.old_closing().held == old_history.held_after(file, promises.months_of(saved))
  claim moved.old_closing().held.size == file.envelopes.size

  months = promises.months_of(saved)
  if months.size > 0 {
    prove months == moved.history.months.map(each => each.month)[..months.size]
  }
}

proof fn short_bills_are_pointed_out(file: OldFile, moved: Migration, saved: NewFile) {
  require old_budget.is_read_from(file, moved.budget), describes_all(saved.categories, moved)
  require shows_all(saved.months, moved)
  require every at in 0..saved.months.size { migration.replays_month(file, moved, at) }
  require notices.cover_short_bills(moved, saved.notices, file.envelopes.size)
  claim promises.points_out_short_bills(file, saved)

  closings_agree(file, moved, saved)
}
