// What the saved budget has to say, given the old one's file. `new_file.convert` claims all of it.
// These definitions go by what's written in the two files, and call none of the program's code.
// This file has SPEC.md's three rules, and then the terms that its parts share.
import time { YearMonth }
import ./ledger { Money }
import ./new_file { Category, Month, NewFile, Plan, PlannedLine, PlannedMonth, Purchase }
import ./old_file { Envelope, OldFile, all_differ, same_name }
import ./old_history
import ./plan_rules

part promises/categories, promises/history, promises/plan, promises/notices

// In every month, the categories plus unassigned money come to the same total in both apps.
pub spec fn totals_agree(saved: NewFile) -> Bool {
  every month in saved.months {
    month.lines.sum(line => line.balance) + month.unassigned == month.total == month.old_total
  }
}

// Each purchase is as it was, and its category's name is that of the one that lists its envelope.
pub spec fn keeps_purchases(file: OldFile, saved: NewFile) -> Bool {
  saved.purchases.size == file.purchases.size and every at, now in saved.purchases {
    was = file.purchases[at]
    (now.date, now.amount, now.payee) == (was.date, was.amount, was.payee)
      and same_name(now.old_envelope, was.envelope)
      and (any category in saved.categories { category.name == now.category })
      and every category in saved.categories {
        same_name(category.name, now.category) == lists(category, was.envelope)
      }
  }
}

// The harm to rule out: no name that's given to everyday money leads to a yearly bill's envelope.
pub spec fn bills_are_safe(file: OldFile, saved: NewFile) -> Bool {
  every bill in file.envelopes {
    every other in file.envelopes {
      if bill.kind == :yearly_bill and other.kind == :everyday {
        every first in saved.categories {
          every second in saved.categories {
            if lists(first, bill.name) and lists(second, other.name) {
              not same_name(first.name, second.name)
            }
          }
        }
      }
    }
  }
}

pub spec fn lists(category: Category, envelope: Str) -> Bool {
  any member in category.old_envelopes { same_name(member, envelope) }
}

// Given an amount for each of the file's envelopes, adds up those that a category lists.
pub spec fn part_for(category: Category, envelopes: [Envelope], amounts: [Money]) -> Money {
  range_list(0, min(envelopes.size, amounts.size))
    .sum(at => if lists(category, envelopes[at].name) { amounts[at] } else { Money(0) })
}

pub spec fn months_of(saved: NewFile) -> [YearMonth] { saved.months.map(month => month.month) }

pub spec fn balance_before(saved: NewFile, month: Int, category: Int) -> Money? {
  if saved.months.get(month - 1) is some(last) { return last.lines.get(category)?.balance }
  saved.categories.get(category)?.opening
}

pub spec fn bill_positions(saved: NewFile) -> [Int] {
  range_list(0, saved.categories.size).filter(at => saved.categories[at].kind == :yearly_bill)
}
