// What the household has to be told, in the notices and the explanations.
part of promises

pub spec fn warns_of(notice: Str, bill: Str) -> Bool {
  notice.starts_with("{bill} (now in the category ")
    and notice.ends_with(" overspent, and is using money that was set aside for another bill.")
}

// The harm to rule out: a bill ends below zero, another in its category covers for it, and nothing
// says so.
pub spec fn points_out_short_bills(file: OldFile, saved: NewFile) -> Bool {
  held = old_history.held_after(file, months_of(saved))
  held.size == file.envelopes.size and every category in saved.categories {
    every at, bill in file.envelopes {
      every other_at, other in file.envelopes {
        are_together = lists(category, bill.name) and lists(category, other.name)
        if bill.kind == :yearly_bill and are_together and held[at] < 0 < held[other_at] {
          any notice in saved.notices { warns_of(notice, bill.name) }
        }
      }
    }
  }
}

pub spec fn warns_of_overdue(notice: Str, bill: Str) -> Bool {
  (notice.starts_with("{bill} is due in ") or notice.starts_with("{bill} (now in the category "))
    and notice.ends_with(" in time. If it's already paid, move its due on a year.")
}

// The harm to rule out: a bill falls due before the plan can save for it, and nothing says so.
pub spec fn points_out_overdue_bills(file: OldFile, saved: NewFile) -> Bool {
  plan = saved.plan else return true
  start = plan.months.first()?.month else return false
  every bill in file.envelopes {
    if bill.due is some(due) and due < start {
      any notice in saved.notices { warns_of_overdue(notice, bill.name) }
    }
  }
}

// A changed allocation comes with an explanation, and so does every figure that's combined.
pub spec fn explains_changes(saved: NewFile) -> Bool {
  every at, category in saved.categories {
    is_combined = category.old_envelopes.size > 1
    (not is_combined or category.explanation.size > 0) and every month in saved.months {
      month.lines.get(at) is some(line)
        and if is_combined or line.allocation != line.old_allocation { line.explanation.size > 0 }
    }
  }
}

pub spec fn explains_share(sentence: Str, bill: Str) -> Bool {
  sentence.starts_with("{bill} is paid this month and lacks ")
    and sentence.ends_with(", so it gets that much though the month is skipped.")
}

// Given a share for each envelope, each that's above zero has a sentence in its category's line.
pub spec fn explains_shares(
  file: OldFile,
  saved: NewFile,
  shares: [Money],
  month: PlannedMonth,
) -> Bool {
  positions = bill_positions(saved)
  shares.size == file.envelopes.size
    and month.lines.size == positions.size
    and every each, line in month.lines {
      every at, bill in file.envelopes {
        if shares[at] > 0 and lists(saved.categories[positions[each]], bill.name) {
          any sentence in line.explanation { explains_share(sentence, bill.name) }
        }
      }
    }
}

// The harm to rule out: a skipped month asks for money for a bill, and doesn't say why.
pub spec fn explains_skipped_months(file: OldFile, saved: NewFile) -> Bool {
  plan = saved.plan else return true
  start = plan.months.first()?.month else return false
  opening = old_history.held_after(file, months_of(saved))
  every at, month in plan.months {
    began = plan_rules.all_held(file.envelopes, opening, plan.skip, start, at)
    shares = plan_rules.all_shares(file.envelopes, began, plan.skip, start, at)
    if plan.skip == month.month.month { explains_shares(file, saved, shares, month) }
  }
}
