// A slow model of the notices, which calls none of the program's code. Each function gives the
// notices of one sort, or just how they begin where notices.tests checks the rest.
import ../ledger { Money }
import ../new_file { NewFile }
import ../old_file { Envelope, OldFile }
import ../samples { written }
import ./apps { App, Replay, is_over }
import ./lookups { are_together, category_listing, envelope_called, month_number }

// The saved budget has just these notices, in this order.
pub fn check_notices(file: OldFile, saved: NewFile, played: Replay) {
  expected = money_that_left_bills(file, saved, played)
    + overspent_categories(file, saved, played.ended.new_app)
    + short_bills(file, saved, played.ended.old_app)
    + bills_without_costs(file, saved)
    + overdue_bills(file, saved)
    + ended_spills(file, saved)
    + month_taken_as_over(file, saved, played)
    + doubtful_current_month(file, saved)

  expect saved.notices.size == expected.size
  for at, notice in expected { expect saved.notices[at].starts_with(notice) }
}

// An envelope's name, with its category unless that's just the same envelope.
fn located(saved: NewFile, name: Str) -> Text {
  home = category_listing(saved, name)
  if home.old_envelopes == [home.name] {
    Text(name)
  } else {
    "{name} (now in the category {home.name})"
  }
}

fn bills_in(file: OldFile) -> List<Envelope> {
  file.envelopes.filter(each => each.kind == :yearly_bill)
}

fn money_that_left_bills(file: OldFile, saved: NewFile, played: Replay) -> List<Text> {
  played.months.flat_map(month => month.transfers.filter_map(transfer => {
    if envelope_called(file, transfer.giver).kind != :yearly_bill { return none }
    if envelope_called(file, transfer.receiver).kind == :yearly_bill { return none }
    "In {month.month} the old app moved {written(transfer.cents)} from the yearly bill "
      + "{located(saved, transfer.giver)} to {located(saved, transfer.receiver)}."
  }))
}

fn overspent_categories(file: OldFile, saved: NewFile, new_app: App) -> List<Text> {
  saved.categories.filter_map(category => {
    held = new_app.balance(category.name)
    if held >= 0 { return none }
    is_planned = saved.plan is not none and category.kind == :yearly_bill
    if not is_planned and saved.months.last() is some(last) and not is_over(file, last.month) {
      return "{category.name} is {written(-held)} overspent so far in {last.month}. The new app "
        + "will take whatever you haven't covered by the month's end from unassigned money, so "
        + "next month allocate less by only that much."
    }

    "{category.name} ends {written(-held)} overspent. Next month the new app will take that from "
      + "unassigned money, "
      + if is_planned { "and the plan allows for that." } else { "so allocate that much less" }
  })
}

fn short_bills(file: OldFile, saved: NewFile, old_app: App) -> List<Text> {
  bills = bills_in(file).map(each => Text(each.name))
  bills.filter_map(bill => {
    held = old_app.balance(bill)
    is_covered = bills.any(other => are_together(saved, bill, other) and old_app.balance(other) > 0)
    if held >= 0 or not is_covered { return none }
    "{located(saved, bill)} ends {written(-held)} overspent, and is using money"
  })
}

fn bills_without_costs(file: OldFile, saved: NewFile) -> List<Text> {
  if saved.plan is none { return [] }
  bills_in(file).filter(bill => bill.cost is none).map(bill => {
    "{located(saved, bill.name)} has no cost or due month, so the plan saves nothing for it."
  })
}

fn overdue_bills(file: OldFile, saved: NewFile) -> List<Text> {
  start = saved.plan?.months[0].month else return []
  file.envelopes.filter_map(bill => {
    (cost, due) = (try bill.cost, try bill.due)
    if month_number(due) >= month_number(start) { return none }
    "{located(saved, bill.name)} is due in {due}, but the plan only pays it in {start}. Check that "
      + "it has its {written(cost.units)} in time. If it's already paid, move its due on a year."
  })
}

fn ended_spills(file: OldFile, saved: NewFile) -> List<Text> {
  file.spills.filter(spill => not are_together(saved, spill.from, spill.into)).map(spill => {
    kept = Money(spill.above else 0).units
    what: Text = match spill.what {
      :leftover => if kept > 0 { "Anything above {written(kept)}" } else { "A leftover" }
      :overspending => "Overspending"
    }

    (from, into) = (envelope_called(file, spill.from).name, envelope_called(file, spill.into).name)
    "{what} in {located(saved, from)} will no longer spill into {located(saved, into)}."
  })
}

fn month_taken_as_over(file: OldFile, saved: NewFile, played: Replay) -> List<Text> {
  last = played.months.last() else return []
  crossed = last.transfers.any(each => not are_together(saved, each.giver, each.receiver))
  if file.current_month is not none or not crossed { return [] }
  ["The history takes {last.month} as over, and ran its spills."]
}

fn doubtful_current_month(file: OldFile, saved: NewFile) -> List<Text> {
  (some(current), some(last)) = (file.current_month, saved.months.last()?.month) else return []
  if file.spills.is_empty() or month_number(current) - month_number(last) is 0 | 1 { return [] }

  [
    "The last entry is in {last}, but current_month is {current}. Check both, since spills run "
      + "only before current_month.",
  ]
}
