// What a plan means for one envelope, worked out slowly. Only claims use this, so it mustn't share
// any code with the modules that it judges. `at` counts months from the plan's start, which is 0,
// and `skip` is the month of the year that the plan skips, if there is one.
import time { YearMonth }
import ./ledger { Money }
import ./old_file { Envelope }

// A bill is paid in its due month, or at once if that has passed, and every 12 months from its due.
pub spec fn is_paid(due: YearMonth, start: YearMonth, at: Int) -> Bool {
  wait = start.months_until(due)
  at == max(wait, 0) or (at > wait and (at - wait) % 12 == 0)
}

// The months left run from this one to the next in which the bill is paid, and include both.
pub spec fn months_left(due: YearMonth, start: YearMonth, at: Int) -> Int {
  claim result >= 1
  claim if at >= 0 { is_paid(due, start, at + result - 1) }
  claim if at >= 0 {
    every sooner in at..at + result - 1 { not is_paid(due, start, sooner) }
  }

  wait = start.months_until(due)
  if at <= max(wait, 0) { max(wait, 0) - at + 1 } else { 12 - (at - wait - 1) % 12 }
}

pub spec fn is_skipped(skip: time.Month?, start: YearMonth, at: Int) -> Bool {
  skip == (start.month - 1 + at) % 12 + 1
}

// How many of the `count` months from this one on aren't skipped.
pub spec fn saving_months(skip: time.Month?, start: YearMonth, at: Int, count: Int) -> Int {
  claim if count >= 1 and not is_skipped(skip, start, at) { result >= 1 }
  claim if count >= 0 and skip is none { result == count }

  if count <= 0 { return 0 }
  saving_months(skip, start, at, count - 1)
    + if is_skipped(skip, start, at + count - 1) { 0 } else { 1 }
}

pub spec fn extra(bill: Envelope, held: Money) -> Money {
  if bill.kind == :yearly_bill { max(-held, 0) } else { 0 }
}

// `held` is what the bill began the month with, before any extra. A skipped month has no shares,
// except that a bill which is paid in it must have its whole cost.
pub spec fn share(
  bill: Envelope,
  held: Money,
  skip: time.Month?,
  start: YearMonth,
  at: Int,
) -> Money {
  (some(cost), some(due)) = (bill.cost, bill.due) else return 0
  lacking = cost.units - max(held.units, 0)
  if lacking <= 0 { return 0 }
  if is_skipped(skip, start, at) {
    return if is_paid(due, start, at) { Money.units(lacking) } else { 0 }
  }

  Money.units(lacking.ceil_div(saving_months(skip, start, at, months_left(due, start, at))))
}

pub spec fn payment(bill: Envelope, start: YearMonth, at: Int) -> Money {
  (some(cost), some(due)) = (bill.cost, bill.due) else return 0
  if is_paid(due, start, at) { Money(cost) } else { 0 }
}

// What the bill has of its own as this month begins, if it began the plan with `opening`.
pub spec fn held_before(
  bill: Envelope,
  opening: Money,
  skip: time.Month?,
  start: YearMonth,
  at: Int,
) -> Money {
  if at <= 0 { return opening }
  held = held_before(bill, opening, skip, start, at - 1)
  held + extra(bill, held) + share(bill, held, skip, start, at - 1) - payment(bill, start, at - 1)
}

// The harm to rule out, whatever the shares are: a bill's own money doesn't cover its payment, or
// some of that money goes to anything else.
pub spec fn pays_its_way(
  bill: Envelope,
  opening: Money,
  skip: time.Month?,
  start: YearMonth,
  at: Int,
) -> Bool {
  left_over = held_before(bill, opening, skip, start, at + 1)
  left_over >= 0
    and left_over + payment(bill, start, at) >= held_before(bill, opening, skip, start, at)
}

pub proof fn bill_is_ready(
  bill: Envelope,
  opening: Money,
  skip: time.Month?,
  start: YearMonth,
  at: Int,
) {
  require bill.kind == :yearly_bill, at >= 0
  claim pays_its_way(bill, opening, skip, start, at)
}

// The harm to rule out, whatever the shares are: money is put aside in a skipped month that isn't
// needed at once, or that an earlier month could have saved. Extras don't count.
pub spec fn respects_skip(
  bill: Envelope,
  opening: Money,
  skip: time.Month?,
  start: YearMonth,
  at: Int,
) -> Bool {
  held = held_before(bill, opening, skip, start, at)
  left_over = held_before(bill, opening, skip, start, at + 1)
  if is_skipped(skip, start, at) and left_over + payment(bill, start, at) > max(held, 0) {
    left_over == 0 and (at == 0 or (at == 1 and payment(bill, start, 0) > 0))
  }
}

pub proof fn skip_is_respected(
  bill: Envelope,
  opening: Money,
  skip: time.Month?,
  start: YearMonth,
  at: Int,
) {
  require at >= 0
  claim respects_skip(bill, opening, skip, start, at)
}

// Each of these has an amount for each envelope, in their order.
pub spec fn all_held(
  envelopes: [Envelope],
  opening: [Money],
  skip: time.Month?,
  start: YearMonth,
  at: Int,
) -> [Money] {
  range_list(0, min(envelopes.size, opening.size))
    .map(each => held_before(envelopes[each], opening[each], skip, start, at))
}

pub spec fn all_extras(envelopes: [Envelope], held: [Money]) -> [Money] {
  range_list(0, min(envelopes.size, held.size)).map(each => extra(envelopes[each], held[each]))
}

pub spec fn all_shares(
  envelopes: [Envelope],
  held: [Money],
  skip: time.Month?,
  start: YearMonth,
  at: Int,
) -> [Money] {
  range_list(0, min(envelopes.size, held.size))
    .map(each => share(envelopes[each], held[each], skip, start, at))
}

pub spec fn all_payments(envelopes: [Envelope], start: YearMonth, at: Int) -> [Money] {
  envelopes.map(envelope => payment(envelope, start, at))
}

// The plan starts in the month after the history's last, or in the current one if that's later.
pub spec fn is_start(start: YearMonth, last: YearMonth?, current: YearMonth?) -> Bool {
  follows_history = last is some(month) and month.months_until(start) == 1
  (follows_history or current == start)
    and (if last is some(month) { month < start })
    and if current is some(month) { month <= start }
}
