// Checks what the saved explanations say, with none of the program's code.
import time
import ../ledger { Money }
import ../new_file { Category, Line, PlannedLine }
import ../old_file { OldFile }
import ../samples { key, read_amount, written }
import ./apps { App, Transfer }
import ./lookups { envelope_called, lists }

// Adds up the sentences such as "It gets 1,030.00 less because …".
pub fn explained_change(line: Line) -> Money {
  line.explanation.sum(sentence => {
    ["It", "gets", figure, direction, ..] = sentence.words().list() else return Money(0)
    change = read_amount(figure) else panic("that's an amount")
    if direction == "less" { -change } else { change }
  })
}

// Each of a category's envelopes with its figure, as in "A 1.00 + B 2.00".
fn parts(category: Category, cents: fn(Str) -> Int) -> Text {
  category.old_envelopes.map(name => "{name} {written(cents(name))}").join(" + ")
}

// A changed allocation is stated, with each reset and spill that changed it, and no other.
pub fn check_reasons(category: Category, line: Line, opening: Int, transfers: [Transfer]) {
  var reasons = List<Text>()
  if opening < 0 {
    reasons.push("It gets {written(-opening)} less because the month began")
  }

  for transfer in transfers {
    Transfer { giver, receiver, cents, what } = transfer
    if lists(category, giver) == lists(category, receiver) { continue }
    direction = if lists(category, giver) { "less" } else { "more" }
    reason = match what {
      :leftover => "spilled that much from {giver} into {receiver}."
      :overspending => "took that much from {giver} to cover overspending in {receiver}."
    }

    reasons.push("It gets {written(cents)} {direction} because the old app {reason}")
  }

  given = line.explanation.filter(sentence => sentence.starts_with("It gets"))
  expect given.size == reasons.size
  for at, reason in reasons { expect given[at].starts_with(reason) }

  (was, now) = (written(line.old_allocation.units), written(line.allocation.units))
  expect line.explanation.has("The allocation changes from {was} to {now}.") == (was != now)
  expect line.explanation.has("The allocation stays at {was}, since its changes cancel out.")
    == (was == now and not reasons.is_empty())
  expect line.explanation.any(sentence => sentence.starts_with("An allocation below zero"))
    == (line.allocation < 0 and not reasons.is_empty())
  expect line.explanation.is_empty() == (reasons.is_empty() and category.old_envelopes.size == 1)
}

// A combined category's figures are broken down by envelope.
pub fn check_parts(
  file: OldFile,
  month: time.YearMonth,
  category: Category,
  line: Line,
  old_app: App,
) {
  if category.old_envelopes.size == 1 { return }
  opening = parts(category, name => envelope_called(file, name).opening.units)
  allocated = parts(category, name => {
    file.allocations
      .filter(entry => entry.month == month and key(entry.envelope) == key(name))
      .sum(entry => entry.amount.units)
  })

  spent = parts(category, name => {
    file.purchases
      .filter(entry => entry.date.year_month() == month and key(entry.envelope) == key(name))
      .sum(entry => entry.amount.units)
  })

  expect category.explanation.has("Its opening balance is {opening}.")
  expect line.explanation.has("The old allocation is {allocated}.")
  expect line.explanation.has("Spending is {spent}.")
  expect line.explanation.has("The balance is {parts(category, name => old_app.balance(name))}.")
}

// Adds up what a planned line's sentences say that its bills get, less what was already taken.
pub fn explained_allocation(line: PlannedLine) -> Money {
  line.explanation.sum(sentence => {
    figures = sentence.words().filter_map(read_amount)
    if sentence.contains(" so it gets that much ") { return figures.sum() }
    if sentence.starts_with("The new app has already taken ") { -figures.sum() } else { Money(0) }
  })
}
