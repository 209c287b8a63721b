// Checks the saved file against a slow model of both apps. The model works in cents, by name, from
// the entries in the two files, and calls none of the program's code.
import ./old_file { Name, Spilled }
import ./planner { TooFewCategories }

type Slot = Int where 0 <= it < 5
type MonthNumber = Int where 0 <= it < 4
type Cents = Int where -300 <= it <= 900
type Limit = Int where 1 <= it <= 6

data Setup { kind: Kind, opening: Cents }

type Entry =
  | income(MonthNumber, Cents)
  | allocation(MonthNumber, Slot, Cents)
  | purchase(MonthNumber, Slot, Cents)
  | spill(Slot, Slot, Spilled, u8)

const names: List<Name> = ["A", "B", "C", "D", "E"]

// The months run over a new year.
fn date_in(month: MonthNumber) -> time.Date {
  time.Date { year: 2025, month: 11, day: 30 }.plus_months(month) else panic("that's a date")
}

fn build_file(setups: [Setup], entries: [Entry], unassigned: Cents, scale: Int) -> OldFile {
  var file = OldFile { opening_unassigned: Money.units(unassigned * scale), envelopes: [] }
  for at, setup in setups {
    opening = Money.units(setup.opening * scale)
    file.envelopes.push(old_file.Envelope {
      name: names[at],
      kind: setup.kind,
      opening,
      category: none,
    })
  }

  for entry in entries {
    match entry {
      :income(month, cents) => file.income.push(Income {
        date: date_in(month),
        amount: Money.units(cents * scale),
        source: none,
      })
      :allocation(month, slot, cents) => file.allocations.push(old_file.Allocation {
        month: date_in(month).year_month(),
        envelope: names[slot],
        amount: Money.units(cents * scale),
      })
      :purchase(month, slot, cents) => file.purchases.push(old_file.Purchase {
        date: date_in(month),
        envelope: names[slot],
        amount: Money.units(cents * scale),
        payee: "shop {cents}",
      })
      :spill(from, into, what, kept) => if from != into {
        above = if what is :leftover { old_file.Kept.of(Money.units(kept)) } else { none }
        file.spills.push(old_file.Spill { from: names[from], into: names[into], what, above })
      }
    }
  }

  file
}

data App { held: Map<Text, Int>, unassigned: Int }

fn App.add(edit self, name: Str, cents: Int) { @held.get_or_insert(name, 0) += cents }

fn App.allocate(edit self, name: Str, cents: Int) {
  @add(name, cents)
  @unassigned -= cents
}

fn App.receive(edit self, income: [Income], month: time.YearMonth) {
  for payment in income {
    if payment.date.year_month() == month { @unassigned += payment.amount.units }
  }
}

fn App.balance(self, name: Str) -> Int { @held.get(name) else panic("that name is in the budget") }
fn App.total(self) -> Int { @held.values().sum() + @unassigned }

fn play_old_month(edit app: App, file: OldFile, month: time.YearMonth) {
  app.receive(file.income, month)
  for entry in file.allocations {
    if entry.month == month { app.allocate(entry.envelope, entry.amount.units) }
  }

  for entry in file.purchases {
    if entry.date.year_month() == month { app.add(entry.envelope, -entry.amount.units) }
  }

  for spill in file.spills {
    excess = app.balance(spill.from) - Money(spill.above else 0).units
    if (spill.what is :leftover and excess > 0) or (spill.what is :overspending and excess < 0) {
      app.add(spill.from, -excess)
      app.add(spill.into, excess)
    }
  }
}

fn play_new_month(edit app: App, saved: NewFile, month: Month) {
  for name in app.held.keys() {
    if app.balance(name) < 0 { app.allocate(name, -app.balance(name)) }
  }

  app.receive(saved.income, month.month)
  for line in month.lines { app.allocate(line.category, line.allocation.units) }
  for entry in saved.purchases {
    if entry.date.year_month() == month.month { app.add(entry.category, -entry.amount.units) }
  }
}

// Adds up the sentences such as "It gets 1,030.00 less because …".
fn explained_change(line: Line) -> Money {
  line.explanation.sum(sentence => {
    ["It", "gets", figure, direction, ..] = sentence.words().list() else return Money(0)
    change = Money.read(figure.replace(",", "")) else panic("that's an amount")
    if direction == "less" { -change } else { change }
  })
}

fn check_categories(file: OldFile, saved: NewFile, limit: Int) {
  expect saved.categories.size == min(limit, file.envelopes.size)
  for envelope in file.envelopes {
    homes = saved.categories.filter(category => category.old_envelopes.has(envelope.name))
    expect homes.map(category => category.kind) == [envelope.kind]
  }
}

fn check_purchases(file: OldFile, saved: NewFile) {
  expect saved.purchases.map(entry => (entry.date, entry.old_envelope, entry.amount, entry.payee))
    == file.purchases.map(entry => (entry.date, Text(entry.envelope), entry.amount, entry.payee))
}

fn check_months(file: OldFile, saved: NewFile) {
  var old_app = App {
    held: Map.of(file.envelopes, envelope => (Text(envelope.name), envelope.opening.units)),
    unassigned: file.opening_unassigned.units,
  }

  var new_app = App {
    held: Map.of(saved.categories, category => (category.name, category.opening.units)),
    unassigned: saved.opening_unassigned.units,
  }

  for month in saved.months {
    play_old_month(edit old_app, file, month.month)
    play_new_month(edit new_app, saved, month)
    expect new_app.total() == old_app.total() and month.total.units == old_app.total()
    expect new_app.unassigned == old_app.unassigned and month.unassigned.units == old_app.unassigned

    for at, category in saved.categories {
      line = month.lines[at]
      members = category.old_envelopes
      expect line.balance.units == new_app.balance(category.name)
      expect line.balance.units == members.sum(name => old_app.balance(name))
      expect line.old_allocation
        == file.allocations
          .filter(entry => entry.month == month.month and members.has(entry.envelope))
          .sum(entry => entry.amount)
      expect line.spent
        == file.purchases
          .filter(entry => entry.date.year_month() == month.month and members.has(entry.envelope))
          .sum(entry => entry.amount)
      expect line.allocation == line.old_allocation + explained_change(line)
      if members.size > 1 { expect not line.explanation.is_empty() }
    }
  }

  // No month with an entry in it was left out.
  expect old_app.total()
    == (
      file.opening_unassigned
        + file.envelopes.sum(each => each.opening)
        + file.income.sum(each => each.amount)
        - file.purchases.sum(each => each.amount)
    ).units
  expect file.allocations.all(entry => saved.months.any(month => month.month == entry.month))
}

test "the saved budget, played in a model of the new app, matches a model of the old" (
  setups: [Setup; 5],
  entries: List<Entry>,
  unassigned: Cents,
  limit: Limit,
  is_huge: Bool,
) {
  // A huge budget can come close to the most money that a file may hold.
  scale = if is_huge { 100_000_000_000_000 / (entries.size + 7) } else { 1 }
  file = build_file(setups, entries, unassigned, scale)
  needed = Set.of(setups.map(setup => setup.kind)).size
  if limit < needed {
    expect convert(file, limit) fails TooFewCategories { allowed: limit, needed }
    return
  }

  saved = json.decode_strict<NewFile>(convert(file, limit).encode())
  check_categories(file, saved, limit)
  check_purchases(file, saved)
  check_months(file, saved)
}
