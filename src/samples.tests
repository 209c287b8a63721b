// Small budgets for generated tests, and the helpers that several files of tests share. The budgets
// have few names and months, so that entries often meet.
import time
import ./bill_plan
import ./ledger { Money }
import ./old_file {
  Allocation, Cost, Envelope, Income, Kept, Kind, Name, OldFile, Purchase, Spilled,
}

pub type Slot = Int where 0 <= it < 5
pub type MonthNumber = Int where 0 <= it < 4
pub type CurrentMonth = Int where -1 <= it <= 4  // it may lie before or after all the entries
pub type Cents = Int where -300 <= it <= 900
pub type Limit = Int where 1 <= it <= 6

// Most of these names are also what the program would call a combined category.
const plain_names: List<Name> = ["A", "B", "C", "D", "E"]
const awkward_names: List<Name> = ["A", "B", "a + b", "A + B (2)", "A + 3 more"]
const category_names: List<Name> = ["A + B", " a", "A + 3 more", "Bills", "BILLS ", "B + C", "E"]

pub data Setup { kind: Kind, opening: Cents, has_awkward_name: Bool }
pub type CategoryName = Int where 0 <= it < 7
pub type Choices = List<(Slot, CategoryName)> where it.size <= 3

pub type Entry =
  | income(MonthNumber, Cents)
  | allocation(MonthNumber, Slot, Cents)
  | purchase(MonthNumber, Slot, Cents)
  | spill(Slot, Slot, Spilled, u8)

pub data Sample {
  setups: [Setup; 5],
  choices: Choices,  // the envelopes that are given a `category`
  entries: List<Entry>,
  unassigned: Cents,
  current_month: CurrentMonth?,
  is_huge: Bool,  // a huge budget can come close to the most money that a file may hold
}

// The months run over a new year.
fn date_in(month: Int) -> time.Date {
  time.Date { year: 2025, month: 11, day: 30 }.plus_months(month) else panic("that's a date")
}

fn Sample.money(self, cents: Int) -> Money {
  Money.units(if @is_huge { cents * (100_000_000_000_000 / (@entries.size + 7)) } else { cents })
}

fn Sample.name(self, slot: Slot) -> Name {
  if @setups[slot].has_awkward_name { awkward_names[slot] } else { plain_names[slot] }
}

// Every third entry spells its envelope's name in another way.
fn Sample.spelling(self, slot: Slot, entry: Size) -> Name {
  if entry % 3 == 2 { " {@name(slot).lower_ascii()} " } else { @name(slot) }
}

pub fn Sample.file(self) -> OldFile {
  var file = OldFile { opening_unassigned: @money(@unassigned), envelopes: [] }
  file.current_month = @current_month.map(month => date_in(month).year_month())
  for slot, setup in @setups {
    opening = @money(setup.opening)
    file.envelopes.push(Envelope { name: @name(slot), kind: setup.kind, opening, category: none })
  }

  for (slot, name) in @choices { file.envelopes[slot].category = category_names[name] }

  for at, entry in @entries {
    match entry {
      :income(month, cents) => file.income.push(Income {
        date: date_in(month),
        amount: @money(cents),
        source: "pension {cents}",
      })
      :allocation(month, slot, cents) => file.allocations.push(Allocation {
        month: date_in(month).year_month(),
        envelope: @spelling(slot, at),
        amount: @money(cents),
      })
      :purchase(month, slot, cents) => file.purchases.push(Purchase {
        date: date_in(month),
        envelope: @spelling(slot, at),
        amount: @money(cents),
        payee: "shop {cents}",
      })
      :spill(from, into, what, kept) => if from != into {
        file.spills.push(old_file.Spill {
          from: @spelling(from, at),
          into: @spelling(into, at + 1),
          what,
          above: if what is :leftover { Kept.of(Money.units(kept)) } else { none },
        })
      }
    }
  }

  file
}

pub type Price = Int where 1 <= it <= 900

// A plan starts in month -1 to 4, so a few of these are too far from it.
pub type DueMonth = Int where -9 <= it <= 25

// A budget that's mostly yearly bills, and a plan for it.
pub data PlanSample {
  sample: Sample,
  bills: [(Price, DueMonth)?; 5],
  length: bill_plan.Length,
  skip: time.Month?,
}

pub fn PlanSample.file(self) -> OldFile {
  var file = @sample.file()
  for slot, edit envelope in file.envelopes {
    if slot > 0 { envelope.kind = :yearly_bill }
    if envelope.kind == :yearly_bill and @bills[slot] is some((price, due)) {
      cost = Cost.of(@sample.money(price).div(5, :up)) else panic("a price is above zero")
      envelope = Envelope { ..envelope, cost, due: date_in(due).year_month() }
    }
  }

  file
}

pub fn envelope(name: Name, kind: Kind, opening: Money = 0, category: Name? = none) -> Envelope {
  Envelope { name, kind, opening, category }
}

pub fn spill(from: Name, into: Name, what: Spilled) -> old_file.Spill {
  old_file.Spill { from, into, what, above: none }
}

// Two names are the same if their keys are. The samples' names are all ASCII.
pub fn key(name: Str) -> Text { name.trim().lower_ascii() }

// Writes an amount as people should see it, as in -1,234.50, with none of the program's code.
pub fn written(cents: Int) -> Text {
  sign = if cents < 0 { "-" } else { "" }
  "{sign}{(cents.abs() / 100).with_commas()}.{(cents.abs() % 100).zero_pad(2)}"
}

// Reads an amount back from one word of a sentence. It's none for any other word, even a count.
pub fn read_amount(word: Str) -> Money? {
  if word.contains(".") { Money.read(word.replace(",", "")) } else { none }
}
