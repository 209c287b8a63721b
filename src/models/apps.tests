// A slow model of both apps. It works in cents, by name, from the entries in the two files, and
// calls none of the program's code.
import time
import ../ledger { Money }
import ../new_file { Month, NewFile }
import ../old_file { Income, OldFile, Spilled }
import ../samples { key }
import ./lookups { envelope_called }

pub data App { held: Map<Text, Int>, unassigned: Int }

pub fn App.add(edit self, name: Str, cents: Int) { @held.get_or_insert(key(name), 0) += cents }

pub fn App.allocate(edit self, name: Str, cents: Int) {
  @add(name, cents)
  @unassigned -= cents
}

fn App.receive(edit self, income: [Income], month: time.YearMonth) {
  for payment in income {
    if payment.date.year_month() == month { @unassigned += payment.amount.units }
  }
}

pub fn App.balance(self, name: Str) -> Int {
  @held.get(key(name)) else panic("that name is in the budget")
}

pub fn App.total(self) -> Int { @held.values().sum() + @unassigned }

// Money that a spill took from one envelope and gave to another.
pub data Transfer { giver: Text, receiver: Text, cents: Int, what: Spilled }

pub fn is_over(file: OldFile, month: time.YearMonth) -> Bool {
  current = file.current_month else return true
  current.months_until(month) < 0
}

pub fn play_old_month(edit app: App, file: OldFile, month: time.YearMonth) -> List<Transfer> {
  app.receive(file.income, month)
  for entry in file.allocations {
    if entry.month == month { app.allocate(entry.envelope, entry.amount.units) }
  }

  for entry in file.purchases {
    if entry.date.year_month() == month { app.add(entry.envelope, -entry.amount.units) }
  }

  if not is_over(file, month) { return [] }

  var transfers = List<Transfer>()
  for spill in file.spills {
    excess = app.balance(spill.from) - Money(spill.above else 0).units
    if (spill.what is :leftover and excess > 0) or (spill.what is :overspending and excess < 0) {
      app.add(spill.from, -excess)
      app.add(spill.into, excess)
      (from, into) =
        (envelope_called(file, spill.from).name, envelope_called(file, spill.into).name)
      (giver, receiver) = if excess > 0 { (from, into) } else { (into, from) }
      transfers.push(Transfer { giver, receiver, cents: excess.abs(), what: spill.what })
    }
  }

  transfers
}

fn play_new_month(edit app: App, saved: NewFile, month: Month) {
  for name in app.held.keys() {
    if app.balance(name) < 0 { app.allocate(name, -app.balance(name)) }
  }

  app.receive(saved.income, month.month)
  for line in month.lines { app.allocate(line.category, line.allocation.units) }
  for entry in saved.purchases {
    if entry.date.year_month() == month.month { app.add(entry.category, -entry.amount.units) }
  }
}

fn open_old_app(file: OldFile) -> App {
  App {
    held: Map.of(file.envelopes, envelope => (key(envelope.name), envelope.opening.units)),
    unassigned: file.opening_unassigned.units,
  }
}

fn open_new_app(saved: NewFile) -> App {
  App {
    held: Map.of(saved.categories, category => (key(category.name), category.opening.units)),
    unassigned: saved.opening_unassigned.units,
  }
}

pub data Apps { old_app: App, new_app: App }
pub data PlayedMonth { month: time.YearMonth, began: Apps, transfers: List<Transfer>, ended: Apps }
pub data Replay { months: List<PlayedMonth>, ended: Apps }

// Plays the old file in the old app, and the saved one in the new, through each saved month.
pub fn replay(file: OldFile, saved: NewFile) -> Replay {
  var apps = Apps { old_app: open_old_app(file), new_app: open_new_app(saved) }
  var months = List<PlayedMonth>()
  for month in saved.months {
    began = apps
    transfers = play_old_month(edit apps.old_app, file, month.month)
    play_new_month(edit apps.new_app, saved, month)
    months.push(PlayedMonth { month: month.month, began, transfers, ended: apps })
  }

  Replay { months, ended: apps }
}
