// Checks the saved file against the slow models in models/, which call none of the program's code.
import ./bill_plan { Refusal, Request }
import ./fitting { TooFewCategories }
import ./grouping { MixedKinds }
import ./models/apps { Apps, PlayedMonth, replay }
import ./models/explanations { check_parts, check_reasons, explained_allocation, explained_change }
import ./models/lookups { envelope_called, lists, month_number }
import ./models/saved_notices { check_notices }
import ./models/saved_plan { check_plan }
import ./old_file { Envelope, Name }
import ./samples { Limit, PlanSample, Sample, key }

// The envelopes that the file itself puts together, each under the name that they share.
fn groups_in(file: OldFile) -> List<List<Envelope>> {
  file.envelopes.group_by(envelope => key(envelope.category else envelope.name)).values()
}

fn is_chosen(group: [Envelope]) -> Bool { group.any(envelope => envelope.category is not none) }

// A category says what it was made from, unless it's one envelope under its own name.
fn check_origin(file: OldFile, category: Category) {
  if category.old_envelopes is [only] {
    renamed: List<Text> = ["This is {only}, under the name that you chose."]
    expect category.explanation == if only == category.name { [] } else { renamed }
    return
  }

  members = category.old_envelopes.map(name => envelope_called(file, name))
  why = if is_chosen(members) { "as you asked" } else { "to fit the limit" }
  expect category.explanation[0]
    == "It combines {members.size} envelopes for {members[0].kind.label}, {why}."
}

fn check_categories(file: OldFile, saved: NewFile, limit: Int) {
  expect saved.categories.size == min(limit, groups_in(file).size)
  expect Set.of(saved.categories.map(category => key(category.name))).size == saved.categories.size
  expect saved.categories.flat_map(category => category.old_envelopes).sorted()
    == file.envelopes.map(envelope => Text(envelope.name)).sorted()
  for envelope in file.envelopes {
    listing = saved.categories.filter(category => category.old_envelopes.has(envelope.name))
    expect listing.map(category => category.kind) == [envelope.kind]
  }

  for category in saved.categories { check_origin(file, category) }

  // A category that the household chose has that name, and just the envelopes that asked for it.
  for group in groups_in(file) {
    chosen = group.filter_map(envelope => envelope.category).first() else continue
    named = saved.categories.filter(category => category.name == chosen)
    expect named.map(category => category.old_envelopes) == [group.map(each => Text(each.name))]
  }
}

fn check_entries(file: OldFile, saved: NewFile) {
  expect saved.income == file.income
  expect saved.purchases.map(each => (each.date, key(each.old_envelope), each.amount, each.payee))
    == file.purchases.map(each => (each.date, key(each.envelope), each.amount, each.payee))
  for purchase in saved.purchases {
    listing = saved.categories.filter(category => category.old_envelopes.has(purchase.old_envelope))
    expect listing.map(category => category.name) == [purchase.category]
  }
}

fn check_month(file: OldFile, saved: NewFile, month: Month, played: PlayedMonth) {
  Apps { old_app, new_app } = played.ended
  expect new_app.total() == old_app.total() and month.total.units == old_app.total()
  expect month.old_total.units == old_app.total()
  expect month.income
    == file.income.filter(each => each.date.year_month() == month.month).sum(each => each.amount)
  expect month.lines.map(line => line.category) == saved.categories.map(category => category.name)
  expect new_app.unassigned == old_app.unassigned and month.unassigned.units == old_app.unassigned

  for at, category in saved.categories {
    line = month.lines[at]
    members = category.old_envelopes
    expect line.balance.units == new_app.balance(category.name)
    expect line.balance.units == members.sum(name => old_app.balance(name))
    expect line.old_allocation
      == file.allocations
        .filter(entry => entry.month == month.month and lists(category, entry.envelope))
        .sum(entry => entry.amount)
    expect line.spent
      == file.purchases
        .filter(entry => entry.date.year_month() == month.month and lists(category, entry.envelope))
        .sum(entry => entry.amount)
    expect line.allocation == line.old_allocation + explained_change(line)
    check_reasons(category, line, played.began.new_app.balance(category.name), played.transfers)
    check_parts(file, month.month, category, line, old_app)
  }
}

fn check_history(file: OldFile, saved: NewFile) {
  played = replay(file, saved)
  for at, month in saved.months { check_month(file, saved, month, played.months[at]) }

  check_notices(file, saved, played)

  // No month with an entry in it was left out.
  expect played.ended.old_app.total()
    == (
      file.opening_unassigned
        + file.envelopes.sum(each => each.opening)
        + file.income.sum(each => each.amount)
        - file.purchases.sum(each => each.amount)
    ).units
  expect file.allocations.all(entry => saved.months.any(month => month.month == entry.month))
}

fn check_conversion(file: OldFile, limit: Int) {
  groups = groups_in(file)
  if groups.any(group => group.any(envelope => envelope.kind != group[0].kind)) {
    expect convert(file, limit) fails MixedKinds { .. }
    return
  }

  free_kinds = groups.filter(group => not is_chosen(group)).map(group => group[0].kind)
  needed = groups.count(is_chosen) + Set.of(free_kinds).size
  if limit < needed {
    expect convert(file, limit) fails TooFewCategories { allowed: limit, needed }
    return
  }

  saved = json.decode_strict<NewFile>(convert(file, limit).encode())
  check_categories(file, saved, limit)
  check_entries(file, saved)
  check_history(file, saved)
}

test "the saved budget, played in a model of the new app, matches a model of the old" (
  sample: Sample,
  limit: Limit,
) {
  check_conversion(sample.file(), limit)
}

// Generated budgets seldom have two bills in one category.
test "a budget that's mostly yearly bills matches the models too" (sample: Sample, limit: Limit) {
  var file = sample.file()
  for edit envelope in file.envelopes[1..] { envelope.kind = :yearly_bill }

  check_conversion(file, limit)
}

// Generated budgets seldom make two names clash, so this tries every way that a few names can.
test "a yearly bill's category never shares its name with everyday money" {
  chosen: List<Name?> = [none, "a + b", "A + B (2)", "A"]
  bills = [each("Tax", "A + B "), each("Rates", "a + b (2)")]
  envelopes = [
    Envelope { name: "A", kind: :everyday, opening: 1, category: each(chosen) },
    Envelope { name: "B", kind: :everyday, opening: 20, category: none },
    Envelope { name: bills[0], kind: :yearly_bill, opening: 300, category: each(chosen) },
    Envelope { name: bills[1], kind: :yearly_bill, opening: 4000, category: each(chosen) },
  ]
  purchases = envelopes.map(envelope => old_file.Purchase {
    date: time.Date { year: 2026, month: 1, day: 31 },
    envelope: envelope.name,
    amount: 5,
    payee: none,
  })

  check_conversion(OldFile { envelopes, purchases }, each(1..=4))
}

test "the saved plan, followed in a model of the new app, matches a model of each bill" (
  sample: PlanSample,
  limit: Limit,
) {
  // The tests above check which budgets are refused without a plan.
  file = sample.file()
  unplanned = convert(file, limit) catch _ { return }
  expect unplanned.plan is none

  request = Request { length: sample.length, skip: each(none, sample.skip) }
  after_history = unplanned.months.map(month => month_number(month.month) + 1)
  starts = after_history + [file.current_month].filter_map(month => month.map(month_number))
  waits = file.envelopes.filter_map(bill => month_number(try bill.due) - (try starts.max()))
  if waits.is_empty() or not waits.all(wait => -11 <= wait <= 24) {
    expect convert(file, limit, request) fails Refusal(_)
    return
  }

  saved = json.decode_strict<NewFile>(convert(file, limit, request).encode())
  expect NewFile { ..saved, plan: none, notices: unplanned.notices } == unplanned
  check_history(file, saved)
  check_plan(file, saved, starts.max() else panic("a bill has a wait"), request)
}

fn payments(saved: NewFile) -> List<(time.YearMonth, List<Money>)> {
  plan = saved.plan else panic("a plan was asked for")
  plan.months.map(month => (month.month, month.lines.map(line => line.spent)))
}

test "skipping a month changes no payment, and nothing outside the plan" (
  sample: PlanSample,
  limit: Limit,
  skip: time.Month,
) {
  // The test above checks which plans are refused.
  plain = convert(sample.file(), limit, Request { length: sample.length }) catch _ { return }
  skipping = convert(sample.file(), limit, Request { length: sample.length, skip })
  expect payments(skipping) == payments(plain)
  expect NewFile { ..skipping, plan: plain.plan } == plain
}

// Only the first two months can have a share though they're skipped, and a drawn month seldom is
// one.
test "every cent that a skipped month asks for is explained" (sample: PlanSample, limit: Limit) {
  // The tests above check which plans are refused.
  plain = convert(sample.file(), limit, Request { length: 2 }) catch _ { return }
  at = each(0, 1)
  skip = (plain.plan else panic("a plan was asked for")).months[at].month.month
  plan = convert(sample.file(), limit, Request { length: 2, skip }).plan
    else panic("a plan was asked for")
  for line in plan.months[at].lines { expect line.allocation == explained_allocation(line) }
}
