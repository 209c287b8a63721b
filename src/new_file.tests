// Checks the saved file against the slow models in models/, which call none of the program's code.
import ./bill_plan { Refusal, Request }
import ./fitting { TooFewCategories }
import ./grouping { MixedKinds }
import ./models/apps { App, Apps, PlayedMonth, Transfer, replay }
import ./models/lookups { envelope_called, lists, month_number }
import ./models/saved_notices { check_notices }
import ./old_file { Envelope, Name }
import ./samples { Limit, PlanSample, Sample, key, read_amount, written }

// Adds up the sentences such as "It gets 1,030.00 less because …".
fn explained_change(line: Line) -> Money {
  line.explanation.sum(sentence => {
    ["It", "gets", figure, direction, ..] = sentence.words().list() else return Money(0)
    change = read_amount(figure) else panic("that's an amount")
    if direction == "less" { -change } else { change }
  })
}

// Each of a category's envelopes with its figure, as in "A 1.00 + B 2.00".
fn parts(category: Category, cents: fn(Str) -> Int) -> Text {
  category.old_envelopes.map(name => "{name} {written(cents(name))}").join(" + ")
}

// A changed allocation is stated, with each reset and spill that changed it, and no other.
fn check_reasons(category: Category, line: Line, opening: Int, transfers: [Transfer]) {
  var reasons = List<Text>()
  if opening < 0 {
    reasons.push("It gets {written(-opening)} less because the month began")
  }

  for transfer in transfers {
    Transfer { giver, receiver, cents, what } = transfer
    if lists(category, giver) == lists(category, receiver) { continue }
    direction = if lists(category, giver) { "less" } else { "more" }
    reason = match what {
      :leftover => "spilled that much from {giver} into {receiver}."
      :overspending => "took that much from {giver} to cover overspending in {receiver}."
    }

    reasons.push("It gets {written(cents)} {direction} because the old app {reason}")
  }

  given = line.explanation.filter(sentence => sentence.starts_with("It gets"))
  expect given.size == reasons.size
  for at, reason in reasons { expect given[at].starts_with(reason) }

  (was, now) = (written(line.old_allocation.units), written(line.allocation.units))
  expect line.explanation.has("The allocation changes from {was} to {now}.") == (was != now)
  expect line.explanation.has("The allocation stays at {was}, since its changes cancel out.")
    == (was == now and not reasons.is_empty())
  expect line.explanation.any(sentence => sentence.starts_with("An allocation below zero"))
    == (line.allocation < 0 and not reasons.is_empty())
  expect line.explanation.is_empty() == (reasons.is_empty() and category.old_envelopes.size == 1)
}

// A combined category's figures are broken down by envelope.
fn check_parts(file: OldFile, month: time.YearMonth, category: Category, line: Line, old_app: App) {
  if category.old_envelopes.size == 1 { return }
  opening = parts(category, name => envelope_called(file, name).opening.units)
  allocated = parts(category, name => {
    file.allocations
      .filter(entry => entry.month == month and key(entry.envelope) == key(name))
      .sum(entry => entry.amount.units)
  })

  spent = parts(category, name => {
    file.purchases
      .filter(entry => entry.date.year_month() == month and key(entry.envelope) == key(name))
      .sum(entry => entry.amount.units)
  })

  expect category.explanation.has("Its opening balance is {opening}.")
  expect line.explanation.has("The old allocation is {allocated}.")
  expect line.explanation.has("Spending is {spent}.")
  expect line.explanation.has("The balance is {parts(category, name => old_app.balance(name))}.")
}

// The envelopes that the file itself puts together, each under the name that they share.
fn groups_in(file: OldFile) -> List<List<Envelope>> {
  file.envelopes.group_by(envelope => key(envelope.category else envelope.name)).values()
}

fn is_chosen(group: [Envelope]) -> Bool { group.any(envelope => envelope.category is not none) }

// A category says what it was made from, unless it's one envelope under its own name.
fn check_origin(file: OldFile, category: Category) {
  if category.old_envelopes is [only] {
    renamed: List<Text> = ["This is {only}, under the name that you chose."]
    expect category.explanation == if only == category.name { [] } else { renamed }
    return
  }

  members = category.old_envelopes.map(name => envelope_called(file, name))
  why = if is_chosen(members) { "as you asked" } else { "to fit the limit" }
  expect category.explanation[0]
    == "It combines {members.size} envelopes for {members[0].kind.label}, {why}."
}

fn check_categories(file: OldFile, saved: NewFile, limit: Int) {
  expect saved.categories.size == min(limit, groups_in(file).size)
  expect Set.of(saved.categories.map(category => key(category.name))).size == saved.categories.size
  expect saved.categories.flat_map(category => category.old_envelopes).sorted()
    == file.envelopes.map(envelope => Text(envelope.name)).sorted()
  for envelope in file.envelopes {
    listing = saved.categories.filter(category => category.old_envelopes.has(envelope.name))
    expect listing.map(category => category.kind) == [envelope.kind]
  }

  for category in saved.categories { check_origin(file, category) }

  // A category that the household chose has that name, and just the envelopes that asked for it.
  for group in groups_in(file) {
    chosen = group.filter_map(envelope => envelope.category).first() else continue
    named = saved.categories.filter(category => category.name == chosen)
    expect named.map(category => category.old_envelopes) == [group.map(each => Text(each.name))]
  }
}

fn check_entries(file: OldFile, saved: NewFile) {
  expect saved.income == file.income
  expect saved.purchases.map(each => (each.date, key(each.old_envelope), each.amount, each.payee))
    == file.purchases.map(each => (each.date, key(each.envelope), each.amount, each.payee))
  for purchase in saved.purchases {
    listing = saved.categories.filter(category => category.old_envelopes.has(purchase.old_envelope))
    expect listing.map(category => category.name) == [purchase.category]
  }
}

fn check_month(file: OldFile, saved: NewFile, month: Month, played: PlayedMonth) {
  Apps { old_app, new_app } = played.ended
  expect new_app.total() == old_app.total() and month.total.units == old_app.total()
  expect month.old_total.units == old_app.total()
  expect month.income
    == file.income.filter(each => each.date.year_month() == month.month).sum(each => each.amount)
  expect month.lines.map(line => line.category) == saved.categories.map(category => category.name)
  expect new_app.unassigned == old_app.unassigned and month.unassigned.units == old_app.unassigned

  for at, category in saved.categories {
    line = month.lines[at]
    members = category.old_envelopes
    expect line.balance.units == new_app.balance(category.name)
    expect line.balance.units == members.sum(name => old_app.balance(name))
    expect line.old_allocation
      == file.allocations
        .filter(entry => entry.month == month.month and lists(category, entry.envelope))
        .sum(entry => entry.amount)
    expect line.spent
      == file.purchases
        .filter(entry => entry.date.year_month() == month.month and lists(category, entry.envelope))
        .sum(entry => entry.amount)
    expect line.allocation == line.old_allocation + explained_change(line)
    check_reasons(category, line, played.began.new_app.balance(category.name), played.transfers)
    check_parts(file, month.month, category, line, old_app)
  }
}

fn check_history(file: OldFile, saved: NewFile) {
  played = replay(file, saved)
  for at, month in saved.months { check_month(file, saved, month, played.months[at]) }

  check_notices(file, saved, played)

  // No month with an entry in it was left out.
  expect played.ended.old_app.total()
    == (
      file.opening_unassigned
        + file.envelopes.sum(each => each.opening)
        + file.income.sum(each => each.amount)
        - file.purchases.sum(each => each.amount)
    ).units
  expect file.allocations.all(entry => saved.months.any(month => month.month == entry.month))
}

fn check_conversion(file: OldFile, limit: Int) {
  groups = groups_in(file)
  if groups.any(group => group.any(envelope => envelope.kind != group[0].kind)) {
    expect convert(file, limit) fails MixedKinds { .. }
    return
  }

  free_kinds = groups.filter(group => not is_chosen(group)).map(group => group[0].kind)
  needed = groups.count(is_chosen) + Set.of(free_kinds).size
  if limit < needed {
    expect convert(file, limit) fails TooFewCategories { allowed: limit, needed }
    return
  }

  saved = json.decode_strict<NewFile>(convert(file, limit).encode())
  check_categories(file, saved, limit)
  check_entries(file, saved)
  check_history(file, saved)
}

test "the saved budget, played in a model of the new app, matches a model of the old" (
  sample: Sample,
  limit: Limit,
) {
  check_conversion(sample.file(), limit)
}

// Generated budgets seldom have two bills in one category.
test "a budget that's mostly yearly bills matches the models too" (sample: Sample, limit: Limit) {
  var file = sample.file()
  for edit envelope in file.envelopes[1..] { envelope.kind = :yearly_bill }

  check_conversion(file, limit)
}

// Generated budgets seldom make two names clash, so this tries every way that a few names can.
test "a yearly bill's category never shares its name with everyday money" {
  chosen: List<Name?> = [none, "a + b", "A + B (2)", "A"]
  bills = [each("Tax", "A + B "), each("Rates", "a + b (2)")]
  envelopes = [
    Envelope { name: "A", kind: :everyday, opening: 1, category: each(chosen) },
    Envelope { name: "B", kind: :everyday, opening: 20, category: none },
    Envelope { name: bills[0], kind: :yearly_bill, opening: 300, category: each(chosen) },
    Envelope { name: bills[1], kind: :yearly_bill, opening: 4000, category: each(chosen) },
  ]
  purchases = envelopes.map(envelope => old_file.Purchase {
    date: time.Date { year: 2026, month: 1, day: 31 },
    envelope: envelope.name,
    amount: 5,
    payee: none,
  })

  check_conversion(OldFile { envelopes, purchases }, each(1..=4))
}

// A yearly bill in the model of the plan, and what it got and paid in the latest month.
data Saver {
  name: Text,
  cost: Int,  // 0 if it has none
  next_due: Int?,
  held: Int,
  extra: Int = 0,
  share: Int = 0,
  spent: Int = 0,
  was_skipped: Bool = false,
}

fn Saver.play(edit self, month: Int, skip: Int?) {
  @was_skipped = skip == (month - 1) % 12 + 1
  @extra = max(-@held, 0)
  @held += @extra
  due = @next_due else return
  var months_left = List<Int>()
  for later in month..=max(due, month) {
    if skip != (later - 1) % 12 + 1 { months_left.push(later) }
  }

  // With no month left to save in, the bill still has to be ready.
  if months_left.is_empty() { months_left.push(month) }
  lacking = max(@cost - @held, 0)
  @share = if months_left.has(month) {
    (lacking + months_left.size - 1) / months_left.size
  } else {
    0
  }

  @held += @share
  @spent = 0
  if due <= month {
    expect @held >= @cost
    @spent = @cost
    @held -= @cost
    @next_due = due + 12
  }
}

fn planned_sentences(bills: [Saver], reset: Int) -> List<Text> {
  var sentences = List<Text>()
  if bills.size > 1 {
    shares = bills.map(bill => "{bill.name} {written(bill.share)}")
    sentences.push("The shares are {shares.join(" + ")}.")
  }

  for bill in bills.filter(each => each.was_skipped and each.share > 0) {
    sentences.push(
      "{bill.name} is paid this month and lacks {written(bill.share)}, so it gets that much though "
        + "the month is skipped."
    )
  }

  for bill in bills.filter(each => each.extra > 0) {
    sentences.push("{bill.name} began {written(bill.extra)} overspent, so it gets that much extra.")
  }

  if reset > 0 {
    sentences.push(
      "The new app has already taken {written(reset)} of that from unassigned money, so it isn't "
        + "allocated again."
    )
  }

  if bills.size > 1 {
    spending = bills.map(bill => "{bill.name} {written(bill.spent)}")
    balances = bills.map(bill => "{bill.name} {written(bill.held)}")
    sentences.push("Spending is {spending.join(" + ")}.")
    sentences.push("The balance is {balances.join(" + ")}.")
  }

  sentences
}

// Follows one line of the plan in the new app, which has to end up with just what its bills hold.
fn check_planned_line(edit new_app: App, line: PlannedLine, bills: [Saver]) {
  reset = max(-new_app.balance(line.category), 0)
  new_app.allocate(line.category, reset + line.allocation.units)
  new_app.add(line.category, -line.spent.units)
  expect line.allocation >= 0
  expect line.allocation.units == bills.sum(bill => bill.share + bill.extra) - reset
  expect line.spent.units == bills.sum(bill => bill.spent)
  expect line.balance.units == new_app.balance(line.category) == bills.sum(bill => bill.held)
  expect line.explanation == planned_sentences(bills, reset)
}

fn check_plan(file: OldFile, saved: NewFile, start: Int, request: Request) {
  Request { length, skip } = request
  ended = replay(file, saved).ended
  var new_app = copy ended.new_app
  var savers = file.envelopes.filter(each => each.kind == :yearly_bill).map(bill => Saver {
    name: bill.name,
    cost: bill.cost?.units else 0,
    next_due: bill.due.map(month_number),
    held: ended.old_app.balance(bill.name),
  })

  plan = saved.plan else panic("a plan was asked for")
  expect plan.bills.map(
    bill => (bill.name, month_number(bill.due), bill.cost.units, bill.held.units)
  ) == savers.filter_map(bill => (bill.name, try bill.next_due, bill.cost, bill.held))
  expect plan.months.size == length and plan.skip == skip

  categories = saved.categories.filter(category => category.kind == :yearly_bill)
  for elapsed, month in plan.months {
    expect month_number(month.month) == start + elapsed
    expect month.lines.map(line => line.category) == categories.map(category => category.name)
    for edit saver in savers { saver.play(start + elapsed, skip) }
    for at, line in month.lines {
      check_planned_line(
        edit new_app,
        line,
        savers.filter(bill => lists(categories[at], bill.name)),
      )
    }
  }
}

test "the saved plan, followed in a model of the new app, matches a model of each bill" (
  sample: PlanSample,
  limit: Limit,
) {
  // The tests above check which budgets are refused without a plan.
  file = sample.file()
  unplanned = convert(file, limit) catch _ { return }
  expect unplanned.plan is none

  request = Request { length: sample.length, skip: each(none, sample.skip) }
  after_history = unplanned.months.map(month => month_number(month.month) + 1)
  starts = after_history + [file.current_month].filter_map(month => month.map(month_number))
  waits = file.envelopes.filter_map(bill => month_number(try bill.due) - (try starts.max()))
  if waits.is_empty() or not waits.all(wait => -11 <= wait <= 24) {
    expect convert(file, limit, request) fails Refusal(_)
    return
  }

  saved = json.decode_strict<NewFile>(convert(file, limit, request).encode())
  expect NewFile { ..saved, plan: none, notices: unplanned.notices } == unplanned
  check_history(file, saved)
  check_plan(file, saved, starts.max() else panic("a bill has a wait"), request)
}

fn payments(saved: NewFile) -> List<(time.YearMonth, List<Money>)> {
  plan = saved.plan else panic("a plan was asked for")
  plan.months.map(month => (month.month, month.lines.map(line => line.spent)))
}

test "skipping a month changes no payment, and nothing outside the plan" (
  sample: PlanSample,
  limit: Limit,
  skip: time.Month,
) {
  // The test above checks which plans are refused.
  plain = convert(sample.file(), limit, Request { length: sample.length }) catch _ { return }
  skipping = convert(sample.file(), limit, Request { length: sample.length, skip })
  expect payments(skipping) == payments(plain)
  expect NewFile { ..skipping, plan: plain.plan } == plain
}

// Adds up what a planned line's sentences say that its bills get, less what was already taken.
fn explained_allocation(line: PlannedLine) -> Money {
  line.explanation.sum(sentence => {
    figures = sentence.words().filter_map(read_amount)
    if sentence.contains(" so it gets that much ") { return figures.sum() }
    if sentence.starts_with("The new app has already taken ") { -figures.sum() } else { Money(0) }
  })
}

// Only the first two months can have a share though they're skipped, and a drawn month seldom is
// one.
test "every cent that a skipped month asks for is explained" (sample: PlanSample, limit: Limit) {
  // The tests above check which plans are refused.
  plain = convert(sample.file(), limit, Request { length: 2 }) catch _ { return }
  at = each(0, 1)
  skip = (plain.plan else panic("a plan was asked for")).months[at].month.month
  plan = convert(sample.file(), limit, Request { length: 2, skip }).plan
    else panic("a plan was asked for")
  for line in plan.months[at].lines { expect line.allocation == explained_allocation(line) }
}
