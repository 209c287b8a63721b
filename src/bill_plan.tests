import ./old_file { Allocation, Cost, OldFile }

fn month_of(text: Str) -> YearMonth { YearMonth.read(text) else panic("that's a month") }

fn tax(opening: Money, cost: Cost, due: Str) -> Envelope {
  Envelope { name: "Tax", kind: :yearly_bill, opening, category: none, cost, due: month_of(due) }
}

// A budget with one envelope, and with a history of one quiet month if `last` is given.
fn budget(envelope: Envelope, last: Str? = none, current: Str? = none) -> Migration {
  var file = OldFile { envelopes: [envelope], current_month: current.map(month_of) }
  if last is some(month) {
    file.allocations.push(Allocation { month: month_of(month), envelope: envelope.name, amount: 0 })
  }

  migration.migrate(file, 1)
}

fn from_april(envelope: Envelope, length: Length, skip: time.Month? = none) -> Plan {
  make(budget(envelope, last: "2026-03"), Request { length, skip })
}

fn Plan.dates(self) -> List<Text> { @months.map(month => "{month.month}") }
fn Plan.shares(self) -> List<Money> { @months.map(month => month.shares[0]) }

fn Plan.paid_in(self) -> List<Text> {
  @months.filter(month => month.spent[0] != 0).map(month => "{month.month}")
}

test "a plan starts after the history, or in the current month if that's later" {
  (last, current, start): (Str?, Str?, Str) = each(
    ("2026-12", none, "2027-01"),
    ("2026-12", "2026-05", "2027-01"),
    ("2026-12", "2027-01", "2027-01"),
    ("2026-12", "2027-02", "2027-02"),
    (none, "2026-05", "2026-05"),
  )
  expect make(budget(tax(0, 900, "2027-01"), last, current), Request { length: 1 }).dates()
    == [start]
}

test "a share is what's lacking over the months left, rounded up" {
  expect from_april(tax(800, 900, "2026-06"), 4).shares() == [33.34, 33.33, 33.33, 75]
  expect from_april(tax(0, 0.02, "2026-07"), 4).shares() == [0.01, 0.01, 0, 0]
}

test "a bill that lacks nothing gets nothing, and keeps its surplus" {
  plan = from_april(tax(950, 900, "2026-05"), 3)
  expect plan.shares() == [0, 0, 70.84]
  expect plan.months.map(month => month.held[0]) == [950, 50, 120.84]
}

test "an overspent bill gets its extra at once, and then its share" {
  plan = from_april(tax(-200, 600, "2026-05"), 2)
  expect plan.months.map(month => month.extras[0]) == [200, 0]
  expect plan.shares() == [300, 300]
}

test "a bill is paid every 12 months from its due month, and at once if that has passed" {
  expect from_april(tax(0, 900, "2026-04"), 25).paid_in() == ["2026-04", "2027-04", "2028-04"]
  expect from_april(tax(0, 900, "2026-03"), 25).paid_in() == ["2026-04", "2027-03", "2028-03"]
  expect from_april(tax(0, 900, "2025-05"), 14).paid_in() == ["2026-04", "2026-05", "2027-05"]
  expect from_april(tax(0, 900, "2028-04"), 37).paid_in() == ["2028-04", "2029-04"]
}

test "a due month may be 11 months before the start or 24 after it, and no more" {
  april = month_of("2026-04")
  expect from_april(tax(0, 900, each("2025-05", "2028-04")), 1) succeeds
  expect from_april(tax(0, 900, "2025-04"), 1) fails :long_overdue(
    "Tax",
    month_of("2025-04"),
    april,
  )
  expect from_april(tax(0, 900, "2028-05"), 1) fails :far_ahead("Tax", month_of("2028-05"), april)
}

test "a plan needs a month to start in, and a bill with a cost" {
  expect make(budget(tax(0, 900, "2026-04")), Request { length: 1 }) fails :no_start
  expect from_april(Envelope { name: "TV", kind: :yearly_bill, category: none }, 1) fails :no_costs
}

test "a plan may reach 9999-12, and save for a bill beyond it, but can't pass it" {
  bill = tax(0, 1200, "9999-11")
  expect make(budget(bill, last: "9999-10"), Request { length: 2 }).shares() == [1200, 100]
  expect make(budget(bill, last: "9999-10"), Request { length: 3 }) fails :past_last_month
  expect make(budget(bill, last: "9999-12"), Request { length: 1 }) fails :past_last_month
}

test "a skipped month has no share, and the other months make up for it" {
  expect from_april(tax(300, 600, "2026-07"), 4, skip: 5).shares() == [100, 0, 100, 100]
  expect from_april(tax(300, 600, "2026-07"), 4, skip: 4).shares() == [0, 100, 100, 100]
  expect from_april(tax(300, 600, "2026-07"), 4, skip: 8).shares() == [75, 75, 75, 75]
}

test "no skipped month counts among those left, even after the plan's end" {
  bill = tax(0, 5060, "2028-04")
  expect from_april(bill, 1, skip: each(5, 12, 3)).shares() == [220]
  expect from_april(bill, 2, skip: 4).shares() == [0, 230]
  expect make(budget(tax(0, 1100, "9999-11"), last: "9999-10"), Request { length: 2, skip: 1 })
      .shares()
    == [1100, 100]
}

test "a bill that's due in a skipped month is ready the month before, and paid on time" {
  plan = from_april(tax(0, 1100, "2026-06"), 15, skip: 6)
  expect plan.shares() == [Money(550), 550, 0] + List.filled(11, Money(100)) + [0]
  expect plan.paid_in() == ["2026-06", "2027-06"]
}

test "an overspent bill gets its extra even in a skipped month" {
  plan = from_april(tax(-200, 600, "2026-05"), 2, skip: 4)
  expect plan.months.map(month => month.extras[0]) == [200, 0]
  expect plan.shares() == [0, 600]
}

test "a bill that's paid in a skipped first month gets just what it lacks" {
  (opening, share, left_over): (Money, Money, Money) =
    each((250, 650, 0), (-50, 900, 0), (900, 0, 0), (950, 0, 50))
  plan = from_april(tax(opening, 900, each("2026-04", "2026-01")), 1, skip: 4)
  expect plan.shares() == [share] and plan.paid_in() == ["2026-04"]
  expect plan.months[0].held == [left_over]
}

test "so does one that's paid in the first month, and again in a skipped second" {
  plan = from_april(tax(1000, 900, "2025-05"), 2, skip: 5)
  expect plan.shares() == [0, 800] and plan.paid_in() == ["2026-04", "2026-05"]
  expect plan.months[1].held == [0]
}
