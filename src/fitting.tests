import time
import ./naming { name_categories }
import ./new_file
import ./old_file { Envelope, OldFile }
import ./samples { Limit, Sample, envelope, key, spill }

fn fitted_names(envelopes: [Envelope], limit: Int, spills: [old_file.Spill] = []) -> List<Text> {
  name_categories(fit(old_budget.from_file(OldFile { envelopes, spills }), limit))
}

fn household() -> List<Envelope> {
  [
    envelope("Food", :everyday, 400),
    envelope("Tax", :yearly_bill, 2),
    envelope("Treats", :everyday, 30),
    envelope("Bus", :everyday, -50),
    envelope("Insurance", :yearly_bill, 1),
    envelope("Trip", :savings, 900),
    envelope("Roof", :savings, 800),
  ]
}

test "nothing is combined if it all fits" {
  expect fitted_names(household(), each(7, 100))
    == ["Food", "Tax", "Treats", "Bus", "Insurance", "Trip", "Roof"]
}

test "the least used everyday envelopes go first, then savings, and yearly bills last" {
  expect fitted_names(household(), 6)
    == ["Food", "Tax", "Treats + Bus", "Insurance", "Trip", "Roof"]
  expect fitted_names(household(), 4) == ["Food + Treats + Bus", "Tax", "Insurance", "Trip + Roof"]
  expect fitted_names(household(), 3) == ["Food + Treats + Bus", "Tax + Insurance", "Trip + Roof"]
}

test "different kinds stay apart, whatever the limit" {
  expect fitted_names(household(), 2) fails TooFewCategories { allowed: 2, needed: 3 }
}

test "a spill brings envelopes together, but only within a kind" {
  expect fitted_names(household(), 6, [
    spill("Tax", "Food", :leftover),
    spill("Treats", "Food", :leftover),
  ]) == ["Food + Treats", "Tax", "Bus", "Insurance", "Trip", "Roof"]
}

test "a category that the household named is left alone" {
  var envelopes = household()
  envelopes[2].category = "Fun"
  expect fitted_names(envelopes, 6, [spill("Treats", "Food", :leftover)])
    == ["Food + Bus", "Tax", "Fun", "Insurance", "Trip", "Roof"]
  expect fitted_names(envelopes, 3) fails TooFewCategories { allowed: 3, needed: 4 }
}

test "a tie goes to the first envelopes, and a long name is shortened" {
  envelopes = ["A", "B", "C", "D", "E"].map(name => envelope(name, :everyday))
  expect fitted_names(envelopes, 4) == ["A + B", "C", "D", "E"]
  expect fitted_names(envelopes, 2) == ["A + 3 more", "E"]
}

test "a made-up name gives way to an envelope's own" {
  envelopes = [envelope("A", :everyday), envelope("B", :everyday), envelope("a + b", :yearly_bill)]
  expect fitted_names(envelopes, 2) == ["A + B (2)", "a + b"]
}

// A slow model of the choice that README.md describes. A group is its envelopes' names.
data Group { names: List<Text>, kind: Kind, is_chosen: Bool }

fn Group.has(self, name: Str) -> Bool { @names.has(key(name)) }

// Each amount that went into or out of each envelope, in cents. A month's allocations count as one,
// and so do its purchases.
fn changes_in(file: OldFile) -> Map<Text, List<Int>> {
  var changes = Map<Text, List<Int>>()
  for each in file.envelopes { changes[key(each.name)] = [each.opening.units] }

  dated = file.income.map(entry => entry.date.year_month())
    + file.allocations.map(entry => entry.month)
    + file.purchases.map(entry => entry.date.year_month())
  (some(first), some(last)) = (dated.min(), dated.max()) else return changes
  for month in first.through(last) {
    for name in changes.keys() {
      allocated = file.allocations
        .filter(entry => entry.month == month and key(entry.envelope) == name)
        .sum(entry => entry.amount.units)
      spent = file.purchases
        .filter(entry => entry.date.year_month() == month and key(entry.envelope) == name)
        .sum(entry => entry.amount.units)
      changes.get_or_insert(name, []) += [allocated, -spent]
    }

    if file.current_month is some(current) and current.months_until(month) >= 0 { continue }
    for rule in file.spills {
      excess = changes.get_or_insert(key(rule.from), []).sum() - Money(rule.above else 0).units
      if (rule.what is :leftover) != (excess > 0) { continue }
      changes.get_or_insert(key(rule.from), []).push(-excess)
      changes.get_or_insert(key(rule.into), []).push(excess)
    }
  }

  changes
}

fn Group.changes(self, file: OldFile) -> List<Int> {
  changes_in(file).filter_map((name, amounts) => if @has(name) { amounts } else { none }).join([])
}

fn Group.cents_used(self, file: OldFile) -> i128 { @changes(file).sum(cents => i128(cents).abs()) }

fn next_pair(file: OldFile, groups: [Group]) -> (Size, Size)? {
  for kind in [Kind.everyday, :savings, :yearly_bill] {
    free = List
      .filled_by(groups.size, at => at)
      .filter(at => groups[at].kind == kind and not groups[at].is_chosen)
    if free.size < 2 { continue }
    for rule in file.spills {
      from = free.first_where(at => groups[at].has(rule.from)) else continue
      into = free.first_where(at => groups[at].has(rule.into)) else continue
      if from != into { return (from, into) }
    }

    by_use = free.sorted_by(at => groups[at].cents_used(file))
    return (by_use[0], by_use[1])
  }

  none
}

fn model_groups(file: OldFile, limit: Int) -> List<List<Text>> {
  var groups = file.envelopes
    .group_by(each => key(each.category else each.name))
    .values()
    .map(members => Group {
      names: members.map(each => key(each.name)),
      kind: members[0].kind,
      is_chosen: members.any(each => each.category is not none),
    })

  while groups.size > limit {
    (first, second) = next_pair(file, groups) else break
    later = groups.remove(max(first, second))
    groups[min(first, second)].names += later.names
  }

  groups.map(group => group.names.sorted())
}

fn check_choice(file: OldFile, limit: Int) {
  // The tests of new_file check which budgets are refused.
  fitted = fit(old_budget.from_file(file), limit) catch _ { return }
  groups = List.filled_by(fitted.categories.size, category => {
    fitted.members(category).map(at => key(file.envelopes[at].name)).sorted()
  })

  expect groups == model_groups(file, limit)
}

test "the envelopes that are combined are those that a model chooses" (
  sample: Sample,
  limit: Limit,
) {
  check_choice(sample.file(), limit)
}

// Use only decides among three or more envelopes of a kind, which generated budgets seldom have.
test "the least used savings are those that the model chooses" (sample: Sample) {
  var file = sample.file()
  for at, edit each in file.envelopes {
    each.kind = if at == 0 { :everyday } else { :savings }
    each.category = none
  }

  // A spill between two savings envelopes would decide it first.
  everyday = key(file.envelopes[0].name)
  file.spills.retain(rule => key(rule.from) == everyday or key(rule.into) == everyday)
  for limit in 3..=4 { check_choice(file, limit) }
}

// Otherwise the model and the program could both overlook a way for money to reach an envelope.
test "the money that the model counts as use accounts for every balance" (sample: Sample) {
  // The tests of new_file check which budgets are refused.
  file = sample.file()
  saved = new_file.convert(file, 5) catch _ { return }
  for at, category in saved.categories {
    group = Group {
      names: category.old_envelopes.map(name => key(name)),
      kind: category.kind,
      is_chosen: false,
    }

    balance = saved.months.last()?.lines[at].balance else category.opening
    expect group.changes(file).sum() == balance.units
  }
}

test "allocations and spending both count as use, whatever their signs" {
  day = time.Date { year: 2026, month: 1, day: 9 }
  file = OldFile {
    envelopes: ["A", "B", "C", "D"].map(name => envelope(name, :everyday, 1)),
    allocations: [
      old_file.Allocation { month: day.year_month(), envelope: "A", amount: each(5, -5) },
    ],
    purchases: [old_file.Purchase { date: day, envelope: "B", amount: each(5, -5), payee: none }],
  }

  expect name_categories(fit(old_budget.from_file(file), 3)) == ["A", "B", "C + D"]
}

test "an envelope that's filled by spills isn't taken for an unused one" {
  file = OldFile {
    envelopes: [
      envelope("Food", :everyday),
      envelope("Roof", :savings),
      envelope("Gifts", :savings, 120),
      envelope("Books", :savings, 60),
    ],
    spills: [spill("Food", "Roof", :leftover)],
    allocations: [
      old_file.Allocation {
        month: time.YearMonth { year: 2026, month: 1 },
        envelope: "Food",
        amount: 4800,
      },
    ],
  }

  expect name_categories(fit(old_budget.from_file(file), 3)) == ["Food", "Roof", "Gifts + Books"]

  // Until that month is over, nothing has passed through Roof.
  mid_month = OldFile { ..file, current_month: file.allocations[0].month }
  expect name_categories(fit(old_budget.from_file(mid_month), 3))
    == ["Food", "Roof + Books", "Gifts"]
}

test "the most money that a file may hold can spill back and forth for a century" {
  envelopes = [
    envelope("A", :everyday, 1_000_000_000_000_000),
    envelope("B", :savings),
    envelope("C", :savings),
    envelope("D", :savings),
  ]
  allocations = List.filled_by(101, at => old_file.Allocation {
    month: time.YearMonth { year: 1926 + at, month: 1 },
    envelope: "A",
    amount: 0,
  })

  file = OldFile {
    envelopes,
    spills: [spill("A", "B", :leftover), spill("B", "A", :leftover)],
    allocations,
  }

  expect name_categories(fit(old_budget.from_file(file), 3)) == ["A", "B", "C + D"]
}
