import time
import ./old_file { Envelope, Name, OldFile }
import ./samples { Limit, Sample }

fn envelope(name: Name, kind: Kind, opening: Money = 0, category: Name? = none) -> Envelope {
  Envelope { name, kind, opening, category }
}

fn spill(from: Name, into: Name) -> old_file.Spill {
  old_file.Spill { from, into, what: :leftover, above: none }
}

fn planned(envelopes: [Envelope], limit: Int, spills: [old_file.Spill] = []) -> List<Text> {
  name_categories(fit(old_budget.from_file(OldFile { envelopes, spills }), limit))
}

fn household() -> List<Envelope> {
  [
    envelope("Food", :everyday, 400),
    envelope("Tax", :yearly_bill, 2),
    envelope("Treats", :everyday, 30),
    envelope("Bus", :everyday, -50),
    envelope("Insurance", :yearly_bill, 1),
    envelope("Trip", :savings, 900),
    envelope("Roof", :savings, 800),
  ]
}

test "nothing is combined if it all fits" {
  expect planned(household(), each(7, 100))
    == ["Food", "Tax", "Treats", "Bus", "Insurance", "Trip", "Roof"]
}

test "the least used everyday envelopes go first, then savings, and yearly bills last" {
  expect planned(household(), 6) == ["Food", "Tax", "Treats + Bus", "Insurance", "Trip", "Roof"]
  expect planned(household(), 4) == ["Food + Treats + Bus", "Tax", "Insurance", "Trip + Roof"]
  expect planned(household(), 3) == ["Food + Treats + Bus", "Tax + Insurance", "Trip + Roof"]
}

test "different kinds stay apart, whatever the limit" {
  expect planned(household(), 2) fails TooFewCategories { allowed: 2, needed: 3 }
}

test "a spill brings envelopes together, but only within a kind" {
  expect planned(household(), 6, [spill("Tax", "Food"), spill("Treats", "Food")])
    == ["Food + Treats", "Tax", "Bus", "Insurance", "Trip", "Roof"]
}

test "a category that the household named is left alone" {
  var envelopes = household()
  envelopes[2].category = "Fun"
  expect planned(envelopes, 6, [spill("Treats", "Food")])
    == ["Food + Bus", "Tax", "Fun", "Insurance", "Trip", "Roof"]
  expect planned(envelopes, 3) fails TooFewCategories { allowed: 3, needed: 4 }
}

test "a tie goes to the first envelopes, and a long name is shortened" {
  envelopes = ["A", "B", "C", "D", "E"].map(name => envelope(name, :everyday))
  expect planned(envelopes, 4) == ["A + B", "C", "D", "E"]
  expect planned(envelopes, 2) == ["A + 3 more", "E"]
}

test "a made-up name gives way to an envelope's own" {
  envelopes = [envelope("A", :everyday), envelope("B", :everyday), envelope("a + b", :yearly_bill)]
  expect planned(envelopes, 2) == ["A + B (2)", "a + b"]
}

// A slow model of the choice that README.md describes. A group is its envelopes' names.
data Group { names: List<Text>, kind: Kind, is_chosen: Bool }

fn key(name: Str) -> Text { name.trim().lower_ascii() }

fn Group.has(self, name: Str) -> Bool { @names.has(key(name)) }

fn Group.cents_used(self, file: OldFile) -> Int {
  var net = Map<Text, Int>()  // entries in one month may cancel out
  for entry in file.allocations.filter(each => @has(each.envelope)) {
    net.get_or_insert("in {entry.month} {key(entry.envelope)}", 0) += entry.amount.units
  }

  for entry in file.purchases.filter(each => @has(each.envelope)) {
    month = entry.date.year_month()
    net.get_or_insert("out {month} {key(entry.envelope)}", 0) += entry.amount.units
  }

  file.envelopes.filter(each => @has(each.name)).sum(each => each.opening.units.abs())
    + net.values().sum(cents => cents.abs())
}

fn next_pair(file: OldFile, groups: [Group]) -> (Size, Size)? {
  for kind in [Kind.everyday, :savings, :yearly_bill] {
    free = List
      .filled_by(groups.size, at => at)
      .filter(at => groups[at].kind == kind and not groups[at].is_chosen)
    if free.size < 2 { continue }
    for rule in file.spills {
      from = free.first_where(at => groups[at].has(rule.from)) else continue
      into = free.first_where(at => groups[at].has(rule.into)) else continue
      if from != into { return (from, into) }
    }

    by_use = free.sorted_by(at => groups[at].cents_used(file))
    return (by_use[0], by_use[1])
  }

  none
}

fn model_groups(file: OldFile, limit: Int) -> List<List<Text>> {
  var groups = file.envelopes
    .group_by(each => key(each.category else each.name))
    .values()
    .map(members => Group {
      names: members.map(each => key(each.name)),
      kind: members[0].kind,
      is_chosen: members.any(each => each.category is not none),
    })

  while groups.size > limit {
    (first, second) = next_pair(file, groups) else break
    later = groups.remove(max(first, second))
    groups[min(first, second)].names += later.names
  }

  groups.map(group => group.names.sorted())
}

test "the envelopes that are combined are those that a model chooses" (
  sample: Sample,
  limit: Limit,
) {
  // The tests of new_file check which budgets are refused.
  file = sample.file()
  fitted = fit(old_budget.from_file(file), limit) catch _ { return }
  groups = List.filled_by(fitted.categories.size, category => {
    fitted.members(category).map(at => key(file.envelopes[at].name)).sorted()
  })

  expect groups == model_groups(file, limit)
}

test "allocations and spending both count as use, whatever their signs" {
  day = time.Date { year: 2026, month: 1, day: 9 }
  file = OldFile {
    envelopes: ["A", "B", "C", "D"].map(name => envelope(name, :everyday, 1)),
    allocations: [
      old_file.Allocation { month: day.year_month(), envelope: "A", amount: each(5, -5) },
    ],
    purchases: [old_file.Purchase { date: day, envelope: "B", amount: each(5, -5), payee: none }],
  }

  expect name_categories(fit(old_budget.from_file(file), 3)) == ["A", "B", "C + D"]
}

test "an envelope that's filled by spills isn't taken for an unused one" {
  file = OldFile {
    envelopes: [
      envelope("Food", :everyday),
      envelope("Roof", :savings),
      envelope("Gifts", :savings, 120),
      envelope("Books", :savings, 60),
    ],
    spills: [spill("Food", "Roof")],
    allocations: [
      old_file.Allocation {
        month: time.YearMonth { year: 2026, month: 1 },
        envelope: "Food",
        amount: 4800,
      },
    ],
  }

  expect name_categories(fit(old_budget.from_file(file), 3)) == ["Food", "Roof", "Gifts + Books"]
}
