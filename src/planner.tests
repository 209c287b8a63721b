import ./old_file { Envelope, Name, OldFile }

fn envelope(name: Name, kind: Kind, opening: Money = 0, category: Name? = none) -> Envelope {
  Envelope { name, kind, opening, category }
}

fn spill(from: Name, into: Name) -> old_file.Spill {
  old_file.Spill { from, into, what: :leftover, above: none }
}

fn planned(envelopes: [Envelope], limit: Int, spills: [old_file.Spill] = []) -> List<Text> {
  name_categories(fit(old_budget.from_file(OldFile { envelopes, spills }), limit))
}

fn household() -> List<Envelope> {
  [
    envelope("Food", :everyday, 400),
    envelope("Tax", :yearly_bill, 2),
    envelope("Treats", :everyday, 30),
    envelope("Bus", :everyday, -50),
    envelope("Insurance", :yearly_bill, 1),
    envelope("Trip", :savings, 900),
    envelope("Roof", :savings, 800),
  ]
}

test "nothing is combined if it all fits" {
  expect planned(household(), each(7, 100))
    == ["Food", "Tax", "Treats", "Bus", "Insurance", "Trip", "Roof"]
}

test "the least used everyday envelopes go first, then savings, and yearly bills last" {
  expect planned(household(), 6) == ["Food", "Tax", "Treats + Bus", "Insurance", "Trip", "Roof"]
  expect planned(household(), 4) == ["Food + Treats + Bus", "Tax", "Insurance", "Trip + Roof"]
  expect planned(household(), 3) == ["Food + Treats + Bus", "Tax + Insurance", "Trip + Roof"]
}

test "different kinds stay apart, whatever the limit" {
  expect planned(household(), 2) fails TooFewCategories { allowed: 2, needed: 3 }
}

test "a spill brings envelopes together, but only within a kind" {
  expect planned(household(), 6, [spill("Tax", "Food"), spill("Treats", "Food")])
    == ["Food + Treats", "Tax", "Bus", "Insurance", "Trip", "Roof"]
}

test "a category that the household named is left alone" {
  var envelopes = household()
  envelopes[2].category = "Fun"
  expect planned(envelopes, 6, [spill("Treats", "Food")])
    == ["Food + Bus", "Tax", "Fun", "Insurance", "Trip", "Roof"]
  expect planned(envelopes, 3) fails TooFewCategories { allowed: 3, needed: 4 }
}

test "a tie goes to the first envelopes, and a long name is shortened" {
  envelopes = ["A", "B", "C", "D", "E"].map(name => envelope(name, :everyday))
  expect planned(envelopes, 4) == ["A + B", "C", "D", "E"]
  expect planned(envelopes, 2) == ["A + 3 more", "E"]
}

test "a made-up name gives way to an envelope's own" {
  envelopes = [envelope("A", :everyday), envelope("B", :everyday), envelope("a + b", :yearly_bill)]
  expect planned(envelopes, 2) == ["A + B (2)", "a + b"]
}
