import ./samples { envelope }

test "envelopes that name the same category share it, and may name another envelope" {
  grouping = Grouping.as_chosen([
    envelope("Treats", :everyday, category: "food"),
    envelope("Tax", :yearly_bill, category: "Bills"),
    envelope("Food", :everyday),
    envelope("Insurance", :yearly_bill, category: "BILLS"),
    envelope("Heating", :everyday),
  ])
  expect grouping.category_of == [0, 1, 0, 1, 2]
  expect grouping.categories.map(category => category.chosen_name) == ["food", "Bills", none]
  expect grouping.members(1) == [1, 3]
  expect grouping.sharers(2) == [0, 2] and grouping.sharers(4) == [4]
  expect grouping.are_together(1, 3) and not grouping.are_together(1, 2)
  expect grouping.combine([1, 20, -300, 4000, 0.05]) == [-299, 4020, 0.05]
}

test "a yearly bill can't join an everyday envelope, even on request" {
  food = envelope("Food", :everyday)
  tax = envelope("Tax", :yearly_bill, category: "Food")
  expect Grouping.as_chosen([food, tax]) fails MixedKinds { category_kind: :everyday, .. }
  expect Grouping.as_chosen([tax, food]) fails MixedKinds { category_kind: :yearly_bill, .. }
}

test "a merge leaves the other categories in order" {
  var grouping = Grouping.as_chosen(["A", "B", "C", "D"].map(name => envelope(name, :savings)))
  grouping.merge(0, 2)
  expect grouping.category_of == [0, 1, 0, 2]
}
