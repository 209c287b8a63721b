import ./migration { migrate }
import ./old_file

// Moves a budget whose one month has an allocation of 10 to Food, and nothing else.
fn migrated(envelopes: [Str], spills: [Str], limit: Int) -> Migration {
  source = concat([
    `{"envelopes": [{` + envelopes.join("}, \{") + `}], "spills": [` + spills.join(", ") + "],",
    `"allocations": [{"month": "2026-01", "envelope": "Food", "amount": 10}]}`,
  ])
  migrate(old_file.parse(source), limit)
}

fn first_month(migration: Migration, at: Size) -> List<Text> {
  line(migration, migration.history.months[0], at)
}

const food = `"name": "Food", "kind": "everyday"`
const overspent_food = `"name": "Food", "kind": "everyday", "opening": -1030`
const treats = `"name": "Treats", "kind": "everyday", "opening": 4`
const food_leftover = `{"from": "Food", "into": "Treats", "what": "leftover"}`
const food_overspending = `{"from": "Food", "into": "Treats", "what": "overspending"}`

test "a figure that didn't change has no explanation" {
  migration = migrated([food, treats], [], 2)
  expect category(migration, 0) == [] and first_month(migration, 0) == []
}

test "a reset shortfall is explained, and so is a negative allocation" {
  expect first_month(migrated([overspent_food], [], 1), 0) == [
    "The allocation changes from 10.00 to -1,020.00.",
    "It gets 1,030.00 less because the month began that much overspent. The old app carried that "
      + "forward, but the new one has already taken it from unassigned money.",
    "An allocation below zero hands money back to unassigned.",
  ]
}

test "a spill is explained on both sides" {
  migration = migrated([food, treats], [food_leftover], 2)
  expect first_month(migration, 0) == [
    "The allocation changes from 10.00 to 0.00.",
    "It gets 10.00 less because the old app spilled that much from Food into Treats.",
  ]
  expect first_month(migration, 1) == [
    "The allocation changes from 0.00 to 10.00.",
    "It gets 10.00 more because the old app spilled that much from Food into Treats.",
  ]
  expect first_month(migrated([overspent_food, treats], [food_overspending], 2), 1)[1]
    == "It gets 1,020.00 less because the old app took that much from Treats to cover overspending "
      + "in Food."
}

test "changes that cancel out are still listed" {
  back = `{"from": "Treats", "into": "Food", "what": "leftover", "above": 4}`
  sentences = first_month(migrated([food, treats], [food_leftover, back], 2), 0)
  expect sentences[0] == "The allocation stays at 10.00, since its changes cancel out."
  expect sentences.size == 3

  migration = migrated([food, treats], [food_leftover, back], 2)
  handed_back = Allocation { ..migration.history.months[0].allocations[0], was: -10, now: -10 }
  expect allocation(migration, handed_back)[0]
    == "The allocation stays at -10.00, since its changes cancel out."
}

test "a combined category shows each envelope's part" {
  migration = migrated([food, treats], [food_leftover], 1)
  expect category(migration, 0) == [
    "It combines 2 envelopes for everyday spending, to fit the limit.",
    "Its opening balance is Food 0.00 + Treats 4.00.",
  ]
  expect first_month(migration, 0) == [
    "The old allocation is Food 10.00 + Treats 0.00.",
    "Spending is Food 0.00 + Treats 0.00.",
    "The balance is Food 0.00 + Treats 14.00.",
  ]
}

test "a category that the household chose says so" {
  expect category(migrated([food + `, "category": "Groceries"`], [], 1), 0)
    == ["This is Food, under the name that you chose."]
  expect category(migrated([food, treats + `, "category": "Food"`], [], 2), 0)[0]
    == "It combines 2 envelopes for everyday spending, as you asked."
}
