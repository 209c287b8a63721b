fn with_envelope(fields: Str) -> OldFile { parse(`{"envelopes": [{` + fields + `}]}`) }

fn with_spill(fields: Str) -> OldFile {
  parse(`{"envelopes": [], "spills": [{"from": "A", "into": "B", ` + fields + `}]}`)
}

test "amounts are read exactly, and a part of a cent is refused" {
  food = `"name": "Food", "kind": "everyday", "opening": `
  expect with_envelope(food + "12").envelopes[0].opening == 12
  expect with_envelope(food + "-0.1").envelopes[0].opening == -0.10
  expect with_envelope(food + each("0.005", "1e30")) fails json.Error {
    path: "envelopes[0].opening",
    ..,
  }
}

test "an envelope has to say what it's for" {
  expect with_envelope(`"name": "Tax"`) fails json.Error { .. }
  expect with_envelope(`"name": "Tax", "kind": "yearly"`) fails json.Error { .. }
}

test "a name can't be blank or hold a control character" {
  name = each(`""`, `" "`, `"a\nb"`, `"\u001b[2J"`)
  expect with_envelope(`"kind": "everyday", "name": ` + name) fails json.Error {
    path: "envelopes[0].name",
    ..,
  }
}

test "a yearly bill has both a cost and a due month, or neither" {
  tax = `"name": "Tax", "kind": "yearly_bill"`
  bill = with_envelope(tax + `, "cost": 0.01, "due": "2026-10"`).envelopes[0]
  expect bill.cost == Cost.of(0.01) and bill.due == time.YearMonth { year: 2026, month: 10 }
  expect with_envelope(tax + `, "cost": null, "due": null`) == with_envelope(tax)

  half = each(`"cost": 900`, `"due": "2026-10"`, `"cost": 900, "due": null`)
  expect with_envelope(tax + ", " + half) fails json.Error { path: "envelopes[0]", .. }
}

test "a cost is above zero, and it's due in a month" {
  (fields, path) = each(
    (`"cost": 0, "due": "2026-10"`, "envelopes[0].cost"),
    (`"cost": -900, "due": "2026-10"`, "envelopes[0].cost"),
    (`"cost": 900.005, "due": "2026-10"`, "envelopes[0].cost"),
    (`"cost": 900, "due": "2026-10-01"`, "envelopes[0].due"),
  )
  expect with_envelope(`"name": "Tax", "kind": "yearly_bill", ` + fields) fails json.Error {
    path,
    ..,
  }
}

test "no other kind of envelope has a cost or a due month" {
  kind = each(`"kind": "everyday", `, `"kind": "savings", `)
  fields = each(`"cost": 900`, `"due": "2026-10"`, `"cost": 900, "due": "2026-10"`)
  expect with_envelope(`"name": "Trip", ` + kind + fields) fails json.Error {
    path: "envelopes[0]",
    ..,
  }
}

test "only a leftover has an amount to keep, which isn't negative" {
  expect with_spill(`"what": "leftover", "above": 5`).spills[0].above == Kept.of(5)
  expect with_spill(`"what": "leftover", "above": -5`) fails json.Error { .. }
  expect with_spill(`"what": "overspending", "above": 5`) fails json.Error { .. }
}

test "the current month has to be a month" {
  value = each(`"2026-03-09"`, `"2026-13"`, `"2026-3"`, `"March"`, `""`, "202603", "null")
  expect parse(`{"envelopes": [], "current_month": ` + value + `}`) fails json.Error {
    path: "current_month",
    ..,
  }
}

test "an entry's optional field may be null" {
  expect with_envelope(`"name": "Tax", "kind": "savings", "category": null`) succeeds
  expect with_spill(`"what": "leftover", "above": null`) succeeds
}

test "a misspelled or repeated field is refused" {
  expect parse(`{"envelopes": [], "purchaces": []}`) fails json.Error { .. }
  expect parse(`{"envelopes": [], "purchases": [], "purchases": []}`) fails json.Error { .. }
}

test "a byte-order mark is skipped" {
  expect parse(concat(["\u{feff}", `{"envelopes": []}`])) == OldFile { envelopes: [] }
}
