{
  "current_month": "2026-04",
  "envelopes": [
    {"name": "Food", "kind": "everyday"},
    {"name": "Holiday", "kind": "savings"},
    {"name": "Tax", "kind": "yearly_bill", "opening": 1000, "category": "House"}
  ],
  "spills": [
    {"from": "Food", "into": "Tax", "what": "overspending"},
    {"from": "Tax", "into": "Holiday", "what": "leftover", "above": 900}
  ],
  "purchases": [
    {"date": "2026-03-09", "envelope": "Food", "amount": 30}
  ]
}
