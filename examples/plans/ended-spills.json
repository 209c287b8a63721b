{
  "current_month": "2026-04",
  "envelopes": [
    {"name": "Food", "kind": "everyday"},
    {"name": "Car", "kind": "yearly_bill", "opening": 300, "cost": 600, "due": "2026-06"},
    {"name": "Tax", "kind": "yearly_bill", "cost": 90, "due": "2026-06"},
    {"name": "TV", "kind": "yearly_bill", "opening": 20}
  ],
  "spills": [
    {"from": "Car", "into": "Tax", "what": "leftover"},
    {"from": "TV", "into": "Car", "what": "overspending"},
    {"from": "Tax", "into": "Food", "what": "leftover", "above": 90},
    {"from": "TV", "into": "Tax", "what": "leftover"},
    {"from": "TV", "into": "Food", "what": "leftover"},
    {"from": "Car", "into": "Food", "what": "overspending"}
  ]
}
