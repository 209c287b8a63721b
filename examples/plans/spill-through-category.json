{
  "current_month": "2026-03",
  "envelopes": [
    {"name": "Tax", "kind": "yearly_bill", "opening": 900, "cost": 900, "due": "2026-04"},
    {"name": "TV", "kind": "yearly_bill"},
    {"name": "Car", "kind": "yearly_bill", "opening": -200, "category": "Car"}
  ],
  "spills": [
    {"from": "Car", "into": "TV", "what": "overspending"},
    {"from": "Car", "into": "Tax", "what": "leftover"}
  ]
}
