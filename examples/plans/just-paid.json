{
  "current_month": "2026-03",
  "envelopes": [
    {"name": "Car", "kind": "yearly_bill", "opening": 1200, "cost": 1200, "due": "2026-03"},
    {"name": "Tax", "kind": "yearly_bill", "opening": 900, "cost": 900, "due": "2026-04"},
    {"name": "TV", "kind": "yearly_bill"},
    {"name": "Holiday", "kind": "savings"}
  ],
  "spills": [
    {"from": "Holiday", "into": "TV", "what": "leftover", "above": 500}
  ],
  "purchases": [
    {"date": "2026-03-05", "envelope": "Car", "amount": 1200}
  ]
}
