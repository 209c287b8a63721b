{
  "current_month": "2026-12",
  "envelopes": [
    {"name": "TV", "kind": "yearly_bill", "opening": -20, "cost": 120, "due": "2027-01"},
    {"name": "Car", "kind": "yearly_bill", "opening": 100, "cost": 400, "due": "2026-12"},
    {"name": "Tax", "kind": "yearly_bill", "opening": 900, "cost": 900, "due": "2026-12"}
  ]
}
