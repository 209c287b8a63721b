{
  "current_month": "2026-10",
  "envelopes": [
    {"name": "Tax", "kind": "yearly_bill", "opening": 99.99, "cost": 300, "due": "2026-12"},
    {"name": "Car", "kind": "yearly_bill", "cost": 100, "due": "2027-01"}
  ]
}
