{
  "current_month": "2026-04",
  "envelopes": [
    {"name": "Roof", "kind": "yearly_bill", "cost": 2300, "due": "2028-04"},
    {"name": "TV", "kind": "yearly_bill", "cost": 180, "due": "2026-09"}
  ]
}
