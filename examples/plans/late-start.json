{
  "current_month": "2026-06",
  "envelopes": [
    {"name": "Tax", "kind": "yearly_bill", "opening": 900, "cost": 900, "due": "2028-06"},
    {"name": "Car", "kind": "yearly_bill", "opening": 400, "cost": 100, "due": "2025-07"}
  ],
  "spills": [
    {"from": "Car", "into": "Tax", "what": "overspending"}
  ],
  "purchases": [
    {"date": "2026-03-09", "envelope": "Car", "amount": 600}
  ]
}
