{
  "current_month": "2026-03",
  "envelopes": [
    {"name": "Gifts", "kind": "savings"},
    {"name": "Car", "kind": "yearly_bill", "cost": 600, "due": "2026-06"}
  ],
  "allocations": [
    {"month": "2026-03", "envelope": "Car", "amount": 50},
    {"month": "2026-12", "envelope": "Gifts", "amount": 100}
  ]
}
