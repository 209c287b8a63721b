{
  "current_month": "2026-03",
  "envelopes": [
    {"name": "Car", "kind": "yearly_bill", "opening": 550, "cost": 660, "due": "2026-03"},
    {"name": "Tax", "kind": "yearly_bill", "opening": 950, "cost": 900, "due": "2026-04"},
    {"name": "Holiday", "kind": "savings"}
  ],
  "spills": [
    {"from": "Tax", "into": "Holiday", "what": "leftover", "above": 900}
  ],
  "allocations": [
    {"month": "2026-03", "envelope": "Car", "amount": 55}
  ]
}
