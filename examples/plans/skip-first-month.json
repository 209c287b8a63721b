{
  "envelopes": [
    {"name": "Food", "kind": "everyday"},
    {"name": "Tax", "kind": "yearly_bill", "cost": 240, "due": "2026-09"}
  ],
  "income": [
    {"date": "2026-06-01", "amount": 500}
  ],
  "allocations": [
    {"month": "2026-06", "envelope": "Food", "amount": 300},
    {"month": "2026-06", "envelope": "Tax", "amount": 100}
  ],
  "purchases": [
    {"date": "2026-06-10", "envelope": "Food", "amount": 280},
    {"date": "2026-06-12", "envelope": "Tax", "amount": 150}
  ]
}
