{
  "envelopes": [
    {"name": "Food", "kind": "everyday"},
    {"name": "Tax", "kind": "yearly_bill", "opening": 725, "cost": 900, "due": "2026-06"}
  ],
  "income": [
    {"date": "2026-03-02", "amount": 500}
  ],
  "allocations": [
    {"month": "2026-03", "envelope": "Food", "amount": 400},
    {"month": "2026-03", "envelope": "Tax", "amount": 75}
  ],
  "purchases": [
    {"date": "2026-03-09", "envelope": "Food", "amount": 380.5}
  ]
}
