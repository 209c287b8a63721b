{
  "current_month": "2026-04",
  "envelopes": [
    {"name": "Food", "kind": "everyday"},
    {"name": "Heating", "kind": "everyday"},
    {"name": "Holiday", "kind": "savings", "opening": 500}
  ],
  "spills": [
    {"from": "Food", "into": "Holiday", "what": "overspending"}
  ],
  "purchases": [
    {"date": "2026-03-09", "envelope": "Food", "amount": 30},
    {"date": "2026-03-20", "envelope": "Heating", "amount": 45}
  ]
}
