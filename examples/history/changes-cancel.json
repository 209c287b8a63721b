{
  "current_month": "2026-02",
  "opening_unassigned": 120,
  "envelopes": [
    {"name": "Heating", "kind": "everyday", "opening": -30},
    {"name": "Food", "kind": "everyday"},
    {"name": "Holiday", "kind": "savings", "opening": 500}
  ],
  "spills": [
    {"from": "Food", "into": "Heating", "what": "leftover"}
  ],
  "income": [
    {"date": "2026-01-02", "amount": 500}
  ],
  "allocations": [
    {"month": "2026-01", "envelope": " food", "amount": 400},
    {"month": "2026-01", "envelope": "HEATING", "amount": 60},
    {"month": "2026-01", "envelope": "Heating", "amount": 40}
  ],
  "purchases": [
    {"date": "2026-01-09", "envelope": "Food", "amount": 382.5},
    {"date": "2026-01-12", "envelope": "FOOD", "amount": -12.5},
    {"date": "2026-01-28", "envelope": "Heating", "amount": 90}
  ]
}
