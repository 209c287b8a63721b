{
  "current_month": "2026-03",
  "envelopes": [
    {"name": "Food", "kind": "everyday"},
    {"name": "Treats", "kind": "everyday"},
    {"name": "Holiday", "kind": "savings"}
  ],
  "spills": [
    {"from": "Treats", "into": "Holiday", "what": "leftover"},
    {"from": "Food", "into": "Treats", "what": "leftover"}
  ],
  "income": [
    {"date": "2026-01-02", "amount": 100}
  ],
  "allocations": [
    {"month": "2026-01", "envelope": "Food", "amount": 100}
  ]
}
