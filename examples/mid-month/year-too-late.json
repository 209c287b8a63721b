{
  "current_month": "2062-03",
  "envelopes": [
    {"name": "Food", "kind": "everyday"},
    {"name": "Holiday", "kind": "savings"}
  ],
  "spills": [
    {"from": "Food", "into": "Holiday", "what": "leftover"}
  ],
  "allocations": [
    {"month": "2026-02", "envelope": "Food", "amount": 100},
    {"month": "2026-03", "envelope": "Food", "amount": 360}
  ]
}
