{
  "envelopes": [{"name": "Heating", "kind": "everyday", "opening": -30}],
  "income": [{"date": "2026-01-02", "amount": 100}],
  "allocations": [{"month": "2026-01", "envelope": "Heating", "amount": 100}],
  "purchases": [{"date": "2026-01-28", "envelope": "Heating", "amount": 60}]
}
