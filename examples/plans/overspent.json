{
  "envelopes": [
    {"name": "Food", "kind": "everyday"},
    {"name": "Tax", "kind": "yearly_bill", "opening": 50, "cost": 150, "due": "2026-05"},
    {"name": "TV", "kind": "yearly_bill"},
    {"name": "Boiler", "kind": "yearly_bill", "cost": 120, "due": "2027-03", "category": "Boiler"}
  ],
  "purchases": [
    {"date": "2026-03-09", "envelope": "Food", "amount": 30},
    {"date": "2026-03-10", "envelope": "TV", "amount": 200},
    {"date": "2026-03-11", "envelope": "Boiler", "amount": 45}
  ]
}
