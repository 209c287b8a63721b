{
  "envelopes": [
    {"name": "Tax", "kind": "yearly_bill", "opening": 900, "cost": 1000, "due": "2027-01"},
    {"name": "Car", "kind": "yearly_bill", "opening": 400, "cost": 600, "due": "2026-05"}
  ],
  "purchases": [
    {"date": "2026-03-09", "envelope": "Car", "amount": 600}
  ]
}
