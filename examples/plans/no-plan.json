{
  "envelopes": [
    {"name": "Tax", "kind": "yearly_bill", "opening": -20, "cost": 900, "due": "2062-06"},
    {"name": "TV", "kind": "yearly_bill", "opening": 10}
  ]
}
