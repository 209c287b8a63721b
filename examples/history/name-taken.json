{
  "envelopes": [
    {"name": "Food", "kind": "everyday", "opening": 40},
    {"name": "Bus", "kind": "everyday", "opening": 10},
    {"name": "Papers", "kind": "everyday", "opening": 5},
    {"name": "Treats", "kind": "everyday", "opening": 20},
    {"name": "Holiday", "kind": "savings", "opening": 600, "category": "food + 3 more"},
    {"name": "Tax", "kind": "yearly_bill", "opening": 900}
  ]
}
