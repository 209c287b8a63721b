{
  "current_month": "2026-11",
  "envelopes": [
    {"name": "Car", "kind": "yearly_bill", "opening": 650, "cost": 600, "due": "2025-12"}
  ]
}
