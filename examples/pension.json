{
  "opening_unassigned": 120.00,
  "envelopes": [
    {"name": "Food", "kind": "everyday"},
    {"name": "Treats", "kind": "everyday", "opening": 15.00},
    {"name": "Heating", "kind": "everyday", "opening": 40.00},
    {"name": "Holiday", "kind": "savings", "opening": 600.00},
    {"name": "Property tax", "kind": "yearly_bill", "opening": 900.00},
    {"name": "Car insurance", "kind": "yearly_bill", "opening": 480.00}
  ],
  "spills": [
    {"from": "Food", "into": "Treats", "what": "overspending"},
    {"from": "Treats", "into": "Holiday", "what": "leftover", "above": 50.00}
  ],
  "income": [
    {"date": "2026-01-02", "amount": 950.00, "source": "Pension"},
    {"date": "2026-02-02", "amount": 950.00, "source": "Pension"}
  ],
  "allocations": [
    {"month": "2026-01", "envelope": "Food", "amount": 420.00},
    {"month": "2026-01", "envelope": "Treats", "amount": 60.00},
    {"month": "2026-01", "envelope": "Heating", "amount": 180.00},
    {"month": "2026-01", "envelope": "Holiday", "amount": 80.00},
    {"month": "2026-01", "envelope": "Property tax", "amount": 150.00},
    {"month": "2026-01", "envelope": "Car insurance", "amount": 60.00},
    {"month": "2026-02", "envelope": "Food", "amount": 420.00},
    {"month": "2026-02", "envelope": "Treats", "amount": 60.00},
    {"month": "2026-02", "envelope": "Heating", "amount": 180.00},
    {"month": "2026-02", "envelope": "Holiday", "amount": 80.00},
    {"month": "2026-02", "envelope": "Property tax", "amount": 150.00},
    {"month": "2026-02", "envelope": "Car insurance", "amount": 60.00}
  ],
  "purchases": [
    {"date": "2026-01-09", "envelope": "Food", "amount": 231.40, "payee": "Grocer"},
    {"date": "2026-01-17", "envelope": "Treats", "amount": 18.50, "payee": "Tea room"},
    {"date": "2026-01-23", "envelope": "Food", "amount": 204.85, "payee": "Grocer"},
    {"date": "2026-01-28", "envelope": "Heating", "amount": 265.30, "payee": "Gas company"},
    {"date": "2026-02-06", "envelope": "Food", "amount": 398.10, "payee": "Grocer"},
    {"date": "2026-02-14", "envelope": "Treats", "amount": 24.00, "payee": "Florist"},
    {"date": "2026-02-20", "envelope": "Car insurance", "amount": 590.00, "payee": "Insurer"},
    {"date": "2026-02-26", "envelope": "Heating", "amount": 152.75, "payee": "Gas company"}
  ]
}
