[
  {
    "name": "CPA",
    "start": "2025-01-01",
    "cycle_months": 12,
    "hours": 20,
    "minimums": {"ethics": 2},
    "caps": {"online": 8},
    "carryover": 5,
    "grace_days": 60
  },
  {
    "name": "Bar",
    "start": "2023-07-01",
    "cycle_months": 24,
    "hours": 12,
    "minimums": {"ethics": 3},
    "subjects": ["law"],
    "grace_days": 30
  }
]
