[
  {
    "name": "CPA",
    "start": "2025-01-01",
    "cycle_months": 12,
    "hours": 20,
    "minimums": {"ethics": 2},
    "caps": {"online": 8},
    "formats": ["live"],
    "carryover": 5,
    "grace_days": 60
  },
  {
    "name": "Bar",
    "start": "2023-07-01",
    "cycle_months": 24,
    "hours": 12,
    "minimums": {"ethics": 3},
    "subjects": ["law"],
    "formats": ["live", "online"],
    "grace_days": 30
  }
]
