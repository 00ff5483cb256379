{
  "old": {"splits": {"Tide": [{"owners": {"Mara": "100%"}}]}},
  "new": {"splits": {"Tide": [{"owners": {"Mara": "50%", "Theo": "50%"}}]}},
  "statements": [{"song": "Tide", "territory": "US", "date": "2025-06-30", "amount": 100.00}],
  "forecast": [{"song": "Tide", "territory": "US", "date": "2027-06-30", "amount": 120.00}]
}
