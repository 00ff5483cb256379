{
  "old": {"splits": {"Tide": [{"owners": {"Mara": "100%"}}]}},
  "new": {"splits": {"Tide": [
    {"scope": {"through": "2025-05-31"}, "owners": {"Mara": "100%"}},
    {"scope": {"from": "2025-06-01"}, "owners": {"Mara": "50%", "Theo": "50%"}}
  ]}},
  "statement_files": [{
    "file": "q2.csv",
    "columns": {"song": "Title", "territory": "Country", "period": "Month", "amount": "Net"},
    "rate": "1.08",
    "titles": {"TIDE (Live)": "Tide"}
  }]
}
