{
  "old": {
    "splits": {
      "Night Bus": [{"owners": {"Mara": "100%"}}],
      "Last Stop": [{"owners": {"DJ Okoro": "80%"}, "samples": {"Night Bus": "20%"}}]
    },
    "deals": {
      "Mara": [{"cuts": {"Northlight": "25%"}}],
      "Northlight": [{"scope": {"territories": ["DE"]}, "cuts": {"Nordlicht": "20%"}}]
    }
  },
  "new": {
    "splits": {
      "Night Bus": [
        {"owners": {"Mara": "2/3", "Theo": "1/3"}},
        {
          "scope": {"territories": ["DE"], "from": "2026-01-01"},
          "owners": {"Mara": "60%", "Theo": "30%"},
          "disputed": {"German lyrics": "10%"}
        }
      ]
    }
  },
  "statements": [
    {"song": "Night Bus", "territory": "US", "date": "2025-06-30", "amount": 3000.00},
    {"song": "Night Bus", "territory": "DE", "date": "2026-06-30", "amount": 1000.00},
    {"song": "Last Stop", "territory": "US", "date": "2026-06-30", "amount": 1500.00}
  ],
  "forecast": [
    {"song": "Night Bus", "territory": "US", "date": "2027-06-30", "amount": 2400.00},
    {"song": "Night Bus", "territory": "DE", "date": "2027-06-30", "amount": 1000.00},
    {"song": "Night Bus", "territory": "US", "date": "2027-12-31", "amount": 1800.00}
  ],
  "recoupment_rate": "50%"
}
