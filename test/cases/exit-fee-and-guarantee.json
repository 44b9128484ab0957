{
  "month": "2027-01",
  "opening_cash": 200000,
  "contracts": [
    {"id": "A1", "resident": "Ada Okafor", "home": "1 Acacia Walk", "moved_in": "2012-05-01",
     "entry_payment": 300000, "funding": "queue",
     "exit_fee": {"percent_per_year": 3, "max_percent": 30}},
    {"id": "B2", "resident": "Bill Tran", "home": "2 Banksia Row", "moved_in": "2024-08-31",
     "entry_payment": 100000.99, "funding": "queue",
     "exit_fee": {"percent_per_year": 3, "max_percent": 30},
     "guarantee": {"months_after_leaving": 3}}
  ],
  "departures": [
    {"contract": "A1", "date": "2026-10-01"},
    {"contract": "B2", "date": "2026-11-30"}
  ]
}
