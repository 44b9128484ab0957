{
  "month": "2027-01",
  "opening_cash": 1000,
  "contracts": [
    {"id": "A1", "resident": "Ada Okafor", "home": "1 Acacia Walk", "moved_in": "2020-01-01",
     "entry_payment": 200000, "funding": "queue", "exit_fee": {"percent_per_year": 5, "max_percent": 30}}
  ],
  "departures": [{"contract": "A1", "date": "2026-03-01"}],
  "fees": [{"contract": "A1", "amount": 250}],
  "payments": [{"contract": "A1", "date": "2026-11-30", "amount": 140000.01, "basis": "queue"}]
}
