{
  "month": "2027-01",
  "opening_cash": 1000,
  "contracts": [
    {"id": "A1", "resident": "Ada Okafor", "home": "1 Acacia Walk", "moved_in": "2020-01-01",
     "entry_payment": 50000, "funding": "queue"}
  ],
  "departures": [{"contract": "A1", "date": "2026-03-01"}],
  "fees": [{"contract": "A1", "amount": 250.5}],
  "hardships": [{"contract": "A1", "date": "2026-04-01", "reason": "Moving into care", "amount": 50000}],
  "payments": [{"contract": "A1", "date": "2026-04-30", "amount": 50000, "basis": "advance"}]
}
