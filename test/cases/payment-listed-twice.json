{
  "month": "2027-01",
  "opening_cash": 1000,
  "contracts": [
    {"id": "A1", "resident": "Ada Okafor", "home": "1 Acacia Walk", "moved_in": "2020-01-01",
     "entry_payment": 1000, "funding": "queue"}
  ],
  "departures": [
    {"contract": "A1", "date": "2026-06-30"}
  ],
  "payments": [
    {"contract": "A1", "date": "2026-12-31", "amount": 500, "basis": "queue"},
    {"contract": "A1", "date": "2026-12-31", "amount": 500, "basis": "queue"}
  ]
}
