{
  "month": "2027-01",
  "opening_cash": 10000,
  "contracts": [
    {"id": "A1", "resident": "Ada Okafor", "home": "1 Acacia Walk", "moved_in": "2020-01-01",
     "entry_payment": 200000, "funding": "queue"},
    {"id": "B2", "resident": "Bill Tran", "home": "2 Banksia Row", "moved_in": "2020-01-01",
     "entry_payment": 90000, "funding": "queue"}
  ],
  "departures": [
    {"contract": "A1", "date": "2026-03-01"},
    {"contract": "B2", "date": "2026-09-01"}
  ],
  "hardships": [
    {"contract": "B2", "date": "2026-11-02", "amount": 5000, "reason": "Moving into care"},
    {"contract": "B2", "date": "2026-12-01", "amount": 5000, "reason": "Moving into care"}
  ],
  "payments": [
    {"contract": "B2", "date": "2026-12-31", "amount": 5000, "basis": "advance"},
    {"contract": "B2", "date": "2026-12-31", "amount": 5000, "basis": "advance"}
  ]
}
