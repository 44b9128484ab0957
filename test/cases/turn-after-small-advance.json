{
  "month": "2027-01",
  "smallest_payment": 2000,
  "opening_cash": 700,
  "contracts": [
    {"id": "A1", "resident": "Ada Okafor", "home": "1 Acacia Walk", "moved_in": "2020-01-01",
     "entry_payment": 50000, "funding": "queue"},
    {"id": "C3", "resident": "Cora Singh", "home": "3 Cedar Court", "moved_in": "2020-01-01",
     "entry_payment": 100000, "funding": "own_home"}
  ],
  "departures": [
    {"contract": "A1", "date": "2026-06-30"},
    {"contract": "C3", "date": "2026-08-31"}
  ],
  "hardships": [
    {"contract": "C3", "date": "2026-12-01", "amount": 40000, "reason": "Moving into care"}
  ],
  "payments": [
    {"contract": "A1", "date": "2026-12-31", "amount": 49750, "basis": "queue"}
  ],
  "cash": [
    {"date": "2027-03-10", "amount": 50000}
  ]
}
