{
  "month": "2027-01",
  "smallest_payment": 2000,
  "opening_cash": 900,
  "contracts": [
    {"id": "A1", "resident": "Ada Okafor", "home": "1 Acacia Walk", "moved_in": "2020-01-01",
     "entry_payment": 50000, "funding": "queue"},
    {"id": "B2", "resident": "Bill Tran", "home": "2 Banksia Row", "moved_in": "2020-01-01",
     "entry_payment": 60000, "funding": "queue", "guarantee": {"date": "2027-01-20"}},
    {"id": "C3", "resident": "Cora Singh", "home": "3 Cedar Court", "moved_in": "2020-01-01",
     "entry_payment": 70000, "funding": "own_home"}
  ],
  "departures": [
    {"contract": "A1", "date": "2026-06-30"},
    {"contract": "B2", "date": "2026-07-31"},
    {"contract": "C3", "date": "2026-08-31"}
  ],
  "resales": [
    {"contract": "C3", "date": "2027-02-10", "proceeds": 80000}
  ],
  "hardships": [
    {"contract": "C3", "date": "2026-09-01", "amount": 69900, "reason": "Moving into care"}
  ],
  "payments": [
    {"contract": "A1", "date": "2026-12-31", "amount": 49700, "basis": "queue"},
    {"contract": "A1", "date": "2026-12-31", "amount": 50, "basis": "queue"},
    {"contract": "B2", "date": "2026-12-31", "amount": 59600, "basis": "guarantee"},
    {"contract": "C3", "date": "2026-12-31", "amount": 69900, "basis": "advance"}
  ]
}
