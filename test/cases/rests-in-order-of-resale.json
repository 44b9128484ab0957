{
  "month": "2027-01",
  "opening_cash": 400,
  "contracts": [
    {"id": "A1", "resident": "Ada Okafor", "home": "1 Acacia Walk", "moved_in": "2020-01-01",
     "entry_payment": 100000, "funding": "own_home"},
    {"id": "B2", "resident": "Bill Tran", "home": "2 Banksia Row", "moved_in": "2020-01-01",
     "entry_payment": 80000, "funding": "own_home"}
  ],
  "departures": [
    {"contract": "A1", "date": "2026-03-01"},
    {"contract": "B2", "date": "2026-06-01"}
  ],
  "fees": [
    {"contract": "A1", "amount": 4750},
    {"contract": "B2", "amount": 1700}
  ],
  "resales": [
    {"contract": "A1", "date": "2026-11-20", "proceeds": 150000},
    {"contract": "B2", "date": "2026-11-10", "proceeds": 120000}
  ],
  "cash": [
    {"date": "2027-03-05", "amount": 1000}
  ],
  "payments": [
    {"contract": "A1", "date": "2026-11-30", "amount": 95000, "basis": "own_home"},
    {"contract": "B2", "date": "2026-11-30", "amount": 78000, "basis": "own_home"}
  ]
}
