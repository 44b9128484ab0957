{
  "month": "2027-01",
  "contracts": [
    {"id": "A1", "resident": "Ada Okafor", "home": "1 Acacia Walk", "moved_in": "2020-01-01",
     "entry_payment": 100000, "funding": "own_home", "guarantee": {"date": "2026-09-30"}}
  ],
  "departures": [
    {"contract": "A1", "date": "2026-03-01"}
  ],
  "fees": [
    {"contract": "A1", "amount": 4750}
  ],
  "resales": [
    {"contract": "A1", "date": "2026-11-10", "proceeds": 150000}
  ],
  "cash": [
    {"date": "2027-01-05", "amount": 50000}
  ],
  "payments": [
    {"contract": "A1", "date": "2026-09-30", "amount": 95000, "basis": "guarantee"}
  ]
}
