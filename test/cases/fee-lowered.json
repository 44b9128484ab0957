{
  "month": "2027-02",
  "contracts": [
    {"id": "A1", "resident": "Ada Okafor", "home": "1 Acacia Walk", "moved_in": "2020-01-01",
     "entry_payment": 100000, "funding": "own_home"},
    {"id": "B2", "resident": "Bill Tran", "home": "2 Banksia Row", "moved_in": "2020-01-01",
     "entry_payment": 200000, "funding": "queue", "guarantee": {"date": "2027-02-28"}}
  ],
  "departures": [
    {"contract": "A1", "date": "2026-06-30"},
    {"contract": "B2", "date": "2026-07-31"}
  ],
  "fees": [
    {"contract": "A1", "amount": 4750, "description": "Repairs"}
  ],
  "resales": [
    {"contract": "A1", "date": "2027-01-10", "proceeds": 150000}
  ],
  "cash": [
    {"date": "2027-02-05", "amount": 50000}
  ],
  "payments": [
    {"contract": "A1", "date": "2027-01-31", "amount": 95000, "basis": "own_home"},
    {"contract": "B2", "date": "2027-01-31", "amount": 55000, "basis": "queue"}
  ]
}
