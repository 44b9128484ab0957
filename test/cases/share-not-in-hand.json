{
  "month": "2027-02",
  "opening_cash": 100,
  "contracts": [
    {"id": "A1", "resident": "Ada Okafor", "home": "1 Acacia Walk", "moved_in": "2020-01-01",
     "entry_payment": 100000, "funding": "own_home"}
  ],
  "departures": [
    {"contract": "A1", "date": "2026-06-30"}
  ],
  "resales": [
    {"contract": "A1", "date": "2027-01-10", "proceeds": 150000}
  ],
  "cash": [
    {"date": "2027-02-05", "amount": 150000}
  ]
}
