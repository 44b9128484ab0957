{
  "month": "2027-01",
  "opening_cash": 10000,
  "contracts": [
    {"id": "C3", "resident": "Cora Singh", "home": "3 Cedar Court", "moved_in": "2020-01-01",
     "entry_payment": 100000, "funding": "own_home", "guarantee": {"date": "2027-01-30"}},
    {"id": "A1", "resident": "Ada Okafor", "home": "1 Acacia Walk", "moved_in": "2020-01-01",
     "entry_payment": 50000, "funding": "queue"}
  ],
  "departures": [
    {"contract": "C3", "date": "2026-07-30"},
    {"contract": "A1", "date": "2026-03-01"}
  ],
  "resales": [
    {"contract": "C3", "date": "2027-01-15", "proceeds": 130000, "expected": true}
  ]
}
