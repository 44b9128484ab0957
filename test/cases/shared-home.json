{
  "month": "2027-01",
  "contracts": [
    {"id": "A1", "resident": "Ada Okafor", "home": "1 Acacia Walk", "moved_in": "2020-01-01",
     "entry_payment": 90000, "funding": "own_home"},
    {"id": "B2", "resident": "Bill Tran", "home": "1 Acacia Walk", "moved_in": "2020-01-01",
     "entry_payment": 90000, "funding": "own_home"}
  ],
  "departures": [
    {"contract": "A1", "date": "2026-06-30"},
    {"contract": "B2", "date": "2026-06-30"}
  ],
  "resales": [
    {"contract": "A1", "date": "2027-01-12", "proceeds": 180000}
  ]
}
