{
  "month": "2027-01",
  "opening_cash": 100000,
  "contracts": [
    {"id": "A1", "resident": "Ada Okafor", "home": "1 Acacia Walk", "moved_in": "2020-01-01",
     "entry_payment": 90000, "funding": "own_home"},
    {"id": "B2", "resident": "Bill Tran", "home": "2 Banksia Row", "moved_in": "2020-01-01",
     "entry_payment": 200000, "funding": "queue"},
    {"id": "D4", "resident": "Des Murphy", "home": "1 Acacia Walk", "moved_in": "2026-12-01",
     "entry_payment": 100000, "funding": "queue"}
  ],
  "departures": [
    {"contract": "A1", "date": "2026-06-30"},
    {"contract": "B2", "date": "2026-01-31"}
  ]
}
