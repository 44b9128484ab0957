{
  "month": "2027-01",
  "opening_cash": 0,
  "contracts": [
    {"id": "A1", "resident": "Ada Okafor", "home": "1 Acacia Walk", "moved_in": "2020-01-01",
     "entry_payment": 100000, "funding": "queue"},
    {"id": "B2", "resident": "Bill Tran", "home": "2 Banksia Row", "moved_in": "2020-01-01",
     "entry_payment": 200000, "funding": "own_home", "guarantee": {"date": "2027-03-15"}},
    {"id": "C3", "resident": "Cora Singh", "home": "3 Cedar Court", "moved_in": "2020-01-01",
     "entry_payment": 150000, "funding": "own_home"},
    {"id": "D4", "resident": "Des Murphy", "home": "4 Daisy Lane", "moved_in": "2020-01-01",
     "entry_payment": 120000, "funding": "own_home"}
  ],
  "departures": [
    {"contract": "A1", "date": "2026-03-01"},
    {"contract": "B2", "date": "2026-09-15"},
    {"contract": "C3", "date": "2026-10-01"},
    {"contract": "D4", "date": "2026-11-01"}
  ],
  "resales": [
    {"contract": "B2", "date": "2027-03-05", "proceeds": 180000},
    {"contract": "C3", "date": "2027-03-10", "proceeds": 190000},
    {"contract": "D4", "date": "2027-03-20", "proceeds": 130000}
  ]
}
