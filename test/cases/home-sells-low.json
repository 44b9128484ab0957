{
  "month": "2027-01",
  "contracts": [
    {"id": "A1", "resident": "Ada Okafor", "home": "1 Acacia Walk", "moved_in": "2020-01-01",
     "entry_payment": 100000, "funding": "own_home"},
    {"id": "B2", "resident": "Bill Tran", "home": "2 Banksia Row", "moved_in": "2020-01-01",
     "entry_payment": 50000, "funding": "queue"},
    {"id": "C3", "resident": "Cora Singh", "home": "3 Cedar Court", "moved_in": "2018-06-01",
     "entry_payment": 40000, "funding": "queue"},
    {"id": "D4", "resident": "Des Murphy", "home": "4 Daisy Lane", "moved_in": "2020-01-01",
     "entry_payment": 30000, "funding": "queue"}
  ],
  "departures": [
    {"contract": "A1", "date": "2026-02-01"},
    {"contract": "B2", "date": "2026-09-01"},
    {"contract": "C3", "date": "2026-09-01"},
    {"contract": "D4", "date": "2027-01-20"}
  ],
  "resales": [
    {"contract": "A1", "date": "2027-01-12", "proceeds": 85000}
  ],
  "cash": [
    {"date": "2027-03-01", "amount": 110000}
  ]
}
