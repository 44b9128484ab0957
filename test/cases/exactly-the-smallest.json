{
  "month": "2027-01",
  "smallest_payment": 2000,
  "opening_cash": 52000,
  "contracts": [
    {"id": "A1", "resident": "Ada Okafor", "home": "1 Acacia Walk", "moved_in": "2020-01-01",
     "entry_payment": 50000, "funding": "queue"},
    {"id": "B2", "resident": "Bill Tran", "home": "2 Banksia Row", "moved_in": "2020-01-01",
     "entry_payment": 90000, "funding": "queue"}
  ],
  "departures": [
    {"contract": "A1", "date": "2026-06-30"},
    {"contract": "B2", "date": "2026-07-31"}
  ],
  "cash": [
    {"date": "2027-02-10", "amount": 1999.99},
    {"date": "2027-03-10", "amount": 0.01}
  ]
}
