{
  "month": "2027-01",
  "opening_cash": 10000,
  "contracts": [
    {"id": "A1", "resident": "Ada Okafor", "home": "1 Acacia Walk", "moved_in": "2020-01-01",
     "entry_payment": 50000, "funding": "queue", "guarantee": {"date": "2026-11-30"}},
    {"id": "B2", "resident": "Bill Tran", "home": "2 Banksia Row", "moved_in": "2020-01-01",
     "entry_payment": 100000, "funding": "queue", "guarantee": {"date": "2027-01-20"}}
  ],
  "departures": [
    {"contract": "A1", "date": "2026-03-01"},
    {"contract": "B2", "date": "2026-07-20"}
  ],
  "cash": [
    {"date": "2027-01-20", "amount": 70000},
    {"date": "2027-01-21", "amount": 90000}
  ]
}
