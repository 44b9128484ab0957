{
  "month": "2027-01",
  "smallest_payment": 2000,
  "contracts": [
    {"id": "A1", "resident": "Ada Okafor", "home": "1 Acacia Walk", "moved_in": "2020-01-01",
     "entry_payment": 200000, "funding": "queue", "guarantee": {"date": "2026-12-31"}},
    {"id": "B2", "resident": "Bill Tran", "home": "2 Banksia Row", "moved_in": "2020-01-01",
     "entry_payment": 90000, "funding": "queue", "guarantee": {"date": "2027-11-30"}}
  ],
  "departures": [
    {"contract": "A1", "date": "2026-06-30"},
    {"contract": "B2", "date": "2026-07-31"}
  ],
  "cash": [
    {"date": "2027-01-15", "amount": 800},
    {"date": "2027-02-15", "amount": 800},
    {"date": "2027-03-15", "amount": 800}
  ]
}
