{
  "month": "2027-01",
  "smallest_payment": 2000,
  "opening_cash": 101500,
  "contracts": [
    {"id": "A1", "resident": "Ada Okafor", "home": "1 Acacia Walk", "moved_in": "2020-01-01",
     "entry_payment": 50000, "funding": "queue"},
    {"id": "B2", "resident": "Bill Tran", "home": "2 Banksia Row", "moved_in": "2020-01-01",
     "entry_payment": 100000, "funding": "queue", "guarantee": {"date": "2027-03-31"}}
  ],
  "departures": [
    {"contract": "A1", "date": "2026-06-30"},
    {"contract": "B2", "date": "2026-07-31"}
  ],
  "cash": [
    {"date": "2027-04-10", "amount": 600}
  ]
}
