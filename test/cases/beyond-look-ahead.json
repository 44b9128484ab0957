{
  "month": "2027-01",
  "opening_cash": 50000,
  "look_ahead_months": 2,
  "contracts": [
    {"id": "A1", "resident": "Ada Okafor", "home": "1 Acacia Walk", "moved_in": "2020-01-01",
     "entry_payment": 200000, "funding": "queue"},
    {"id": "B2", "resident": "Bill Tran", "home": "2 Banksia Row", "moved_in": "2020-01-01",
     "entry_payment": 80000, "funding": "queue", "guarantee": {"date": "2027-04-30"}}
  ],
  "departures": [
    {"contract": "A1", "date": "2026-03-01"},
    {"contract": "B2", "date": "2026-09-01"}
  ],
  "cash": [
    {"date": "2027-02-10", "amount": 30000}
  ]
}
