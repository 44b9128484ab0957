{
  "month": "2027-01",
  "opening_cash": 120000,
  "delay_months": 3,
  "contracts": [
    {"id": "A1", "resident": "Ada Okafor", "home": "1 Acacia Walk", "moved_in": "2020-01-01",
     "entry_payment": 150000, "funding": "queue"},
    {"id": "B2", "resident": "Bill Tran", "home": "2 Banksia Row", "moved_in": "2020-01-01",
     "entry_payment": 200000, "funding": "queue", "guarantee": {"date": "2027-06-30"}}
  ],
  "departures": [
    {"contract": "A1", "date": "2026-03-01"},
    {"contract": "B2", "date": "2026-06-30"}
  ],
  "resales": [
    {"contract": "A1", "date": "2027-05-10", "proceeds": 250000, "expected": true}
  ],
  "cash": [
    {"date": "2027-05-20", "amount": 30000, "expected": false}
  ]
}
