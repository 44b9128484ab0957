{
  "month": "2027-01",
  "opening_cash": 20000,
  "delay_months": 2,
  "contracts": [
    {"id": "B2", "resident": "Bill Tran", "home": "2 Banksia Row", "moved_in": "2020-01-01",
     "entry_payment": 200000, "funding": "queue", "guarantee": {"date": "2027-03-31"}},
    {"id": "D4", "resident": "Des Murphy", "home": "4 Daisy Lane", "moved_in": "2020-01-01",
     "entry_payment": 100000, "funding": "own_home", "guarantee": {"date": "2027-05-31"}}
  ],
  "departures": [
    {"contract": "B2", "date": "2026-06-30"},
    {"contract": "D4", "date": "2026-11-30"}
  ],
  "resales": [
    {"contract": "B2", "date": "2027-03-05", "proceeds": 150000, "expected": true},
    {"contract": "D4", "date": "2027-04-20", "proceeds": 130000, "expected": true}
  ]
}
