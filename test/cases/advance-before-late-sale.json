{
  "month": "2027-01",
  "opening_cash": 210000,
  "delay_months": 2,
  "contracts": [
    {"id": "A1", "resident": "Ada Okafor", "home": "1 Acacia Walk", "moved_in": "2020-01-01",
     "entry_payment": 50000, "funding": "queue"},
    {"id": "B2", "resident": "Bill Tran", "home": "2 Banksia Row", "moved_in": "2020-01-01",
     "entry_payment": 200000, "funding": "queue", "guarantee": {"date": "2027-06-30"}},
    {"id": "C3", "resident": "Cora Singh", "home": "3 Cedar Court", "moved_in": "2020-01-01",
     "entry_payment": 100000, "funding": "own_home"}
  ],
  "departures": [
    {"contract": "A1", "date": "2026-03-01"},
    {"contract": "B2", "date": "2026-06-30"},
    {"contract": "C3", "date": "2026-10-15"}
  ],
  "resales": [
    {"contract": "C3", "date": "2027-05-12", "proceeds": 100000, "expected": true}
  ],
  "hardships": [
    {"contract": "C3", "date": "2026-12-01", "amount": 40000, "reason": "Moving into care"}
  ]
}
