{
  "month": "2027-01",
  "smallest_payment": 2000,
  "opening_cash": 2500,
  "contracts": [
    {"id": "A1", "resident": "Ada Okafor", "home": "1 Acacia Walk", "moved_in": "2020-01-01",
     "entry_payment": 100000, "funding": "own_home"},
    {"id": "B2", "resident": "Bill Tran", "home": "2 Banksia Row", "moved_in": "2020-01-01",
     "entry_payment": 100000, "funding": "own_home"}
  ],
  "departures": [
    {"contract": "A1", "date": "2026-06-30"},
    {"contract": "B2", "date": "2026-07-31"}
  ],
  "hardships": [
    {"contract": "A1", "date": "2026-12-01", "amount": 1200, "reason": "Moving into care"},
    {"contract": "B2", "date": "2026-12-02", "amount": 4500, "reason": "Moving into care"}
  ],
  "cash": [
    {"date": "2027-02-10", "amount": 2500},
    {"date": "2027-03-10", "amount": 700}
  ]
}
