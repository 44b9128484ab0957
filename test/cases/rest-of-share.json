{
  "month": "2027-02",
  "smallest_payment": 2000,
  "opening_cash": 100,
  "contracts": [
    {"id": "A1", "resident": "Ada Okafor", "home": "1 Acacia Walk", "moved_in": "2020-01-01",
     "entry_payment": 100000, "funding": "own_home"},
    {"id": "B2", "resident": "Bill Tran", "home": "2 Banksia Row", "moved_in": "2020-01-01",
     "entry_payment": 10000, "funding": "queue", "guarantee": {"date": "2027-04-20"}},
    {"id": "C3", "resident": "Cora Singh", "home": "3 Cedar Court", "moved_in": "2020-01-01",
     "entry_payment": 80000, "funding": "own_home"}
  ],
  "departures": [
    {"contract": "A1", "date": "2026-06-30"},
    {"contract": "B2", "date": "2026-07-31"},
    {"contract": "C3", "date": "2026-08-31"}
  ],
  "fees": [
    {"contract": "A1", "amount": 4750, "description": "Repairs"}
  ],
  "resales": [
    {"contract": "A1", "date": "2027-01-10", "proceeds": 150000},
    {"contract": "C3", "date": "2027-03-10", "proceeds": 80000}
  ],
  "cash": [
    {"date": "2027-04-05", "amount": 6000}
  ],
  "hardships": [
    {"contract": "B2", "date": "2026-11-01", "amount": 2500, "reason": "Moving into care"},
    {"contract": "B2", "date": "2026-12-01", "amount": 2500, "reason": "Moving into care"}
  ],
  "payments": [
    {"contract": "B2", "date": "2026-12-31", "amount": 2500, "basis": "advance"},
    {"contract": "B2", "date": "2026-12-31", "amount": 2500, "basis": "advance"},
    {"contract": "A1", "date": "2027-01-31", "amount": 95000, "basis": "own_home"}
  ]
}
