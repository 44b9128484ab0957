{
  "month": "2027-01",
  "opening_cash": 1000,
  "smallest_payment": 2000,
  "contracts": [
    {"id": "A1", "resident": "Ada Okafor", "home": "1 Acacia Walk", "moved_in": "2020-01-01",
     "entry_payment": 200000, "funding": "queue", "guarantee": {"date": "2026-12-31"}},
    {"id": "B2", "resident": "Bill Tran", "home": "2 Banksia Row", "moved_in": "2020-01-01",
     "entry_payment": 500, "funding": "queue", "guarantee": {"date": "2027-11-30"}},
    {"id": "C3", "resident": "Cora Singh", "home": "3 Cedar Court", "moved_in": "2020-01-01",
     "entry_payment": 70000, "funding": "queue"}
  ],
  "departures": [
    {"contract": "A1", "date": "2026-06-30"},
    {"contract": "B2", "date": "2026-05-31"},
    {"contract": "C3", "date": "2026-08-31"}
  ],
  "hardships": [
    {"contract": "C3", "date": "2026-12-01", "amount": 200, "reason": "Moving into care"}
  ]
}
