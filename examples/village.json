{
  "month": "2027-01",
  "opening_cash": 120000,
  "contracts": [
    {"id": "A1", "resident": "Ada Okafor", "home": "1 Acacia Walk", "moved_in": "2016-03-01",
     "entry_payment": 300000, "funding": "queue",
     "exit_fee": {"percent_per_year": 3, "max_percent": 30}},
    {"id": "B2", "resident": "Bill Tran", "home": "2 Banksia Row", "moved_in": "2021-05-01",
     "entry_payment": 200000, "funding": "queue",
     "guarantee": {"months_after_leaving": 12}},
    {"id": "C3", "resident": "Cora Singh", "home": "3 Cedar Court", "moved_in": "2019-09-15",
     "entry_payment": 260000, "funding": "own_home"},
    {"id": "D4", "resident": "Des Murphy", "home": "4 Daisy Lane", "moved_in": "2022-02-01",
     "entry_payment": 180000, "funding": "own_home",
     "guarantee": {"date": "2027-09-30"}}
  ],
  "departures": [
    {"contract": "A1", "date": "2026-03-01"},
    {"contract": "B2", "date": "2026-05-31"},
    {"contract": "C3", "date": "2026-10-15"},
    {"contract": "D4", "date": "2026-11-30"}
  ],
  "fees": [{"contract": "A1", "amount": 4250.50, "description": "Repainting"}],
  "resales": [
    {"contract": "C3", "date": "2027-03-12", "proceeds": 310000},
    {"contract": "A1", "date": "2027-10-20", "proceeds": 390000}
  ],
  "cash": [{"date": "2027-04-01", "amount": 60000}],
  "hardships": [
    {"contract": "C3", "date": "2026-11-02", "amount": 40000, "reason": "Moving into care"}
  ],
  "payments": [{"contract": "C3", "date": "2026-12-31", "amount": 15000, "basis": "advance"}]
}
