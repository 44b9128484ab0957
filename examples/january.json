{
  "month": "2027-01",
  "opening_cash": 100000,
  "contracts": [
    {"id": "A1", "resident": "Ada", "home": "1 Acacia Walk", "moved_in": "2016-03-01",
     "entry_payment": 150000, "funding": "queue"},
    {"id": "B2", "resident": "Bill", "home": "2 Banksia Row", "moved_in": "2021-05-01",
     "entry_payment": 60000, "funding": "queue", "guarantee": {"date": "2027-02-28"}},
    {"id": "C3", "resident": "Cora", "home": "3 Cedar Court", "moved_in": "2019-09-15",
     "entry_payment": 200000, "funding": "own_home"}
  ],
  "departures": [
    {"contract": "A1", "date": "2026-03-01"},
    {"contract": "B2", "date": "2026-05-31"},
    {"contract": "C3", "date": "2026-10-15"}
  ],
  "resales": [{"contract": "C3", "date": "2027-03-12", "proceeds": 280000}],
  "hardships": [{"contract": "C3", "date": "2026-11-02", "amount": 25000, "reason": "Care"}]
}
