{
  "month": "2027-01",
  "opening_cash": 0,
  "contracts": [
    {"id": "A1", "resident": "Ada Okafor", "home": "1 Acacia Walk", "moved_in": "2020-01-01",
     "entry_payment": 50000, "funding": "queue", "guarantee": {"date": "2026-11-30"}},
    {"id": "B2", "resident": "Bill Tran", "home": "2 Banksia Row", "moved_in": "2020-01-01",
     "entry_payment": 100000, "funding": "queue", "guarantee": {"date": "2026-12-15"}},
    {"id": "C3", "resident": "Cora Singh", "home": "3 Cedar Court", "moved_in": "2020-01-01",
     "entry_payment": 80000, "funding": "queue", "guarantee": {"date": "2027-02-10"}},
    {"id": "D4", "resident": "Des Murphy", "home": "4 Daisy Lane", "moved_in": "2020-01-01",
     "entry_payment": 70000, "funding": "queue", "guarantee": {"date": "2027-02-20"}}
  ],
  "departures": [
    {"contract": "A1", "date": "2026-03-01"},
    {"contract": "B2", "date": "2026-04-01"},
    {"contract": "C3", "date": "2026-05-01"},
    {"contract": "D4", "date": "2026-06-01"}
  ],
  "cash": [
    {"date": "2027-02-03", "amount": 120000},
    {"date": "2027-02-15", "amount": 140000}
  ]
}
