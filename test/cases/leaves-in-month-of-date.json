{
  "month": "2027-01",
  "opening_cash": 120000,
  "contracts": [
    {"id": "A1", "resident": "Ada Okafor", "home": "1 Acacia Walk", "moved_in": "2020-01-01",
     "entry_payment": 100000, "funding": "queue"},
    {"id": "B2", "resident": "Bill Tran", "home": "2 Banksia Row", "moved_in": "2020-01-01",
     "entry_payment": 90000, "funding": "queue", "guarantee": {"date": "2027-03-19"}}
  ],
  "departures": [
    {"contract": "A1", "date": "2026-03-01"},
    {"contract": "B2", "date": "2027-03-05"}
  ],
  "cash": [{"date": "2027-03-25", "amount": 100000}]
}
