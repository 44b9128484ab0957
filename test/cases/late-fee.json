{
  "month": "2027-01",
  "opening_cash": 60000,
  "contracts": [
    {"id": "A1", "resident": "Ada Okafor", "home": "1 Acacia Walk", "moved_in": "2020-01-01",
     "entry_payment": 200000, "funding": "queue"},
    {"id": "B2", "resident": "Bill Tran", "home": "2 Banksia Row", "moved_in": "2020-01-01",
     "entry_payment": 100000, "funding": "queue", "guarantee": {"date": "2026-11-30"}}
  ],
  "departures": [
    {"contract": "A1", "date": "2026-03-01"},
    {"contract": "B2", "date": "2026-05-31"}
  ],
  "fees": [{"contract": "A1", "amount": 250, "description": "Electricity"}],
  "payments": [{"contract": "A1", "date": "2026-11-30", "amount": 200000, "basis": "queue"}]
}
