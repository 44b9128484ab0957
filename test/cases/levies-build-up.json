{
  "month": "2027-01",
  "smallest_payment": 2000,
  "contracts": [
    {"id": "A1", "resident": "Ada Okafor", "home": "1 Acacia Walk", "moved_in": "2020-01-01",
     "entry_payment": 200000, "funding": "queue"}
  ],
  "departures": [
    {"contract": "A1", "date": "2026-06-30"}
  ],
  "cash": [
    {"date": "2027-01-15", "amount": 800},
    {"date": "2027-02-15", "amount": 800},
    {"date": "2027-03-15", "amount": 800},
    {"date": "2027-04-15", "amount": 800}
  ]
}
