{
  "month": "2027-01",
  "smallest_payment": 2000,
  "opening_cash": 0,
  "delay_months": 2,
  "contracts": [
    {"id": "A1", "resident": "Ada Okafor", "home": "1 Acacia Walk", "moved_in": "2020-01-01",
     "entry_payment": 50000, "funding": "queue"}
  ],
  "departures": [
    {"contract": "A1", "date": "2026-06-30"}
  ],
  "cash": [
    {"date": "2027-02-10", "amount": 1500, "expected": true},
    {"date": "2027-03-10", "amount": 3000}
  ]
}
