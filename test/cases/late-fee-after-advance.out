{
  "overdue": [],
  "missed": [],
  "at_risk": [],
  "standings": [
    {
      "contract": "A1",
      "resident": "Ada Okafor",
      "home": "1 Acacia Walk",
      "status": "settled",
      "left": "2026-03-01",
      "refund": {
        "entry_payment": 50000.00,
        "exit_fee": 0.00,
        "other_fees": 250.50,
        "amount": 49749.50
      },
      "advances": 50000.00,
      "final_refund": -250.50,
      "owed": 0.00,
      "unfunded": 0.00,
      "overpaid": 250.50
    }
  ],
  "months": [
    {
      "payday": "2027-01-31",
      "received": 0.00,
      "payments": [],
      "cash_left": 1000.00,
      "is_cash_held": false
    }
  ]
}
