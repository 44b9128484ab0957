{
  "overdue": [],
  "missed": [],
  "at_risk": [],
  "standings": [
    {
      "contract": "B2",
      "resident": "Bill Tran",
      "home": "2 Banksia Row",
      "status": "own_home",
      "left": "2026-06-01",
      "refund": {
        "entry_payment": 80000.00,
        "exit_fee": 0.00,
        "other_fees": 1700.00,
        "amount": 78300.00
      },
      "advances": 0.00,
      "final_refund": 78300.00,
      "owed": 300.00,
      "unfunded": 0.00,
      "paid_in_full_on": "2027-01-31"
    },
    {
      "contract": "A1",
      "resident": "Ada Okafor",
      "home": "1 Acacia Walk",
      "status": "own_home",
      "left": "2026-03-01",
      "refund": {
        "entry_payment": 100000.00,
        "exit_fee": 0.00,
        "other_fees": 4750.00,
        "amount": 95250.00
      },
      "advances": 0.00,
      "final_refund": 95250.00,
      "owed": 250.00,
      "unfunded": 0.00,
      "paid_in_full_on": "2027-03-31"
    }
  ],
  "months": [
    {
      "payday": "2027-01-31",
      "received": 0.00,
      "payments": [
        {
          "contract": "B2",
          "date": "2027-01-31",
          "amount": 300.00,
          "basis": "own_home"
        },
        {
          "contract": "A1",
          "date": "2027-01-31",
          "amount": 100.00,
          "basis": "own_home"
        }
      ],
      "cash_left": 0.00,
      "is_cash_held": false
    },
    {
      "payday": "2027-03-31",
      "received": 1000.00,
      "payments": [
        {
          "contract": "A1",
          "date": "2027-03-31",
          "amount": 150.00,
          "basis": "own_home"
        }
      ],
      "cash_left": 850.00,
      "is_cash_held": false
    }
  ]
}
