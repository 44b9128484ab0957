{
  "overdue": [
    {
      "contract": "A1",
      "deadline": "2026-11-30",
      "shortfall": 50000.00
    }
  ],
  "missed": [
    {
      "contract": "B2",
      "deadline": "2027-01-20",
      "shortfall": 70000.00
    }
  ],
  "at_risk": [],
  "standings": [
    {
      "contract": "A1",
      "resident": "Ada Okafor",
      "home": "1 Acacia Walk",
      "status": "queue",
      "place": 1,
      "left": "2026-03-01",
      "deadline": "2026-11-30",
      "refund": {
        "entry_payment": 50000.00,
        "exit_fee": 0.00,
        "other_fees": 0.00,
        "amount": 50000.00
      },
      "advances": 0.00,
      "final_refund": 50000.00,
      "owed": 50000.00,
      "unfunded": 0.00,
      "paid_in_full_on": "2027-01-20"
    },
    {
      "contract": "B2",
      "resident": "Bill Tran",
      "home": "2 Banksia Row",
      "status": "queue",
      "place": 2,
      "left": "2026-07-20",
      "deadline": "2027-01-20",
      "refund": {
        "entry_payment": 100000.00,
        "exit_fee": 0.00,
        "other_fees": 0.00,
        "amount": 100000.00
      },
      "advances": 0.00,
      "final_refund": 100000.00,
      "owed": 100000.00,
      "unfunded": 0.00,
      "paid_in_full_on": "2027-01-31"
    }
  ],
  "months": [
    {
      "payday": "2027-01-31",
      "received": 160000.00,
      "payments": [
        {
          "contract": "A1",
          "date": "2027-01-20",
          "amount": 50000.00,
          "basis": "guarantee"
        },
        {
          "contract": "B2",
          "date": "2027-01-20",
          "amount": 30000.00,
          "basis": "guarantee"
        },
        {
          "contract": "B2",
          "date": "2027-01-31",
          "amount": 70000.00,
          "basis": "guarantee"
        }
      ],
      "cash_left": 20000.00,
      "is_cash_held": false
    }
  ]
}
