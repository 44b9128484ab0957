{
  "overdue": [],
  "missed": [],
  "at_risk": [
    {
      "contract": "B2",
      "deadline": "2027-06-30",
      "shortfall": 50000.00
    }
  ],
  "standings": [
    {
      "contract": "A1",
      "resident": "Ada Okafor",
      "home": "1 Acacia Walk",
      "status": "queue",
      "place": 1,
      "left": "2026-03-01",
      "refund": {
        "entry_payment": 150000.00,
        "exit_fee": 0.00,
        "other_fees": 0.00,
        "amount": 150000.00
      },
      "advances": 0.00,
      "final_refund": 150000.00,
      "owed": 150000.00,
      "unfunded": 0.00,
      "paid_in_full_on": "2027-05-31",
      "if_late": {
        "unfunded": 0.00,
        "paid_in_full_on": "2027-08-31"
      }
    },
    {
      "contract": "B2",
      "resident": "Bill Tran",
      "home": "2 Banksia Row",
      "status": "queue",
      "place": 2,
      "left": "2026-06-30",
      "deadline": "2027-06-30",
      "refund": {
        "entry_payment": 200000.00,
        "exit_fee": 0.00,
        "other_fees": 0.00,
        "amount": 200000.00
      },
      "advances": 0.00,
      "final_refund": 200000.00,
      "owed": 200000.00,
      "unfunded": 0.00,
      "paid_in_full_on": "2027-05-31",
      "if_late": {
        "unfunded": 0.00,
        "paid_in_full_on": "2027-08-31"
      }
    }
  ],
  "months": [
    {
      "payday": "2027-01-31",
      "received": 0.00,
      "payments": [],
      "cash_left": 120000.00,
      "is_cash_held": true,
      "held_from": "A1",
      "held_for": "B2"
    },
    {
      "payday": "2027-05-31",
      "received": 280000.00,
      "expected": 250000.00,
      "payments": [
        {
          "contract": "A1",
          "date": "2027-05-31",
          "amount": 150000.00,
          "basis": "queue"
        },
        {
          "contract": "B2",
          "date": "2027-05-31",
          "amount": 200000.00,
          "basis": "queue"
        }
      ],
      "cash_left": 50000.00,
      "is_cash_held": false
    }
  ]
}
