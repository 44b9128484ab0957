{
  "overdue": [],
  "missed": [],
  "at_risk": [],
  "standings": [
    {
      "contract": "A1",
      "resident": "Ada Okafor",
      "home": "1 Acacia Walk",
      "status": "queue",
      "place": 1,
      "left": "2026-06-30",
      "refund": {
        "entry_payment": 50000.00,
        "exit_fee": 0.00,
        "other_fees": 0.00,
        "amount": 50000.00
      },
      "advances": 0.00,
      "final_refund": 50000.00,
      "owed": 50000.00,
      "unfunded": 47900.00
    },
    {
      "contract": "B2",
      "resident": "Bill Tran",
      "home": "2 Banksia Row",
      "status": "queue",
      "place": 2,
      "left": "2026-07-31",
      "deadline": "2027-03-31",
      "refund": {
        "entry_payment": 100000.00,
        "exit_fee": 0.00,
        "other_fees": 0.00,
        "amount": 100000.00
      },
      "advances": 0.00,
      "final_refund": 100000.00,
      "owed": 100000.00,
      "unfunded": 0.00,
      "paid_in_full_on": "2027-03-31"
    }
  ],
  "months": [
    {
      "payday": "2027-01-31",
      "received": 0.00,
      "payments": [],
      "cash_left": 101500.00,
      "is_cash_held": true,
      "held_from": "A1",
      "held_for": "B2"
    },
    {
      "payday": "2027-03-31",
      "received": 0.00,
      "payments": [
        {
          "contract": "B2",
          "date": "2027-03-31",
          "amount": 100000.00,
          "basis": "guarantee"
        }
      ],
      "cash_left": 1500.00,
      "is_cash_held": false
    },
    {
      "payday": "2027-04-30",
      "received": 600.00,
      "payments": [
        {
          "contract": "A1",
          "date": "2027-04-30",
          "amount": 2100.00,
          "basis": "queue"
        }
      ],
      "cash_left": 0.00,
      "is_cash_held": false
    }
  ]
}
