Already overdue:  2026-12-31  A1  short by 200,000.00

No other guaranteed date is expected to be missed.

Place  Contract  Resident    Home           Guaranteed  Paid in full
1      B2        Bill Tran   2 Banksia Row  2027-11-30  2027-01-31
2      A1        Ada Okafor  1 Acacia Walk  2026-12-31  no date for 200,000.00
3      C3        Cora Singh  3 Cedar Court  -           no date for 69,800.00

Contract  Entry payment  Exit fee  Other fees  Advances  Final refund    Owed now
B2               500.00      0.00        0.00      0.00        500.00      500.00
A1           200,000.00      0.00        0.00      0.00    200,000.00  200,000.00
C3            70,000.00      0.00        0.00    200.00     69,800.00   70,000.00

2027-01-31: 0.00 in, 500.00 left
  B2  500.00  turn in the queue

2027-02-28: 0.00 in, 300.00 left
  C3  200.00  hardship advance
