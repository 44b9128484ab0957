No guaranteed date is expected to be missed.

Place  Contract  Resident    Home           Guaranteed  Paid in full
1      A1        Ada Okafor  1 Acacia Walk  -           no date for 190,000.00
2      B2        Bill Tran   2 Banksia Row  -           no date for 80,000.00

Contract  Entry payment  Exit fee  Other fees   Advances  Final refund    Owed now
A1           200,000.00      0.00        0.00       0.00    200,000.00  200,000.00
B2            90,000.00      0.00        0.00  10,000.00     80,000.00   80,000.00

2027-01-31: 0.00 in, 0.00 left
  A1  10,000.00  turn in the queue
