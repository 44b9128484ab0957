No guaranteed date is expected to be missed.

Place  Contract  Resident    Home           Guaranteed  Paid in full
1      A1        Ada Okafor  1 Acacia Walk  -           2027-01-31
2      B2        Bill Tran   2 Banksia Row  2027-01-30  2027-01-30

Contract  Entry payment  Exit fee  Other fees  Advances  Final refund    Owed now
A1           100,000.00      0.00        0.00      0.00    100,000.00  100,000.00
B2           200,000.00      0.00        0.00      0.00    200,000.00  200,000.00

2027-01-31: 0.00 in, 200,000.00 left
  B2  200,000.00  guaranteed date, on 2027-01-30
  A1  100,000.00  turn in the queue
