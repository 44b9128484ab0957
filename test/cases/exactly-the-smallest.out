No guaranteed date is expected to be missed.

Place  Contract  Resident    Home           Guaranteed  Paid in full
1      A1        Ada Okafor  1 Acacia Walk  -           2027-01-31
2      B2        Bill Tran   2 Banksia Row  -           no date for 86,000.00

Contract  Entry payment  Exit fee  Other fees  Advances  Final refund   Owed now
A1            50,000.00      0.00        0.00      0.00     50,000.00  50,000.00
B2            90,000.00      0.00        0.00      0.00     90,000.00  90,000.00

2027-01-31: 0.00 in, 0.00 left
  A1  50,000.00  turn in the queue
  B2   2,000.00  turn in the queue

2027-02-28: 1,999.99 in, 1,999.99 left

2027-03-31: 0.01 in, 0.00 left
  B2  2,000.00  turn in the queue
