First date likely to be missed:  2027-04-30  B2  short by 50,000.00

Place  Contract  Resident    Home           Guaranteed  Paid in full
1      A1        Ada Okafor  1 Acacia Walk  -           no date for 150,000.00
2      B2        Bill Tran   2 Banksia Row  2027-04-30  no date for 50,000.00

Contract  Entry payment  Exit fee  Other fees  Advances  Final refund    Owed now
A1           200,000.00      0.00        0.00      0.00    200,000.00  200,000.00
B2            80,000.00      0.00        0.00      0.00     80,000.00   80,000.00

2027-01-31: 0.00 in, 0.00 left
  A1  50,000.00  turn in the queue

2027-02-28: 30,000.00 in, 30,000.00 left, held from A1 for B2 (guaranteed 2027-04-30)

2027-04-30: 0.00 in, 0.00 left
  B2  30,000.00  guaranteed date
