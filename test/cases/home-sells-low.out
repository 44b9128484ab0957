No guaranteed date is expected to be missed.

Place  Contract  Resident    Home           Guaranteed  Paid in full
1      C3        Cora Singh  3 Cedar Court  -           2027-03-31
2      B2        Bill Tran   2 Banksia Row  -           2027-03-31
3      A1        Ada Okafor  1 Acacia Walk  -           2027-03-31
4      D4        Des Murphy  4 Daisy Lane   -           no date for 25,000.00

Contract  Entry payment  Exit fee  Other fees  Advances  Final refund    Owed now
C3            40,000.00      0.00        0.00      0.00     40,000.00   40,000.00
B2            50,000.00      0.00        0.00      0.00     50,000.00   50,000.00
A1           100,000.00      0.00        0.00      0.00    100,000.00  100,000.00
D4            30,000.00      0.00        0.00      0.00     30,000.00   30,000.00

2027-01-31: 85,000.00 in, 0.00 left
  A1  85,000.00  from their own home

2027-03-31: 110,000.00 in, 0.00 left
  C3  40,000.00  turn in the queue
  B2  50,000.00  turn in the queue
  A1  15,000.00  turn in the queue
  D4   5,000.00  turn in the queue
