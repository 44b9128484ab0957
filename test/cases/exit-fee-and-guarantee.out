No guaranteed date is expected to be missed.

Place  Contract  Resident    Home           Guaranteed  Paid in full
1      A1        Ada Okafor  1 Acacia Walk  -           no date for 103,500.93
2      B2        Bill Tran   2 Banksia Row  2027-02-28  2027-02-28

Contract  Entry payment   Exit fee  Other fees  Advances  Final refund    Owed now
A1           300,000.00  90,000.00        0.00      0.00    210,000.00  210,000.00
B2           100,000.99   6,500.06        0.00      0.00     93,500.93   93,500.93

2027-01-31: 0.00 in, 93,500.93 left, held from A1 for B2 (guaranteed 2027-02-28)
  A1  106,499.07  turn in the queue

2027-02-28: 0.00 in, 0.00 left
  B2  93,500.93  guaranteed date
