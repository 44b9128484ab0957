No guaranteed date is expected to be missed.

Place         Contract  Resident    Home           Guaranteed  Paid in full
1             A1        Ada Okafor  1 Acacia Walk  -           2027-03-31
yet to leave  B2        Bill Tran   2 Banksia Row  2027-03-19  2027-03-19

Contract  Entry payment  Exit fee  Other fees  Advances  Final refund    Owed now
A1           100,000.00      0.00        0.00      0.00    100,000.00  100,000.00
B2            90,000.00      0.00        0.00      0.00     90,000.00   90,000.00

2027-01-31: 0.00 in, 90,000.00 left, held from A1 for B2 (guaranteed 2027-03-19)
  A1  30,000.00  turn in the queue

2027-03-31: 100,000.00 in, 30,000.00 left
  B2  90,000.00  guaranteed date, on 2027-03-19
  A1  70,000.00  turn in the queue
