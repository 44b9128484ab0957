No guaranteed date is expected to be missed.

Place  Contract  Resident    Home           Guaranteed  Paid in full  If late
1      A1        Ada Okafor  1 Acacia Walk  -           2027-05-31    2027-08-31
2      B2        Bill Tran   2 Banksia Row  2027-06-30  2027-05-31    2027-06-30

Contract  Entry payment  Exit fee  Other fees  Advances  Final refund    Owed now
A1           150,000.00      0.00        0.00      0.00    150,000.00  150,000.00
B2           200,000.00      0.00        0.00      0.00    200,000.00  200,000.00

2027-01-31: 0.00 in, 200,000.00 left, held from A1 for B2 (guaranteed 2027-06-30)
  A1  30,000.00  turn in the queue

2027-05-31: 250,000.00 in (250,000.00 expected), 130,000.00 left
  A1  120,000.00  turn in the queue
  B2  200,000.00  turn in the queue
