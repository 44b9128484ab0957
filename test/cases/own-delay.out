No guaranteed date is expected to be missed.

Place  Contract  Resident    Home           Guaranteed  Paid in full           If late
1      A1        Ada Okafor  1 Acacia Walk  -           no date for 30,000.00  no date for 30,000.00
2      B2        Bill Tran   2 Banksia Row  2027-04-30  2027-04-30             2027-04-30

Contract  Entry payment  Exit fee  Other fees  Advances  Final refund    Owed now
A1           150,000.00      0.00        0.00      0.00    150,000.00  150,000.00
B2           200,000.00      0.00        0.00      0.00    200,000.00  200,000.00

2027-01-31: 0.00 in, 60,000.00 left, held from A1 for B2 (guaranteed 2027-04-30)
  A1  40,000.00  turn in the queue

2027-02-28: 80,000.00 in (80,000.00 expected), 60,000.00 left, held from A1 for B2 (guaranteed 2027-04-30)
  A1  80,000.00  turn in the queue

2027-03-31: 140,000.00 in (140,000.00 expected), 200,000.00 left, held from A1 for B2 (guaranteed 2027-04-30)

2027-04-30: 0.00 in, 0.00 left
  B2  200,000.00  guaranteed date
