No guaranteed date is expected to be missed.

Place     Contract  Resident    Home           Guaranteed  Paid in full           If late
1         A1        Ada Okafor  1 Acacia Walk  -           no date for 40,000.00  no date for 40,000.00
2         B2        Bill Tran   2 Banksia Row  2027-06-30  2027-06-30             2027-06-30
own home  C3        Cora Singh  3 Cedar Court  -           2027-05-31             2027-07-31

Contract  Entry payment  Exit fee  Other fees   Advances  Final refund    Owed now
A1            50,000.00      0.00        0.00       0.00     50,000.00   50,000.00
B2           200,000.00      0.00        0.00       0.00    200,000.00  200,000.00
C3           100,000.00      0.00        0.00  10,000.00     90,000.00  100,000.00

2027-01-31: 0.00 in, 200,000.00 left, held from C3 for B2 (guaranteed 2027-06-30)
  C3  10,000.00  hardship advance

2027-05-31: 100,000.00 in (100,000.00 expected), 200,000.00 left, held from A1 for B2 (guaranteed 2027-06-30)
  C3  90,000.00  from their own home
  A1  10,000.00  turn in the queue

2027-06-30: 0.00 in, 0.00 left
  B2  200,000.00  guaranteed date
