First date likely to be missed:  2027-09-30  D4  short by 135,000.00

Place     Contract  Resident    Home           Guaranteed  Paid in full
1         A1        Ada Okafor  1 Acacia Walk  -           2027-10-31
2         B2        Bill Tran   2 Banksia Row  2027-05-31  2027-05-31
own home  C3        Cora Singh  3 Cedar Court  -           2027-03-31
own home  D4        Des Murphy  4 Daisy Lane   2027-09-30  2027-10-31

Contract  Entry payment   Exit fee  Other fees   Advances  Final refund    Owed now
A1           300,000.00  90,000.00    4,250.50       0.00    205,749.50  205,749.50
B2           200,000.00       0.00        0.00       0.00    200,000.00  200,000.00
C3           260,000.00       0.00        0.00  40,000.00    220,000.00  245,000.00
D4           180,000.00       0.00        0.00       0.00    180,000.00  180,000.00

2027-01-31: 0.00 in, 95,000.00 left, held from A1 for D4 (guaranteed 2027-09-30)
  C3  25,000.00  hardship advance

2027-03-31: 310,000.00 in, 185,000.00 left, held from A1 for D4 (guaranteed 2027-09-30)
  C3  220,000.00  from their own home

2027-04-30: 60,000.00 in, 245,000.00 left, held from A1 for D4 (guaranteed 2027-09-30)

2027-05-31: 0.00 in, 45,000.00 left, held from A1 for D4 (guaranteed 2027-09-30)
  B2  200,000.00  guaranteed date

2027-09-30: 0.00 in, 0.00 left
  D4  45,000.00  guaranteed date

2027-10-31: 390,000.00 in, 49,250.50 left
  D4  135,000.00  guaranteed date
  A1  205,749.50  turn in the queue
