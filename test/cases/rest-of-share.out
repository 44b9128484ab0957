No guaranteed date is expected to be missed.

Place     Contract  Resident    Home           Guaranteed  Paid in full
1         B2        Bill Tran   2 Banksia Row  2027-04-20  2027-04-20
own home  A1        Ada Okafor  1 Acacia Walk  -           2027-04-20
own home  C3        Cora Singh  3 Cedar Court  -           2027-03-31

Contract  Entry payment  Exit fee  Other fees  Advances  Final refund   Owed now
B2            10,000.00      0.00        0.00  5,000.00      5,000.00   5,000.00
A1           100,000.00      0.00    4,750.00      0.00     95,250.00     250.00
C3            80,000.00      0.00        0.00      0.00     80,000.00  80,000.00

2027-02-28: 0.00 in, 0.00 left
  A1  100.00  from their own home

2027-03-31: 80,000.00 in, 0.00 left
  C3  80,000.00  from their own home

2027-04-30: 6,000.00 in, 850.00 left
  A1    150.00  from their own home, on 2027-04-20
  B2  5,000.00  guaranteed date, on 2027-04-20
