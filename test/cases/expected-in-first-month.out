First date likely to be missed:  2027-01-30  C3  short by 90,000.00

Place     Contract  Resident    Home           Guaranteed  Paid in full
1         A1        Ada Okafor  1 Acacia Walk  -           no date for 10,000.00
own home  C3        Cora Singh  3 Cedar Court  2027-01-30  2027-02-28

Contract  Entry payment  Exit fee  Other fees  Advances  Final refund    Owed now
A1            50,000.00      0.00        0.00      0.00     50,000.00   50,000.00
C3           100,000.00      0.00        0.00      0.00    100,000.00  100,000.00

2027-01-31: 0.00 in, 0.00 left
  C3  10,000.00  guaranteed date, on 2027-01-30

2027-02-28: 130,000.00 in (130,000.00 expected), 0.00 left
  C3  90,000.00  from their own home
  A1  40,000.00  turn in the queue
