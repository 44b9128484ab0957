Already overdue:  2026-12-31  A1  short by 200,000.00

First date likely to be missed:  2027-11-30  B2  short by 89,200.00

Place     Contract  Resident    Home           Guaranteed  Paid in full
1         A1        Ada Okafor  1 Acacia Walk  2026-12-31  no date for 200,000.00
2         B2        Bill Tran   2 Banksia Row  2027-11-30  no date for 89,200.00
own home  C3        Cora Singh  3 Cedar Court  -           no date for 70,000.00

Contract  Entry payment  Exit fee  Other fees  Advances  Final refund    Owed now
A1           200,000.00      0.00        0.00      0.00    200,000.00  200,000.00
B2            90,000.00      0.00        0.00    500.00     89,500.00   90,000.00
C3            70,000.00      0.00        0.00      0.00     70,000.00   70,000.00

2027-01-31: 800.00 in, 300.00 left, held from C3 for B2 (guaranteed 2027-11-30)
  B2  500.00  hardship advance

2027-11-30: 0.00 in, 0.00 left
  B2  300.00  guaranteed date
