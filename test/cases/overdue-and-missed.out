Already overdue:  2026-11-30  A1  short by 50,000.00
Already overdue:  2026-12-15  B2  short by 100,000.00

First date likely to be missed:  2027-02-10  C3  short by 80,000.00
Then:                            2027-02-20  D4  short by 40,000.00

Place  Contract  Resident    Home           Guaranteed  Paid in full
1      A1        Ada Okafor  1 Acacia Walk  2026-11-30  2027-02-10
2      B2        Bill Tran   2 Banksia Row  2026-12-15  2027-02-20
3      C3        Cora Singh  3 Cedar Court  2027-02-10  2027-02-20
4      D4        Des Murphy  4 Daisy Lane   2027-02-20  no date for 40,000.00

Contract  Entry payment  Exit fee  Other fees  Advances  Final refund    Owed now
A1            50,000.00      0.00        0.00      0.00     50,000.00   50,000.00
B2           100,000.00      0.00        0.00      0.00    100,000.00  100,000.00
C3            80,000.00      0.00        0.00      0.00     80,000.00   80,000.00
D4            70,000.00      0.00        0.00      0.00     70,000.00   70,000.00

2027-01-31: 0.00 in, 0.00 left

2027-02-28: 260,000.00 in, 0.00 left
  A1  50,000.00  guaranteed date, on 2027-02-10
  B2  70,000.00  guaranteed date, on 2027-02-10
  B2  30,000.00  guaranteed date, on 2027-02-20
  C3  80,000.00  guaranteed date, on 2027-02-20
  D4  30,000.00  guaranteed date, on 2027-02-20
