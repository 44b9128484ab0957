Already overdue:  2026-12-31  A1  short by 200,000.00

First date likely to be missed:  2027-11-30  B2  short by 90,000.00

Place  Contract  Resident    Home           Guaranteed  Paid in full
1      A1        Ada Okafor  1 Acacia Walk  2026-12-31  no date for 197,600.00
2      B2        Bill Tran   2 Banksia Row  2027-11-30  no date for 90,000.00

Contract  Entry payment  Exit fee  Other fees  Advances  Final refund    Owed now
A1           200,000.00      0.00        0.00      0.00    200,000.00  200,000.00
B2            90,000.00      0.00        0.00      0.00     90,000.00   90,000.00

2027-01-31: 800.00 in, 800.00 left

2027-02-28: 800.00 in, 1,600.00 left

2027-03-31: 800.00 in, 0.00 left
  A1  2,400.00  guaranteed date
