No guaranteed date is expected to be missed.

Place     Contract  Resident    Home           Guaranteed  Paid in full
own home  A1        Ada Okafor  1 Acacia Walk  -           no date for 98,800.00
own home  B2        Bill Tran   2 Banksia Row  -           no date for 95,500.00

Contract  Entry payment  Exit fee  Other fees  Advances  Final refund    Owed now
A1           100,000.00      0.00        0.00  1,200.00     98,800.00  100,000.00
B2           100,000.00      0.00        0.00  4,500.00     95,500.00  100,000.00

2027-01-31: 0.00 in, 1,300.00 left
  A1  1,200.00  hardship advance

2027-02-28: 2,500.00 in, 0.00 left
  B2  3,800.00  hardship advance

2027-03-31: 700.00 in, 0.00 left
  B2  700.00  hardship advance
