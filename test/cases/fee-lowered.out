First date likely to be missed:  2027-02-28  B2  short by 95,250.00

Place     Contract  Resident    Home           Guaranteed  Paid in full
1         B2        Bill Tran   2 Banksia Row  2027-02-28  no date for 95,250.00
own home  A1        Ada Okafor  1 Acacia Walk  -           2027-02-28

Contract  Entry payment  Exit fee  Other fees  Advances  Final refund    Owed now
B2           200,000.00      0.00        0.00      0.00    200,000.00  145,000.00
A1           100,000.00      0.00    4,750.00      0.00     95,250.00      250.00

2027-02-28: 50,000.00 in, 0.00 left
  A1     250.00  from their own home
  B2  49,750.00  guaranteed date
