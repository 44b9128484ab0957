No guaranteed date is expected to be missed.

Place     Contract  Resident    Home           Guaranteed  Paid in full
1         A1        Ada Okafor  1 Acacia Walk  -           2027-01-31
2         B2        Bill Tran   2 Banksia Row  2027-01-20  2027-01-20
own home  C3        Cora Singh  3 Cedar Court  -           2027-02-28

Contract  Entry payment  Exit fee  Other fees   Advances  Final refund  Owed now
A1            50,000.00      0.00        0.00       0.00     50,000.00    250.00
B2            60,000.00      0.00        0.00       0.00     60,000.00    400.00
C3            70,000.00      0.00        0.00  69,900.00        100.00    100.00

2027-01-31: 0.00 in, 250.00 left
  B2  400.00  guaranteed date, on 2027-01-20
  A1  250.00  turn in the queue

2027-02-28: 80,000.00 in, 80,150.00 left
  C3  100.00  from their own home
