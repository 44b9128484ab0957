No guaranteed date is expected to be missed.

Place     Contract  Resident    Home           Guaranteed  Paid in full
1         A1        Ada Okafor  1 Acacia Walk  -           2027-01-31
own home  C3        Cora Singh  3 Cedar Court  -           no date for 60,000.00

Contract  Entry payment  Exit fee  Other fees   Advances  Final refund    Owed now
A1            50,000.00      0.00        0.00       0.00     50,000.00      250.00
C3           100,000.00      0.00        0.00  40,000.00     60,000.00  100,000.00

2027-01-31: 0.00 in, 450.00 left
  A1  250.00  turn in the queue

2027-03-31: 50,000.00 in, 10,450.00 left
  C3  40,000.00  hardship advance
