No guaranteed date is expected to be missed.

Place     Contract  Resident    Home           Guaranteed  Paid in full
1         A1        Ada Okafor  1 Acacia Walk  -           no date for 70,000.00
own home  B2        Bill Tran   2 Banksia Row  2027-03-15  2027-03-15
own home  C3        Cora Singh  3 Cedar Court  -           2027-03-15
own home  D4        Des Murphy  4 Daisy Lane   -           2027-03-31

Contract  Entry payment  Exit fee  Other fees  Advances  Final refund    Owed now
A1           100,000.00      0.00        0.00      0.00    100,000.00  100,000.00
B2           200,000.00      0.00        0.00      0.00    200,000.00  200,000.00
C3           150,000.00      0.00        0.00      0.00    150,000.00  150,000.00
D4           120,000.00      0.00        0.00      0.00    120,000.00  120,000.00

2027-01-31: 0.00 in, 0.00 left

2027-03-31: 500,000.00 in, 0.00 left
  B2  180,000.00  from their own home, on 2027-03-15
  C3  150,000.00  from their own home, on 2027-03-15
  B2   20,000.00  guaranteed date, on 2027-03-15
  D4  120,000.00  from their own home
  A1   30,000.00  turn in the queue
