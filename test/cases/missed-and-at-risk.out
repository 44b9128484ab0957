First date likely to be missed:  2027-03-31  B2  short by 30,000.00

At risk if late:  2027-03-31  B2  short by 180,000.00
At risk if late:  2027-05-31  D4  short by 100,000.00

Place     Contract  Resident    Home           Guaranteed  Paid in full  If late
1         B2        Bill Tran   2 Banksia Row  2027-03-31  2027-04-30    2027-06-30
own home  D4        Des Murphy  4 Daisy Lane   2027-05-31  2027-04-30    2027-06-30

Contract  Entry payment  Exit fee  Other fees  Advances  Final refund    Owed now
B2           200,000.00      0.00        0.00      0.00    200,000.00  200,000.00
D4           100,000.00      0.00        0.00      0.00    100,000.00  100,000.00

2027-01-31: 0.00 in, 0.00 left
  B2  20,000.00  turn in the queue

2027-03-31: 150,000.00 in (150,000.00 expected), 0.00 left
  B2  150,000.00  guaranteed date

2027-04-30: 130,000.00 in (130,000.00 expected), 0.00 left
  D4  100,000.00  from their own home
  B2   30,000.00  guaranteed date
