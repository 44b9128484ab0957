No guaranteed date is expected to be missed.

Place  Contract  Resident    Home           Guaranteed  Paid in full
1      A1        Ada Okafor  1 Acacia Walk  -           no date for 197,600.00

Contract  Entry payment  Exit fee  Other fees  Advances  Final refund    Owed now
A1           200,000.00      0.00        0.00      0.00    200,000.00  200,000.00

2027-01-31: 800.00 in, 800.00 left

2027-02-28: 800.00 in, 1,600.00 left

2027-03-31: 800.00 in, 0.00 left
  A1  2,400.00  turn in the queue

2027-04-30: 800.00 in, 800.00 left
