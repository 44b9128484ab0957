No guaranteed date is expected to be missed.

Place  Contract  Resident    Home           Guaranteed  Paid in full           If late
1      A1        Ada Okafor  1 Acacia Walk  -           no date for 45,500.00  no date for 47,000.00

Contract  Entry payment  Exit fee  Other fees  Advances  Final refund   Owed now
A1            50,000.00      0.00        0.00      0.00     50,000.00  50,000.00

2027-01-31: 0.00 in, 0.00 left

2027-02-28: 1,500.00 in (1,500.00 expected), 1,500.00 left

2027-03-31: 3,000.00 in, 0.00 left
  A1  4,500.00  turn in the queue
