Already overdue:  2026-11-30  B2  short by 100,000.00

No other guaranteed date is expected to be missed.

Place  Contract  Resident   Home           Guaranteed  Paid in full
1      B2        Bill Tran  2 Banksia Row  2026-11-30  no date for 40,000.00

Contract  Entry payment  Exit fee  Other fees  Advances  Final refund    Owed now
B2           100,000.00      0.00        0.00      0.00    100,000.00  100,000.00
A1           200,000.00      0.00      250.00      0.00    199,750.00        0.00

Overpaid:  A1  by 250.00

2027-01-31: 0.00 in, 0.00 left
  B2  60,000.00  guaranteed date
