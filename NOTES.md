# Notes

## Open questions for the owner
SPEC.md is silent on these. Each says what the program does today.

1. **Does a guaranteed date outrank a hardship advance?** Yes. The date is a contract, so cash that
   a coming date needs is held back from advances as well as from the queue. With little forecast
   cash, a distant date can therefore stop every advance. `look_ahead_months` limits that.
2. **What if a resident's own home sells for less than their refund?** The rest is still owed. It
   joins the back of the common queue on the day of the resale.
3. **On which day is money paid?** Once a month, on the last day. So a date in the middle of a month
   has to be met at the end of the month before.
4. **Can a refund be paid in parts?** Yes. The person at the front of the queue gets whatever can be
   spared, and stays at the front.

## Rules that must always hold
1. The proceeds of my home pay me first, if my contract ties my refund to it.
2. An advance reduces my final refund by exactly the amount advanced, and nobody is paid more than
   they're owed.
3. Nobody passes me in the common queue without a contractual deadline or a recorded hardship.
4. The village never pays out cash that it doesn't have, and no cash goes missing.
5. My guaranteed date isn't missed because the cash went to the queue or to an advance while that
   date was within the look-ahead.
6. If a guaranteed date is going to be missed, the plan says so, and names the first.

## Other rules
- Ties in the queue go to whoever moved in first, and then to the id that sorts first. Equal
  guaranteed dates, and hardships recorded on the same day, go by the queue's order, with tied
  residents who have no resale last. The order of the records in the file never matters.
- A tied resident with no guarantee and no resale gets only advances, however much cash there is.
- If no payday falls between a departure and its guaranteed date, or between the start of the plan
  and that date, the date is reported as missed, and the refund is due on the first payday after it.
- A date that passed before the plan is listed only while something is still owed. Its shortfall is
  what's owed as the plan begins.
- The look-ahead counts months to the payday that has to meet a date. So from January, one month
  covers March 30, but not March 31.
- Cash is held for a guarantee even if it will still fall short, and even if its resident's
  departure is only a forecast.
- The exit fee counts whole months from moving in to leaving, and is rounded down to the cent. A
  month is whole once the day of moving in has come round or been passed. So January 31 to
  February 28 is no month, and to March 1 is one.
- A guarantee in months keeps the day of leaving, or falls on the last day of a month that's too
  short. So one month from January 31 is February 28, and from February 28 it's March 28. At a
  month's end this differs from the exit fee's count, and each way favors the resident.
- All of a contract's fees come off before its first payment. If they're more than the entry payment,
  the refund is 0, and the plan doesn't collect the rest.
- An advance is never more than what's still owed, and isn't paid before the departure. The part
  that can't be paid yet waits for a later month. Earlier advances use up the oldest hardship first.
- A contract has at most one departure and one resale, and the resale can't come first. If two
  contracts share a home, record a resale for each, with its share of the proceeds.
- Records are refused if a tied resident who's still owed has no resale, and their home is resold
  under another contract on or after the day they left. Homes match if they're spelled just the same.
- A hardship or a payment needs a departure, which may be a forecast.
- Cash and resales dated before the first month are taken to be in the opening cash. A tied
  resident's unpaid share of those proceeds is paid first, and the records are refused if the opening
  cash doesn't cover it.
- Earlier payments are refused if they add up to more than the refund, than the hardships approved,
  or than the tied home brought in. Whether they were made in the right order isn't checked.
- Places are as they stand on the first payday, before it pays anyone.
