# Notes

## Open questions for the owner
1. **Should a lowered fee stop the plan if the home never paid its resident anything?** Say that a
   guarantee or advances paid a tied resident in full, their home then sold, and all its proceeds were
   spent. If their fee is lowered after that, they have a share but no earlier own-home payment. The
   records are refused, as the ticket says, unless the opening cash covers the difference.

## Rules that must always hold
1. The proceeds of my home pay me first, if my contract ties my refund to it, even if a fee is
   lowered after they were shared out.
2. An advance reduces my final refund by exactly the amount advanced, and the plan pays nobody more
   than they're owed.
3. Nobody passes me in the common queue without a contractual deadline or a recorded hardship.
4. The village never pays out cash that it doesn't have, and no cash goes missing. No payment uses
   money that's dated after it, or another tied resident's share of their home.
5. My guaranteed date in the plan is missed only if the village has no cash left at the end of that
   day, and never because the cash went to the queue or to an advance within the look-ahead. My own
   advance never counts as costing me my date.
6. If a guaranteed date is going to be missed, the plan says so, and names the first. A date that has
   already passed never hides it.
7. A fee against someone who's been paid in full changes nobody's payments.
8. No payment in the first month uses money that's only expected.
9. However expected money slips within its delays, the first month's advances and turns leave no
   guaranteed date in the look-ahead any shorter, with guarantees in the rank that the planned dates
   give them. Equal dates count as one. While a passed date is unpaid, this leaves out the date of
   the resident who gets the advance.
10. A payment that finishes a refund is never left out for being small.
11. With no smallest payment, or one of 0, no payment is left out.
12. A plan's own payments, copied in once, are never refused as repeats.
13. Cash is called held from me only for another resident's date that hasn't passed.

## Other rules
- Ties in the queue go to whoever moved in first, and then to the id that sorts first. Equal
  guaranteed dates, and hardships recorded on the same day, go by the queue's order, with tied
  residents who have no resale last. The order of the records in the file never matters.
- A refund can be paid in parts. The front of the queue gets whatever can be spared, and stays there.
  If that's too little to send, the rest of the queue waits too.
- Three kinds of part payment are made even below the smallest payment:
  - A tied home's proceeds, or the rest of its resident's share.
  - A guarantee's payment on its date.
  - A guarantee's payment at the month's end before its date, if someone who has yet to leave is
    guaranteed a day by then, in the look-ahead. Left out, the cash would go to them.
- Until its date, the cash of a guarantee's payment that's left out waits for it. No later guarantee,
  advance or turn gets it, not even that resident's own advance.
- After its date, later guarantees may have that cash. An advance or a turn may too, unless another
  resident's coming date in the look-ahead would still need some of it after that payment. A date
  needs it if it would be short without it, with what's overdue and what ranks before it paid first.
- An advance that's stopped in that way isn't tried again that day. If a later advance or turn frees
  it, it's paid at the next month's end.
- Two payments to one resident on one day aren't added up to reach the smallest payment.
- If a tied home sells for less than its refund, the rest is still owed, and joins the back of the
  common queue on the day of the resale.
- A tied resident with no guarantee and no resale gets only advances, however much cash there is.
- A guarantee falls due at the last month's end on or before its date, and cash is held to meet it
  then, even if money that comes later would still be in time. If its resident leaves in the month of
  their date, it falls due on the date itself, and cash is held for that day.
- Cash for a guarantee that's yet to fall due is held only from advances and the queue. So
  February 28 pays a March 25 guarantee even if that leaves too little for someone who leaves on
  March 5 and is guaranteed March 19.
- A guaranteed date is a payday if its resident is owed as its month begins, even if they've been
  paid by the time it comes. A shortfall is what's still owed after that day's payments.
- A date that passed before the plan is listed as overdue, and only while something is still owed.
  Its shortfall is what's owed as the plan begins.
- The look-ahead counts months to the day that a guarantee falls due. So from January, one month
  covers March 30, but not March 31, nor any date of someone who leaves in March.
- A guaranteed date outranks a hardship advance. Cash is held for it even if it will still fall
  short, and even if its resident's departure is only a forecast. So a distant date can stop every
  advance, unless `look_ahead_months` limits that.
- A fixed guaranteed date is ignored while its contract has no departure: no cash is held, and
  there's no warning. With a departure after that date, the records are refused.
- The exit fee counts whole months from moving in to leaving, and is rounded down to the cent. A
  month is whole once the day of moving in has come round or been passed. So January 31 to
  February 28 is no month, and to March 1 is one.
- A guarantee in months keeps the day of leaving, or falls on the last day of a month that's too
  short. So one month from January 31 is February 28, and from February 28 it's March 28. At a
  month's end this differs from the exit fee's count, and each way favors the resident.
- All of a contract's fees come off its refund. If they're more than the entry payment, the refund
  is 0, and the plan doesn't collect the rest.
- If a late fee leaves the refund below what has been paid, the resident is owed 0, and is shown as
  overpaid by the difference. The plan neither collects that money nor counts on it. The final refund
  is still the refund less the advances, even if that's below 0.
- An advance is never more than what's still owed, and isn't paid before the departure. The part
  that can't be paid yet waits for a later month.
- Earlier advances use up the oldest hardship first. But one below the smallest payment that's just
  what was left of a hardship uses up that one, so that the next plan doesn't send it again.
- No cash is held for an advance that can't be paid yet, such as one whose resident is yet to leave.
- An advance doesn't lapse when its resident has other money. Someone approved for 20, whose own home
  then pays them 80 of their 100, still gets the last 20 ahead of the queue.
- A contract has at most one departure and one resale, and the resale can't come first. If two
  contracts share a home, record a resale for each, with its share of the proceeds.
- Records are refused if a tied resident who's still owed has no resale, and their home is resold
  under another contract on or after the day they left. Homes match if they're spelled just the same.
- So are they if another contract moves into that home on or after that day, even as a forecast. The
  message names the first to move in.
- A hardship or a payment needs a departure, which may be a forecast.
- A forecast that isn't marked as expected counts as a fact once `month` moves past it. If such a
  sale of a tied home slips and its date isn't changed, its resident is paid from the opening cash,
  even what was held for a guarantee.
- An expected resale is refused if it's written before its departure, even if it would be planned
  after it. Every other rule goes by the planned date, such as the day a tied resident joins the queue.
- A late date is counted as a guarantee's months are, so March 31 with a delay of 1 is April 30.
  Records are refused if a planned or late date is after the year 9999.
- A firm record's own `delay_months` is refused even if it's 0.
- A later month spends expected money once its planned date has come. It keeps a margin only for
  what's still to come.
- When cash is held, guarantees rank by when they fall due, then by date, and then by the queue's
  order on the planned dates. `held_for` is judged as each falls due, with expected money late.
- The late plan has its own queue order, and knows from the start that the money is late. If it's
  refused, as when a shared home's late sale passes a tied resident by, the message is its own.
- Firm cash and resales dated before the first month are taken to be in the opening cash. A tied
  resident's unpaid share of those proceeds is paid first, and the records are refused if the opening
  cash doesn't cover it, unless they've had an own-home payment above 0. The message names everyone
  whose share has to be there, since any of them may be the one that's missing.
- A payday lists its own-home payments in order of resale, with at most one for each resident.
- Earlier payments are refused if they add up to more than the entry payment less the exit fee, than
  the hardships approved, or than the tied home brought in. They must be dated before the first
  month. Nothing else about them is checked, such as their order or their grounds, except for the
  repeats that README.md describes. Every hardship counts toward the advances that may be alike,
  whatever its date.
- Places are as they'd stand at the end of the first month, before any of its payments.
