# Notes

README.md explains the terms. When a comment in src/ cites a rule by its number, it means this list.

## Rules that must always hold
1. The proceeds of my home pay me first, if my contract ties my refund to it, even if a fee is
   lowered after they were shared out.
2. An advance reduces my final refund by exactly the amount advanced, and the plan pays nobody more
   than they're owed.
3. Nobody passes me in the common queue without a contractual deadline or a recorded hardship.
4. The village never pays out cash that it doesn't have, and no cash goes missing. No payment uses
   money that's dated after it, or another tied resident's share of their home.
5. My guaranteed date in the plan is missed only if the village has no cash left at the end of that
   day, and never because the cash went to the queue or to an advance within the look-ahead. My own
   advance never counts as costing me my date.
6. If a guaranteed date is going to be missed, the plan says so, and names the first. A date that has
   already passed never hides it.
7. A fee against someone who's been paid in full changes nobody's payments.
8. No payment in the first month uses money that's only expected.
9. However expected money slips within its delays, the first month's advances and turns leave no
   guaranteed date in the look-ahead any shorter, with guarantees in the rank that the planned dates
   give them. Equal dates count as one. While a passed date is unpaid, this leaves out the date of
   the resident who gets the advance.
10. A payment is left out for being small only if it's below a smallest payment that the records
    set, and never if it finishes a refund.
11. A plan's own payments, copied in once, are never refused as repeats.
12. Cash is called held from me only for another resident's date that hasn't passed.

## Other rules

### Refunds
- The exit fee counts whole months from moving in to leaving, and is rounded down to the cent. A
  month is whole once the day of moving in has come round or been passed. So January 31 to
  February 28 is no month, and to March 1 is one.
- All of a contract's fees come off its refund, down to 0. If a late fee leaves the refund below what
  has been paid, the resident is owed 0, and is shown as overpaid by the difference. The plan neither
  collects nor counts on what the fees leave over. The final refund is still the refund less the
  advances, even if that's below 0.

### The queue
- Ties in the queue go to whoever moved in first, and then to the id that sorts first. Equal
  guaranteed dates, and hardships recorded on the same day, go by the queue's order, with tied
  residents who have no resale last. The order of the records in the file never matters.
- Places are as they'd stand at the end of the first month, before any of its payments.

### Tied homes
- A tied resident joins the queue on the day of the resale. With no guarantee and no resale, they get
  only advances, however much cash there is.
- A payday lists its own-home payments in order of resale, with at most one for each resident.
- **Shared or filled homes.** If two contracts share a home, each needs a resale with its part of the
  proceeds. So records are refused if a tied resident who's still owed has no resale, and on or after
  the day they left, their home is resold under another contract or another contract moves into it,
  even as a forecast. The message names the first to move in. Homes match only if they're spelled
  just the same.
- **Earlier shares.** A tied resident's unpaid share of a resale from before the first month is paid
  first. It has to be in the opening cash, unless they've had an own-home payment above 0. Otherwise
  the records are refused, and the message names everyone whose share has to be there, since any of
  them may be the one that's missing.

### Guarantees
- A guarantee in months keeps the day of leaving, or falls on the last day of a month that's too
  short. So one month from January 31 is February 28, and from February 28 it's March 28. At a
  month's end this differs from the exit fee's count, and each way favors the resident.
- A fixed guaranteed date is ignored while its contract has no departure: no cash is held, and
  there's no warning. With a departure after that date, the records are refused.
- An extra payday goes ahead even if its resident has been paid by the time it comes.
- A missed date's shortfall is what's still owed after that day's payments, and an overdue one's is
  what's owed as the plan begins.

### Held cash
- Cash is held to meet a guarantee on the day that it falls due, even if money that comes later would
  still be in time, if it will still fall short, or if its resident's departure is only a forecast.
  So a distant date can stop every advance, unless `look_ahead_months` limits that.
- The look-ahead counts months to the day that a guarantee falls due. So from January, one month
  covers March 30, but not March 31, nor any date of someone who leaves in March.
- Cash is held only from advances and the queue. So February 28 pays a March 25 guarantee even if
  that leaves too little for someone who leaves on March 5 and is guaranteed March 19.
- `held_for` is the first guarantee that would be shorter if `held_from` had one cent more than they
  could have had. It's judged as each falls due, in their planned rank, with expected money late.
- Cash isn't called held merely because it's too little to send. While a guarantee is due and unpaid,
  it's called held only if it's enough to send to the first who's waiting, and the first date that
  stops that payment is someone else's. That date gives `held_for`.

### Advances
- An advance is never more than what's still owed, and isn't paid before the departure. The part that
  can't be paid yet waits for a later month, and no cash is held for it.
- An advance doesn't lapse when its resident has other money. Someone approved for 20, whose own home
  then pays them 80 of their 100, still gets the last 20 ahead of the queue.
- Earlier advances use up the oldest hardship first. But one below the smallest payment that's just
  what was left of a hardship uses up that one, so that the next plan doesn't send it again.

### Small payments
- Two payments to one resident on one day aren't added up to reach the smallest payment. If the front
  of the queue could have only too little to send, the rest of the queue waits too.
- **A guarantee's part payment that's too small** goes by its date.
  - Before the date, its cash waits for it. No later guarantee, advance or turn gets that cash, not
    even that resident's own advance. But the payment is made anyway if someone who has yet to leave
    is guaranteed a day by then, in the look-ahead, since the cash would go to them.
  - After the date, later guarantees may have its cash. An advance or a turn may too, unless another
    resident's coming date in the look-ahead would still need some of it after that payment. A date
    needs it if it would be short without it, with what's overdue and what ranks before it paid
    first. An advance that's stopped in that way isn't tried again that day. If a later advance or
    turn frees it, it's paid at the next month's end.

### Expected money
- An expected resale is refused if it's written before its departure, even if it would be planned
  after it. Every other rule goes by the planned date, such as the day a tied resident joins the queue.
- A late date is counted as a guarantee's months are, so March 31 with a delay of 1 is April 30.
  Records are refused if a planned or late date is after the year 9999.
- A firm record's own `delay_months` is refused even if it's 0.
- A later month spends expected money once its planned date has come. It keeps a margin only for
  what's still to come.
- The late plan has its own queue order, and knows from the start that the money is late. If it's
  refused, as when a shared home's late sale passes a tied resident by, the message is its own.

### The records
- A contract has at most one departure and one resale, and the resale can't come first. A hardship or
  a payment needs a departure, which may be a forecast.
- Firm cash and resales from before the first month are taken to be in the opening cash, even if they
  were forecasts. If such a sale of a tied home slips and its date isn't changed, its resident is paid
  from the opening cash, even what was held for a guarantee.
- Earlier payments are refused if they add up to more than the entry payment less the exit fee, than
  the hardships approved, or than the tied home brought in. They must be dated before the first
  month. Nothing else about them is checked, such as their order or their grounds, except for the
  repeats that README.md describes. Every hardship counts toward the advances that may be alike,
  whatever its date.
