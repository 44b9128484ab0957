# Reviews

## 2027-01-09, after the smallest payment (2c8110d)

### What I tried
- The 24 given cases, and the library from another project. All pass.
- 40,000 random villages, each with its records shuffled, planned again for four months running,
  given a late fee, and compared with its late plan. Rule 9 was tried on 300,000 more, with smallest
  payments, look-aheads and partial slips. None panicked, or broke rules 7 or 9.
- Repeated keys, cut-off JSON, control characters, and extreme amounts and dates. Each was planned
  or refused clearly.
- Thirty years of monthly levies, with a hardship for everyone: 0.1 s for 500 residents, and 8 s for
  5,000.

### Bugs
Both need a smallest payment, and a guarantee that's due and unpaid. In neither is any cash lost.

**1. A resident's payment is withheld for the sake of their own guarantee, which is then missed.**

```json
{"month": "2027-01", "smallest_payment": 2000,
 "contracts": [
  {"id": "A", "resident": "Ada", "home": "1", "moved_in": "2020-01-01", "entry_payment": 200000,
   "funding": "queue", "guarantee": {"date": "2026-12-31"}},
  {"id": "B", "resident": "Bill", "home": "2", "moved_in": "2020-01-01", "entry_payment": 500,
   "funding": "queue", "guarantee": {"date": "2027-11-30"}}],
 "departures": [{"contract": "A", "date": "2026-06-30"}, {"contract": "B", "date": "2026-05-31"}],
 "cash": [{"date": "2027-01-15", "amount": 800}, {"date": "2027-02-15", "amount": 800},
          {"date": "2027-03-15", "amount": 800}]}
```

- **Right:** B, the front of the queue, gets 500.00 on January 31, and no coming date is missed. The
  800.00 is too little to send to A, so the ticket leaves it "for the payments that follow", and B's
  finishes a refund. NOTES.md's question 2 keeps such cash so that a turn can't cost someone their
  date. But the only coming date is B's, and this payment meets it.
- **The program** pays B nothing, and says "held from B for A (guaranteed 2026-12-31)", a date that
  no payment could leave shorter. In March it sends all 2,400.00 to A, and it reports B's date as
  missed by 500.00. Take away B's guarantee, and B is paid in January. So having one costs B the refund.
- **Advances too.** Let B leave on 2026-07-31 and be owed 90,000, with a hardship of 500 from
  2026-12-01, and keep only January's cash. The advance is never paid. The 800.00 lies idle for ten
  months, "held from B for A", and then goes to B.

**2. Cash that's merely too little to send is called held, for someone who gets none of it.**

Use the records above, but let B leave on 2026-07-31 and be owed 90,000, so that A is the front.

- **Right:** January and February say only "800.00 left" and "1,600.00 left". The ticket and README.md
  both say that cash that's merely too little to send isn't called held. B's date keeps nothing from
  A, who gets every cent once there's 2,000.00, or at once with no smallest payment.
- **The program** says "held from A for B (guaranteed 2027-11-30)" in both months, and sets
  `is_cash_held`, `held_from` and `held_for` to match. Then it pays all 2,400.00 to A. Staff would
  give A's family the wrong reason for the wait.
- **Before a date too.** Also make A's date 2027-02-10 and B's 2027-02-20, and keep only January's
  cash. January says "held from A for B", though the 800.00 is waiting for A, who gets it on
  February 10. NOTES.md's line on `held_for` describes these answers, but the ticket rules them out.

### For the owner to decide
The program does each of these as README.md or NOTES.md says, but each could hurt someone. I ran the
first eight, and the last is a test in src/expected.tests.

1. **With a smallest payment, a short delay can miss a date that isn't shown as at risk.** This one
   is new. Use bug 1's records, with B leaving on 2026-07-05, owed 1,500 and guaranteed 2027-04-30.
   The cash is 2,000 expected on February 15 with a delay of 3, and a firm 1,500 on March 10. B is
   paid on April 30 in both the plan and the late plan, and nothing is at risk. But if the 2,000 comes
   on March 15, A gets all 3,500.00 and B's date is missed. Should `at_risk` cover shorter delays?
2. **Tiny part payments are still sent.** With a smallest payment of 2,000, the plan sends 0.01 on a
   guaranteed date to someone who's owed 200,000, and 0.01 from a tied home. The ticket says to send
   none (NOTES.md, question 1).
3. **A small finishing payment can wait for cash that then goes elsewhere.** With A overdue, the front
   of the queue's last 500.00 is held for a third resident's date in 2028. Every cent then goes to A,
   and that date is missed in full anyway (NOTES.md, question 2).
4. **A distant forecast stops an urgent advance.** With no `look_ahead_months`, 5,000.00 is held for
   someone who's forecast to leave in 2035, and a 500.00 advance for care is never paid.
5. **A home that's spelled two ways passes a tied resident by,** with no warning. If A is tied to
   "1 Acacia Walk", and "1 Acacia walk" is resold under another contract, A gets nothing.
6. **A payment that's listed twice counts twice.** With 500 of a 1,000 refund listed twice, the report
   says "Nobody is waiting for a refund". Copying a month's payments in twice would do that.
7. **A date can be missed that the cash could have met.** There's 1,000 in hand, and 1,000 comes on
   March 22. A is owed 1,000 by March 25. B leaves on March 5, and is owed 1,000 by March 19. The plan
   gives A a turn in January, and misses B's date.
8. **Old or missing records give no warning.** A forecast sale that's left in the past pays its tied
   resident from cash that a guarantee needed. A fixed guaranteed date with no departure is ignored.
9. **A slip that swaps equal dates** can let an advance move a shortfall onto a third resident.

## 2027-01-09, a second look (520d761)

**I found no new bug.** The code hasn't changed, so the two above are still open.

### What I tried
- The tickets' promises that old plans don't change, against the program as it was built before each
  of the last three. 30,000 random villages, with fees, shared homes and earlier advances, all agree.
- 40,000 more, with places, dates of payment, `expected`, `at_risk`, `if_late` and the report's
  headings worked out separately, and planned again from up to six months on. All agree. I also
  changed one thing at a time: the cash, the look-ahead, the smallest payment, the hardships, and
  each record's slip. That found gaps 11, 13 and 14.
- Amounts, dates and guarantees in odd forms, nulls, a byte-order mark, names in other scripts, a
  final refund below 0, links, pipes, a full disk, and the plan fed back in. Each was handled or refused.
- From another project, README.md's example, and a `Village` and a `Plan` to JSON and back.
- Cash held for thirty years against distant dates, with every sale expected and a hardship for
  everyone: 0.1 s for 500 residents, and 13 s for 5,000. 500 with 36,000 cash records took 7 s.

### More for the owner to decide
I ran each of these. None breaks a ticket, README.md or NOTES.md, but each could hurt someone.

10. **Lowering a fee can stop everyone's plan.** A is tied, with an entry payment of 100,000 and a
    repair fee of 5,000. The home sells for 150,000 in January, so A gets 95,000 and the queue gets the
    rest. In February the repair turns out to cost 4,750. With no opening cash, the records are refused:
    "the opening cash is less than the 250.00 that earlier resales owe to their own residents". The
    message names nobody, 50,000 is coming on February 5, and another resident's missed date goes
    unreported. A fee that goes up no longer stops the plan. Should one that goes down?
11. **`at_risk` can leave out a date even with no smallest payment,** when only some money is late.
    README.md gives only the case with one (gap 1).
    - Set `look_ahead_months` and `delay_months` to 2. B is the front of the queue, owed 3,000, and A is
      owed 2,000 by May 31. 2,000 is expected on February 15, and 2,000 on May 28. Nothing is at risk,
      and "If late" has A paid on May 31. But if the first is on time and the second is a week late, A
      gets nothing by then. The late plan was saved only by the first being late too.
    - With no look-ahead it can name the wrong resident. Take gap 7's A and B, no cash in hand, and
      1,000 expected on each of February 10 and March 10, with a delay of 1. Only A is at risk. But if
      just the second slips, to March 20, it's B's date that's missed.
12. **A new resident in a tied home gives no warning.** A is tied to home 1 and left in June, and a new
    contract moved into home 1 in December. If its 100,000 is in the opening cash and the resale wasn't
    recorded, the queue gets it all, and A has "no date". The records show that the home was filled.
13. **With a look-ahead, a smallest payment can cost a date.** A is the front, owed 3,000 by June 30.
    There's 1,500 in hand, and 1,500 comes on June 1. B has a hardship of 1,500 from February 1, and the
    look-ahead is 1. A's date is met. With a smallest payment of 2,000, A's January turn is left out, B
    gets that cash, and A is 1,500 short. The plan does report the miss.
14. **With a smallest payment, more cash can cost a date.** A is overdue and owed 200,000, B is owed
    1,500 by April 30, and the smallest payment is 2,000. With 1,900 in hand, B's date is met. With
    2,000, it all goes to A, and B gets nothing.
15. **A small refund can wait with no reason given.** The smallest payment is 2,000, and there's 1,500
    in hand. A is the front, owed 800, and B is owed 2,000 by June 10. January says "held from A for
    B". Give B a hardship of 2,000, and A still waits, but it says only "1,500.00 left", since B is now
    the first who's waiting.
16. **A small advance waits for its resident's own date.** With that smallest payment and 800 in hand,
    the only resident is owed 200,000 by February 27, and has a hardship of 500 from November. January
    pays nothing, and they get the 800 on February 27. This is bug 1 with no second resident, but
    NOTES.md's question 2 allows it, so decide it with that fix.
17. **An advance that's recorded with the wrong basis is advanced again.** If B's 1,000 advance is
    listed as `"queue"`, B gets another 1,000 ahead of the front, though B never had a turn.
