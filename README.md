# Retirement village exit refunds

A library, with a small command, that shares a retirement village's limited cash among the residents
who have left. It decides each month's refunds and hardship advances, and shows everyone's place and
the first guaranteed date that's likely to be missed. Dates that are already overdue are listed apart.
For money that's only expected, it keeps a margin, and shows what's at risk if that comes late.

    stet build
    tmp/main examples/village.json           # prints what's in examples/village.txt
    tmp/main --json examples/village.json    # the same plan, for programs

With no file, it reads standard input. It exits with 0 for any plan, even one that misses a date,
with 1 for bad records, 2 for a wrong option or a file it can't read, and 3 if output was lost.
If the reader of its output goes away, as with `| head`, it ends with 141.

## How a month is paid
The last day of each month is a payday, and pays in this order:

1. **Own home.** A resale pays that home's resident first, if their contract is tied to it. The rest
   is common cash. If the proceeds are too little, what's unpaid joins the back of the queue.
   If a resident has an earlier own-home payment and some of their share is left, as after a fee is
   lowered, every payday pays what it can of that from the common cash, however little. Several go
   in order of resale, with ties as in the queue, and none takes another tied resident's share.
2. **Guarantees** that can't wait for the next month's end, earliest date first.
3. **Hardship advances,** in the order that they were recorded.
4. **The common queue,** in order of leaving. The front is paid in full before the next gets a turn.

The last two get only the cash that coming guarantees don't need. A month says that cash is held if a
guarantee keeps some of what's left from the first who's waiting. `held_from` is that resident, who's
the first waiting for an advance, or else the front of the queue. `held_for` is the first guarantee
that one cent more than they could have had would leave shorter.

A guaranteed date inside a month is an extra payday, if its resident is still owed as that month
begins. It uses the cash in hand and the money that's dated on or before that day. It pays every tied
resident whose home has sold by then, and then the guarantees dated on or before it, earliest first.
The plan has one entry for a month, in which each payment has its own date.

The plan runs until nothing more can happen. It counts on every record that's dated in the future, so
it's as good as that forecast.
[NOTES.md](NOTES.md) has the finer rules.

## The smallest payment
Set `smallest_payment` to let small sums build up. A part payment below it is left out, and one of
exactly that amount is made. A part payment is one that leaves its resident still owed something,
other than an advance of all that's left of its hardship. Each payment is judged alone, in the order
above. The cash stays in hand for the payments that follow, and isn't called held merely because it's
too little to send. The late plan uses the same amount, and earlier payments may be of any size.

**Own homes and guaranteed dates come first.** A tied home's proceeds are paid however small they are,
and so is whatever cash there is on a guaranteed date. Cash that's left out of a guarantee's payment
waits for its date. After that date, an advance or a turn gets it unless another resident's coming date
would still need some after that payment. [NOTES.md](NOTES.md) has the details.

While a guarantee is due and unpaid, cash is called held only if it's enough to send to the first who's
waiting, and the first date that stops that payment is someone else's. That date gives `held_for`.

## Money that may come late
Mark a resale or a cash record that's a guess with `"expected": true`, and say how late it may come
with `delay_months`. **The margin covers a delay, and not a lower price.**

- Its **planned date** is the one that's written, or the first day of the second month if that's in
  the first. One that's dated before the first month is refused: confirm it, or date it again.
- Its **late date** is the planned date plus its delay.
- The plan takes it in on its planned date, and a month's `expected` is the part of `received` that
  isn't firm. But an advance or a turn gets only what leaves no guarantee in the look-ahead any
  shorter, even if all the expected money that's still to come arrives on its late dates.
- The **late plan** is the plan with every expected record firm on its late date. If it would be
  refused, so are the records. `at_risk` has its missed dates that this plan meets or misses by less.
  If any expected record's delay is above 0, each standing's `if_late` says how the resident fares in it.
  **`at_risk` can leave out a date when only some money is late,** even with no smallest payment.

**The margin goes by the planned rank.** Planning again after a slip can swap two equal dates. If a
third resident leaves in that month and is guaranteed an earlier day, an advance that was already paid
can then move part of the shortfall onto their date. The total doesn't grow. src/expected.tests has
such a case.

## The records
[examples/village.json](examples/village.json) has every kind. Only `month` is required at the top.
Amounts have up to two decimal places, and an unknown field is refused.

| Field | What it holds |
|-|-|
| `month` | The first month to plan, such as `"2027-01"` |
| `opening_cash` | The cash in hand as that month begins |
| `look_ahead_months` | Hold cash only for guarantees that fall due within this many months. Leave it out to protect them all |
| `delay_months` | How many whole months late expected money may come. It's 0 if left out |
| `smallest_payment` | The least that's sent as a part payment. It's 0 if left out, and can't be below 0 |
| `contracts` | `id`, `resident`, `home`, `moved_in`, `entry_payment`, and `funding`, which is `"own_home"` or `"queue"`. Optionally an `exit_fee`, with `percent_per_year` and `max_percent`, and a `guarantee`, with either `months_after_leaving` or `date` |
| `departures` | `contract`, `date` |
| `fees` | `contract`, `amount`, and optionally a `description` |
| `resales` | `contract` (of the resident who left that home), `date`, `proceeds`. Optionally `expected`, and if that's true, its own `delay_months` |
| `cash` | `date`, `amount`, for any other money that's available for refunds. It may be `expected`, as a resale may |
| `hardships` | `contract`, `date`, `reason`, and the `amount` that may be advanced |
| `payments` | Those already made: `contract`, `date`, `amount`, and `basis`, which is `"own_home"`, `"guarantee"`, `"advance"` or `"queue"` |

The program saves nothing. When a month has been paid, copy its payments from the JSON plan into
`payments`, move `month` on, and set `opening_cash` to what's left. Give a new date to any forecast
that didn't happen, since a firm record from before `month` is taken as a fact. When expected money
has come, take off its `expected` and any `delay_months` of its own.

Payments with the same contract, date, amount and basis are refused as repeats, so **record two real
payments that are alike as one sum.** Advances may be alike, up to the number of that contract's
hardships, since a payday can make one for each.

## The library
`Plan.of` takes a `Village` (src/records.stet) and returns a `Plan` (src/plan.stet), or fails with
`BadRecords`. It uses no files and no clock. exit_refunds.stet lists all that a caller can import.
In your own project, run `stet add THIS_FOLDER village/exit_refunds`, and then write:

```stet
import json
import village/exit_refunds { Plan, Village }

pub fn warning(records_json: Str) -> Text {
  plan = Plan.of(json.decode_strict<Village>(records_json))
  miss = plan.first_missed() else return "every date from now on is met"
  "{miss.contract} will be {miss.shortfall} short on {miss.deadline}"
}
```

## What's proved, and what's tested
These six rules are **proved** of every plan that `Plan.of` returns, with expected money on its planned
dates. src/rules.stet states them, src/recorded.stet says what the records mean, and src/proofs/ has
the reasoning.

A guarantee **falls due** at the last month's end on or before its date, or on the date itself if its
resident leaves in that month. Guarantees **rank** by when they fall due, then by date, and then by the
queue's order. A **turn** is a payment to the front of the queue.

1. **Own home.** On the first payday on or after the resale, a tied resident gets its proceeds, up to
   all that they're owed, before any guarantee, advance or turn.
   - If they have an earlier own-home payment, the rest of their share may take several paydays. No
     guarantee, advance or turn is paid until they've had it, and their home pays no more than that.
   - If their home is resold under another contract once they've left, or another contract moves into
     it, and they're still owed, there's no plan until they have a resale of their own. That needs
     both contracts to spell the home just the same.
2. **Refunds.** A refund is the entry payment less the exit fee and the other fees, or else 0, and
   the exit fee is right to the cent. Each departure has a standing, whose advances, final refund,
   and unpaid and overpaid amounts agree with the earlier payments and the plan's. The plan pays
   nobody more than they're owed, and there's no plan while an earlier payment is repeated.
3. **The queue.** A turn comes only after everyone ahead has been paid in full. Every other payment
   is from a tied resident's own home, for a guarantee that has fallen due, or an advance after
   leaving that keeps within the hardships recorded by then.
4. **Cash.** Each receipt from the first month on is counted in its own month, and each month leaves
   just what it didn't pay out. By the end of any day, no more has been paid than the opening cash
   and the money that's dated by then. In the first month, that holds without the expected money.
5. **Guarantees.**
   - A date in the plan is missed only if no cash is left at the end of that day.
   - No advance or turn costs a guarantee its date, if the look-ahead then reached the day that it
     falls due. If the date is missed, any such payment went to that resident, to one whose guarantee
     ranks before theirs, or to a tied one whose home sells in time and covers all they were owed.
   - A month's end that leaves a due guarantee unpaid keeps no cash, or less than the smallest
     payment. Until the date has passed, it pays no advance or turn. After that, it pays only ones
     below the smallest payment, and keeps too little to finish that refund.
6. **Missed dates.** `missed` has every date from the first month on that the plan's payments miss,
   and `overdue` has every earlier one on which something is still owed. They have no others, are in
   order of date, and give the right shortfalls.

It's also proved that expected money gets the right planned date, and is refused if it's from before
the first month. Money is paid only on paydays, in the four steps' order, and an extra payday pays
only own homes and the guarantees dated by then. A payday that leaves the rest of a share unpaid keeps
no cash, and pays no such rest to anyone whose home was resold later.

**The smallest payment.** It's proved that a turn below it finishes a refund. So does a guarantee's
payment, unless it's made on its date, or before it when another guarantee falls due in between. An
advance below it finishes a refund or uses up a hardship. A tied home's proceeds may be of any size.

**Held cash.** It's proved that cash is called held from a resident only for another resident's date
that hasn't passed.

**The margin.** It's proved that a month's advances and turns add nothing to what a coming guarantee
and those that rank before it are short together, however the expected money slips within its delays.
While a guarantee is due and unpaid, they're paid only if every other resident's coming date could
still be met with that one paid first. This is proved of a forecast that keeps the planned rank and ignores the smallest
payment. Putting the right late dates and look-ahead into that forecast is only tested.

**Where the proofs stop.**

- They say when an advance or a turn may be paid, and not that it will be. That goes for one that
  would finish a refund, too. The amount to spare is proved to be the most that hurts no guarantee
  in the forecast, but a plan can keep more while a guarantee is due and unpaid.
- They don't say that `at_risk` has every date that a delay could cost. It looks only at the longest
  delays, so it can leave out a date when only some money is late, even with no smallest payment. With
  one, a shorter delay can also miss a date that it doesn't list.
- They start from a `Village` and end at a `Plan`, and say nothing of a call that refuses the records
  or panics. Forecasts, earlier payments and the split of a shared home's proceeds are taken as
  they're recorded.

**Only tested:**

- That advances and turns are paid as soon as there's cash to spare, the order among hardships, and
  the order among the guarantees that one payday pays.
- Whether a guarantee's small payment waits for its date when another guarantee falls due in between,
  and which hardship an earlier advance used up.
- That a fee against someone who's been paid in full changes nobody's payments.
- That a plan's own payments, copied in once, are never refused as repeats.
- The order among missed dates that fall on the same day.
- The name, home, place, status and date of payment in a standing, whether a month says that
  cash is held, just who its `held_from` and `held_for` are, and its `expected`.
- The late plan's dates, `at_risk` and `if_late`.
- That the first month's advances and turns leave no date shorter when the records are planned again
  after a slip, with or without a smallest payment. It fails in the corner of equal dates, above, and
  leaves out the date of a resident who had an advance while a passed date was unpaid.
- That good records get a plan, that bad ones are refused, and that extreme ones cause no panic.
- Reading the JSON, the printed report and JSON, the exit codes, and use from another project.

Generated villages, with every kind of record, are compared with a slow model. They also show that,
with no limit on the look-ahead, each shortfall is just what it would be with no queue and no
advances, but for a resident who had one of those while a passed date was unpaid. With only firm money,
they show that a smallest payment then leaves no date shorter, and that planning again a month later
changes nothing.

**Checked on every run:** that the ledger's accounts are in order of joining the queue, that a
guarantee has fallen due before it's paid, that no late date is before its planned date, and that
cash that's kept from someone while no guarantee is due and unpaid is held for some guarantee, or is
less than the smallest payment.

Time grows with the square of the number of departures. In a hard case over thirty years, 500 took
0.1 s, and 5,000 took 5 s and 45 MB. A delay doubles the time, since there are two plans.
