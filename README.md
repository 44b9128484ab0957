# Retirement village exit refunds

When residents leave a retirement village, it owes them part of what they paid to move in. The money
mostly comes from reselling homes, so there's often less cash than is owed. This program decides who
is paid what each month, shows everyone's place, and warns of the first promised date that's likely
to be missed. It's a library, with a small command that drives it.

## Who is paid first
A resident's **refund** is their entry payment, less an exit fee and any other fees. Their contract
says how it's funded. A **tied** resident waits for the resale of their own home, and their **share**
is its proceeds, up to all that they're owed. All other money is **common cash**, and everyone else
waits for it in the **queue**, in order of leaving. A payment to the front of the queue is a **turn**.

Two things let someone go ahead of the queue.

- A **guarantee** is a date by which the contract promises payment in full. It **falls due** at the
  last month's end on or before that date, or on the date itself if its resident leaves in that month.
- A **hardship**, such as a move into care, approves an **advance**, which comes off the final refund.

The last day of each month is a **payday**, and pays in this order. A refund can be paid in parts.

1. Each tied resident whose home has sold gets their share. If it's too little, they join the back of
   the queue for what's unpaid.
2. The guarantees that have fallen due are paid, earliest date first.
3. Advances are paid, in the order that their hardships were recorded.
4. The queue is paid. Its front is paid in full before the next resident gets a turn.

Advances and turns get only the cash that coming guarantees don't need, and the plan says when cash is
**held** for one. The **look-ahead** is how many months ahead it protects them, which is all of them
unless you set a limit.

A guaranteed date inside a month is an extra payday, if its resident is still owed as that month
begins. It uses the cash in hand and the money that's dated by then. It pays only the tied residents
whose homes have sold, and then the guarantees that are dated on or before it, earliest first.

## Plan a month
Write the village's records as JSON. In examples/january.json, Ada is at the front of the queue, Bill
has a guarantee, and Cora is tied to her home and is moving into care.

```json
{
  "month": "2027-01",
  "opening_cash": 100000,
  "contracts": [
    {"id": "A1", "resident": "Ada", "home": "1 Acacia Walk", "moved_in": "2016-03-01",
     "entry_payment": 150000, "funding": "queue"},
    {"id": "B2", "resident": "Bill", "home": "2 Banksia Row", "moved_in": "2021-05-01",
     "entry_payment": 60000, "funding": "queue", "guarantee": {"date": "2027-02-28"}},
    {"id": "C3", "resident": "Cora", "home": "3 Cedar Court", "moved_in": "2019-09-15",
     "entry_payment": 200000, "funding": "own_home"}
  ],
  "departures": [
    {"contract": "A1", "date": "2026-03-01"},
    {"contract": "B2", "date": "2026-05-31"},
    {"contract": "C3", "date": "2026-10-15"}
  ],
  "resales": [{"contract": "C3", "date": "2027-03-12", "proceeds": 280000}],
  "hardships": [{"contract": "C3", "date": "2026-11-02", "amount": 25000, "reason": "Care"}]
}
```

Run `stet build` to build the command, and then give it the file.

```console
$ tmp/main examples/january.json
No guaranteed date is expected to be missed.

Place     Contract  Resident  Home           Guaranteed  Paid in full
1         A1        Ada       1 Acacia Walk  -           no date for 30,000.00
2         B2        Bill      2 Banksia Row  2027-02-28  2027-02-28
own home  C3        Cora      3 Cedar Court  -           2027-03-31

Contract  Entry payment  Exit fee  Other fees   Advances  Final refund    Owed now
A1           150,000.00      0.00        0.00       0.00    150,000.00  150,000.00
B2            60,000.00      0.00        0.00       0.00     60,000.00   60,000.00
C3           200,000.00      0.00        0.00  25,000.00    175,000.00  200,000.00

2027-01-31: 0.00 in, 60,000.00 left, held from A1 for B2 (guaranteed 2027-02-28)
  C3  25,000.00  hardship advance
  A1  15,000.00  turn in the queue

2027-02-28: 0.00 in, 0.00 left
  B2  60,000.00  guaranteed date

2027-03-31: 280,000.00 in, 0.00 left
  C3  175,000.00  from their own home
  A1  105,000.00  turn in the queue
```

January pays Cora's advance, holds 60,000 for Bill's date, and gives Ada the rest. Only the first
month is for paying now. The later ones are a forecast, which runs until nothing more can happen and
counts on every record that's dated in the future. It leaves out a month in which no money comes or
goes.

The report begins with the guaranteed dates that are already overdue, and then those that are likely
to be missed. [examples/village.json](examples/village.json) has every kind of record, and
[its report](examples/village.txt) shows a missed date.

## Move on to the next month
The program saves nothing, so you bring the records up to date once a month has been paid.

1. Copy that month's payments into `payments`. With `--json`, the plan has them in just that form.
2. Move `month` on, and set `opening_cash` to what's left.
3. Give a new date to any forecast that didn't happen, since a record from before `month` is taken
   as a fact, unless it's marked as `expected`.
4. If money that was marked as `expected` has come, take off that mark and its own `delay_months`.

So examples/february.json differs from January's file in just these fields.

```json
{
  "month": "2027-02",
  "opening_cash": 60000,
  "payments": [
    {"contract": "C3", "date": "2027-01-31", "amount": 25000, "basis": "advance"},
    {"contract": "A1", "date": "2027-01-31", "amount": 15000, "basis": "queue"}
  ]
}
```

Its plan picks up where January left off.

```console
$ tmp/main examples/february.json | tail -n 6
2027-02-28: 0.00 in, 0.00 left
  B2  60,000.00  guaranteed date

2027-03-31: 280,000.00 in, 0.00 left
  C3  175,000.00  from their own home
  A1  105,000.00  turn in the queue
```

Payments with the same contract, date, amount and basis are refused as repeats, so record two real
payments that are alike as one sum. Advances may be alike, up to the number of that contract's
hardships, since a payday can make one for each.

If a fee is lowered after a home has paid its tied resident, the **rest of their share** comes from
the common cash. Every payday pays what it can of that first. Several such residents go in order of
resale, with ties as in the queue, and none takes another tied resident's share.

## The records
Only `month` is required at the top. Amounts have up to two decimal places, and an unknown field is
refused. [NOTES.md](NOTES.md) has the finer rules, such as how ties are broken and months are counted.

| Field | What it holds |
|-|-|
| `month` | The first month to plan, such as `"2027-01"` |
| `opening_cash` | The cash in hand as that month begins |
| `look_ahead_months` | Hold cash only for guarantees that fall due within this many months. Leave it out to protect them all |
| `delay_months` | How many whole months late expected money may come. It's 0 if left out |
| `smallest_payment` | The least that's sent as a part payment. It's 0 if left out, and can't be below 0 |
| `contracts` | `id`, `resident`, `home`, `moved_in`, `entry_payment`, and `funding`, which is `"own_home"` or `"queue"`. Optionally an `exit_fee`, with `percent_per_year` and `max_percent`, and a `guarantee`, with either `months_after_leaving` or `date` |
| `departures` | `contract`, `date` |
| `fees` | `contract`, `amount`, and optionally a `description` |
| `resales` | `contract` (of the resident who left that home), `date`, `proceeds`. Optionally `expected`, and if that's true, its own `delay_months` |
| `cash` | `date`, `amount`, for any other money that's available for refunds. It may be `expected`, as a resale may |
| `hardships` | `contract`, `date`, `reason`, and the `amount` that may be advanced |
| `payments` | Those already made: `contract`, `date`, `amount`, and `basis`, which is `"own_home"`, `"guarantee"`, `"advance"` or `"queue"` |

### The smallest payment
Set `smallest_payment` to let small sums build up. A part payment below it is left out, and one of
exactly that amount is made. A **part payment** is one that leaves its resident still owed something,
other than an advance of all that's left of its hardship. Each payment is judged alone, and the cash
stays in hand for the payments that follow. Earlier payments may be of any size.

Own homes and guaranteed dates come first. A tied resident's share, or the rest of it, is paid however
small it is, and so is whatever cash there is on a guaranteed date. NOTES.md says what happens to a
guarantee's small payment on any other day.

### Money that may come late
Mark a resale or a cash record that's a guess with `"expected": true`, and say how late it may come
with `delay_months`. All other money is **firm**.

- Its **planned date** is the one that's written, or the first day of the second month if that's in
  the first. If it's dated before the first month, it's refused, so confirm it or date it again.
- Its **late date** is the planned date plus its delay.
- The plan takes it in on its planned date, but keeps a **margin**. An advance or a turn gets only
  what leaves no guarantee in the look-ahead any shorter, even if all the expected money that's still
  to come arrives on its late dates.
- The **late plan** is the plan for the same records, smallest payment included, with all the expected
  money firm on its late dates. If it would be refused, so are the records. A date is **at risk** if
  the late plan misses it, and this plan meets it or misses it by less.

## The command
`tmp/main [--json] [FILE]` reads standard input if there's no file. It exits with 0 for any plan, even
one that misses a date, with 1 for bad records, 2 for a wrong option or a file it can't read, and 3 if
output was lost. If the reader of its output goes away, as with `| head`, it ends with 141.

With `--json`, it prints the same plan for programs to read.

| Field | What it holds |
|-|-|
| `overdue` | The guaranteed dates from before the first month on which something is still owed |
| `missed` | The later dates that won't be met, each with its shortfall |
| `at_risk` | The dates that are at risk, with their shortfalls in the late plan |
| `standings` | Each departed resident's **standing**, which is their place, their refund and when it's paid. If any expected money has a delay above 0, `if_late` says how they fare in the late plan |
| `months` | One entry for a month, with `received`, `payments` that each have their own date, and `cash_left`. `expected` is the part of `received` that isn't firm. If cash is held, `held_from` is the first who's waiting for an advance, or else the front of the queue, and `held_for` is whose guarantee keeps it |

Time grows with the square of the number of departures. In a hard case over thirty years, 500 took
0.1 s, and 5,000 took 5 s and 45 MB. A delay doubles the time, since there are two plans.

## The library
`Plan.of` takes a `Village` (src/records.stet) and returns a `Plan` (src/plan.stet), or fails with
`BadRecords`. It uses no files and no clock. exit_refunds.stet lists all that a caller can import.
In your own project, run `stet add THIS_FOLDER village/exit_refunds`, and then write:

```stet
import json
import village/exit_refunds { Plan, Village }

pub fn warning(records_json: Str) -> Text {
  plan = Plan.of(json.decode_strict<Village>(records_json))
  miss = plan.first_missed() else return "every date from now on is met"
  "{miss.contract} will be {miss.shortfall} short on {miss.deadline}"
}
```

## Limits
- A plan is only as good as its forecasts. The margin covers a delay, and not a lower price.
- `at_risk` looks only at the longest delays, so it can leave out a date when only some money is late,
  even with no smallest payment. With one, a shorter delay can also miss a date that it doesn't list.
- The margin goes by the planned order of equal dates, and planning again after a slip can swap two
  of them. If a third resident leaves in that month and is guaranteed an earlier day, an advance that
  was already paid can then move part of the shortfall onto their date. The total doesn't grow.
  src/expected.tests has such a case.
- A smallest payment can cost a date that's beyond the look-ahead, since the cash of a turn that's
  left out may go to someone else's advance. With one, more cash can cost a date too, if it becomes
  enough to send to someone who's overdue.
- If a tied resident has had no own-home payment, a lowered fee's share still has to be in the opening
  cash. So if a guarantee or advances paid them in full, their home's proceeds were spent, and their
  fee is then lowered, the records are refused until the opening cash covers the difference.

## What's proved, and what's tested
`stet prove` checks the proofs, and `stet test --scripts` runs the tests. src/rules.stet states what's
proved of a plan, src/recorded.stet says what the records mean, and src/proofs/ has the reasoning.

### Proved
These hold for every plan that `Plan.of` returns, with expected money on its planned dates. Guarantees
**rank** by when they fall due, then by date, and then by the queue's order.

- **Paydays.** Money is paid only on paydays, in the order of the four steps. An extra payday pays
  only own homes and the guarantees that are dated by then.
- **Own homes.** On the first payday on or after the resale, a tied resident gets their share, before
  that day's guarantees, advances and turns.
  - If they have an earlier own-home payment, the rest of their share may take several paydays. No
    guarantee, advance or turn is paid until they've had it, and their home pays no more than that.
    A payday that leaves it unpaid keeps no cash, and pays no such rest to anyone whose home was
    resold later.
  - If their home is resold under another contract once they've left, or another contract moves into
    it, and they're still owed, there's no plan until they have a resale of their own. That needs
    both contracts to spell the home just the same.
- **Refunds.** A refund is the entry payment less the exit fee and the other fees, or else 0, and the
  exit fee is right to the cent. Each departure has a standing, whose advances, final refund, and
  unpaid and overpaid amounts agree with the earlier payments and the plan's. The plan pays nobody
  more than they're owed, and there's no plan while an earlier payment is repeated.
- **The queue.** A turn comes only after everyone ahead has been paid in full. Every other payment is
  from a tied resident's own home, for a guarantee that has fallen due, or an advance after leaving
  that keeps within the hardships recorded by then.
- **Cash.** Each receipt from the first month on is counted in its own month, and each month leaves
  just what it didn't pay out. By the end of any day, no more has been paid than the opening cash and
  the money that's dated by then. In the first month, that holds without the expected money.
- **Guarantees.** A date in the plan is missed only if no cash is left at the end of that day.
  - No advance or turn costs a guarantee its date, if the look-ahead then reached the day that it
    falls due. If the date is missed, any such payment went to that resident, to one whose guarantee
    ranks before theirs, or to a tied one whose home sells in time and covers all they were owed.
  - A month's end that leaves a due guarantee unpaid keeps no cash, or less than the smallest
    payment. Until the date has passed, it pays no advance or turn. After that, it pays only ones
    below the smallest payment, and keeps too little to finish that refund.
- **Missed dates.** `missed` has every date from the first month on that the plan's payments miss, and
  `overdue` has every earlier one on which something is still owed. They have no others, are in order
  of date, and give the right shortfalls.
- **Held cash.** Cash is called held from a resident only for another resident's date that hasn't
  passed.
- **The smallest payment.** A turn below it finishes a refund. So does a guarantee's payment, unless
  it's made on its date, or before it when another guarantee falls due in between. An advance below it
  finishes a refund or uses up a hardship.
- **Expected money** gets the right planned date, and is refused if it's from before the first month.

The margin is proved only of the forecast that a payday makes, which keeps the planned rank and
ignores the smallest payment. In it, a month's advances and turns add nothing to what a coming
guarantee and those that rank before it are short together, however the expected money slips within
its delays. While a guarantee is due and unpaid, they're paid only if every other resident's coming
date could still be met with that one paid first.

### Where the proofs stop
- They say when an advance or a turn may be paid, and not that it will be. That goes for one that
  would finish a refund, too. The amount to spare is proved to be the most that hurts no guarantee
  in the forecast, but a plan can keep more while a guarantee is due and unpaid.
- They don't say that `at_risk` has every date that a delay could cost.
- They start from a `Village` and end at a `Plan`, and say nothing of a call that refuses the records
  or panics. Forecasts, earlier payments and the split of a shared home's proceeds are taken as
  they're recorded.

A few things are checked on every run instead. The program stops unless residents are in order of
joining the queue, a guarantee has fallen due before it's paid, and no late date is before its planned
date. It also stops if it keeps cash from someone while no guarantee is due and unpaid, unless that
cash is held for some guarantee or is less than the smallest payment.

### Only tested
- Advances and turns are paid as soon as there's cash to spare. Hardships, the guarantees that one
  payday pays, and missed dates on the same day each come in the right order.
- A guarantee's small payment doesn't wait for its date when another guarantee falls due in between,
  and an earlier advance uses up the right hardship.
- A fee against someone who's been paid in full changes nobody's payments.
- A plan's own payments, copied in once, are never refused as repeats.
- A standing has the right name, home, place, status and date of payment. A month says whether cash is
  held, and has the right `held_from`, `held_for` and `expected`.
- The margin's forecast is given the right late dates and look-ahead, and the late plan's dates,
  `at_risk` and `if_late` are right.
- The first month's advances and turns leave no date shorter when the records are planned again after
  a slip, with or without a smallest payment. This fails for the equal dates under Limits, and leaves
  out the date of a resident who had an advance while a passed date was unpaid.
- Good records get a plan, bad ones are refused, and extreme ones cause no panic.
- The JSON is read and written as described, the report and the exit codes are right, and another
  project can use the library.

Generated villages, with every kind of record, are compared with a slow model. They also show that,
with no limit on the look-ahead, each shortfall is just what it would be with no queue and no
advances, except for a resident who had one of those while a passed date was unpaid. With only firm
money, they show that a smallest payment then leaves no date shorter, and that planning again a month
later changes nothing.
