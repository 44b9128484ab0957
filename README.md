# Retirement village exit refunds

A library, with a small command, that shares a retirement village's limited cash among the residents
who have left. It decides each month's refunds and hardship advances, and shows everyone's place and
the first guaranteed date that's likely to be missed.

    stet build
    tmp/main examples/village.json           # prints what's in examples/village.txt
    tmp/main --json examples/village.json    # the same plan, for programs

With no file, it reads standard input. It exits with 0 for any plan, even one that misses a date,
with 1 for bad records, 2 for a wrong option or a file it can't read, and 3 if output was lost.

## How a month is paid
Money is paid on the last day of each month, in this order:

1. **Own home.** A resale pays that home's resident first, if their contract is tied to it. The rest
   is common cash. If the proceeds are too little, what's unpaid joins the back of the queue.
2. **Guarantees** that can't wait for the next payday, earliest date first.
3. **Hardship advances,** in the order that they were recorded.
4. **The common queue,** in order of leaving. The front is paid in full before the next gets a turn.

The last two get only the cash that coming guarantees don't need. The plan runs until nothing more
can happen. It counts on every record that's dated in the future, so it's as good as that forecast.
[NOTES.md](NOTES.md) has the open questions and the finer rules.

## The records
[examples/village.json](examples/village.json) has every kind. Only `month` is required at the top.
Amounts have up to two decimal places, and an unknown field is refused.

| Field | What it holds |
|-|-|
| `month` | The first month to plan, such as `"2027-01"` |
| `opening_cash` | The cash in hand as that month begins |
| `look_ahead_months` | Hold cash only for guarantees that fall due within this many months. Leave it out to protect them all |
| `contracts` | `id`, `resident`, `home`, `moved_in`, `entry_payment`, and `funding`, which is `"own_home"` or `"queue"`. Optionally an `exit_fee`, with `percent_per_year` and `max_percent`, and a `guarantee`, with either `months_after_leaving` or `date` |
| `departures` | `contract`, `date` |
| `fees` | `contract`, `amount`, and optionally a `description` |
| `resales` | `contract` (of the resident who left that home), `date`, `proceeds` |
| `cash` | `date`, `amount`, for any other money that's available for refunds |
| `hardships` | `contract`, `date`, `reason`, and the `amount` that may be advanced |
| `payments` | Those already made: `contract`, `date`, `amount`, and `basis`, which is `"own_home"`, `"guarantee"`, `"advance"` or `"queue"` |

The program saves nothing. When a month has been paid, copy its payments from the JSON plan into
`payments`, move `month` on, and set `opening_cash` to what's left.

## The library
`Plan.of` takes a `Village` (src/records.stet) and returns a `Plan` (src/plan.stet), or fails with
`BadRecords`. It uses no files and no clock. From a module in src/:

```stet
import json
import ./plan { Plan }
import ./records { Village }

pub fn warning(records_json: Str) -> Text {
  plan = Plan.of(json.decode_strict<Village>(records_json))
  miss = plan.first_missed() else return "every date is met"
  "{miss.contract} will be {miss.shortfall} short on {miss.deadline}"
}
```

## What's proved, and what's tested
Every payment goes through one ledger (src/ledger.stet). For the accounts that it's given, it's
**proved** that:

- It never pays out more cash than has come in, and all the rest is still there.
- Each payment, advances included, reduces what that resident is owed by exactly its amount, and
  nobody is paid more than they're owed.
- When it takes in a resale, a tied resident gets the proceeds up to all that they're owed, and only
  the rest becomes common cash.
- A turn in the queue comes only after everyone ahead has been paid in full. Every other payment is
  to a tied resident for their home, for a guarantee that has fallen due, or for a recorded hardship,
  within the amount approved.

It's also proved that a refund is the entry payment less the fees, or else 0, and that earlier
payments come off it exactly. And given the plan's payments and deadlines, the list of missed dates
has every one that's missed and no other, with the right shortfall, and begins with the earliest.

**Checked on every run:** that the ledger's accounts are in order of joining the queue.

**Only tested:** the exit fee's size; reading the records into accounts, deadlines and paydays;
passing each resale to its own account; the order of the four steps; how much cash is held back; the
places; and the printed output. Generated villages are compared with a slow model. They also show
that, with no limit on the look-ahead, the queue and advances never cause a missed date, and that
planning again a month later changes nothing.

Time grows with the square of the number of departures. In a hard case over thirty years, 500 took
0.1 s, and 5,000 took 5 s and 45 MB.
