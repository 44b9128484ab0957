// Lists all that will happen, in the order in which the paydays deal with it.
part proofs/timeline

import time { Date }
import ./expected { Receipt }
import ./leaver { Leaver }
import ./opening { Opening }
import ./recorded { cash_by, has_recorded_deadline, is_in_plan, is_in_sight }
import ./records { Amount, Village }

pub type Happening =
  | cash(Amount)
  | resale(account: Size, proceeds: Amount)
  | falls_due(account: Size, deadline: Date)  // The guarantee is to be paid now.
  | month_to_plan                             // No money moves, but its month mustn't be skipped.

// It takes effect on the first payday on or after its date.
pub data Event {
  date: Date,
  what: Happening,
  late: Date? = none,  // For money that's only expected, the latest that it may come.
} where if late is some(day) { date <= day and what is :cash(_) | :resale(_, _) }

// A plan skips a month with no event, unless the month before may have freed a payment.
pub fn events_of(village: Village, opening: Opening) -> List<Event> {
  proved require every leaver in opening.leavers { has_recorded_deadline(leaver) }
  claim is_timeline(result, opening.leavers, village)

  // The first month is always planned, and so is each in which an advance may first be paid.
  dates = [village.month.first_day()] + opening.approvals.map(approval => approval.from)
  markers = dates.map(date => month_to_plan(date, village))
  receipts = cash_events(village)
  others = leaver_events(village, opening.leavers)
  proof parts_make_a_whole(markers, receipts, others, opening.leavers, village)
  var events = markers + receipts + others
  spec unsorted = events
  events.sort_by(event => event.order())
  prove is_in_order(events)
  proof reordering_keeps_all(unsorted, events, opening.leavers, village)
  events
}

fn month_to_plan(date: Date, village: Village) -> Event {
  Event { date: date_in_plan(date, village), what: :month_to_plan }
}

// A day's guarantees come after its receipts, which the stable sort leaves as they were.
fn Event.order(self) -> (Date, Bool, Date, Size) {
  :falls_due(account, deadline) = @what else return (@date, false, @date, 0)
  (@date, true, deadline, account)
}

fn cash_events(village: Village) -> List<Event> {
  spec start = village.month.first_day()
  claim every event in result { event.what is :cash(_) and is_in_plan(event.date, village) }

  claim every day: Date {
    if is_in_plan(day, village) { inflow_by(result, day) == cash_by(village.cash, start, day) }
  }

  var events = List<Event>()
  for at, cash in village.cash {
    invariant every day: Date {
      if is_in_plan(day, village) {
        inflow_by(events, day) == cash_by(village.cash[..at], start, day)
      }
    }

    if cash.date < village.month.first_day() { continue }  // It's part of the opening cash.
    late = Receipt.of_cash(cash).late_date(village)
    events.push(Event { date: cash.date, what: :cash(cash.amount), late })
  }

  events
}

fn leaver_events(village: Village, leavers: [Leaver]) -> List<Event> {
  proved require every leaver in leavers { has_recorded_deadline(leaver) }
  claim has_events_of(result, leavers, leavers.size, village)

  var events = List<Event>()
  for account, leaver in leavers {
    invariant has_events_of(events, leavers, account, village)

    events.push(month_to_plan(leaver.left, village))  // They may be paid from then on.
    if leaver.resale is some(resale) {
      // An earlier resale is part of the opening cash, so it brings only what was set aside.
      is_earlier = resale.date < village.month.first_day()
      what = Happening.resale(account, if is_earlier { leaver.set_aside } else { resale.proceeds })
      late = Receipt.of_resale(resale).late_date(village)
      events.push(Event { date: date_in_plan(resale.date, village), what, late })
    }

    if leaver.deadline is some(deadline) and leaver.account.due_on is some(due_on) {
      what = Happening.falls_due(account, deadline)
      events.push(Event { date: date_in_plan(due_on, village), what })
      events.push(month_to_plan(deadline, village))  // The date itself may be a payday.
    }
  }

  events
}

// The receipts and guarantees among these events, with all the expected money on its late dates.
// The guarantees keep their order.
pub fn if_late(events: [Event]) -> List<Event> {
  claim is_late_list(result, events)

  var late = events
    .filter(event => event.what is not :month_to_plan)
    .map(event => Event { ..event, date: event.late else event.date })
  late.sort_by(event => event.order())
  late
}

// The part of these events' money that isn't firm.
pub fn expected_in(events: [Event]) -> Amount {
  events.sum(event => match event.what {
    :cash(amount) | :resale(_, amount) if event.late is not none => amount
    else => 0
  })
}

// How many events there are up to the end of this payday.
pub fn count_by(events: [Event], payday: Date) -> Size {
  proved require is_in_order(events)
  claim result <= events.size
  claim every at, event in events { (at < result) == (event.date <= payday) }

  events.partition_point(event => event.date <= payday)
}

// How many events there are up to the end of this payday's look-ahead.
pub fn count_in_sight(events: [Event], payday: Date, look_ahead_months: Size?) -> Size {
  proved require is_in_order(events)
  claim result <= events.size
  claim every at, event in events {
    (at < result) == is_in_sight(event.date, payday, look_ahead_months)
  }

  limit = look_ahead_months else return events.size
  now = payday.year_month()
  events.partition_point(event => now.months_until(event.date.year_month()) <= limit)
}

// Whatever is left over from before the plan happens on its first day.
pub fn date_in_plan(date: Date, village: Village) -> Date { max(date, village.month.first_day()) }
