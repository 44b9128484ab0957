// What claims say about a list of events.
part of timeline

import ../recorded { proceeds_by, proceeds_of }
import ../records { Money }

// The events are in order, and have each receipt and guarantee on its own day, and nothing else.
pub spec fn is_timeline(events: [Event], leavers: [Leaver], village: Village) -> Bool {
  is_in_order(events) and has_all_events(events, leavers, village)
}

pub spec fn has_all_events(events: [Event], leavers: [Leaver], village: Village) -> Bool {
  start = village.month.first_day()
  (every event in events { is_recorded(event, leavers, village) })
    and (any event in events { event.date == start })
    and (every at, leaver in leavers { proceeds_for(events, at) == proceeds_of(leaver, start) })
    and (every at, leaver in leavers {
      if leaver.deadline is not none { falls_due_in(events, at) }
    })
    and (every leaver in leavers { has_date_of(events, leaver, village) })
    and every day: Date {
      if is_in_plan(day, village) {
        inflow_by(events, day)
          == cash_by(village.cash, start, day) + proceeds_by(leavers, start, day)
      }
    }
}

// These are the events of the first `count` leavers.
spec fn has_events_of(events: [Event], leavers: [Leaver], count: Int, village: Village) -> Bool {
  start = village.month.first_day()
  0 <= count <= leavers.size
    and (every event in events { is_recorded(event, leavers, village) })
    and (every at, leaver in leavers {
      proceeds_for(events, at) == if at < count { proceeds_of(leaver, start) } else { 0 }
    })
    and (every at in 0..count {
      if leavers[at].deadline is not none { falls_due_in(events, at) }
    })
    and (every at in 0..count { has_date_of(events, leavers[at], village) })
    and every day: Date {
      if is_in_plan(day, village) {
        inflow_by(events, day) == proceeds_by(leavers[..count], start, day)
      }
    }
}

// A guaranteed date has an event, so its month is planned.
pub spec fn has_date_of(events: [Event], leaver: Leaver, village: Village) -> Bool {
  deadline = leaver.deadline else return true
  any event in events { event.date == date_in_plan(deadline, village) }
}

pub spec fn is_in_order(events: [Event]) -> Bool {
  every later in 0..events.size {
    every sooner in 0..later { may_precede(events[sooner], events[later]) }
  }
}

// A day's guarantees come after its receipts, with the earliest deadline first.
pub spec fn may_precede(one: Event, other: Event) -> Bool {
  if one.date != other.date { return one.date < other.date }
  :falls_due(account, deadline) = one.what else return true
  other.what is :falls_due(other_account, other_deadline)
    and (deadline, account) <= (other_deadline, other_account)
}

// The receipts and guarantees of `events` are in order again, with the expected money late.
pub spec fn is_late_list(late: [Event], events: [Event]) -> Bool {
  is_in_order(late) and is_permutation(late, on_late_dates(events))
}

pub spec fn on_late_dates(events: [Event]) -> [Event] {
  events
    .filter(event => event.what is not :month_to_plan)
    .map(event => Event { ..event, date: event.late else event.date })
}

pub spec fn is_recorded(event: Event, leavers: [Leaver], village: Village) -> Bool {
  is_in_plan(event.date, village) and match event.what {
    :resale(account, _) => leavers.get(account) is some(leaver)
      and leaver.resale is some(resale)
      and event.date == date_in_plan(resale.date, village)
    :falls_due(account, deadline) => leavers.get(account) is some(leaver)
      and leaver.deadline == deadline
      and leaver.account.due_on is some(due_on)
      and event.date == date_in_plan(due_on, village)
    :cash(_) | :month_to_plan => true
  }
}

pub spec fn amount_of(event: Event) -> Money {
  match event.what {
    :cash(amount) => amount
    :resale(_, proceeds) => proceeds
    :falls_due(_, _) | :month_to_plan => 0
  }
}

pub spec fn inflow(events: [Event]) -> Money { events.sum(event => amount_of(event)) }

pub spec fn inflow_by(events: [Event], day: Date) -> Money {
  events.sum(event => if event.date <= day { amount_of(event) } else { 0 })
}

pub spec fn proceeds_for(events: [Event], account: Int) -> Money {
  events.sum(event => if event.what is :resale(at, proceeds) and at == account {
    proceeds
  } else {
    0
  })
}

pub spec fn falls_due_in(events: [Event], account: Int) -> Bool {
  any event in events { event.what is :falls_due(at, _) and at == account }
}

proof fn parts_make_a_whole(
  markers: [Event],
  receipts: [Event],
  others: [Event],
  leavers: [Leaver],
  village: Village,
) {
  require markers.size > 0 and markers[0].date == village.month.first_day()
  require every event in markers {
    event.what is :month_to_plan and is_in_plan(event.date, village)
  }

  require every event in receipts { event.what is :cash(_) and is_in_plan(event.date, village) }

  require every day: Date {
    if is_in_plan(day, village) {
      inflow_by(receipts, day) == cash_by(village.cash, village.month.first_day(), day)
    }
  }

  require has_events_of(others, leavers, leavers.size, village)
  claim has_all_events(markers + receipts + others, leavers, village)
}

proof fn reordering_keeps_all(
  before: [Event],
  events: [Event],
  leavers: [Leaver],
  village: Village,
) {
  require has_all_events(before, leavers, village), is_permutation(events, before)
  claim has_all_events(events, leavers, village)
}
