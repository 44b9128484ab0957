// Why cash that's spare with the expected money on its late dates is spare however it slips, or if
// it doesn't slip at all.
part of planner

import ../forecast { all_still_owed }
import ../timeline { amount_of, is_late_list, on_late_dates }

// The same events, with each receipt on any day from its planned date to its late one.
spec fn is_slip_of(slipped: [Event], events: [Event]) -> Bool {
  slipped.size == events.size and every at, event in events {
    slipped[at].what == event.what
      and event.date <= slipped[at].date <= (event.late else event.date)
  }
}

// A guarantee, those that rank before it, and the money that comes by the day it falls due.
spec fn up_to(events: [Event], due: Event) -> [Event] {
  events.filter(event => may_precede(event, due))
}

// What the guarantees in these events are short in all, if only resales and guarantees are paid.
spec fn short_by(ledger: Ledger, events: [Event]) -> Money {
  max(-balance_after(ledger, events), 0)
}

// Rule 9, in the forecast. The payments since `earlier` leave each guarantee as short as it was.
spec fn survives_slips(ledger: Ledger, earlier: Ledger, ahead: [Event]) -> Bool {
  every slipped: [Event] {
    every due in ahead {
      if is_slip_of(slipped, ahead) and due.what is :falls_due(_, _) {
        short_by(ledger, up_to(slipped, due)) == short_by(earlier, up_to(slipped, due))
      }
    }
  }
}

// The money that isn't from the home of one of the first `count` accounts.
spec fn other_cash(events: [Event], count: Int) -> Money {
  events.sum(event => {
    if event.what is :resale(account, _) and account < count { 0 } else { amount_of(event) }
  })
}

// Whether `events` has the same guarantees as `worst`, and at least as much of each kind of money.
spec fn is_no_worse(events: [Event], worst: [Event], count: Int) -> Bool {
  other_cash(events, count) >= other_cash(worst, count) and every at in 0..count {
    proceeds_for(events, at) >= proceeds_for(worst, at)
      and falls_due_in(events, at) == falls_due_in(worst, at)
  }
}

// Whether `ledger` is `earlier`, with further payments and no further receipts.
spec fn only_pays(ledger: Ledger, earlier: Ledger, payday: Date) -> Bool {
  follows(ledger, earlier, payday) and ledger.received == earlier.received
}

proof fn inflow_splits(events: [Event], count: Int) {
  require count >= 0
  claim inflow(events)
    == other_cash(events, count) + range_list(0, count).sum(at => proceeds_for(events, at))

  if count > 0 { inflow_splits(events, count - 1) }
}

proof fn more_money_helps(ledger: Ledger, events: [Event], worst: [Event]) {
  require is_no_worse(events, worst, ledger.accounts.size)
  claim balance_after(ledger, events) >= balance_after(ledger, worst)

  count = ledger.accounts.size
  inflow_splits(events, count)
  inflow_splits(worst, count)

  // A home's own resident takes no more of the extra proceeds than there are.
  sum_le(
    range_list(0, count),
    at => proceeds_for(worst, at).units + still_owed(ledger, at, worst).units,
    at => proceeds_for(events, at).units + still_owed(ledger, at, events).units,
  )
}

// With more money there's more room, and a payment costs the guarantees no more.
proof fn spare_stays_spare(
  ledger: Ledger,
  earlier: Ledger,
  payday: Date,
  events: [Event],
  worst: [Event],
) {
  require only_pays(ledger, earlier, payday), is_no_worse(events, worst, ledger.accounts.size)
  require leaves_no_shorter(ledger, earlier, worst)
  claim leaves_no_shorter(ledger, earlier, events)

  accounts = range_list(0, ledger.accounts.size)
  more_money_helps(ledger, events, worst)
  prove every at in accounts { ledger.owed[at] <= earlier.owed[at] } by {
    owed_only_falls(ledger, earlier, payday, at)
  }

  sum_le(
    accounts,
    at => still_owed(earlier, at, events).units + still_owed(ledger, at, worst).units,
    at => still_owed(earlier, at, worst).units + still_owed(ledger, at, events).units,
  )
  sum_le(
    accounts,
    at => still_owed(ledger, at, events).units,
    at => still_owed(earlier, at, events).units,
  )
}

proof fn up_to_is_prefix(events: [Event], due: Event) {
  require is_in_order(events), due.what is :falls_due(_, _)
  claim up_to(events, due).size <= events.size
  claim up_to(events, due) == events[..up_to(events, due).size]

  if events.last() is some(last) {
    if may_precede(last, due) {
      filter_all(events, event => may_precede(event, due))
    } else {
      up_to_is_prefix(events[..events.size - 1], due)
    }
  }
}

proof fn late_is_worst(slipped: [Event], ahead: [Event], due: Event, count: Int) {
  require is_slip_of(slipped, ahead), due.what is :falls_due(_, _)
  claim is_no_worse(up_to(slipped, due), up_to(on_late_dates(ahead), due), count)

  last = ahead.size - 1
  if last >= 0 {
    late_is_worst(slipped[..last], ahead[..last], due, count)
    one_is_no_worse(slipped[last], ahead[last], due, count)
    prove ahead == ahead[..last] + [ahead[last]] and slipped == slipped[..last] + [slipped[last]]
    prove on_late_dates(ahead) == on_late_dates(ahead[..last]) + on_late_dates([ahead[last]])
    parts_are_no_worse(
      slipped[..last],
      [slipped[last]],
      on_late_dates(ahead[..last]),
      on_late_dates([ahead[last]]),
      due,
      count,
    )
  }
}

proof fn one_is_no_worse(slipped: Event, event: Event, due: Event, count: Int) {
  require slipped.what == event.what, event.date <= slipped.date <= (event.late else event.date)
  require due.what is :falls_due(_, _)
  claim is_no_worse(up_to([slipped], due), up_to(on_late_dates([event]), due), count)
}

proof fn parts_are_no_worse(
  first: [Event],
  second: [Event],
  first_worst: [Event],
  second_worst: [Event],
  due: Event,
  count: Int,
) {
  require is_no_worse(up_to(first, due), up_to(first_worst, due), count)
  require is_no_worse(up_to(second, due), up_to(second_worst, due), count)
  claim is_no_worse(up_to(first + second, due), up_to(first_worst + second_worst, due), count)

  filter_join(first, second, event => may_precede(event, due))
  filter_join(first_worst, second_worst, event => may_precede(event, due))
}

proof fn slip_is_no_worse(slipped: [Event], ahead: [Event], late: [Event], due: Event, count: Int) {
  require is_late_list(late, ahead), is_slip_of(slipped, ahead), due.what is :falls_due(_, _)
  claim is_no_worse(up_to(slipped, due), up_to(late, due), count)

  late_is_worst(slipped, ahead, due, count)
  permutation_filter(late, on_late_dates(ahead), event => may_precede(event, due))
  prove is_no_worse(up_to(on_late_dates(ahead), due), up_to(late, due), count)
}

proof fn planned_is_no_worse(ahead: [Event], at: Int, count: Int) {
  require is_in_order(ahead), 0 <= at < ahead.size, ahead[at].what is :falls_due(_, _)
  claim is_no_worse(ahead[..at + 1], up_to(ahead, ahead[at]), count)

  due = ahead[at]
  later = ahead[at + 1..]
  prove ahead == ahead[..at + 1] + later
  filter_all(ahead[..at + 1], event => may_precede(event, due))
  prove every event in later { may_precede(due, event) }
  prove every event in up_to(later, due) { event.what == due.what }
  prove up_to(ahead, due) == ahead[..at + 1] + up_to(later, due)
}

proof fn slip_is_safe(
  ledger: Ledger,
  earlier: Ledger,
  payday: Date,
  ahead: [Event],
  late: [Event],
  slipped: [Event],
  due: Event,
) {
  require only_pays(ledger, earlier, payday), is_late_list(late, ahead)
  require takes_only_spare(ledger, earlier, late)
  require is_slip_of(slipped, ahead), due.what is :falls_due(_, _)
  claim leaves_no_shorter(ledger, earlier, up_to(slipped, due))

  count = ledger.accounts.size
  up_to_is_prefix(late, due)
  slip_is_no_worse(slipped, ahead, late, due, count)
  spare_stays_spare(ledger, earlier, payday, up_to(slipped, due), up_to(late, due))
}

// The planned dates are a slip too, and between two guarantees money only comes in.
proof fn planned_is_safe(
  ledger: Ledger,
  earlier: Ledger,
  payday: Date,
  ahead: [Event],
  late: [Event],
  count: Int,
) {
  require only_pays(ledger, earlier, payday), is_late_list(late, ahead), is_in_order(ahead)
  require takes_only_spare(ledger, earlier, late), 0 <= count <= ahead.size
  claim leaves_no_shorter(ledger, earlier, ahead[..count])

  if count == 0 {
    prove ahead[..0] == late[..0]
  } else if ahead[count - 1].what is :falls_due(_, _) {
    due = ahead[count - 1]
    slip_is_safe(ledger, earlier, payday, ahead, late, ahead, due)
    planned_is_no_worse(ahead, count - 1, ledger.accounts.size)
  } else {
    planned_is_safe(ledger, earlier, payday, ahead, late, count - 1)
    spare_stays_spare(ledger, earlier, payday, ahead[..count], ahead[..count - 1])
  }
}

proof fn late_covers_all(
  ledger: Ledger,
  earlier: Ledger,
  payday: Date,
  ahead: [Event],
  late: [Event],
) {
  require only_pays(ledger, earlier, payday), is_late_list(late, ahead), is_in_order(ahead)
  require takes_only_spare(ledger, earlier, late)
  claim takes_only_spare(ledger, earlier, ahead) and survives_slips(ledger, earlier, ahead)

  prove every count in 0..ahead.size + 1 { leaves_no_shorter(ledger, earlier, ahead[..count]) } by {
    planned_is_safe(ledger, earlier, payday, ahead, late, count)
  }

  prove every slipped: [Event] {
    every due in ahead {
      if is_slip_of(slipped, ahead) and due.what is :falls_due(_, _) {
        short_by(ledger, up_to(slipped, due)) == short_by(earlier, up_to(slipped, due))
      }
    }
  } by {
    slip_is_safe(ledger, earlier, payday, ahead, late, slipped, due)
  }
}
