// Why an advance or a turn that's paid while a guarantee is due and unpaid costs nobody their date.
part of planner

import ../forecast { is_in_need }

spec fn as_events(due: [(Date, Size)], payday: Date) -> [Event] {
  due.map(one => Event { date: payday, what: :falls_due(one.1, one.0) })
}

// Rule 9, while a guarantee is unpaid. No such one's date is still to come, and once they're paid,
// every coming guarantee is met however the money slips. `earlier` is before the day's advances.
spec fn meets_all_dates(planner: Planner, earlier: Ledger, payday: Date, ahead: [Event]) -> Bool {
  (every one in planner.due { one.0 <= payday or (earlier.owed.get(one.1) else 0) == 0 })
    and (every at, due in ahead { is_met(planner, payday, due, ahead[..at + 1]) })
    and every slipped: [Event] {
      every due in ahead {
        if is_slip_of(slipped, ahead) { is_met(planner, payday, due, up_to(slipped, due)) }
      }
    }
}

spec fn is_met(planner: Planner, payday: Date, due: Event, events: [Event]) -> Bool {
  not is_to_meet(planner.ledger, payday, due, events) or margin(planner, events) >= 0
}

proof fn events_are_due(due: [(Date, Size)], payday: Date, count: Int) {
  spec events = as_events(due, payday)

  claim inflow(events) == 0 and other_cash(events, count) == 0
  claim every at: Int {
    proceeds_for(events, at) == 0 and falls_due_in(events, at) == is_due(due, at)
  }
}

proof fn margin_counts_due(planner: Planner, payday: Date, events: [Event]) {
  spec all = as_events(planner.due, payday) + events

  claim margin(planner, events) == balance_after(planner.ledger, all)

  sum_same(
    range_list(0, planner.ledger.accounts.size),
    at => can_wait(planner, at, events).units,
    at => still_owed(planner.ledger, at, all).units,
  )
}

// A payment costs the guarantees no more than its amount.
proof fn cost_is_at_most_cash(ledger: Ledger, earlier: Ledger, payday: Date, events: [Event]) {
  require only_pays(ledger, earlier, payday)
  claim balance_after(ledger, events) >= balance_after(earlier, events) - earlier.cash

  accounts = range_list(0, ledger.accounts.size)
  prove every at in accounts { ledger.owed[at] <= earlier.owed[at] } by {
    owed_only_falls(ledger, earlier, payday, at)
  }

  sum_le(
    accounts,
    at => ledger.owed[at].units + still_owed(earlier, at, events).units,
    at => earlier.owed[at].units + still_owed(ledger, at, events).units,
  )
}

// With no money to come first, a date that's still to come needs the cash in hand.
proof fn unpaid_is_in_need(
  ledger: Ledger,
  due: [(Date, Size)],
  at: Int,
  payday: Date,
  late: [Event],
) {
  require 0 <= at < due.size, needs_no_cash(ledger, payday, as_events(due, payday) + late)
  claim due[at].0 <= payday or (ledger.owed.get(due[at].1) else 0) == 0

  all = as_events(due, payday) + late
  events = as_events(due[..at + 1], payday)
  prove not is_in_need(ledger, payday, all[at], events)
  events_are_due(due[..at + 1], payday, 0)
  if due[at].1 < ledger.owed.size {
    total_is_less(ledger.owed, due[at].1, other => still_owed(ledger, other, events))
  }
}

proof fn late_ends_on(late: [Event], ahead: [Event], due: Event) {
  spec count = up_to(late, due).size

  require is_late_list(late, ahead), ahead.has(due), due.what is :falls_due(_, _)

  claim 0 < count <= late.size and up_to(late, due) == late[..count]
  claim late[count - 1].what == due.what

  up_to_is_prefix(late, due)
  prove on_late_dates(ahead).has(due)
  prove late[..count].has(due)
}

proof fn date_is_met(
  planner: Planner,
  earlier: Ledger,
  payday: Date,
  ahead: [Event],
  late: [Event],
  due: Event,
  events: [Event],
) {
  spec unpaid = as_events(planner.due, payday)

  require only_pays(planner.ledger, earlier, payday), is_late_list(late, ahead)
  require needs_no_cash(earlier, payday, unpaid + late), ahead.has(due)
  require is_no_worse(events, up_to(late, due), earlier.accounts.size)

  claim is_met(planner, payday, due, events)

  if due.what is :falls_due(account, _) and is_to_meet(planner.ledger, payday, due, events) {
    worst = up_to(late, due)
    last = unpaid.size + worst.size - 1
    late_ends_on(late, ahead, due)
    events_are_due(planner.due, payday, earlier.accounts.size)
    owed_only_falls(planner.ledger, earlier, payday, account)
    prove (unpaid + late)[..last + 1] == unpaid + worst
    prove not is_in_need(earlier, payday, (unpaid + late)[last], unpaid + worst)
    prove owed_past_home(earlier, account, unpaid + worst) > 0
    more_money_helps(earlier, unpaid + events, unpaid + worst)
    cost_is_at_most_cash(planner.ledger, earlier, payday, unpaid + events)
    margin_counts_due(planner, payday, events)
  }
}

proof fn unneeded_is_safe(
  planner: Planner,
  earlier: Ledger,
  payday: Date,
  ahead: [Event],
  late: [Event],
) {
  require only_pays(planner.ledger, earlier, payday), is_late_list(late, ahead), is_in_order(ahead)
  require planner.due.is_empty()
    or needs_no_cash(earlier, payday, as_events(planner.due, payday) + late)
  claim planner.due.is_empty() or meets_all_dates(planner, earlier, payday, ahead)

  if not planner.due.is_empty() {
    count = earlier.accounts.size
    prove every at, one in planner.due {
      one.0 <= payday or (earlier.owed.get(one.1) else 0) == 0
    } by {
      unpaid_is_in_need(earlier, planner.due, at, payday, late)
    }

    prove every at, due in ahead { is_met(planner, payday, due, ahead[..at + 1]) } by {
      if due.what is :falls_due(_, _) {
        planned_is_no_worse(ahead, at, count)
        slip_is_no_worse(ahead, ahead, late, due, count)
        date_is_met(planner, earlier, payday, ahead, late, due, ahead[..at + 1])
      }
    }

    prove every slipped: [Event] {
      every due in ahead {
        if is_slip_of(slipped, ahead) { is_met(planner, payday, due, up_to(slipped, due)) }
      }
    } by {
      if due.what is :falls_due(_, _) {
        // No slip is worse than the late dates, which are the ones that were checked.
        slip_is_no_worse(slipped, ahead, late, due, count)
        date_is_met(planner, earlier, payday, ahead, late, due, up_to(slipped, due))
      }
    }
  }
}
