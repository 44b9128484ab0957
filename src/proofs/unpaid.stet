// Why an advance or a turn that's paid while a guarantee is due and unpaid costs nobody their date.
part of planner

import ../forecast { is_in_need }

spec fn as_events(due: [Due], payday: Date) -> [Event] {
  due.map(one => Event { date: payday, what: :falls_due(one.account, one.deadline) })
}

// Whether every payment since `earlier` went to the resident whose date this is.
spec fn are_all_own(ledger: Ledger, earlier: Ledger, due: Event) -> Bool {
  every at in earlier.entries.size..ledger.entries.size {
    is_date_of(due, ledger.entries[at].account)
  }
}

// If anything has been paid since `earlier` while guarantees are unpaid, then their dates have all
// come, and a later date needs the cash only if its own resident had all those payments.
spec fn spares_others(planner: Planner, earlier: Ledger, payday: Date, late: [Event]) -> Bool {
  ledger = planner.ledger
  if planner.due.is_empty() or ledger.entries.size == earlier.entries.size { return true }
  events = as_events(planner.due, payday) + late
  (every one in planner.due { one.deadline <= payday }) and every at, due in events {
    if is_in_need(ledger, payday, due, events[..at + 1]) { are_all_own(ledger, earlier, due) }
  }
}

spec fn may_have(planner: Planner, payee: Int, amount: Money, payday: Date, late: [Event]) -> Bool {
  planner.due.is_empty()
    or ((every one in planner.due { one.deadline <= payday })
      and needs_no_cash(
        planner.ledger,
        payee,
        amount,
        payday,
        as_events(planner.due, payday) + late,
      ))
}

spec fn may_have_nothing(planner: Planner, payee: Int, payday: Date, late: [Event]) -> Bool {
  every amount: Amount {
    if amount <= planner.ledger.cash { not may_have(planner, payee, amount, payday, late) }
  }
}

// Whether nobody but this account may have any of the cash.
spec fn shuts_others_out(planner: Planner, account: Int, payday: Date, late: [Event]) -> Bool {
  every payee in 0..planner.ledger.accounts.size {
    payee == account or may_have_nothing(planner, payee, payday, late)
  }
}

proof fn others_step(
  start: Ledger,
  before: Planner,
  planner: Planner,
  payee: Int,
  amount: Amount,
  payday: Date,
  late: [Event],
) {
  spec ledger = planner.ledger

  require pays_at_most(ledger, before.ledger, payee, amount, payday), planner.due == before.due
  require ledger == before.ledger
    or (ledger.owed[payee] == before.ledger.owed[payee] - amount
      and may_have(before, payee, amount, payday, late))
  require start.entries.size <= before.ledger.entries.size,
    spares_others(before, start, payday, late)

  claim spares_others(planner, start, payday, late)

  if ledger != before.ledger and not planner.due.is_empty() {
    events = as_events(planner.due, payday) + late
    prove ledger.cash == before.ledger.cash - amount
    prove every at, due in events {
      if is_in_need(ledger, payday, due, events[..at + 1]) {
        is_date_of(due, payee) and is_in_need(before.ledger, payday, due, events[..at + 1])
      }
    } by {
      cost_of_paying(before.ledger, ledger, payee, amount, payday, events[..at + 1])
    }
  }
}

proof fn both_spare_others(
  start: Ledger,
  before: Planner,
  planner: Planner,
  payday: Date,
  late: [Event],
) {
  spec ledger = planner.ledger

  require only_pays(before.ledger, start, payday), only_pays(ledger, before.ledger, payday)
  require spares_others(before, start, payday, late),
    spares_others(planner, before.ledger, payday, late)
  require planner.due == before.due

  claim spares_others(planner, start, payday, late)

  events = as_events(planner.due, payday) + late
  prove every at, due in events {
    if is_in_need(ledger, payday, due, events[..at + 1]) {
      is_in_need(before.ledger, payday, due, events[..at + 1])
    }
  } by {
    paying_adds_no_need(ledger, before.ledger, payday, due, events[..at + 1])
  }
}

// A payment costs the guarantees no more than its amount.
proof fn paying_adds_no_need(
  ledger: Ledger,
  earlier: Ledger,
  payday: Date,
  due: Event,
  events: [Event],
) {
  require only_pays(ledger, earlier, payday), is_in_need(ledger, payday, due, events)
  claim is_in_need(earlier, payday, due, events)

  accounts = range_list(0, ledger.accounts.size)
  prove every at in accounts { ledger.owed[at] <= earlier.owed[at] } by {
    owed_only_falls(ledger, earlier, payday, at)
  }

  sum_le(
    accounts,
    at => ledger.owed[at].units + still_owed(earlier, at, events).units,
    at => earlier.owed[at].units + still_owed(ledger, at, events).units,
  )
}

// Paying a resident early leaves their own guarantee's margin as it was.
proof fn own_cost_nothing(
  planner: Planner,
  earlier: Planner,
  payday: Date,
  due: Event,
  events: [Event],
) {
  spec ledger = planner.ledger

  require only_pays(ledger, earlier.ledger, payday), planner.due == earlier.due
  require are_all_own(ledger, earlier.ledger, due), events.has(due)

  claim margin(planner, events) == margin(earlier, events)
  claim cost_nothing(ledger, earlier.ledger.entries.size, events)

  added = ledger.entries[earlier.ledger.entries.size..]
  accounts = range_list(0, ledger.accounts.size)
  prove every at in accounts {
    can_wait(planner, at, events) == can_wait(earlier, at, events)
  } by {
    prove is_date_of(due, at) or paid_to(added, at) == 0
  }
}

// Rule 9, while a guarantee is unpaid. No such one's date is still to come, and once they're paid,
// every coming guarantee is met however the money slips, unless its resident had all the day's
// advances and turns. `earlier` is before those.
spec fn meets_all_dates(planner: Planner, earlier: Ledger, payday: Date, ahead: [Event]) -> Bool {
  (every one in planner.due { one.deadline <= payday })
    and (every at, due in ahead {
      are_all_own(planner.ledger, earlier, due) or is_met(planner, payday, due, ahead[..at + 1])
    })
    and every slipped: [Event] {
      every due in ahead {
        if is_slip_of(slipped, ahead) and not are_all_own(planner.ledger, earlier, due) {
          is_met(planner, payday, due, up_to(slipped, due))
        }
      }
    }
}

spec fn is_met(planner: Planner, payday: Date, due: Event, events: [Event]) -> Bool {
  not is_to_meet(planner.ledger, payday, due, events) or margin(planner, events) >= 0
}

proof fn events_are_due(due: [Due], payday: Date, count: Int) {
  spec events = as_events(due, payday)

  claim inflow(events) == 0 and other_cash(events, count) == 0
  claim every at: Int {
    proceeds_for(events, at) == 0 and falls_due_in(events, at) == is_due(due, at)
  }
}

proof fn margin_counts_due(planner: Planner, payday: Date, events: [Event]) {
  spec all = as_events(planner.due, payday) + events

  claim margin(planner, events) == balance_after(planner.ledger, all)

  sum_same(
    range_list(0, planner.ledger.accounts.size),
    at => can_wait(planner, at, events).units,
    at => still_owed(planner.ledger, at, all).units,
  )
}

proof fn late_ends_on(late: [Event], ahead: [Event], due: Event) {
  spec count = up_to(late, due).size

  require is_late_list(late, ahead), ahead.has(due), due.what is :falls_due(_, _)

  claim 0 < count <= late.size and up_to(late, due) == late[..count]
  claim late[count - 1].what == due.what

  up_to_is_prefix(late, due)
  prove on_late_dates(ahead).has(due)
  prove late[..count].has(due)
}

proof fn date_is_met(
  planner: Planner,
  earlier: Ledger,
  payday: Date,
  ahead: [Event],
  late: [Event],
  due: Event,
  events: [Event],
) {
  spec unpaid = as_events(planner.due, payday)
  spec ledger = planner.ledger

  require only_pays(ledger, earlier, payday), is_late_list(late, ahead), ahead.has(due)
  require spares_others(planner, earlier, payday, late), not planner.due.is_empty()
  require not are_all_own(ledger, earlier, due)
  require is_no_worse(events, up_to(late, due), earlier.accounts.size)

  claim is_met(planner, payday, due, events)

  if due.what is :falls_due(account, _) and is_to_meet(planner.ledger, payday, due, events) {
    worst = up_to(late, due)
    last = unpaid.size + worst.size - 1
    late_ends_on(late, ahead, due)
    events_are_due(planner.due, payday, earlier.accounts.size)
    prove (unpaid + late)[..last + 1] == unpaid + worst
    prove not are_all_own(ledger, earlier, (unpaid + late)[last])
    prove not is_in_need(ledger, payday, (unpaid + late)[last], unpaid + worst)
    prove owed_past_home(ledger, account, unpaid + worst) > 0
    more_money_helps(ledger, unpaid + events, unpaid + worst)
    margin_counts_due(planner, payday, events)
  }
}

proof fn unneeded_is_safe(
  planner: Planner,
  earlier: Ledger,
  payday: Date,
  ahead: [Event],
  late: [Event],
) {
  require only_pays(planner.ledger, earlier, payday), is_late_list(late, ahead), is_in_order(ahead)
  require spares_others(planner, earlier, payday, late)
  claim planner.ledger == earlier
    or planner.due.is_empty()
    or meets_all_dates(planner, earlier, payday, ahead)

  if planner.ledger != earlier and not planner.due.is_empty() {
    count = earlier.accounts.size
    prove every at, due in ahead {
      if not are_all_own(planner.ledger, earlier, due) {
        is_met(planner, payday, due, ahead[..at + 1])
      }
    } by {
      if due.what is :falls_due(_, _) {
        planned_is_no_worse(ahead, at, count)
        slip_is_no_worse(ahead, ahead, late, due, count)
        date_is_met(planner, earlier, payday, ahead, late, due, ahead[..at + 1])
      }
    }

    prove every slipped: [Event] {
      every due in ahead {
        if is_slip_of(slipped, ahead) and not are_all_own(planner.ledger, earlier, due) {
          is_met(planner, payday, due, up_to(slipped, due))
        }
      }
    } by {
      if due.what is :falls_due(_, _) {
        // No slip is worse than the late dates, which are the ones that were checked.
        slip_is_no_worse(slipped, ahead, late, due, count)
        date_is_met(planner, earlier, payday, ahead, late, due, up_to(slipped, due))
      }
    }
  }
}
