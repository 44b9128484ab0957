// Why no payday spends money that's yet to come, and why a guarantee that's due takes all the
// common cash until it's paid, unless that's too little to send.
part of plan

import ../ledger { owed_only_falls }
import ../planner { is_due, is_payable, is_too_little, keeps_due, may_pass }
import ../rules { keeps_little_from, paid_out_by }
import ../timeline { has_date_of }

spec fn stays_in_cash(ledger: Ledger, done: [Event], opening_cash: Money) -> Bool {
  ledger.received == opening_cash + inflow(done) and every day: Date {
    spent_by(ledger.entries, day) <= opening_cash + inflow_by(done, day)
  }
}

// It says nothing yet of the days after an extra payday, or of those from the next event on.
spec fn pays_arrears(
  planner: Planner,
  events: [Event],
  done: Int,
  last: Date?,
  opening_cash: Money,
) -> Bool {
  if not (0 <= done <= events.size) { return false }
  ledger = planner.ledger
  (every at, owed in ledger.owed {
    if owed > 0 and falls_due_in(events[..done], at) { is_due(planner.due, at) }
  })
    and every day: Date {
      every due in events[..done] {
        if not is_to_come(day, events, done, last) and is_in_arrears(ledger, due, day) {
          spends_all(ledger, events[..done], opening_cash, due, day)
        }
      }
    }
}

spec fn is_to_come(day: Date, events: [Event], done: Int, last: Date?) -> Bool {
  (last is some(payday) and not is_month_end(payday) and payday < day)
    or (events.get(done) is some(next) and next.date <= day)
}

// Whether a guarantee that's due is left unpaid, on its own date or at a month's end.
spec fn is_in_arrears(ledger: Ledger, due: Event, day: Date) -> Bool {
  due.date <= day
    and due.what is :falls_due(at, deadline)
    and (is_month_end(day) or day == deadline)
    and ledger.accounts.get(at) is some(account)
    and account.owed > paid_to_by(ledger.entries, at, day)
}

// Whether the day spends all the cash that this guarantee could be sent.
spec fn spends_all(
  ledger: Ledger,
  done: [Event],
  opening_cash: Money,
  due: Event,
  day: Date,
) -> Bool {
  :falls_due(at, deadline) = due.what else return false
  account = ledger.accounts.get(at) else return false
  left = opening_cash + inflow_by(done, day) - spent_by(ledger.entries, day)
  unpaid = account.owed - paid_to_by(ledger.entries, at, day)
  is_too_little(left, ledger.smallest_payment, unpaid, deadline, day)
    and every entry in ledger.entries {
      if entry.payday == day { may_pass(entry, ledger.smallest_payment, deadline) }
    }
}

spec fn spent_by(entries: [Entry], day: Date) -> Money {
  entries.sum(entry => if entry.payday <= day { entry.amount } else { 0 })
}

proof fn arrears_step(
  earlier: Planner,
  planner: Planner,
  events: [Event],
  done: Int,
  end: Int,
  last: Date?,
  payday: Date,
  opening: Opening,
  village: Village,
) {
  spec leavers = opening.leavers

  require is_next_payday(earlier.ledger, events, done, end, last, payday, leavers, village)
  require follows(planner.ledger, earlier.ledger, payday)
  require earlier.ledger.accounts == leavers.map(leaver => leaver.account)
  require is_timeline(events, leavers, village)
  require planner.ledger.received == earlier.ledger.received + inflow(events[done..end])
  require keeps_due(planner, earlier, payday, events[done..end]),
    has_recorded_dates(planner.due, leavers)
  require stays_in_cash(earlier.ledger, events[..done], opening.cash)
  require pays_arrears(earlier, events, done, last, opening.cash)

  claim stays_in_cash(planner.ledger, events[..end], opening.cash)
  claim pays_arrears(planner, events, end, payday, opening.cash)

  ledger = planner.ledger
  added = ledger.entries[earlier.ledger.entries.size..]
  today = events[done..end]
  prove ledger.entries == earlier.ledger.entries + added and events[..end] == events[..done] + today
  prove every entry in earlier.ledger.entries { entry.payday < payday }

  prove every day: Date {
    spent_by(ledger.entries, day) <= opening.cash + inflow_by(events[..end], day)
  } by {
    if day < payday {
      prove spent_by(added, day) == 0 and inflow_by(today, day) >= 0
    } else {
      prove spent_by(ledger.entries, day) == ledger.entries.sum(entry => entry.amount)
      prove inflow_by(events[..end], day) == inflow(events[..end])
    }
  }

  prove every at, owed in ledger.owed {
    if owed > 0 and falls_due_in(events[..end], at) { is_due(planner.due, at) }
  } by {
    owed_only_falls(ledger, earlier.ledger, payday, at)
  }

  prove every day: Date {
    every due in events[..end] {
      if not is_to_come(day, events, end, payday) and is_in_arrears(ledger, due, day) {
        spends_all(ledger, events[..end], opening.cash, due, day)
      }
    }
  } by {
    if due.what is :falls_due(at, deadline) {
      prove is_recorded(due, leavers, village)
      if day < payday {
        prove paid_to_by(added, at, day) == 0
        prove is_in_arrears(earlier.ledger, due, day)
        if not is_month_end(day) { unpaid_date_is_payday(earlier.ledger, at, day, leavers) }
        prove is_past(day, payday.year_month(), last)
        prove every event in today { day < event.date }
        prove events[..done].has(due) and not is_to_come(day, events, done, last)
        prove spends_all(earlier.ledger, events[..done], opening.cash, due, day)
        prove spent_by(added, day) == 0 and inflow_by(today, day) == 0
      } else {
        prove paid_to_by(ledger.entries, at, day) == paid_to(ledger.entries, at)
        prove falls_due_in(events[..end], at)
        prove planner.due.has(Due { deadline, account: at }) and is_payable(deadline, payday)

        // A date between this payday and `day` would be an event that's still to come.
        prove has_date_of(events, leavers[at], village)
        prove deadline <= payday or day < deadline
        prove spent_by(ledger.entries, day) == ledger.entries.sum(entry => entry.amount)
        prove inflow_by(events[..end], day) == inflow(events[..end])
      }
    }
  }
}

proof fn arrears_follow(
  payments: [Payment],
  planner: Planner,
  events: [Event],
  opening: Opening,
  village: Village,
) {
  spec leavers = opening.leavers

  require is_ledger_of(payments, planner.ledger, leavers), is_timeline(events, leavers, village)
  require has_recorded_cash(opening, village),
    every leaver in leavers { has_recorded_deadline(leaver) }
  require stays_in_cash(planner.ledger, events, opening.cash)
  require pays_arrears(planner, events, events.size, none, opening.cash)
  require planner.ledger.smallest_payment == village.smallest_payment

  claim never_overdraws(payments, village)
  claim pays_when_due(payments, leavers, village)
  claim misses_only_without_cash(payments, leavers, village)

  entries = planner.ledger.entries
  prove every day: Date { paid_out_by(payments, day) == spent_by(entries, day) }
  prove every at, leaver in leavers {
    every day: Date {
      if is_in_plan(day, village)
          and (is_month_end(day) or leaver.deadline == day)
          and leaver.account.due_on is some(due_on)
          and due_on <= day
          and unpaid_on(day, leaver, payments) > 0 {
        keeps_little_from(leaver, day, payments, village)
          and (leaver.deadline != day
            or paid_out_by(payments, day) == village.opening_cash + income_by(village, day))
      }
    }
  } by {
    totals_agree(payments, entries, leavers, at)
    found = events.first_where(event => event.what is :falls_due(account, _) and account == at)
    prove found is not none
    if found is some(due) {
      prove is_recorded(due, leavers, village) and is_in_arrears(planner.ledger, due, day)
      prove spends_all(planner.ledger, events, opening.cash, due, day)
    }
  }
}
