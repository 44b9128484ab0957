// Why no payday spends money that's yet to come, and why a guarantee that's due takes all the
// common cash until it's paid.
part of plan

import ../ledger { owed_only_falls }
import ../planner { is_due, is_payable, keeps_due }
import ../rules { paid_out_by }

spec fn stays_in_cash(ledger: Ledger, done: [Event], opening_cash: Money) -> Bool {
  ledger.received == opening_cash + inflow(done) and every day: Date {
    spent_by(ledger.entries, day) <= opening_cash + inflow_by(done, day)
  }
}

// After an extra payday, it says nothing yet of the days that follow.
spec fn pays_arrears(planner: Planner, done: [Event], last: Date?, opening_cash: Money) -> Bool {
  ledger = planner.ledger
  (every at, owed in ledger.owed {
    if owed > 0 and falls_due_in(done, at) { is_due(planner.due, at) }
  })
    and every day: Date {
      is_to_come = last is some(payday) and not is_month_end(payday) and payday < day
      if not is_to_come and is_in_arrears(ledger, done, day) {
        spends_all(ledger.entries, done, opening_cash, day)
      }
    }
}

// Whether a guarantee that's due is left unpaid, on its own date or at a month's end.
spec fn is_in_arrears(ledger: Ledger, done: [Event], day: Date) -> Bool {
  any event in done {
    event.date <= day
      and event.what is :falls_due(at, deadline)
      and (is_month_end(day) or day == deadline)
      and ledger.accounts.get(at) is some(account)
      and account.owed > paid_to_by(ledger.entries, at, day)
  }
}

spec fn spends_all(entries: [Entry], done: [Event], opening_cash: Money, day: Date) -> Bool {
  spent_by(entries, day) == opening_cash + inflow_by(done, day) and every entry in entries {
    if entry.payday == day { entry.basis is :own_home | :guarantee }
  }
}

spec fn spent_by(entries: [Entry], day: Date) -> Money {
  entries.sum(entry => if entry.payday <= day { entry.amount } else { 0 })
}

proof fn arrears_step(
  earlier: Planner,
  planner: Planner,
  events: [Event],
  done: Int,
  end: Int,
  last: Date?,
  payday: Date,
  opening: Opening,
  village: Village,
) {
  spec leavers = opening.leavers

  require is_next_payday(earlier.ledger, events, done, end, last, payday, leavers, village)
  require follows(planner.ledger, earlier.ledger, payday)
  require earlier.ledger.accounts == leavers.map(leaver => leaver.account)
  require every event in events { is_recorded(event, leavers, village) }
  require planner.ledger.received == earlier.ledger.received + inflow(events[done..end])
  require keeps_due(planner, earlier, payday, events[done..end]),
    has_recorded_dates(planner.due, leavers)
  require stays_in_cash(earlier.ledger, events[..done], opening.cash)
  require pays_arrears(earlier, events[..done], last, opening.cash)

  claim stays_in_cash(planner.ledger, events[..end], opening.cash)
  claim pays_arrears(planner, events[..end], payday, opening.cash)

  ledger = planner.ledger
  added = ledger.entries[earlier.ledger.entries.size..]
  today = events[done..end]
  prove ledger.entries == earlier.ledger.entries + added and events[..end] == events[..done] + today
  prove every entry in earlier.ledger.entries { entry.payday < payday }

  prove every day: Date {
    spent_by(ledger.entries, day) <= opening.cash + inflow_by(events[..end], day)
  } by {
    if day < payday {
      prove spent_by(added, day) == 0 and inflow_by(today, day) >= 0
    } else {
      prove spent_by(ledger.entries, day) == ledger.entries.sum(entry => entry.amount)
      prove inflow_by(events[..end], day) == inflow(events[..end])
    }
  }

  prove every at, owed in ledger.owed {
    if owed > 0 and falls_due_in(events[..end], at) { is_due(planner.due, at) }
  } by {
    owed_only_falls(ledger, earlier.ledger, payday, at)
  }

  prove every day: Date {
    if (is_month_end(payday) or day <= payday) and is_in_arrears(ledger, events[..end], day) {
      spends_all(ledger.entries, events[..end], opening.cash, day)
    }
  } by {
    if day < payday {
      prove every at in 0..ledger.accounts.size { paid_to_by(added, at, day) == 0 }
      prove is_in_arrears(earlier.ledger, events[..end], day)
      arrears_are_on_paydays(earlier.ledger, events[..end], day, leavers, village)
      prove is_past(day, payday.year_month(), last)
      prove every event in today { day < event.date }
      prove is_in_arrears(earlier.ledger, events[..done], day)
      prove spent_by(added, day) == 0 and inflow_by(today, day) == 0
    } else {
      prove every at in 0..ledger.accounts.size {
        paid_to_by(ledger.entries, at, day) == paid_to(ledger.entries, at)
      }

      prove any one in planner.due { is_payable(one.0, payday) }
      prove spent_by(ledger.entries, day) == ledger.entries.sum(entry => entry.amount)
      prove inflow_by(events[..end], day) == inflow(events[..end])
    }
  }
}

proof fn arrears_are_on_paydays(
  ledger: Ledger,
  done: [Event],
  day: Date,
  leavers: [Leaver],
  village: Village,
) {
  require is_in_arrears(ledger, done, day), ledger.accounts == leavers.map(leaver => leaver.account)
  require every event in done { is_recorded(event, leavers, village) }
  claim is_payday_of(day, ledger.entries, leavers)
}

proof fn arrears_follow(
  payments: [Payment],
  planner: Planner,
  events: [Event],
  opening: Opening,
  village: Village,
) {
  spec leavers = opening.leavers

  require is_ledger_of(payments, planner.ledger, leavers), is_timeline(events, leavers, village)
  require has_recorded_cash(opening, village),
    every leaver in leavers { has_recorded_deadline(leaver) }
  require stays_in_cash(planner.ledger, events, opening.cash)
  require pays_arrears(planner, events, none, opening.cash)

  claim never_overdraws(payments, village)
  claim pays_when_due(payments, leavers, village)
  claim misses_only_without_cash(payments, leavers, village)

  entries = planner.ledger.entries
  prove every day: Date { paid_out_by(payments, day) == spent_by(entries, day) }
  prove every at, leaver in leavers {
    every day: Date {
      if is_in_plan(day, village)
          and (is_month_end(day) or leaver.deadline == day)
          and leaver.account.due_on is some(due_on)
          and due_on <= day
          and unpaid_on(day, leaver, payments) > 0 {
        is_in_arrears(planner.ledger, events, day)
      }
    }
  } by {
    totals_agree(payments, entries, leavers, at)
  }
}
