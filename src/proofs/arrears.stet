// Why a guarantee that's due takes all the common cash until it's paid.
part of plan

import ../ledger { owed_only_falls }
import ../planner { is_due, keeps_due }
import ../rules { paid_out_by }

spec fn pays_arrears(planner: Planner, done: [Event], opening_cash: Money) -> Bool {
  ledger = planner.ledger
  ledger.received == opening_cash + inflow(done)
    and (every entry in ledger.entries { done.last() is some(last) and entry.payday <= last.date })
    and (every at, owed in ledger.owed {
      if owed > 0 and falls_due_in(done, at) { is_due(planner.due, at) }
    })
    and every day: Date {
      if is_in_arrears(ledger, done, day) { spends_all(ledger.entries, done, opening_cash, day) }
    }
}

spec fn is_in_arrears(ledger: Ledger, done: [Event], day: Date) -> Bool {
  any event in done {
    event.date <= day
      and event.what is :falls_due(at, _)
      and ledger.accounts.get(at) is some(account)
      and account.owed > paid_to_by(ledger.entries, at, day)
  }
}

spec fn spends_all(entries: [Entry], done: [Event], opening_cash: Money, day: Date) -> Bool {
  spent_by(entries, day) == opening_cash + inflow_by(done, day) and every entry in entries {
    if entry.payday == day { entry.basis is :own_home | :guarantee }
  }
}

spec fn spent_by(entries: [Entry], day: Date) -> Money {
  entries.sum(entry => if entry.payday <= day { entry.amount } else { 0 })
}

proof fn arrears_step(
  earlier: Planner,
  planner: Planner,
  events: [Event],
  done: Int,
  end: Int,
  payday: Date,
  opening_cash: Money,
) {
  require is_next_payday(events, done, end, payday), follows(planner.ledger, earlier.ledger, payday)
  require planner.ledger.received == earlier.ledger.received + inflow(events[done..end])
  require keeps_due(planner, earlier, events[done..end])
  require pays_arrears(earlier, events[..done], opening_cash)
  claim pays_arrears(planner, events[..end], opening_cash)

  ledger = planner.ledger
  added = ledger.entries[earlier.ledger.entries.size..]
  today = events[done..end]
  prove ledger.entries == earlier.ledger.entries + added and events[..end] == events[..done] + today
  prove every entry in earlier.ledger.entries { entry.payday < payday }

  prove every day: Date {
    if is_in_arrears(ledger, events[..end], day) {
      spends_all(ledger.entries, events[..end], opening_cash, day)
    }
  } by {
    if day < payday {
      prove every at in 0..ledger.accounts.size { paid_to_by(added, at, day) == 0 }
      prove spent_by(added, day) == 0 and inflow_by(today, day) == 0
    } else {
      prove every at in 0..ledger.accounts.size {
        paid_to_by(ledger.entries, at, day) == paid_to(ledger.entries, at)
      }

      prove spent_by(ledger.entries, day) == ledger.entries.sum(entry => entry.amount)
      prove inflow_by(events[..end], day) == inflow(events[..end])
    }
  }
}

proof fn arrears_follow(
  payments: [Payment],
  planner: Planner,
  events: [Event],
  opening: Opening,
  village: Village,
) {
  spec leavers = opening.leavers

  require is_ledger_of(payments, planner.ledger, leavers), is_timeline(events, leavers, village)
  require has_recorded_cash(opening, village),
    every leaver in leavers { has_recorded_deadline(leaver) }
  require pays_arrears(planner, events, opening.cash)

  claim pays_when_due(payments, leavers, village)

  entries = planner.ledger.entries
  prove every day: Date { paid_out_by(payments, day) == spent_by(entries, day) }
  prove every at, leaver in leavers {
    every day: Date {
      if is_plans_month_end(day, village)
          and leaver.account.due_on is some(due_on)
          and due_on <= day
          and unpaid_on(day, leaver, payments) > 0 {
        is_in_arrears(planner.ledger, events, day)
      }
    }
  } by {
    totals_agree(payments, entries, leavers, at)
  }
}
