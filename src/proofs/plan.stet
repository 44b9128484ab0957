// Why a plan keeps the rules. Each rule has an invariant that holds between paydays, a lemma that
// carries it over one payday, and a lemma that reads the rule off at the end.
part of plan

import ../ledger {
  advanced_to_by, advances_are_approved, follows, paid_to, paid_to_as, paid_to_before, paid_to_by,
  turns_come_in_order,
}
import ../misses { are_by_date, describes, shortfall_of }
import ../planner { are_in_steps_from, has_paid_shares, is_share, pays_rests_first, share_of }
import ../recorded {
  advanced_by, are_approved, has_recorded_hardships, has_recorded_resale, is_ahead,
  is_plans_month_end, paid, paid_as, paid_before, paid_by, proceeds_of,
}
import ../records { Basis, Money }
import ../rules {
  are_balanced, are_in_steps, has_grounds, has_own_share, is_standing_of, owed_after, received_by,
  rests_come_first, step_of, unpaid_on,
}
import ../standings { shows }
import ../timeline { date_in_plan, inflow, inflow_by, is_recorded, proceeds_for }

// The invariants that hold between paydays. `last` is the latest one, or none between months.
spec fn keeps_rules(
  planner: Planner,
  events: [Event],
  done: Int,
  last: Date?,
  opening: Opening,
  village: Village,
) -> Bool {
  leavers = opening.leavers
  0 <= done <= events.size
    and planner.ledger.smallest_payment == village.smallest_payment
    and pays_on_paydays(planner, leavers, village)
    and lets_small_parts_wait(planner.ledger, leavers)
    and pays_homes(planner.ledger, events[..done], leavers, village)  // Rule 1.
    and stays_in_cash(planner.ledger, events[..done], opening.cash)   // Rule 4.
    and guards_dates(planner, events, done, leavers, village)         // Rule 5.
    and pays_arrears(planner, events, done, last, opening.cash)       // Rule 5, once it's due.
}

// Whether all that comes before the next month to plan is done, and nothing else. After the last
// month, there's none.
spec fn is_before(
  next: YearMonth?,
  ledger: Ledger,
  events: [Event],
  done: Int,
  village: Village,
) -> Bool {
  month = next else return done == events.size
  village.month <= month
    and (done > 0 or month == village.month)
    and has_reached(ledger, events, done, month, none)
}

// Whether `events[done..end]` are all the events of this month.
spec fn is_next_month(events: [Event], done: Int, end: Int, month: YearMonth) -> Bool {
  0 <= done <= end <= events.size
    and (every at in 0..done { events[at].date.year_month() < month })
    and (every at in done..end { events[at].date.year_month() == month })
    and every at in end..events.size { events[at].date.year_month() > month }
}

// Whether `ledger` is `earlier`, with any further payments made in this month.
spec fn follows_in(ledger: Ledger, earlier: Ledger, month: YearMonth) -> Bool {
  ledger.accounts == earlier.accounts
    and ledger.approvals == earlier.approvals
    and earlier.entries.is_prefix_of(ledger.entries)
    and every at in earlier.entries.size..ledger.entries.size {
      ledger.entries[at].payday.year_month() == month
    }
}

// Whether the payments are the entries, with contracts in place of accounts.
spec fn are_entries(payments: [Payment], entries: [Entry], leavers: [Leaver]) -> Bool {
  payments.size == entries.size and every at, entry in entries {
    leavers.get(entry.account) is some(leaver)
      and payments[at].contract == leaver.contract.id
      and payments[at].date == entry.payday
      and payments[at].amount == entry.amount
      and payments[at].basis == entry.basis
  }
}

// A month is added, unless it's a later one in which nothing came or went.
spec fn adds_month(
  earlier: [Month],
  months: [Month],
  before: Ledger,
  ledger: Ledger,
  received: Money,
  payday: Date,
  leavers: [Leaver],
) -> Bool {
  if not follows_in(ledger, before, payday.year_month()) { return false }
  added = ledger.entries[before.entries.size..]
  if months == earlier { return months.size > 0 and received == 0 and added.size == 0 }
  months.last() is some(month)
    and months == earlier + [month]
    and month.payday == payday
    and month.received == received
    and month.cash_left == ledger.cash
    and are_entries(month.payments, added, leavers)
}

spec fn counts_cash(
  months: [Month],
  ledger: Ledger,
  done: [Event],
  next: YearMonth?,
  opening: Opening,
  village: Village,
) -> Bool {
  if ledger.received != opening.cash + inflow(done) { return false }
  if done.size == 0 { return months.size == 0 and ledger.cash == opening.cash }
  months.last() is some(month)
    and month.cash_left == ledger.cash
    and (if next is some(later) { month.payday.year_month() < later } else { true })
    and are_balanced(months, village)
    and every day: Date {
      if is_plans_month_end(day, village) {
        village.opening_cash + received_by(months, day) == opening.cash + inflow_by(done, day)
      }
    }
}

proof fn cash_step(
  earlier: [Month],
  months: [Month],
  before: Ledger,
  ledger: Ledger,
  received: Money,
  events: [Event],
  done: Int,
  end: Int,
  payday: Date,
  next: YearMonth?,
  opening: Opening,
  village: Village,
) {
  require is_next_month(events, done, end, payday.year_month()), is_plans_month_end(payday, village)
  require done > 0 or payday == village.month.last_day()
  require end > 0, if next is some(later) { payday.year_month() < later }
  require counts_cash(earlier, before, events[..done], payday.year_month(), opening, village)
  require adds_month(earlier, months, before, ledger, received, payday, opening.leavers)
  require ledger.received == opening.cash + inflow(events[..end])
  require received
    == ledger.received - if done == 0 { village.opening_cash } else { before.received }
  claim counts_cash(months, ledger, events[..end], next, opening, village)

  added = ledger.entries[before.entries.size..]
  prove events[..end] == events[..done] + events[done..end]
  prove ledger.cash == before.cash + inflow(events[done..end]) - added.sum(entry => entry.amount)

  prove are_balanced(months, village)
  prove every day: Date {
    if is_month_end(day) {
      inflow_by(events[done..end], day) == if payday <= day { inflow(events[done..end]) } else { 0 }
    }
  }

  prove every day: Date {
    received_by(months, day) == received_by(earlier, day) + if payday <= day { received } else { 0 }
  }
}

// Whether the ledger has these leavers' accounts, and has made just these payments.
spec fn is_ledger_of(payments: [Payment], ledger: Ledger, leavers: [Leaver]) -> Bool {
  leavers.all_distinct(leaver => leaver.contract.id)
    and ledger.accounts == leavers.map(leaver => leaver.account)
    and are_entries(payments, ledger.entries, leavers)
}

proof fn payments_step(
  earlier: [Month],
  months: [Month],
  before: Ledger,
  ledger: Ledger,
  received: Money,
  payday: Date,
  leavers: [Leaver],
) {
  require is_ledger_of(payments_in(earlier), before, leavers)
  require adds_month(earlier, months, before, ledger, received, payday, leavers)
  claim is_ledger_of(payments_in(months), ledger, leavers)
}

// A leaver's totals are the same by contract as by account.
proof fn totals_agree(payments: [Payment], entries: [Entry], leavers: [Leaver], at: Int) {
  require leavers.all_distinct(leaver => leaver.contract.id), 0 <= at < leavers.size
  require are_entries(payments, entries, leavers)

  spec id = leavers[at].contract.id
  claim paid(payments, id) == paid_to(entries, at)
  claim every basis: Basis {
    paid_as(payments, id, basis) == paid_to_as(entries, at, basis)
  }

  claim every day: Date { paid_by(payments, id, day) == paid_to_by(entries, at, day) }
  claim every day: Date {
    paid_before(payments, id, day) == paid_to_before(entries, at, day)
  }

  claim every day: Date {
    advanced_by(payments, id, day) == advanced_to_by(entries, at, day)
  }

  last = entries.size - 1
  if last >= 0 { totals_agree(payments[..last], entries[..last], leavers, at) }
}

proof fn standings_follow(
  standings: [Standing],
  payments: [Payment],
  ledger: Ledger,
  leavers: [Leaver],
) {
  require is_ledger_of(payments, ledger, leavers), standings.size == leavers.size
  require every at, leaver in leavers {
    any standing in standings { shows(standing, leaver, ledger, at) }
  }

  claim standings_agree(standings, payments, leavers)
}

proof fn grounds_follow(payments: [Payment], ledger: Ledger, leavers: [Leaver], village: Village) {
  require is_ledger_of(payments, ledger, leavers), are_lined_up(leavers)
  require are_approved(ledger.approvals, leavers)
  require every leaver in leavers { has_recorded_hardships(leaver, village) }
  require every payment in payments { is_in_plan(payment.date, village) }
  claim all_have_grounds(payments, leavers, village)

  prove every at, entry in ledger.entries {
    has_grounds(payments, at, leavers[entry.account], leavers, village)
  } by {
    if entry.basis is :advance { advances_are_approved(ledger, entry.account, entry.payday) }

    if entry.basis is :queue {
      prove every ahead, other in leavers {
        if is_ahead(other, leavers[entry.account]) { owed_after(payments[..at], other) == 0 }
      } by {
        turns_come_in_order(ledger, at, ahead)
      }
    }
  }
}

proof fn misses_follow(missed: [Miss], payments: [Payment], ledger: Ledger, leavers: [Leaver]) {
  spec entries = ledger.entries

  require is_ledger_of(payments, ledger, leavers)
  require every at in 0..leavers.size {
    if leavers[at].deadline is not none and shortfall_of(leavers, entries, at) > 0 {
      any miss in missed { describes(miss, leavers, entries, at) }
    }
  }

  require every miss in missed {
    miss.shortfall > 0 and any at in 0..leavers.size { describes(miss, leavers, entries, at) }
  }

  require are_by_date(missed)

  claim lists_misses(missed, payments, leavers)

  prove every at, leaver in leavers {
    if leaver.deadline is some(deadline) {
      shortfall_of(leavers, entries, at) == unpaid_on(deadline, leaver, payments)
    }
  }
}

spec fn pays_homes(ledger: Ledger, done: [Event], leavers: [Leaver], village: Village) -> Bool {
  entries = ledger.entries
  (every later in 0..entries.size {
    every sooner in 0..later {
      (entries[sooner].payday, step_of(entries[sooner].basis))
        <= (entries[later].payday, step_of(entries[later].basis))
    }
  })
    and pays_rests_first(ledger, 0)
    and every at in 0..leavers.size { pays_home(entries, done, at, leavers, village) }
}

spec fn pays_home(
  entries: [Entry],
  done: [Event],
  at: Int,
  leavers: [Leaver],
  village: Village,
) -> Bool {
  leaver = leavers.get(at) else return false
  share = paid_to_as(entries, at, :own_home)
  rest = leaver.account.rest_of_share
  if rest > 0 { return share <= rest + proceeds_for(done, at) }
  (true, some(resale)) = (leaver.account.is_tied, leaver.resale) else return share == 0
  share
      == min(proceeds_for(done, at), leaver.account.owed - paid_to_before(entries, at, resale.date))
    and every one in entries {
      if one.account == at and one.basis is :own_home {
        is_first_from(date_in_plan(resale.date, village), one.payday, entries, leavers)
      }
    }
}

// Whether no payday comes sooner than this one, from `date` on.
spec fn is_first_from(date: Date, payday: Date, entries: [Entry], leavers: [Leaver]) -> Bool {
  date <= payday and every day: Date {
    if date <= day < payday { not is_payday_of(day, entries, leavers) }
  }
}

proof fn homes_step(
  before: Ledger,
  ledger: Ledger,
  events: [Event],
  done: Int,
  end: Int,
  last: Date?,
  payday: Date,
  leavers: [Leaver],
  village: Village,
) {
  require is_next_payday(before, events, done, end, last, payday, leavers, village)
  require follows(ledger, before, payday),
    every entry in before.entries { is_in_plan(entry.payday, village) }
  require every event in events { is_recorded(event, leavers, village) }
  require before.accounts == leavers.map(leaver => leaver.account)
  require pays_homes(before, events[..done], leavers, village)
  require has_paid_shares(ledger, before, events[done..end])
  require are_in_steps_from(ledger.entries, before.entries.size)
  require pays_rests_first(ledger, before.entries.size)
  claim pays_homes(ledger, events[..end], leavers, village)

  prove every at in 0..leavers.size {
    pays_home(ledger.entries, events[..end], at, leavers, village)
  } by {
    home_step(before, ledger, events[..done], events[done..end], last, payday, at, leavers, village)
  }
}

proof fn home_step(
  before: Ledger,
  ledger: Ledger,
  done: [Event],
  today: [Event],
  last: Date?,
  payday: Date,
  at: Int,
  leavers: [Leaver],
  village: Village,
) {
  spec month = payday.year_month()

  require 0 <= at < leavers.size, follows(ledger, before, payday)
  require before.accounts == leavers.map(leaver => leaver.account)
  require is_first_after(last, payday, before.entries, leavers)
  require every event in done {
    is_past(event.date, month, last) and is_recorded(event, leavers, village)
  }

  require every event in today {
    not is_past(event.date, month, last)
      and event.date <= payday
      and is_recorded(event, leavers, village)
  }

  require every entry in before.entries {
    is_past(entry.payday, month, last) and is_in_plan(entry.payday, village)
  }

  require pays_home(before.entries, done, at, leavers, village)
  require has_paid_shares(ledger, before, today)

  claim pays_home(ledger.entries, done + today, at, leavers, village)

  added = ledger.entries[before.entries.size..]
  prove ledger.entries == before.entries + added
  prove is_share(paid_to_as(added, at, :own_home), before, at, today)
  if leavers[at].account.rest_of_share > 0 {
    prove paid_to_as(before.entries, at, :own_home) <= paid_to(before.entries, at)
  } else if leavers[at].resale is some(resale) and leavers[at].account.is_tied {
    prove paid_to_as(added, at, :own_home) == share_of(before, at, today)
    sold_on = date_in_plan(resale.date, village)
    is_done = is_past(sold_on, month, last)
    prove if is_done or sold_on > payday { proceeds_for(today, at) == 0 }
    prove if not is_done { proceeds_for(done, at) == 0 }
    prove if not is_done {
      paid_to_before(before.entries, at, resale.date) == paid_to(before.entries, at)
    }

    prove if sold_on <= payday { paid_to_before(added, at, resale.date) == 0 }
    prove paid_to_before(ledger.entries, at, resale.date) <= paid_to(ledger.entries, at)
    prove every one in added {
      if one.account == at and one.basis is :own_home {
        paid_to_as(added, at, :own_home) >= one.amount
      }
    }

    prove every day: Date {
      if day < payday {
        is_payday_of(day, ledger.entries, leavers) == is_payday_of(day, before.entries, leavers)
      }
    } by {
      paydays_stay(before.entries, ledger.entries, day, leavers)
    }

    prove every one in ledger.entries {
      if one.account == at and one.basis is :own_home {
        is_first_from(sold_on, one.payday, before.entries, leavers) and one.payday <= payday
      }
    }
  }
}

proof fn homes_follow(
  payments: [Payment],
  ledger: Ledger,
  events: [Event],
  leavers: [Leaver],
  village: Village,
) {
  require is_ledger_of(payments, ledger, leavers), pays_homes(ledger, events, leavers, village)
  require every at, leaver in leavers {
    proceeds_for(events, at) == proceeds_of(leaver, village.month.first_day())
  }

  require every leaver in leavers { has_recorded_resale(leaver, village) }

  claim homes_pay_first(payments, leavers, village)

  prove every day: Date {
    if is_payday(day, payments, leavers, village) {
      is_in_plan(day, village) and is_payday_of(day, ledger.entries, leavers)
    }
  }

  prove every at, leaver in leavers { has_own_share(payments, leaver, leavers, village) } by {
    totals_agree(payments, ledger.entries, leavers, at)
    prove pays_home(ledger.entries, events, at, leavers, village)
  }
}
