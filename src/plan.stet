// The library's entry point: `Plan.of(village)` decides each month's payments.
part proofs/plan, proofs/dates, proofs/arrears

import json { Json }
import time { Date, YearMonth }
import ./ledger { Entry, Ledger }
import ./misses { Miss, missed_deadlines }
import ./opening { BadRecords, Leaver, Opening }
import ./planner { Planner }
import ./recorded { are_as_recorded, are_lined_up, has_recorded_cash, is_plans_month_end }
import ./records { Amount, Payment, Village }
import ./rules {
  all_have_grounds, homes_pass_nobody_by, homes_pay_first, keeps_cash, keeps_to_paydays,
  lists_misses, misses_only_without_cash, never_overdraws, payments_in, pays_when_due,
  protects_dates, standings_agree,
}
import ./standings { Standing, standings_of }
import ./timeline { count_by, count_in_sight, events_of }

pub data Month {
  payday: Date,  // The month's last day. Each payment has its own date.
  received: Amount,
  payments: List<Payment>,  // In the order that they're made.
  cash_left: Amount,
  is_cash_held: Bool,  // Someone is waiting, but the cash that's left is needed for a guarantee.
}

pub data Plan {
  overdue: List<Miss>,  // The unpaid guaranteed dates from before the first month, earliest first.
  missed: List<Miss>,   // The later ones that won't be met, earliest first.
  standings: List<Standing>,
  months: List<Month>,  // The first month, and each later one in which money comes or goes.
}

pub Plan is Json

// Plans until nothing more can happen.
pub fn Plan.of(village: Village) -> Plan fails BadRecords {
  spec leavers = Opening.of(village).leavers
  spec payments = payments_in(result.months)
  spec start = village.month.first_day()

  // Each departure has a leaver, who is as the records say.
  claim if succeeds { are_as_recorded(leavers, village) and are_lined_up(leavers) }

  // The rules of NOTES.md, which rules.stet spells out.
  claim if succeeds { keeps_to_paydays(payments, leavers, village) }
  claim if succeeds { homes_pay_first(payments, leavers, village) }
  claim if succeeds { homes_pass_nobody_by(leavers) }
  claim if succeeds { standings_agree(result.standings, payments, leavers) }
  claim if succeeds { all_have_grounds(payments, leavers, village) }
  claim if succeeds { keeps_cash(result.months, village) }
  claim if succeeds { never_overdraws(payments, village) }
  claim if succeeds { protects_dates(payments, leavers, village) }
  claim if succeeds { pays_when_due(payments, leavers, village) }
  claim if succeeds { misses_only_without_cash(payments, leavers, village) }
  claim if succeeds {
    lists_misses(result.overdue + result.missed, payments, leavers)
  }

  // No date is called likely to be missed when it has already passed, or overdue when it hasn't.
  claim if succeeds {
    every miss in result.missed { start <= miss.deadline }
  }

  claim if succeeds {
    every miss in result.overdue { miss.deadline < start }
  }

  opening = Opening.of(village)
  (months, ledger) = run_months(village, opening)
  misses = missed_deadlines(opening.leavers, ledger.entries)
  passed = misses.partition_point(miss => miss.deadline < village.month.first_day())
  standings = standings_of(opening.leavers, ledger, village.month.last_day())
  proof standings_follow(standings, payments_in(months), ledger, opening.leavers)
  proof grounds_follow(payments_in(months), ledger, opening.leavers, village)
  proof misses_follow(misses, payments_in(months), ledger, opening.leavers)
  prove misses[..passed] + misses[passed..] == misses
  Plan { overdue: misses[..passed], missed: misses[passed..], standings, months }
}

// The first date that's likely to be missed. One that's already overdue doesn't count.
pub fn Plan.first_missed(self) -> read Miss? {
  claim (result is none) == @missed.is_empty()
  claim if result is some(miss) { miss == @missed[0] }

  @missed.first()
}

// Returns the months, and the ledger as they leave it.
fn run_months(village: Village, opening: Opening) -> (List<Month>, Ledger) {
  spec leavers = opening.leavers
  spec made = payments_in(result.0)
  proved require are_as_recorded(leavers, village) and has_recorded_cash(opening, village)
  claim is_ledger_of(made, result.1, leavers) and result.1.approvals == opening.approvals
  claim every payment in made { is_plans_month_end(payment.date, village) }
  claim homes_pay_first(made, leavers, village)
  claim keeps_cash(result.0, village)
  claim protects_dates(made, leavers, village) and pays_when_due(made, leavers, village)

  events = events_of(village, opening)
  var planner = Planner.new(opening), months = List<Month>(), done: Size = 0
  while done < events.size {
    invariant is_between_paydays(events, done)
    invariant is_ledger_of(payments_in(months), planner.ledger, leavers)
    invariant pays_homes(planner.ledger, events[..done], leavers, village)  // Rule 1.
    invariant counts_cash(months, planner.ledger, events[..done], opening, village)  // Rule 4.
    invariant guards_dates(planner, events, done, leavers, village)  // Rule 5.
    invariant pays_arrears(planner, events[..done], opening.cash)  // Rule 5, once it's due.

    month = events[done].date.year_month()
    payday = month.last_day()
    entries_before = planner.ledger.entries.size
    received_before = if months.is_empty() { village.opening_cash } else { planner.ledger.received }
    spec before = planner.ledger
    spec months_before = months
    end = run_month(edit planner, month, events, done, opening, village)

    ledger = planner.ledger
    received = ledger.received - received_before
    payments = ledger.entries[entries_before..].map(entry => payment_of(entry, opening.leavers))
    if months.is_empty() or received > 0 or not payments.is_empty() {
      is_cash_held = planner.is_holding_cash(payday)
      months.push(Month { payday, received, payments, cash_left: ledger.cash, is_cash_held })
    }

    prove is_next_payday(events, done, end, payday)
    prove adds_month(months_before, months, before, ledger, received, payday, leavers)
    proof payments_step(months_before, months, before, ledger, received, payday, leavers)
    proof cash_step(
      months_before, months, before, ledger, received, events, done, end, payday, opening, village,
    )
    done = end
  }

  proof homes_follow(payments_in(months), planner.ledger, events, leavers, village)
  proof dates_follow(payments_in(months), planner, events, leavers, village)
  proof arrears_follow(payments_in(months), planner, events, opening, village)
  (months, planner.ledger)
}

// Runs the paydays of the month whose events begin at `first`, and returns where they end.
fn run_month(
  edit planner: Planner,
  month: YearMonth,
  events: [Event],
  first: Size,
  opening: Opening,
  village: Village,
) -> Size {
  spec leavers = opening.leavers
  paydays = paydays_in(month, opening.leavers, planner.ledger)
  var done = first
  for payday in paydays {
    end = count_by(events, payday)
    horizon = count_in_sight(events, payday, village.look_ahead_months)
    spec earlier = planner
    planner.run_payday(payday, events[done..end], events[end..horizon])
    proof homes_step(earlier.ledger, planner.ledger, events, done, end, payday, leavers, village)
    proof dates_step(earlier, planner, events, done, end, horizon, payday, leavers, village)
    proof arrears_step(earlier, planner, events, done, end, payday, opening.cash)
    done = end
  }

  done
}

// A month's last day is a payday, and so is the guaranteed date of anyone who's still owed as the
// month begins.
fn paydays_in(month: YearMonth, leavers: [Leaver], ledger: Ledger) -> List<Date> {
  var paydays: List<Date> = [month.last_day()]
  for at, leaver in leavers {
    if leaver.deadline is some(date) and date.year_month() == month and ledger.owed[at] > 0 {
      paydays.push(date)
    }
  }

  paydays.sort()
  paydays.dedup()
  paydays
}

fn payment_of(entry: Entry, leavers: [Leaver]) -> Payment {
  contract = leavers[entry.account].contract.id
  Payment { contract, date: entry.payday, amount: entry.amount, basis: entry.basis }
}
