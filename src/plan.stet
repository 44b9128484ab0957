// The library's entry point: `Plan.of(village)` decides each month's payments.
part proofs/plan, proofs/dates, proofs/arrears

import json { Json }
import time { Date }
import ./ledger {
  owed_only_falls, payee_was_owed, paid_to_before, advanced_to_by, approved_by,
  advances_are_approved, turns_come_in_order, Entry, Ledger, follows, paid_to, paid_to_as,
  paid_to_by,
}
import ./misses { Miss, describes, missed_deadlines, shortfall_of }
import ./opening { Leaver, Opening }
import ./planner {
  is_due, keeps_due, cost_nothing, honors_today, is_paid_anyway, margin, protects_coming, Planner,
  are_in_steps_from, has_shared_out, share_of,
}
import ./records { Amount, Basis, Money, Payment, Village }
import ./standings { Standing, shows, standings_of }
import ./timeline {
  falls_due_in, may_precede, is_recorded, payday_for, proceeds_for, Event, count_by, count_in_sight,
  events_of, inflow, inflow_by, is_in_order, is_timeline,
}
import ./rules {
  paid_out_by, pays_when_due, comes_first, protects_date, protects_dates, sells_in_time,
  are_in_steps, has_own_share, homes_pay_first, step_of, all_have_grounds, has_grounds, owed_after,
  is_miss_of, is_standing_of, lists_misses, payments_in, standings_agree, unpaid_on, are_balanced,
  income_by, keeps_cash, received_by,
}
import ./recorded {
  has_recorded_deadline, is_in_sight, paid_before, advanced_by, are_approved, are_lined_up,
  is_ahead, has_recorded_hardships, paid, paid_as, paid_by, are_as_recorded, has_recorded_cash,
  is_plans_payday,
}

pub data Month {
  payday: Date,
  received: Amount,
  payments: List<Payment>,
  cash_left: Amount,
  is_cash_held: Bool,  // Someone is waiting, but the cash that's left is needed for a guarantee.
}

pub data Plan {
  missed: List<Miss>,  // The guaranteed dates that won't be met, earliest first.
  standings: List<Standing>,
  months: List<Month>,  // The first month, and each later one in which money comes or goes.
}

pub Plan is Json

// Plans until nothing more can happen.
pub fn Plan.of(village: Village) -> Plan {
  // Each departure has a leaver, who is as the records say. The rules are stated of those.
  claim if succeeds { are_as_recorded(Opening.of(village).leavers, village) }
  claim if succeeds { are_lined_up(Opening.of(village).leavers) }
  claim if succeeds {
    homes_pay_first(payments_in(result.months), Opening.of(village).leavers, village)
  }

  claim if succeeds {
    standings_agree(result.standings, payments_in(result.months), Opening.of(village).leavers)
  }

  claim if succeeds {
    all_have_grounds(payments_in(result.months), Opening.of(village).leavers, village)
  }

  claim if succeeds { keeps_cash(result.months, village) }
  claim if succeeds {
    protects_dates(payments_in(result.months), Opening.of(village).leavers, village)
  }

  claim if succeeds {
    pays_when_due(payments_in(result.months), Opening.of(village).leavers, village)
  }

  claim if succeeds {
    lists_misses(result.missed, payments_in(result.months), Opening.of(village).leavers)
  }

  opening = Opening.of(village)
  (months, ledger) = run_months(village, opening)
  missed = missed_deadlines(opening.leavers, ledger.entries)
  standings = standings_of(opening.leavers, ledger, village.month.last_day())
  proof standings_follow(standings, payments_in(months), ledger, opening.leavers)
  proof grounds_follow(payments_in(months), ledger, opening.leavers, village)
  proof misses_follow(missed, payments_in(months), ledger, opening.leavers)
  Plan { missed, standings, months }
}

pub fn Plan.first_missed(self) -> read Miss? {
  claim (result is none) == @missed.is_empty()
  claim if result is some(miss) { miss == @missed[0] }

  @missed.first()
}

// Returns the months, and the ledger as they leave it.
fn run_months(village: Village, opening: Opening) -> (List<Month>, Ledger) {
  proved require are_as_recorded(opening.leavers, village) and has_recorded_cash(opening, village)
  claim keeps_cash(result.0, village)
  claim pays_when_due(payments_in(result.0), opening.leavers, village)
  claim protects_dates(payments_in(result.0), opening.leavers, village)
  claim homes_pay_first(payments_in(result.0), opening.leavers, village)
  claim result.1.approvals == opening.approvals
  claim every payment in payments_in(result.0) { is_plans_payday(payment.date, village) }
  claim is_ledger_of(payments_in(result.0), result.1, opening.leavers)

  events = events_of(village, opening)
  var planner = Planner.new(opening), months = List<Month>(), done: Size = 0
  while done < events.size {
    invariant is_between_paydays(events, done)
    invariant pays_arrears(planner, events[..done], opening.cash)
    invariant guards_dates(planner, events, done, opening.leavers, village)
    invariant pays_homes(planner.ledger, events[..done], opening.leavers, village)
    invariant planner.ledger.approvals == opening.approvals
    invariant every entry in planner.ledger.entries { is_plans_payday(entry.payday, village) }
    invariant is_ledger_of(payments_in(months), planner.ledger, opening.leavers)
    invariant counts_cash(months, planner.ledger, events[..done], opening, village)

    payday = events[done].payday
    end = count_by(events, payday)
    horizon = count_in_sight(events, payday, village.look_ahead_months)
    entries_before = planner.ledger.entries.size
    received_before = if months.is_empty() { village.opening_cash } else { planner.ledger.received }
    spec earlier = planner
    spec before = planner.ledger
    spec months_before = months
    planner.run_payday(payday, events[done..end], events[end..horizon])

    ledger = planner.ledger
    received = ledger.received - received_before
    payments = ledger.entries[entries_before..].map(entry => payment_of(entry, opening.leavers))
    if months.is_empty() or received > 0 or not payments.is_empty() {
      is_cash_held = planner.is_holding_cash(payday)
      months.push(Month { payday, received, payments, cash_left: ledger.cash, is_cash_held })
    }

    prove is_next_payday(events, done, end, payday)
    prove adds_month(months_before, months, before, ledger, received, payday, opening.leavers)
    proof homes_step(before, ledger, events, done, end, payday, opening.leavers, village)
    proof dates_step(earlier, planner, events, done, end, horizon, payday, opening.leavers, village)
    proof arrears_step(earlier, planner, events, done, end, payday, opening.cash)
    proof payments_step(months_before, months, before, ledger, received, payday, opening.leavers)
    proof cash_step(
      months_before, months, before, ledger, received, events, done, end, payday, opening, village,
    )
    done = end
  }

  proof homes_follow(payments_in(months), planner.ledger, events, opening.leavers, village)
  proof dates_follow(payments_in(months), planner, events, opening.leavers, village)
  proof arrears_follow(payments_in(months), planner, events, opening, village)
  (months, planner.ledger)
}

fn payment_of(entry: Entry, leavers: [Leaver]) -> Payment {
  contract = leavers[entry.account].contract.id
  Payment { contract, date: entry.payday, amount: entry.amount, basis: entry.basis }
}
