// The library's entry point: `Plan.of(village)` decides each month's payments.
part proofs/plan

import json { Json }
import time { Date }
import ./ledger { Entry, Ledger, follows }
import ./misses { Miss, missed_deadlines }
import ./opening { Leaver, Opening }
import ./planner { Planner }
import ./records { Amount, Money, Payment, Village }
import ./standings { Standing, standings_of }
import ./timeline {
  Event, count_by, count_in_sight, events_of, inflow, inflow_by, is_in_order, is_timeline,
}
import ./rules { are_balanced, income_by, keeps_cash, received_by }
import ./recorded { are_as_recorded, has_recorded_cash, is_plans_payday }

pub data Month {
  payday: Date,
  received: Amount,
  payments: List<Payment>,
  cash_left: Amount,
  is_cash_held: Bool,  // Someone is waiting, but the cash that's left is needed for a guarantee.
}

pub data Plan {
  missed: List<Miss>,  // The guaranteed dates that won't be met, earliest first.
  standings: List<Standing>,
  months: List<Month>,  // The first month, and each later one in which money comes or goes.
}

pub Plan is Json

// Plans until nothing more can happen.
pub fn Plan.of(village: Village) -> Plan {
  claim if succeeds { keeps_cash(result.months, village) }

  opening = Opening.of(village)
  (months, ledger) = run_months(village, opening)
  Plan {
    missed: missed_deadlines(opening.leavers, ledger.entries),
    standings: standings_of(opening.leavers, ledger, village.month.last_day()),
    months,
  }
}

pub fn Plan.first_missed(self) -> read Miss? { @missed.first() }

// Returns the months, and the ledger as they leave it.
fn run_months(village: Village, opening: Opening) -> (List<Month>, Ledger) {
  proved require are_as_recorded(opening.leavers, village) and has_recorded_cash(opening, village)
  claim keeps_cash(result.0, village)

  events = events_of(village, opening)
  var planner = Planner.new(opening), months = List<Month>(), done: Size = 0
  while done < events.size {
    invariant is_between_paydays(events, done)
    invariant counts_cash(months, planner.ledger, events[..done], opening, village)

    payday = events[done].payday
    end = count_by(events, payday)
    horizon = count_in_sight(events, payday, village.look_ahead_months)
    entries_before = planner.ledger.entries.size
    received_before = if months.is_empty() { village.opening_cash } else { planner.ledger.received }
    spec before = planner.ledger
    spec months_before = months
    planner.run_payday(payday, events[done..end], events[end..horizon])

    ledger = planner.ledger
    received = ledger.received - received_before
    payments = ledger.entries[entries_before..].map(entry => payment_of(entry, opening.leavers))
    if months.is_empty() or received > 0 or not payments.is_empty() {
      is_cash_held = planner.is_holding_cash(payday)
      months.push(Month { payday, received, payments, cash_left: ledger.cash, is_cash_held })
    }

    prove is_next_payday(events, done, end, payday)
    prove adds_month(months_before, months, before, ledger, received, payday, opening.leavers)
    proof cash_step(
      months_before, months, before, ledger, received, events, done, end, payday, opening, village,
    )
    done = end
  }

  (months, planner.ledger)
}

fn payment_of(entry: Entry, leavers: [Leaver]) -> Payment {
  contract = leavers[entry.account].contract.id
  Payment { contract, date: entry.payday, amount: entry.amount, basis: entry.basis }
}
