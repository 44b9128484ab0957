// The library's entry point: `Plan.of(village)` decides each month's payments.
import json { Json }
import time { Date }
import ./ledger { Entry }
import ./misses { Miss, missed_deadlines }
import ./opening { Opening }
import ./planner { Planner }
import ./records { Amount, Payment, Village }
import ./standings { Standing, standings_of }
import ./timeline { events_after, events_of }

pub data Month {
  payday: Date,
  received: Amount,
  payments: List<Payment>,
  cash_left: Amount,
  is_cash_held: Bool,  // Someone is waiting, but the cash that's left is needed for a guarantee.
}

pub data Plan {
  missed: List<Miss>,  // The guaranteed dates that won't be met, earliest first.
  standings: List<Standing>,
  months: List<Month>,  // The first month, and each later one in which money comes or goes.
}

pub Plan is Json

// Plans until nothing more can happen.
pub fn Plan.of(village: Village) -> Plan {
  opening = Opening.of(village)
  events = events_of(village, opening)
  var planner = Planner.new(opening)
  var months = List<Month>(), received_before = village.opening_cash
  for today in events.chunks_by(event => event.payday) {
    payday = today[0].payday
    entries_before = planner.ledger.entries.size
    planner.run_payday(payday, today, events_after(events, payday, village.look_ahead_months))

    ledger = planner.ledger
    received = ledger.received - received_before
    received_before = ledger.received
    payments = ledger.entries[entries_before..].map(entry => payment_of(entry, opening))
    if months.is_empty() or received > 0 or not payments.is_empty() {
      is_cash_held = planner.is_holding_cash(payday)
      months.push(Month { payday, received, payments, cash_left: ledger.cash, is_cash_held })
    }
  }

  Plan {
    missed: missed_deadlines(opening.leavers, planner.ledger.entries),
    standings: standings_of(opening.leavers, planner.ledger, village.month.last_day()),
    months,
  }
}

pub fn Plan.first_missed(self) -> read Miss? { @missed.first() }

fn payment_of(entry: Entry, opening: Opening) -> Payment {
  contract = opening.leavers[entry.account].contract.id
  Payment { contract, date: entry.payday, amount: entry.amount, basis: entry.basis }
}
