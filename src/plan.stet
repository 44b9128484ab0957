// The library's entry point: `Plan.of(village)` decides each month's payments.
import json { Json }
import time { Date }
import ./ledger { Basis, Entry, Ledger }
import ./opening { Opening }
import ./records { Amount, Village }
import ./timeline { Event, events_of }

pub data Payment { contract: Text, date: Date, amount: Amount, basis: Basis }

pub data Month { payday: Date, received: Amount, payments: List<Payment>, cash_left: Amount }

pub data Plan {
  months: List<Month>,  // The first month, and each later one in which money comes or goes.
}

pub Plan is Json

// Plans until nothing more can happen.
pub fn Plan.of(village: Village) -> Plan {
  opening = Opening.of(village)
  events = events_of(village, opening)
  var ledger = Ledger.new(opening.leavers.map(leaver => leaver.account), opening.cash)
  var months = List<Month>()
  for today in events.chunks_by(event => event.payday) {
    payday = today[0].payday
    entries_before = ledger.entries.size
    received_before = ledger.received
    run_payday(edit ledger, payday, today)

    received = ledger.received - received_before
    payments = ledger.entries[entries_before..].map(entry => payment_of(entry, opening))
    if months.is_empty() or received > 0 or not payments.is_empty() {
      months.push(Month { payday, received, payments, cash_left: ledger.cash })
    }
  }

  Plan { months }
}

fn run_payday(edit ledger: Ledger, payday: Date, today: [Event]) {
  for event in today {
    match event.what {
      :cash(amount) => ledger.receive(amount)
      :resale(account, proceeds) => ledger.receive_resale(account, proceeds, payday)
      :claim_opens => {}
    }
  }

  while ledger.front_of_queue(payday) is some(front) {
    ledger.pay_queue(payday, ledger.cash)
    if ledger.owed[front] > 0 { break }
  }
}

fn payment_of(entry: Entry, opening: Opening) -> Payment {
  contract = opening.leavers[entry.account].contract.id
  Payment { contract, date: entry.payday, amount: entry.amount, basis: entry.basis }
}
