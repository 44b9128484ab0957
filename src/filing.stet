// Sorts a village's records into a file for each contract, and refuses those that don't fit one.
part proofs/filing

import time { Date }
import ./records { Amount, Basis, Contract, Hardship, Payment, Resale, Village }
import ./refusals { BadRecords, Mistake }

// All the records that name one contract.
pub data File {
  contract: Contract,
  left: Date? = none,
  fees: Amount = 0,
  resale: Resale? = none,
  hardships: List<Hardship> = [],
  payments: List<Payment> = [],
}

pub fn files_by_contract(village: Village) -> Map<Text, File> {
  claim if succeeds { has_contracts(result, village.contracts) }
  claim if succeeds { has_departures(result, village.departures) }
  claim if succeeds { has_fees(result, village.fees) }
  claim if succeeds { has_resales(result, village.resales) }
  claim if succeeds { has_hardships(result, village.hardships) }
  claim if succeeds { has_payments(result, village.payments) }

  var files = Map<Text, File>()
  for contract in village.contracts {
    invariant has_contracts(files, village.contracts)

    if files.has(contract.id) { fail BadRecords.contract(contract.id, :repeated_id) }
    files[contract.id] = File { contract }
  }

  for at, departure in village.departures {
    invariant has_departures(files, village.departures[..at])

    edit file = files.get(departure.contract) else fail unknown(departure.contract)
    if file.left is not none { fail file.bad(:repeated_departure) }
    if departure.date < file.contract.moved_in { fail file.bad(:left_before_moving_in) }
    file.left = departure.date
  }

  for at, fee in village.fees {
    invariant has_fees(files, village.fees[..at])

    edit file = files.get(fee.contract) else fail unknown(fee.contract)
    file.fees += fee.amount
  }

  for at, resale in village.resales {
    invariant has_resales(files, village.resales[..at])

    edit file = files.get(resale.contract) else fail unknown(resale.contract)
    if file.resale is not none { fail file.bad(:repeated_resale) }
    if not (file.left is some(left) and left <= resale.date) {
      fail file.bad(:resold_before_leaving)
    }

    file.resale = resale
  }

  for at, hardship in village.hardships {
    invariant has_hardships(files, village.hardships[..at])

    edit file = files.get(hardship.contract) else fail unknown(hardship.contract)
    if file.left is none { fail file.bad(:hardship_without_departure) }
    file.hardships.push(hardship)
  }

  for at, payment in village.payments {
    invariant has_payments(files, village.payments[..at])

    edit file = files.get(payment.contract) else fail unknown(payment.contract)
    if file.left is none { fail file.bad(:payment_without_departure) }
    if payment.date >= village.month.first_day() { fail file.bad(:payment_not_past) }
    file.payments.push(payment)
  }

  files
}

fn unknown(id: Str) -> BadRecords { :contract(id, :unknown_id) }

pub fn File.bad(self, mistake: Mistake) -> BadRecords { :contract(@contract.id, mistake) }

pub fn File.paid_as(self, basis: Basis) -> Amount {
  @payments.sum(payment => if payment.basis == basis { payment.amount } else { 0 })
}
