// Refuses the records whose mistakes don't show until they're compared across the whole village.
part proofs/checks

import time { Date }
import ./leaver { Leaver }
import ./recorded { has_no_repeats }
import ./records { Contract, Money, Village }
import ./refusals { BadRecords }
import ./rules { filled_homes_are_resold, homes_pass_nobody_by }

// No sum in a plan is larger than this one, so none of them can overflow.
pub fn check_total(village: Village) {
  amounts = village.contracts.map(contract => contract.entry_payment)
    + village.fees.map(fee => fee.amount)
    + village.resales.map(resale => resale.proceeds)
    + village.hardships.map(hardship => hardship.amount)
    + village.payments.map(payment => payment.amount)
    + village.cash.map(cash => cash.amount)
  var total: Money = village.opening_cash
  for amount in amounts {
    total = total.checked_add(amount) else fail BadRecords.too_large
  }
}

// A payday makes an advance for each hardship, so those can be alike. Its other payments can't.
pub fn check_repeats(village: Village) {
  claim succeeds == has_no_repeats(village)

  hardships = village.hardships.group_by(hardship => hardship.contract)
  alike = village.payments.group_by(payment => payment)
  for payment in village.payments {
    copies = alike[payment].size
    approved = hardships.get(payment.contract)?.size else 0
    prove copies == village.payments.count(one => one == payment)
    prove approved == village.hardships.count(one => one.contract == payment.contract)
    if copies > 1 and not (payment.basis is :advance and copies <= approved) {
      fail BadRecords.repeated_payment(payment.contract, payment.date)
    }
  }
}

// Only the records can say how a home's proceeds are split among its contracts. Without a share, a
// tied resident would see them go to others, and wait for ever for a home that has been sold.
pub fn check_shared_homes(leavers: [Leaver]) {
  claim succeeds == homes_pass_nobody_by(leavers)

  var last_resold = Map<Text, Date>()
  for at, leaver in leavers {
    invariant has_last_resales(last_resold, leavers[..at])

    resale = leaver.resale else continue
    home = leaver.contract.home
    last_resold[home] = max(resale.date, last_resold.get(home) else resale.date)
  }

  for leaver in leavers {
    if not awaits_resale(leaver) { continue }
    if last_resold.get(leaver.contract.home) is some(date) and date >= leaver.left {
      fail BadRecords.contract(leaver.contract.id, :left_out_of_resale)
    }
  }
}

// A new resident has paid for the home. With no resale, that money would pass for common cash.
pub fn check_filled_homes(leavers: [Leaver], contracts: [Contract]) {
  claim succeeds == filled_homes_are_resold(leavers, contracts)

  by_home = contracts.group_by(contract => contract.home)
  for leaver in leavers {
    if not awaits_resale(leaver) { continue }
    id = leaver.contract.id
    residents = by_home.get(leaver.contract.home) else continue
    newcomers = residents.filter(other => other.id != id and other.moved_in >= leaver.left)
    if newcomers.min_by(other => (other.moved_in, other.id[..])) is some(first) {
      fail BadRecords.home_filled(id, first.id)
    }
  }
}

fn awaits_resale(leaver: Leaver) -> Bool {
  leaver.account.is_tied and leaver.account.owed > 0 and leaver.resale is none
}
