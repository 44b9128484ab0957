// Checks a village's records against each other, and works out where they leave each departed
// resident before the first payday.
part proofs/opening

import time { Date }
import ./filing { files_by_contract }
import ./leaver { Leaver }
import ./ledger { Approval, approved_by }
import ./recorded {
  are_approved, are_as_recorded, are_lined_up, has_no_repeats, has_recorded_cash, is_as_recorded,
  proceeds_by, recorded_by, resale_of, resold_by,
}
import ./records { Amount, Contract, Money, Resale, Village }
import ./refusals { BadRecords }
import ./rules { filled_homes_are_resold, homes_pass_nobody_by }

pub data Opening {
  leavers: List<Leaver>,  // In the order of the common queue.
  approvals: List<Approval>,  // In order of priority.
  cash: Amount,  // The opening cash, less the earlier proceeds that belong to tied residents.
}

pub fn Opening.of(village: Village) -> Opening {
  claim if succeeds {
    are_as_recorded(result.leavers, village) and are_lined_up(result.leavers)
  }

  claim if succeeds { has_no_repeats(village) }
  claim if succeeds { are_approved(result.approvals, result.leavers) }
  claim if succeeds { homes_pass_nobody_by(result.leavers) }
  claim if succeeds { filled_homes_are_resold(result.leavers, village.contracts) }

  // No cash is lost or counted twice by setting a tied resident's earlier proceeds aside.
  claim if succeeds { has_recorded_cash(result, village) }

  check_total(village)
  check_repeats(village)

  start = village.month.first_day()
  leavers = leavers_of(village)
  check_shared_homes(leavers)
  check_filled_homes(leavers, village.contracts)

  tied_up = leavers
    .filter_map(leaver => leaver.resale)
    .sum(resale => if resale.date < start { resale.proceeds } else { 0 })
  prove every day: Date {
    if day >= start {
      proceeds_by(leavers, day) == tied_up + resold_by(village.resales, start, day)
    }
  } by {
    resales_add_up(leavers, village.resales, start, day)
    proceeds_add_up(leavers, village, day)
  }

  if tied_up > village.opening_cash {
    unpaid =
      leavers.filter(one => one.resale is some(sale) and sale.date < start and sale.proceeds > 0)
    fail BadRecords.proceeds_missing(tied_up, unpaid.map(leaver => leaver.contract.id))
  }

  Opening { leavers, approvals: approvals_of(leavers), cash: village.opening_cash - tied_up }
}

fn leavers_of(village: Village) -> List<Leaver> {
  claim if succeeds { are_as_recorded(result, village) and are_lined_up(result) }
  claim if succeeds { are_shared_out(village.resales, result) }

  files = files_by_contract(village)
  var leavers = List<Leaver>()
  for _, file in files {
    invariant leavers.all_distinct(leaver => leaver.contract.id)
    invariant every leaver in leavers {
      is_as_recorded(leaver, village) and not _rest.has(leaver.contract.id)
    }

    invariant every id, done in files {
      if not _rest.has(id) and done.left is some(left) {
        any leaver in leavers { leaver.contract.id == id and leaver.left == left }
      }
    }

    if file.left is some(left) { leavers.push(Leaver.of(file, left, village)) }
  }

  leavers.sort_by(leaver => leaver.queue_key())
  leavers
}

// Only the records can say how a home's proceeds are split among its contracts. Without a share, a
// tied resident would see them go to others, and wait for ever for a home that has been sold.
fn check_shared_homes(leavers: [Leaver]) {
  claim succeeds == homes_pass_nobody_by(leavers)

  var last_resold = Map<Text, Date>()
  for at, leaver in leavers {
    invariant has_last_resales(last_resold, leavers[..at])

    resale = leaver.resale else continue
    home = leaver.contract.home
    last_resold[home] = max(resale.date, last_resold.get(home) else resale.date)
  }

  for leaver in leavers {
    if not leaver.awaits_resale() { continue }
    if last_resold.get(leaver.contract.home) is some(date) and date >= leaver.left {
      fail BadRecords.contract(leaver.contract.id, :left_out_of_resale)
    }
  }
}

// A new resident has paid for the home. With no resale, that money would pass for common cash.
fn check_filled_homes(leavers: [Leaver], contracts: [Contract]) {
  claim succeeds == filled_homes_are_resold(leavers, contracts)

  by_home = contracts.group_by(contract => contract.home)
  for leaver in leavers {
    if not leaver.awaits_resale() { continue }
    id = leaver.contract.id
    residents = by_home.get(leaver.contract.home) else continue
    newcomers = residents.filter(other => other.id != id and other.moved_in >= leaver.left)
    if newcomers.min_by(other => (other.moved_in, other.id[..])) is some(first) {
      fail BadRecords.home_filled(id, first.id)
    }
  }
}

// The hardship that was recorded first is served first.
fn approvals_of(leavers: [Leaver]) -> List<Approval> {
  claim are_approved(result, leavers)

  var recorded = List<(Date, Approval)>()
  for account, leaver in leavers {
    invariant are_approved(recorded.map(one => one.1), leavers[..account])

    spec before = recorded.map(one => one.1)
    for at, hardship in leaver.hardships {
      invariant every one in recorded { one.1.account <= account }
      invariant every other in 0..account + 1 {
        every day: Date {
          is_open = other == account and leaver.left <= day
          approved_by(recorded.map(one => one.1), other, day)
            == approved_by(before, other, day)
              + if is_open { recorded_by(leaver.hardships[..at], day) } else { 0 }
        }
      }

      from = max(hardship.date, leaver.left)
      recorded.push((hardship.date, Approval { account, from, amount: hardship.amount }))
    }
  }

  recorded.sorted_by(((date, _)) => date).map(((_, approval)) => approval)
}

// No sum in a plan is larger than this one, so none of them can overflow.
fn check_total(village: Village) {
  amounts = village.contracts.map(contract => contract.entry_payment)
    + village.fees.map(fee => fee.amount)
    + village.resales.map(resale => resale.proceeds)
    + village.hardships.map(hardship => hardship.amount)
    + village.payments.map(payment => payment.amount)
    + village.cash.map(cash => cash.amount)
  var total: Money = village.opening_cash
  for amount in amounts {
    total = total.checked_add(amount) else fail BadRecords.too_large
  }
}

// A payday makes an advance for each hardship, so those can be alike. Its other payments can't.
fn check_repeats(village: Village) {
  claim succeeds == has_no_repeats(village)

  hardships = village.hardships.group_by(hardship => hardship.contract)
  alike = village.payments.group_by(payment => payment)
  for payment in village.payments {
    copies = alike[payment].size
    approved = hardships.get(payment.contract)?.size else 0
    prove copies == village.payments.count(one => one == payment)
    prove approved == village.hardships.count(one => one.contract == payment.contract)
    if copies > 1 and not (payment.basis is :advance and copies <= approved) {
      fail BadRecords.repeated_payment(payment.contract, payment.date)
    }
  }
}
