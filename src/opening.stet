// The village as it stands before the first payday: who has left, in what order, and what cash and
// hardships there are. It exists only for records that pass every check.
part proofs/opening

import time { Date }
import ./checks { check_filled_homes, check_repeats, check_shared_homes, check_total }
import ./filing { files_by_contract }
import ./leaver { Leaver }
import ./ledger { Approval, approved_by }
import ./recorded {
  are_approved, are_as_recorded, are_lined_up, has_no_repeats, has_recorded_cash, is_as_recorded,
  proceeds_by, recorded_by, resold_by,
}
import ./records { Amount, Village }
import ./refusals { BadRecords }
import ./rules { filled_homes_are_resold, homes_pass_nobody_by }

pub data Opening {
  leavers: List<Leaver>,      // In the order of the common queue.
  approvals: List<Approval>,  // In order of priority.
  cash: Amount,               // The opening cash, less what's set aside for tied residents.
}

pub fn Opening.of(village: Village) -> Opening {
  claim if succeeds {
    are_as_recorded(result.leavers, village) and are_lined_up(result.leavers)
  }

  claim if succeeds { has_no_repeats(village) }
  claim if succeeds { are_approved(result.approvals, result.leavers) }
  claim if succeeds { homes_pass_nobody_by(result.leavers) }
  claim if succeeds { filled_homes_are_resold(result.leavers, village.contracts) }

  // No cash is lost or counted twice by setting a tied resident's earlier proceeds aside.
  claim if succeeds { has_recorded_cash(result, village) }

  check_total(village)
  check_repeats(village)

  leavers = leavers_of(village)
  check_shared_homes(leavers)
  check_filled_homes(leavers, village.contracts)

  set_aside = leavers.sum(leaver => leaver.set_aside)
  spec start = village.month.first_day()
  prove every day: Date {
    if day >= start {
      proceeds_by(leavers, start, day) == set_aside + resold_by(village.resales, start, day)
    }
  } by {
    resales_add_up(leavers, village.resales, start, day)
    proceeds_add_up(leavers, village, day)
  }

  if set_aside > village.opening_cash {
    unpaid = leavers.filter(leaver => leaver.set_aside > 0)
    fail BadRecords.proceeds_missing(set_aside, unpaid.map(leaver => leaver.contract.id))
  }

  Opening { leavers, approvals: approvals_of(leavers), cash: village.opening_cash - set_aside }
}

fn leavers_of(village: Village) -> List<Leaver> {
  claim if succeeds { are_as_recorded(result, village) and are_lined_up(result) }
  claim if succeeds { belong_to_leavers(village.resales, result) }

  files = files_by_contract(village)
  var leavers = List<Leaver>()
  for _, file in files {
    invariant leavers.all_distinct(leaver => leaver.contract.id)
    invariant every leaver in leavers {
      is_as_recorded(leaver, village) and not _rest.has(leaver.contract.id)
    }

    invariant every id, done in files {
      if not _rest.has(id) and done.left is some(left) {
        any leaver in leavers { leaver.contract.id == id and leaver.left == left }
      }
    }

    if file.left is some(left) { leavers.push(Leaver.of(file, left, village)) }
  }

  leavers.sort_by(leaver => leaver.queue_key())
  leavers
}

// The hardship that was recorded first is served first.
fn approvals_of(leavers: [Leaver]) -> List<Approval> {
  claim are_approved(result, leavers)

  var recorded = List<(Date, Approval)>()
  for account, leaver in leavers {
    invariant are_approved(recorded.map(one => one.1), leavers[..account])

    spec before = recorded.map(one => one.1)
    for at, hardship in leaver.hardships {
      invariant every one in recorded { one.1.account <= account }
      invariant every other in 0..account + 1 {
        every day: Date {
          is_open = other == account and leaver.left <= day
          approved_by(recorded.map(one => one.1), other, day)
            == approved_by(before, other, day)
              + if is_open { recorded_by(leaver.hardships[..at], day) } else { 0 }
        }
      }

      from = max(hardship.date, leaver.left)
      recorded.push((hardship.date, Approval { account, from, amount: hardship.amount }))
    }
  }

  recorded.sorted_by(((date, _)) => date).map(((_, approval)) => approval)
}
