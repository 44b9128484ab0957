// Finds the guaranteed dates that a plan's payments don't meet.
import time { Date }
import ./leaver { Leaver }
import ./ledger { Entry }
import ./records { Amount, Money }

pub data Miss { contract: Text, deadline: Date, shortfall: Amount }

// The earliest comes first.
pub fn missed_deadlines(leavers: [Leaver], entries: [Entry]) -> List<Miss> {
  require entries.all(entry => entry.account < leavers.size)

  // No missed date goes unreported, and there are no false alarms.
  claim every at in 0..leavers.size {
    if leavers[at].deadline is not none and shortfall_of(leavers, entries, at) > 0 {
      any miss in result { describes(miss, leavers, entries, at) }
    }
  }

  claim every miss in result {
    miss.shortfall > 0 and any at in 0..leavers.size { describes(miss, leavers, entries, at) }
  }

  claim are_by_date(result)

  unpaid = unpaid_by_deadline(leavers, entries)
  var misses = List<Miss>()
  for at, leaver in leavers {
    if leaver.deadline is some(deadline) and unpaid[at] > 0 {
      misses.push(Miss { contract: leaver.contract.id, deadline, shortfall: unpaid[at] })
    }
  }

  misses.sort_by(miss => miss.deadline)
  misses
}

fn unpaid_by_deadline(leavers: [Leaver], entries: [Entry]) -> List<Money> {
  require entries.all(entry => entry.account < leavers.size)
  claim result.size == leavers.size
  claim every at in 0..leavers.size { result[at] == shortfall_of(leavers, entries, at) }

  var unpaid: List<Money> = leavers.map(leaver => leaver.account.owed)
  for entry in entries {
    if leavers[entry.account].deadline is some(deadline) and entry.payday <= deadline {
      unpaid[entry.account] -= entry.amount
    }
  }

  unpaid
}

pub spec fn are_by_date(misses: [Miss]) -> Bool {
  every later in 0..misses.size {
    every sooner in 0..later { misses[sooner].deadline <= misses[later].deadline }
  }
}

pub spec fn shortfall_of(leavers: [Leaver], entries: [Entry], at: Int) -> Money {
  leaver = leavers.get(at) else return 0
  leaver.account.owed - entries.sum(entry => {
    is_in_time = leaver.deadline is some(deadline) and entry.payday <= deadline
    if entry.account == at and is_in_time { entry.amount } else { 0 }
  })
}

pub spec fn describes(miss: Miss, leavers: [Leaver], entries: [Entry], at: Int) -> Bool {
  leaver = leavers.get(at) else return false
  miss.contract == leaver.contract.id
    and leaver.deadline == miss.deadline
    and miss.shortfall == shortfall_of(leavers, entries, at)
}
