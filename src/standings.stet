// Says where each departed resident stands, and what the plan will do for them.
import time { Date }
import ./leaver { Leaver }
import ./ledger { Entry, Ledger, has_joined, paid_to_as }
import ./records { Amount, Money }
import ./refund { Refund }

// What a resident is waiting for, by the first month's end and before any of its payments.
pub type Status =
  | queue      // Their turn.
  | own_home   // The proceeds of their own home.
  | departure  // They haven't left yet.
  | settled    // Nothing, since nothing is owed.

pub data Standing {
  contract: Text,
  resident: Text,
  home: Text,
  status: Status,
  place: Size?,  // In the common queue, where 1 is the front.
  left: Date,
  deadline: Date?,
  refund: Refund,
  advances: Amount,         // Those already paid, and those in the plan.
  final_refund: Money,      // The refund, less the advances. A late fee can take it below 0.
  owed: Amount,             // Before the first payday.
  unfunded: Amount,         // Still owed when the plan's cash has run out.
  overpaid: Amount?,        // The earlier payments less the refund, if that's above 0.
  paid_in_full_on: Date?,   // The payday in this plan that settles it, if one does.
  if_late: IfLate? = none,  // Everyone has this, if any expected money has a delay.
}

// How a resident fares if all the expected money comes on its late dates.
pub data IfLate { unfunded: Amount, paid_in_full_on: Date? }

// Lists the queue from the front, and then everyone else. `ledger` is as the plan leaves it.
pub fn standings_of(leavers: [Leaver], ledger: Ledger, first_month_end: Date) -> List<Standing> {
  claim result.size == leavers.size
  claim every at, leaver in leavers {
    any standing in result { shows(standing, leaver, ledger, at) }
  }

  var entries = List.filled(leavers.size, List<Entry>())
  for done, entry in ledger.entries {
    invariant entries.size == leavers.size
    invariant every at, own in entries {
      own == ledger.entries[..done].filter(one => one.account == at)
    }

    entries[entry.account].push(entry)
  }

  var standings = List<Standing>(), queue_size = 0
  for at, leaver in leavers {
    invariant standings.size == at
    invariant every done in 0..at { shows(standings[done], leavers[done], ledger, done) }

    var standing = standing_of(leaver, entries[at], ledger.owed[at], first_month_end)
    if standing.status is :queue {
      queue_size += 1
      standing.place = queue_size
    }

    standings.push(standing)
  }

  standings.sort_by(standing => Int(standing.status))
  standings
}

// Whether a standing's dates and amounts are those of the account `at`.
pub spec fn shows(standing: Standing, leaver: Leaver, ledger: Ledger, at: Int) -> Bool {
  standing.contract == leaver.contract.id
    and standing.left == leaver.left
    and standing.deadline == leaver.deadline
    and standing.refund == leaver.refund
    and standing.owed == leaver.account.owed
    and standing.advances == leaver.advanced + paid_to_as(ledger.entries, at, :advance)
    and standing.final_refund == leaver.refund.amount - standing.advances
    and standing.overpaid == (if leaver.overpaid > 0 { leaver.overpaid } else { none })
    and ledger.owed.get(at) == standing.unfunded
}

fn standing_of(
  leaver: Leaver,
  entries: [Entry],
  unfunded: Amount,
  first_month_end: Date,
) -> Standing {
  advances =
    leaver.advanced + entries.sum(entry => if entry.basis is :advance { entry.amount } else { 0 })
  Standing {
    contract: leaver.contract.id,
    resident: leaver.contract.resident,
    home: leaver.contract.home,
    status: status_of(leaver, first_month_end),
    place: none,
    left: leaver.left,
    deadline: leaver.deadline,
    refund: leaver.refund,
    advances,
    final_refund: leaver.refund.amount - advances,
    owed: leaver.account.owed,
    unfunded,
    overpaid: if leaver.overpaid > 0 { leaver.overpaid } else { none },
    paid_in_full_on: if unfunded == 0 { entries.last()?.payday } else { none },
  }
}

fn status_of(leaver: Leaver, first_month_end: Date) -> Status {
  account = leaver.account
  if leaver.left > first_month_end { return :departure }
  if account.owed == 0 { return :settled }

  is_covered = leaver.share == account.owed
  if has_joined(account, first_month_end) and not is_covered { :queue } else { :own_home }
}
