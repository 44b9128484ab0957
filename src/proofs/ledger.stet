// What follows from the claims on a Ledger.
part of ledger

// By any day, an account has been advanced no more than its approvals had allowed by then.
pub proof fn advances_are_approved(ledger: Ledger, account: Int, day: Date) {
  claim advanced_to_by(ledger.entries, account, day) <= approved_by(ledger.approvals, account, day)

  approvals = ledger.approvals
  advances_are_drawn(ledger.entries, approvals, account, day)
}

spec fn drawn_by(
  entries: [Entry],
  approvals: [Approval],
  at: Int,
  account: Int,
  day: Date,
) -> Money {
  approval = approvals.get(at) else return 0
  if approval.account == account and approval.from <= day { drawn_on(entries, at) } else { 0 }
}

proof fn advances_are_drawn(entries: [Entry], approvals: [Approval], account: Int, day: Date) {
  require every entry in entries {
    if entry.basis is :advance {
      entry.approval is some(at)
        and approvals.get(at) is some(approval)
        and approval.account == entry.account
        and approval.from <= entry.payday
    }
  }

  claim advanced_to_by(entries, account, day).units
    <= range_list(0, approvals.size).sum(at => drawn_by(entries, approvals, at, account, day).units)

  if entries.last() is some(last) {
    earlier = entries[..entries.size - 1]
    advances_are_drawn(earlier, approvals, account, day)
    if last.approval is some(used) and used < approvals.size {
      sum_differs_at(
        range_list(0, approvals.size),
        used,
        at => drawn_by(entries, approvals, at, account, day).units,
        at => drawn_by(earlier, approvals, at, account, day).units,
      )
    }
  }
}

// Everyone ahead had been paid in full before a turn in the queue.
pub proof fn turns_come_in_order(ledger: Ledger, turn: Int, ahead: Int) {
  spec entries = ledger.entries

  require 0 <= turn < entries.size and entries[turn].basis is :queue
  require 0 <= ahead < entries[turn].account

  claim paid_to(entries[..turn], ahead) == ledger.accounts[ahead].owed
}

pub proof fn owed_only_falls(ledger: Ledger, earlier: Ledger, payday: Date, account: Int) {
  require follows(ledger, earlier, payday), 0 <= account < ledger.accounts.size
  claim ledger.owed[account] <= earlier.owed[account]
}

pub proof fn payee_was_owed(ledger: Ledger, at: Int) {
  spec entries = ledger.entries

  require 0 <= at < entries.size

  claim paid_to(entries[..at], entries[at].account) < ledger.accounts[entries[at].account].owed
}

pub proof fn cash_falls_as_much(ledger: Ledger, earlier: Ledger, payday: Date, account: Int) {
  require follows(ledger, earlier, payday), ledger.received == earlier.received
  claim ledger.cash <= earlier.cash
  claim if 0 <= account < ledger.accounts.size {
    earlier.owed[account] - ledger.owed[account] <= earlier.cash - ledger.cash
  }
}

pub proof fn was_in_hand(ledger: Ledger, earlier: Ledger, payday: Date, at: Int) {
  require follows(ledger, earlier, payday), ledger.received == earlier.received
  require earlier.entries.size <= at < ledger.entries.size
  claim ledger.entries[at].amount <= earlier.cash
}
