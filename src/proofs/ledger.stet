// What claims say about a ledger, and what follows from them.
part of ledger

import ../records { Money }

pub spec fn paid_to(entries: [Entry], account: Int) -> Money {
  entries.sum(entry => if entry.account == account { entry.amount } else { 0 })
}

pub spec fn paid_to_as(entries: [Entry], account: Int, basis: Basis) -> Money {
  entries.sum(one => if one.account == account and one.basis == basis { one.amount } else { 0 })
}

pub spec fn paid_to_by(entries: [Entry], account: Int, day: Date) -> Money {
  entries.sum(one => if one.account == account and one.payday <= day { one.amount } else { 0 })
}

pub spec fn paid_to_before(entries: [Entry], account: Int, day: Date) -> Money {
  entries.sum(one => if one.account == account and one.payday < day { one.amount } else { 0 })
}

pub spec fn advanced_to_by(entries: [Entry], account: Int, day: Date) -> Money {
  entries.sum(one => {
    if one.account == account and one.basis is :advance and one.payday <= day {
      one.amount
    } else {
      0
    }
  })
}

spec fn drawn_on(entries: [Entry], approval: Int) -> Money {
  entries.sum(entry => if entry.approval == approval { entry.amount } else { 0 })
}

pub spec fn finishes(accounts: [Account], earlier: [Entry], entry: Entry) -> Bool {
  account = accounts.get(entry.account) else return false
  paid_to(earlier, entry.account) + entry.amount == account.owed
}

spec fn uses_up(approvals: [Approval], earlier: [Entry], entry: Entry) -> Bool {
  entry.basis is :advance
    and entry.approval is some(at)
    and approvals.get(at) is some(approval)
    and drawn_on(earlier, at) + entry.amount == approval.amount
}

pub spec fn approved_by(approvals: [Approval], account: Int, day: Date) -> Money {
  approvals.sum(one => if one.account == account and one.from <= day { one.amount } else { 0 })
}

// Whether `ledger` is `earlier`, with any further payments made on this payday.
pub spec fn follows(ledger: Ledger, earlier: Ledger, payday: Date) -> Bool {
  ledger.accounts == earlier.accounts
    and ledger.approvals == earlier.approvals
    and ledger.smallest_payment == earlier.smallest_payment
    and earlier.entries.is_prefix_of(ledger.entries)
    and every at in earlier.entries.size..ledger.entries.size {
      ledger.entries[at].payday == payday
    }
}

// The same, and all of those payments have this basis.
pub spec fn follows_with(ledger: Ledger, earlier: Ledger, payday: Date, basis: Basis) -> Bool {
  follows(ledger, earlier, payday)
    and every at in earlier.entries.size..ledger.entries.size { ledger.entries[at].basis == basis }
}

// What an account gets of its own home's proceeds.
pub spec fn own_share(ledger: Ledger, at: Int, proceeds: Money) -> Money {
  account = ledger.accounts.get(at) else return 0
  if account.is_tied { min(proceeds, ledger.owed[at]) } else { 0 }
}

pub spec fn rest_left(ledger: Ledger, at: Int) -> Money {
  account = ledger.accounts.get(at) else return 0
  max(account.rest_of_share - (account.owed - ledger.owed[at]), 0)
}

pub spec fn owes_rests(ledger: Ledger) -> Bool {
  any at in 0..ledger.accounts.size { rest_left(ledger, at) > 0 }
}

// Since `earlier`, an account has had all its share of these proceeds, and beyond that no more than
// the rest of an earlier share.
pub spec fn has_had_share(ledger: Ledger, earlier: Ledger, at: Int, proceeds: Money) -> Bool {
  paid = (earlier.owed.get(at) else 0) - (ledger.owed.get(at) else 0)
  share = own_share(earlier, at, proceeds)
  has_had(ledger, earlier, at, paid) and share <= paid <= max(share, rest_left(earlier, at))
}

// Whether an account has had just this much since `earlier`, all from its own home.
spec fn has_had(ledger: Ledger, earlier: Ledger, at: Int, paid: Money) -> Bool {
  (earlier.owed.get(at) else 0) - (ledger.owed.get(at) else 0) == paid
    and paid_to_as(ledger.entries, at, :own_home)
      == paid_to_as(earlier.entries, at, :own_home) + paid
}

spec fn is_in_turn(ledger: Ledger, earlier: Ledger, at: Int, proceeds: Money) -> Bool {
  paid = (earlier.owed.get(at) else 0) - (ledger.owed.get(at) else 0)
  paid == own_share(earlier, at, proceeds)
    or every sooner in 0..at { rest_left(ledger, sooner) == 0 }
}

// The only grounds on which anyone is paid.
spec fn is_entitled(
  accounts: [Account],
  approvals: [Approval],
  owed: [Amount],
  entry: Entry,
) -> Bool {
  account = accounts.get(entry.account) else return false
  match entry.basis {
    :own_home => account.is_tied
    :guarantee => account.due_on is some(due_on) and due_on <= entry.payday
    :advance => entry.approval is some(at)
      and approvals.get(at) is some(approval)
      and approval.account == entry.account
      and approval.from <= entry.payday
    :queue => account.queued_on is some(joined)
      and joined <= entry.payday
      and every ahead in 0..entry.account { owed.get(ahead) == 0 }
  }
}

// All that's wanted is sent however small it is, and a part only from the smallest payment up.
spec fn sent(wanted: Money, available: Money, smallest_payment: Money) -> Money {
  if available >= wanted { wanted } else if available >= smallest_payment { available } else { 0 }
}

spec fn is_next(ledger: Ledger, at: Int, payday: Date) -> Bool {
  account = ledger.accounts.get(at) else return false
  ledger.owed[at] > 0
    and account.queued_on is some(joined)
    and joined <= payday
    and every ahead in 0..at { ledger.owed[ahead] == 0 }
}

// By any day, an account has been advanced no more than its approvals had allowed by then.
pub proof fn advances_are_approved(ledger: Ledger, account: Int, day: Date) {
  claim advanced_to_by(ledger.entries, account, day) <= approved_by(ledger.approvals, account, day)

  approvals = ledger.approvals
  advances_are_drawn(ledger.entries, approvals, account, day)
}

spec fn drawn_by(
  entries: [Entry],
  approvals: [Approval],
  at: Int,
  account: Int,
  day: Date,
) -> Money {
  approval = approvals.get(at) else return 0
  if approval.account == account and approval.from <= day { drawn_on(entries, at) } else { 0 }
}

proof fn advances_are_drawn(entries: [Entry], approvals: [Approval], account: Int, day: Date) {
  require every entry in entries {
    if entry.basis is :advance {
      entry.approval is some(at)
        and approvals.get(at) is some(approval)
        and approval.account == entry.account
        and approval.from <= entry.payday
    }
  }

  claim advanced_to_by(entries, account, day).units
    <= range_list(0, approvals.size).sum(at => drawn_by(entries, approvals, at, account, day).units)

  if entries.last() is some(last) {
    earlier = entries[..entries.size - 1]
    advances_are_drawn(earlier, approvals, account, day)
    if last.approval is some(used) and used < approvals.size {
      sum_differs_at(
        range_list(0, approvals.size),
        used,
        at => drawn_by(entries, approvals, at, account, day).units,
        at => drawn_by(earlier, approvals, at, account, day).units,
      )
    }
  }
}

// Everyone ahead had been paid in full before a turn in the queue.
pub proof fn turns_come_in_order(ledger: Ledger, turn: Int, ahead: Int) {
  spec entries = ledger.entries

  require 0 <= turn < entries.size and entries[turn].basis is :queue
  require 0 <= ahead < entries[turn].account

  claim paid_to(entries[..turn], ahead) == ledger.accounts[ahead].owed
}

pub proof fn owed_only_falls(ledger: Ledger, earlier: Ledger, payday: Date, account: Int) {
  require follows(ledger, earlier, payday), 0 <= account < ledger.accounts.size
  claim ledger.owed[account] <= earlier.owed[account]
}

pub proof fn payee_was_owed(ledger: Ledger, at: Int) {
  spec entries = ledger.entries

  require 0 <= at < entries.size

  claim paid_to(entries[..at], entries[at].account) < ledger.accounts[entries[at].account].owed
}

pub proof fn cash_falls_as_much(ledger: Ledger, earlier: Ledger, payday: Date, account: Int) {
  require follows(ledger, earlier, payday), ledger.received == earlier.received
  claim ledger.cash <= earlier.cash
  claim if 0 <= account < ledger.accounts.size {
    earlier.owed[account] - ledger.owed[account] <= earlier.cash - ledger.cash
  }
}

pub proof fn was_in_hand(ledger: Ledger, earlier: Ledger, payday: Date, at: Int) {
  require follows(ledger, earlier, payday), ledger.received == earlier.received
  require earlier.entries.size <= at < ledger.entries.size
  claim ledger.entries[at].amount <= earlier.cash
}
