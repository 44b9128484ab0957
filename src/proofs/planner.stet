// What claims say about a payday.
part of planner

// What an account gets of its own home's proceeds in these events.
pub spec fn share_of(ledger: Ledger, at: Int, events: [Event]) -> Money {
  account = ledger.accounts.get(at) else return 0
  if account.is_tied { min(proceeds_for(events, at), ledger.owed[at]) } else { 0 }
}

pub spec fn has_shared_out(ledger: Ledger, earlier: Ledger, events: [Event]) -> Bool {
  every at in 0..earlier.accounts.size {
    paid_to_as(ledger.entries, at, :own_home)
      == paid_to_as(earlier.entries, at, :own_home) + share_of(earlier, at, events)
  }
}

pub spec fn are_in_steps_from(entries: [Entry], start: Size) -> Bool {
  every later in start..entries.size {
    every sooner in start..later {
      step_of(entries[sooner].basis) <= step_of(entries[later].basis)
    }
  }
}

proof fn shares_stay(ledger: Ledger, earlier: Ledger, payday: Date) {
  spec added = ledger.entries[earlier.entries.size..]

  require follows(ledger, earlier, payday)
  require every at in earlier.entries.size..ledger.entries.size {
    ledger.entries[at].basis is not :own_home
  }

  claim every at in 0..ledger.accounts.size {
    paid_to_as(ledger.entries, at, :own_home) == paid_to_as(earlier.entries, at, :own_home)
  }

  prove ledger.entries == earlier.entries + added
  prove every at in 0..ledger.accounts.size { paid_to_as(added, at, :own_home) == 0 }
}

// If the guarantees in some part of `ahead` are short after the payments since `earlier`, then they
// were short before, and those payments cost them nothing.
spec fn takes_only_spare(ledger: Ledger, earlier: Ledger, ahead: [Event]) -> Bool {
  every count in 0..ahead.size + 1 {
    if balance_after(ledger, ahead[..count]) < 0 {
      balance_after(earlier, ahead[..count]) < 0
        and cost_nothing(ledger, earlier.entries.size, ahead[..count])
    }
  }
}

// Each advance or turn from `start` on went to someone whom these events would pay in full anyway.
pub spec fn cost_nothing(ledger: Ledger, start: Size, events: [Event]) -> Bool {
  every at in start..ledger.entries.size {
    if ledger.entries[at].basis is :advance | :queue {
      is_paid_anyway(ledger.accounts, ledger.entries[..at], ledger.entries[at].account, events)
    }
  }
}

pub spec fn is_paid_anyway(
  accounts: [Account],
  entries: [Entry],
  payee: Int,
  events: [Event],
) -> Bool {
  account = accounts.get(payee) else return false
  falls_due_in(events, payee)
    or (account.is_tied and proceeds_for(events, payee) >= account.owed - paid_to(entries, payee))
}

// Whether the ledger has paid `payee` at most `limit` since `before`, in at most one payment.
spec fn pays_at_most(
  ledger: Ledger,
  before: Ledger,
  payee: Int,
  limit: Money,
  payday: Date,
) -> Bool {
  if not (0 <= payee < before.accounts.size and follows(ledger, before, payday)) { return false }
  if ledger.received != before.received { return false }
  entry = ledger.entries.get(before.entries.size) else return ledger.owed == before.owed
  ledger.entries == before.entries + [entry]
    and entry.account == payee
    and entry.amount <= min(limit, before.owed[payee])
    and ledger.owed == before.owed.with_item_at(payee, before.owed[payee] - entry.amount)
}

proof fn spare_step(
  start: Ledger,
  before: Ledger,
  ledger: Ledger,
  payee: Int,
  spare: Amount,
  payday: Date,
  ahead: [Event],
) {
  require pays_at_most(ledger, before, payee, spare, payday), takes_only_spare(before, start, ahead)
  require every count in 0..ahead.size + 1 { is_spare(spare, before, payee, ahead[..count]) }
  claim takes_only_spare(ledger, start, ahead)

  prove every count in 0..ahead.size + 1 {
    if balance_after(ledger, ahead[..count]) < 0 {
      balance_after(start, ahead[..count]) < 0
        and cost_nothing(ledger, start.entries.size, ahead[..count])
    }
  } by {
    cost_of_paying(before, ledger, payee, spare, payday, ahead[..count])
    prove balance_after(before, ahead[..count]) < 0
    prove ledger.entries[..before.entries.size] == before.entries
    prove every at in 0..before.entries.size { ledger.entries[..at] == before.entries[..at] }
  }
}

// Paying someone early costs the guarantees only what that person would still be owed by then.
proof fn cost_of_paying(
  before: Ledger,
  ledger: Ledger,
  payee: Int,
  limit: Money,
  payday: Date,
  events: [Event],
) {
  require pays_at_most(ledger, before, payee, limit, payday)
  claim balance_after(ledger, events)
    == balance_after(before, events)
      - min(before.owed[payee] - ledger.owed[payee], still_owed(before, payee, events))

  sum_differs_at(
    range_list(0, before.accounts.size),
    payee,
    at => still_owed(ledger, at, events).units,
    at => still_owed(before, at, events).units,
  )
}
