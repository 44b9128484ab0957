// What claims say about a payday.
part of planner

// What an account gets of its own home's proceeds in these events.
pub spec fn share_of(ledger: Ledger, at: Int, events: [Event]) -> Money {
  account = ledger.accounts.get(at) else return 0
  if account.is_tied { min(proceeds_for(events, at), ledger.owed[at]) } else { 0 }
}

pub spec fn has_shared_out(ledger: Ledger, earlier: Ledger, events: [Event]) -> Bool {
  every at in 0..earlier.accounts.size {
    paid_to_as(ledger.entries, at, :own_home)
      == paid_to_as(earlier.entries, at, :own_home) + share_of(earlier, at, events)
  }
}

pub spec fn are_in_steps_from(entries: [Entry], start: Size) -> Bool {
  every later in start..entries.size {
    every sooner in start..later {
      step_of(entries[sooner].basis) <= step_of(entries[later].basis)
    }
  }
}

proof fn shares_stay(ledger: Ledger, earlier: Ledger, payday: Date) {
  spec added = ledger.entries[earlier.entries.size..]

  require follows(ledger, earlier, payday)
  require every at in earlier.entries.size..ledger.entries.size {
    ledger.entries[at].basis is not :own_home
  }

  claim every at in 0..ledger.accounts.size {
    paid_to_as(ledger.entries, at, :own_home) == paid_to_as(earlier.entries, at, :own_home)
  }

  prove ledger.entries == earlier.entries + added
  prove every at in 0..ledger.accounts.size { paid_to_as(added, at, :own_home) == 0 }
}
