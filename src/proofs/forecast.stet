// What claims say about a forecast, and how each event changes it.
part of forecast

import ../timeline { falls_due_in, proceeds_for }

spec fn is_outlook_after(outlook: Outlook, ledger: Ledger, events: [Event]) -> Bool {
  outlook.balance == balance_after(ledger, events) - ledger.cash
    and outlook.owed.size == ledger.accounts.size
    and outlook.is_due.size == ledger.accounts.size
    and every account, left in outlook.owed {
      left == owed_past_home(ledger, account, events)
        and outlook.is_due[account] == falls_due_in(events, account)
    }
}

// Whether this account's coming date is short even if all the cash in hand goes to guarantees.
pub spec fn is_beyond_help(ledger: Ledger, account: Int, payday: Date, events: [Event]) -> Bool {
  any at, event in events {
    is_date_of(event, account)
      and is_to_meet(ledger, payday, event, events[..at + 1])
      and balance_after(ledger, events[..at + 1]) < 0
  }
}

pub spec fn needs_no_cash(
  ledger: Ledger,
  payee: Int,
  amount: Money,
  payday: Date,
  events: [Event],
) -> Bool {
  every at, event in events {
    so_far = events[..at + 1]
    cost = min(amount, still_owed(ledger, payee, so_far))
    if is_to_meet(ledger, payday, event, so_far) and not is_date_of(event, payee) {
      balance_after(ledger, so_far) - cost >= ledger.cash - amount
    }
  }
}

pub spec fn is_date_of(due: Event, account: Int) -> Bool {
  due.what is :falls_due(at, _) and at == account
}

pub spec fn is_in_need(ledger: Ledger, payday: Date, due: Event, events: [Event]) -> Bool {
  is_to_meet(ledger, payday, due, events) and balance_after(ledger, events) < ledger.cash
}

// Whether `due` is a guarantee whose date is to come, and which these events leave to common cash.
pub spec fn is_to_meet(ledger: Ledger, payday: Date, due: Event, events: [Event]) -> Bool {
  due.what is :falls_due(account, deadline)
    and deadline > payday
    and owed_past_home(ledger, account, events) > 0
}

// What an account is owed after these events, if only its own home pays it.
pub spec fn owed_past_home(ledger: Ledger, at: Int, events: [Event]) -> Money {
  account = ledger.accounts.get(at) else return 0
  if account.is_tied { max(ledger.owed[at] - proceeds_for(events, at), 0) } else { ledger.owed[at] }
}

// Whether paying this much today leaves the guarantees in `events` no shorter.
pub spec fn is_spare(amount: Money, ledger: Ledger, payee: Int, events: [Event]) -> Bool {
  min(amount, still_owed(ledger, payee, events)) <= max(balance_after(ledger, events), 0)
}

// Whether `events[at]` is this account's guarantee, and the first that paying so much would hurt.
spec fn is_first_hurt(
  account: Int,
  at: Int,
  amount: Money,
  ledger: Ledger,
  payee: Int,
  events: [Event],
) -> Bool {
  event = events.get(at) else return false
  event.what is :falls_due(due, _)
    and due == account
    and not is_spare(amount, ledger, payee, events[..at + 1])
    and every count in 0..at + 1 { is_spare(amount, ledger, payee, events[..count]) }
}

// What an account is owed after these events, if only resales and guarantees are paid.
pub spec fn still_owed(ledger: Ledger, at: Int, events: [Event]) -> Money {
  account = ledger.accounts.get(at) else return 0
  if falls_due_in(events, at) { return 0 }
  if account.is_tied { max(ledger.owed[at] - proceeds_for(events, at), 0) } else { ledger.owed[at] }
}

pub spec fn all_still_owed(ledger: Ledger, events: [Event]) -> [Money] {
  range_list(0, ledger.accounts.size).map(at => still_owed(ledger, at, events))
}

// The cash that's left then. Below 0, it's what the guarantees are short.
pub spec fn balance_after(ledger: Ledger, events: [Event]) -> Money {
  paid_out = ledger.owed.sum() - all_still_owed(ledger, events).sum()
  ledger.cash + inflow(events) - paid_out
}

proof fn debts_only_fall(ledger: Ledger, at: Int, events: [Event], more: [Event]) {
  claim 0 <= still_owed(ledger, at, events + more) <= still_owed(ledger, at, events)
}

proof fn one_more_event(ledger: Ledger, events: [Event], done: Int) {
  require 0 <= done < events.size
  claim every at in 0..ledger.accounts.size {
    owed = still_owed(ledger, at, events[..done])
    still_owed(ledger, at, events[..done + 1]) == match events[done].what {
      :resale(account, proceeds) if account == at and ledger.accounts[at].is_tied =>
        max(owed - proceeds, 0)
      :falls_due(account, _) if account == at => 0
      else => owed
    }
  }
}

proof fn balance_step(ledger: Ledger, events: [Event], done: Int) {
  spec before = events[..done]
  spec after = events[..done + 1]

  require 0 <= done < events.size

  claim balance_after(ledger, after) - balance_after(ledger, before) == match events[done].what {
    :cash(amount) => amount
    :resale(at, proceeds) =>
      proceeds + still_owed(ledger, at, after) - still_owed(ledger, at, before)
    :falls_due(at, _) => -still_owed(ledger, at, before)
    :month_to_plan => 0
  }

  accounts = range_list(0, ledger.accounts.size)
  if events[done].what is :resale(account, _) | :falls_due(account, _) and account < accounts.size {
    sum_differs_at(
      accounts,
      account,
      at => still_owed(ledger, at, after).units,
      at => still_owed(ledger, at, before).units,
    )
  } else {
    prove all_still_owed(ledger, after) == all_still_owed(ledger, before)
  }
}
