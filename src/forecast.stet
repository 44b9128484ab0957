// Works out how much can be paid today without hurting a guarantee that falls due later.
part proofs/forecast

import time { Date }
import ./ledger { Ledger }
import ./records { Amount, Money }
import ./timeline { Event, inflow }

pub data Spare {
  amount: Amount,
  held_for: Size?,  // The first guarantee that one more cent would leave shorter, if cash is left.
}

// The most that `payee` can have today, such that no guarantee in `events` is left any shorter.
//
// It plays out the events as if only resales and guarantees were paid. Paying someone early
// costs the common cash nothing once they would have been paid anyway, so each guarantee has to
// leave room only for what the payee would still be owed by then.
pub fn spare_cash(ledger: Ledger, payee: Size, events: [Event]) -> Spare {
  proved require payee < ledger.accounts.size
  claim result.amount <= ledger.cash
  claim every count in 0..events.size + 1 {
    is_spare(result.amount, ledger, payee, events[..count])
  }

  // Nothing is held back without need: one cent more would leave some guarantee shorter.
  claim result.amount == ledger.cash or any at, event in events {
    event.what is :falls_due(_, _)
      and not is_spare(result.amount + 0.01, ledger, payee, events[..at + 1])
  }

  claim (result.held_for is none) == (result.amount == ledger.cash)
  claim if result.held_for is some(account) {
    any at in 0..events.size {
      is_first_hurt(account, at, result.amount + 0.01, ledger, payee, events)
    }
  }

  var spare = ledger.cash
  var held_for: Size? = none
  var balance: Money = ledger.cash  // Below 0, it's what the guarantees so far are short.
  var owed = copy ledger.owed
  for at, event in events {
    invariant owed == all_still_owed(ledger, events[..at])
    invariant balance - owed.sum() == ledger.cash + inflow(events[..at]) - ledger.owed.sum()
    invariant spare <= ledger.cash
    invariant min(spare, owed[payee]) <= max(balance, 0)
    invariant every count in 0..at + 1 { is_spare(spare, ledger, payee, events[..count]) }
    invariant spare == ledger.cash or any done in 0..at {
      events[done].what is :falls_due(_, _)
        and not is_spare(spare + 0.01, ledger, payee, events[..done + 1])
    }

    invariant (held_for is none) == (spare == ledger.cash)
    invariant if held_for is some(account) {
      any done in 0..at {
        is_first_hurt(account, done, spare + 0.01, ledger, payee, events)
      }
    }

    if spare == 0 or owed[payee] == 0 {
      prove every count in at..events.size + 1 {
        is_spare(spare, ledger, payee, events[..count])
      } by {
        debts_only_fall(ledger, payee, events[..at], events[at..count])
        prove events[..count] == events[..at] + events[at..count]
      }

      break
    }

    proof one_more_event(ledger, events, at)
    match event.what {
      :cash(amount) => balance += amount
      :resale(account, proceeds) => {
        share = if ledger.accounts[account].is_tied { min(proceeds, owed[account]) } else { 0 }
        owed[account] -= share
        balance += proceeds - share
      }
      :falls_due(account, _) => if owed[account] > 0 {
        balance -= owed[account]
        owed[account] = 0
        room = max(balance, 0)
        if min(spare, owed[payee]) > room {
          spare = room
          held_for = account
        }
      }
      :month_to_plan => {}
    }

    prove owed == all_still_owed(ledger, events[..at + 1])
    prove balance == balance_after(ledger, events[..at + 1])
  }

  Spare { amount: spare, held_for }
}

// The first guarantee that's dated after `payday`, and that the money in `events` can't meet
// without the cash in hand, once `payee` has had `amount` of it. Those that come before it are paid
// first. The payee's own doesn't count.
pub fn first_in_need(
  ledger: Ledger,
  payee: Size,
  amount: Amount,
  payday: Date,
  events: [Event],
) -> Size? {
  proved require payee < ledger.accounts.size
  claim (result is none) == needs_no_cash(ledger, payee, amount, payday, events)
  claim if result is some(account) {
    any event in events {
      event.what is :falls_due(at, deadline) and at == account and deadline > payday
    }
  }

  var outlook = Outlook.new(ledger)
  for at, event in events {
    invariant is_outlook_after(outlook, ledger, events[..at])

    proof balance_step(ledger, events, at)
    outlook.take_in(event, ledger)
    account = outlook.date_to_meet(event, payday) else continue
    if account == payee or outlook.balance >= 0 { continue }

    // The payment helps only as far as the payee would have been paid by now anyway.
    cost = if outlook.is_due[payee] { 0 } else { min(amount, outlook.owed[payee]) }
    if outlook.balance + amount - cost < 0 { return account }
  }

  none
}

// The first guarantee that's dated after `payday`, and that the money in `events` can't meet even
// with all the cash in hand.
pub fn first_beyond_help(ledger: Ledger, payday: Date, events: [Event]) -> Size? {
  claim if result is some(account) { is_beyond_help(ledger, account, payday, events) }

  var outlook = Outlook.new(ledger)
  for at, event in events {
    invariant is_outlook_after(outlook, ledger, events[..at])

    proof balance_step(ledger, events, at)
    outlook.take_in(event, ledger)
    account = outlook.date_to_meet(event, payday) else continue
    if outlook.balance + ledger.cash < 0 { return account }
  }

  none
}

// How things stand after some events, if only resales and guarantees are paid.
type Outlook {
  balance: Money,      // The money that has come, less what it has to pay. None was in hand.
  owed: List<Amount>,  // Only a resident's own home comes off this.
  is_due: List<Bool>,
}

fn Outlook.new(ledger: Ledger) -> Outlook {
  Outlook { balance: 0, owed: ledger.owed, is_due: List.filled(ledger.owed.size, false) }
}

fn Outlook.take_in(edit self, event: Event, ledger: Ledger) {
  match event.what {
    :cash(amount) => @balance += amount
    :resale(account, proceeds) => {
      share = if ledger.accounts[account].is_tied { min(proceeds, @owed[account]) } else { 0 }
      @owed[account] -= share
      @balance += if @is_due[account] { proceeds } else { proceeds - share }
    }
    :falls_due(account, _) => {
      if not @is_due[account] { @balance -= @owed[account] }
      @is_due[account] = true
    }
    :month_to_plan => {}
  }
}

// Whose guarantee this event is, if its date is still to come and it needs common cash.
fn Outlook.date_to_meet(self, event: Event, payday: Date) -> Size? {
  :falls_due(account, deadline) = event.what else return none
  if deadline > payday and @owed[account] > 0 { account } else { none }
}
