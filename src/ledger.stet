// Moves the money. Every payment is made here, so the claims on Ledger hold for any plan, whatever
// limits the planner asks for.
import time { Date }
import ./records { Amount, Money }

// A departed resident, as things stand before the first payday.
pub data Account {
  owed: Amount,
  queued_on: Date?,  // The day they join the common queue, if they ever do.
}

// What entitled a resident to a payment.
pub type Basis = queue

pub data Entry { account: Size, payday: Date, amount: Amount, basis: Basis }

pub type Ledger {
  pub readonly accounts: List<Account>,  // In the order of the common queue.
  pub readonly owed: List<Amount>,       // What each account is still owed.
  pub readonly entries: List<Entry>,     // Every payment, in the order that it was made.
  pub readonly received: Amount,         // All the cash that has come in.
  pub readonly cash: Amount,
}
  claim @owed.size == @accounts.size and is_in_queue_order(@accounts)
  claim every entry in @entries { entry.account < @accounts.size and entry.amount > 0 }
  // Cash is neither made nor lost.
  claim @cash + @entries.sum(entry => entry.amount) == @received
  // Each payment reduces what its resident is owed by exactly its amount, and never below nothing.
  claim every at, account in @accounts { @owed[at] + paid_to(@entries, at) == account.owed }
  // A turn in the queue comes only after joining it, and after all those ahead are paid in full.
  claim every entry in @entries {
    if entry.basis is :queue {
      has_joined(@accounts[entry.account], entry.payday)
        and every ahead in 0..entry.account { @owed[ahead] == 0 }
    }
  }
  claim every later in 0..@entries.size {
    every sooner in 0..later {
      if @entries[sooner].basis is :queue { @entries[later].account >= @entries[sooner].account }
    }
  }

spec fn paid_to(entries: [Entry], account: Int) -> Money {
  entries.sum(entry => if entry.account == account { entry.amount } else { 0 })
}

pub fn is_in_queue_order(accounts: [Account]) -> Bool {
  every at in 1..accounts.size {
    if accounts[at].queued_on is some(day) { has_joined(accounts[at - 1], day) } else { true }
  }
}

pub fn has_joined(account: Account, day: Date) -> Bool {
  account.queued_on is some(joined) and joined <= day
}

pub fn Ledger.new(take accounts: List<Account>, cash: Amount) -> Ledger {
  require is_in_queue_order(accounts)

  owed = accounts.map(account => account.owed)
  Ledger { accounts, owed, entries: [], received: cash, cash }
}

pub fn Ledger.receive(edit self, amount: Amount) {
  claim @received == old @received + amount and @entries == old @entries

  @received += amount
  @cash += amount
}

// The account whose turn it is, if anyone is waiting.
pub fn Ledger.front_of_queue(self, payday: Date) -> Size? {
  front = try @owed.find_where(owed => owed > 0)
  if has_joined(@accounts[front], payday) { front } else { none }
}

// Pays the front of the queue as much as it can, up to `limit`.
pub fn Ledger.pay_queue(edit self, payday: Date, limit: Amount) {
  claim if (old self).front_of_queue(payday) is some(front) {
    @owed[front] == old @owed[front] - min(limit, min(old @cash, old @owed[front]))
  }

  account = @front_of_queue(payday) else return
  amount = min(limit, min(@cash, @owed[account]))
  if amount == 0 { return }
  @cash -= amount
  @owed[account] -= amount
  @entries.push(Entry { account, payday, amount, basis: :queue })
}
