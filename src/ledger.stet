// Moves the money. Every payment is made here, so the claims on Ledger hold for any plan, whatever
// limits the planner asks for.
part proofs/ledger

import time { Date }
import ./records { Amount, Basis }

// A departed resident, as things stand before the first payday.
pub data Account {
  owed: Amount,
  is_tied: Bool,              // Whether the refund is tied to their own home.
  queued_on: Date?,           // The day they join the common queue, if they ever do.
  due_on: Date? = none,       // The day from which a guarantee may be paid.
  rest_of_share: Amount = 0,  // What the common cash owes them of an earlier resale of their home.
} where rest_of_share == 0 or (is_tied and rest_of_share <= owed)

// A recorded hardship, which allows up to `amount` to be advanced from the day `from`.
pub data Approval { account: Size, from: Date, amount: Amount }

pub data Entry {
  account: Size,
  payday: Date,
  amount: Amount,
  basis: Basis,
  approval: Size? = none,  // The one that an advance draws on.
}

pub type Ledger {
  pub readonly accounts: List<Account>,  // In the order of the common queue.
  pub readonly owed: List<Amount>,       // What each account is still owed.
  pub readonly approvals: List<Approval>,
  pub readonly unadvanced: List<Amount>,  // What's left of each approval.
  pub readonly entries: List<Entry>,      // Every payment, in the order that it was made.
  pub readonly received: Amount,          // All the cash that has come in.
  pub readonly cash: Amount,
  pub readonly smallest_payment: Amount,
}
  claim @owed.size == @accounts.size and is_in_queue_order(@accounts)
  claim @unadvanced.size == @approvals.size
  claim every approval in @approvals { approval.account < @accounts.size }
  claim every entry in @entries { entry.account < @accounts.size and entry.amount > 0 }
  // Cash is neither made nor lost.
  claim @cash + @entries.sum(entry => entry.amount) == @received
  // Each payment reduces what its resident is owed by exactly its amount, and never below nothing.
  claim every at, account in @accounts { @owed[at] + paid_to(@entries, at) == account.owed }
  claim @owed.sum() + @entries.sum(entry => entry.amount) == @accounts.sum(account => account.owed)
  // No more is advanced than was approved.
  claim every at, approval in @approvals {
    @unadvanced[at] + drawn_on(@entries, at) == approval.amount
  }
  claim every entry in @entries { is_entitled(@accounts, @approvals, @owed, entry) }
  // An advance or a turn that's below the smallest payment finishes a refund or uses up an
  // approval.
  claim every at, entry in @entries {
    if entry.basis is :advance | :queue and entry.amount < @smallest_payment {
      finishes(@accounts, @entries[..at], entry) or uses_up(@approvals, @entries[..at], entry)
    }
  }
  // Once someone has had a turn in the queue, nobody ahead of them had anything left to get.
  claim every later in 0..@entries.size {
    every sooner in 0..later {
      if @entries[sooner].basis is :queue { @entries[later].account >= @entries[sooner].account }
    }
  }

pub fn Ledger.new(
  take accounts: List<Account>,
  cash: Amount,
  take approvals: List<Approval> = [],
  smallest_payment: Amount = 0,
) -> Ledger {
  require is_in_queue_order(accounts)
  require approvals.all(approval => approval.account < accounts.size)

  owed = accounts.map(account => account.owed)
  unadvanced = approvals.map(approval => approval.amount)
  Ledger {
    accounts,
    owed,
    approvals,
    unadvanced,
    entries: [],
    received: cash,
    cash,
    smallest_payment,
  }
}

pub fn Ledger.receive(edit self, amount: Amount) {
  claim @received == old @received + amount and @entries == old @entries

  @received += amount
  @cash += amount
}

// Takes in a payday's proceeds, which are listed by account, and pays the tied residents in order
// of resale. Each gets their share of these, or what the common cash can pay of the rest of an
// earlier one.
pub fn Ledger.receive_resales(edit self, proceeds: [Amount], payday: Date) {
  require proceeds.size == @accounts.size
  claim follows_with(self, old self, payday, :own_home)
  claim @received == old @received + proceeds.sum()
  claim every at, amount in proceeds { has_had_share(self, old self, at, amount) }

  // No cash is left for anyone else until the rests of all the shares are paid.
  claim @cash == 0 or not owes_rests(self)

  // Nobody gets the rest of theirs before someone whose home was resold sooner.
  claim every later, amount in proceeds { is_in_turn(self, old self, later, amount) }

  shares = List.filled_by(proceeds.size, at => @share(at, proceeds[at]))
  @receive(proceeds.sum())
  var common: Amount = @cash - shares.sum()  // The cash that's nobody's share of these proceeds.
  for account, share in shares {
    invariant follows_with(self, old self, payday, :own_home)
    invariant @received == old @received + proceeds.sum()
    invariant @cash == common + shares[account..].sum()
    invariant every at in 0..account { has_had_share(self, old self, at, proceeds[at]) }
    invariant every at in 0..account { common == 0 or rest_left(self, at) == 0 }
    invariant every at in 0..account { is_in_turn(self, old self, at, proceeds[at]) }
    invariant every at in account..shares.size { has_had(self, old self, at, 0) }

    // The common cash pays what it can of any rest that their own proceeds leave unpaid.
    rest = @unpaid_rest(account)
    from_common = if rest > share { min(rest - share, common) } else { 0 }
    common -= from_common
    amount = share + from_common
    if amount > 0 { @pay(Entry { account, payday, amount, basis: :own_home }) }
  }
}

fn Ledger.share(self, account: Size, proceeds: Amount) -> Amount {
  if @accounts[account].is_tied { min(proceeds, @owed[account]) } else { 0 }
}

// What the plan's payments so far have left of an account's `rest_of_share`.
fn Ledger.unpaid_rest(self, account: Size) -> Amount {
  paid = @accounts[account].owed - @owed[account]
  max(@accounts[account].rest_of_share - paid, 0)
}

// Pays as much as there's cash for.
pub fn Ledger.pay_guarantee(edit self, account: Size, payday: Date) {
  require account < @accounts.size
  require @accounts[account].due_on is some(due_on) and due_on <= payday
  claim @owed[account] == 0 or @cash == 0

  @pay(Entry { account, payday, amount: min(@cash, @owed[account]), basis: :guarantee })
}

// What an approval could be paid on this payday, if there were cash for it.
pub fn Ledger.advance_wanted(self, approval: Size, payday: Date) -> Amount {
  require approval < @approvals.size

  if @approvals[approval].from > payday { return 0 }
  min(@unadvanced[approval], @owed[@approvals[approval].account])
}

// Whether this is too little to send to someone who's waiting for `wanted`.
pub fn Ledger.is_too_small(self, amount: Amount, wanted: Amount) -> Bool {
  amount < wanted and amount < @smallest_payment
}

// Advances as much of an approval as it can, up to `limit`, unless that's too little to send.
pub fn Ledger.pay_advance(edit self, approval: Size, payday: Date, limit: Amount) {
  require approval < @approvals.size
  spec payee = (old @approvals)[approval].account
  spec wanted = (old self).advance_wanted(approval, payday)
  claim @owed[payee] == old @owed[payee] - sent(wanted, min(limit, old @cash), @smallest_payment)

  account = @approvals[approval].account
  most = @advance_wanted(approval, payday)
  amount = min(most, min(limit, @cash))
  if amount == 0 or @is_too_small(amount, most) { return }
  @pay(Entry { account, payday, amount, basis: :advance, approval })
}

// The account whose turn it is, if anyone is waiting.
pub fn Ledger.front_of_queue(self, payday: Date) -> Size? {
  claim (result is not none) == any at in 0..@accounts.size { is_next(self, at, payday) }
  claim if result is some(at) { is_next(self, at, payday) }

  front = try @owed.find_where(owed => owed > 0)
  if has_joined(@accounts[front], payday) { front } else { none }
}

// Pays the front of the queue as much as it can, up to `limit`, unless that's too little to send.
pub fn Ledger.pay_queue(edit self, payday: Date, limit: Amount) {
  claim if (old self).front_of_queue(payday) is some(front) {
    @owed[front]
      == old @owed[front] - sent(old @owed[front], min(limit, old @cash), @smallest_payment)
  }

  account = @front_of_queue(payday) else return
  amount = min(limit, min(@cash, @owed[account]))
  if @is_too_small(amount, @owed[account]) { return }
  @pay(Entry { account, payday, amount, basis: :queue })
}

fn Ledger.pay(edit self, entry: Entry) {
  proved require entry.account < @accounts.size
  proved require entry.amount <= @cash and entry.amount <= @owed[entry.account]
  proved require is_entitled(@accounts, @approvals, @owed, entry)
  proved require if entry.approval is some(at) {
    at < @approvals.size and entry.amount <= @unadvanced[at]
  }

  proved require if entry.basis is :advance | :queue and entry.amount < @smallest_payment {
    finishes(@accounts, @entries, entry) or uses_up(@approvals, @entries, entry)
  }

  if entry.amount == 0 { return }
  @cash -= entry.amount
  @owed[entry.account] -= entry.amount
  if entry.approval is some(at) { @unadvanced[at] -= entry.amount }
  @entries.push(entry)
}

pub fn is_in_queue_order(accounts: [Account]) -> Bool {
  every at in 1..accounts.size {
    if accounts[at].queued_on is some(day) { has_joined(accounts[at - 1], day) } else { true }
  }
}

pub fn has_joined(account: Account, day: Date) -> Bool {
  account.queued_on is some(joined) and joined <= day
}
