// What claims say about a payday.
part of planner

import ../forecast {
  balance_after, is_date_of, is_spare, is_to_meet, needs_no_cash, owed_past_home, still_owed,
}
import ../ledger {
  Account, cash_falls_as_much, finishes, owed_only_falls, own_share, paid_to, paid_to_as, rest_left,
  was_in_hand,
}
import ../records { Money }
import ../rules { step_of }
import ../timeline { falls_due_in, may_precede, proceeds_for }

// What an account gets of its own home's proceeds in these events.
pub spec fn share_of(ledger: Ledger, at: Int, events: [Event]) -> Money {
  own_share(ledger, at, proceeds_for(events, at))
}

// Whether `paid` is all of that, and beyond it no more than the rest of an earlier share.
pub spec fn is_share(paid: Money, ledger: Ledger, at: Int, events: [Event]) -> Bool {
  share = share_of(ledger, at, events)
  share <= paid <= max(share, rest_left(ledger, at))
}

// Whether each account has had its share from its own home since `earlier`.
pub spec fn has_paid_shares(ledger: Ledger, earlier: Ledger, events: [Event]) -> Bool {
  every at in 0..earlier.accounts.size {
    paid = paid_to_as(ledger.entries, at, :own_home) - paid_to_as(earlier.entries, at, :own_home)
    is_share(paid, earlier, at, events)
  }
}

// From `start` on, only own homes are paid until everyone has had the rest of their share.
pub spec fn pays_rests_first(ledger: Ledger, start: Size) -> Bool {
  every at in start..ledger.entries.size {
    every payee, account in ledger.accounts {
      ledger.entries[at].basis is :own_home
        or paid_to(ledger.entries[..at], payee) >= account.rest_of_share
    }
  }
}

proof fn rests_stay_first(ledger: Ledger, earlier: Ledger, payday: Date) {
  require only_pays(ledger, earlier, payday), earlier.cash == 0 or not owes_rests(earlier)
  claim ledger.cash == 0 or not owes_rests(ledger)
  claim pays_rests_first(ledger, earlier.entries.size)
}

pub spec fn are_in_steps_from(entries: [Entry], start: Size) -> Bool {
  every later in start..entries.size {
    every sooner in start..later {
      step_of(entries[sooner].basis) <= step_of(entries[later].basis)
    }
  }
}

proof fn shares_stay(ledger: Ledger, earlier: Ledger, payday: Date) {
  require follows(ledger, earlier, payday)
  require every at in earlier.entries.size..ledger.entries.size {
    ledger.entries[at].basis is not :own_home
  }

  claim every at in 0..ledger.accounts.size {
    paid_to_as(ledger.entries, at, :own_home) == paid_to_as(earlier.entries, at, :own_home)
  }
}

spec fn takes_only_spare(ledger: Ledger, earlier: Ledger, events: [Event]) -> Bool {
  every count in 0..events.size + 1 { leaves_no_shorter(ledger, earlier, events[..count]) }
}

// If the guarantees in these events are short after the payments since `earlier`, then they were
// just as short before, and those payments cost them nothing.
spec fn leaves_no_shorter(ledger: Ledger, earlier: Ledger, events: [Event]) -> Bool {
  balance_after(earlier, events) >= balance_after(ledger, events)
    and if balance_after(ledger, events) < 0 {
      balance_after(earlier, events) == balance_after(ledger, events)
        and cost_nothing(ledger, earlier.entries.size, events)
    }
}

// Each advance or turn from `start` on went to someone whom these events would pay in full anyway.
pub spec fn cost_nothing(ledger: Ledger, start: Size, events: [Event]) -> Bool {
  every at in start..ledger.entries.size {
    if ledger.entries[at].basis is :advance | :queue {
      is_paid_anyway(ledger.accounts, ledger.entries[..at], ledger.entries[at].account, events)
    }
  }
}

pub spec fn is_paid_anyway(
  accounts: [Account],
  entries: [Entry],
  payee: Int,
  events: [Event],
) -> Bool {
  account = accounts.get(payee) else return false
  falls_due_in(events, payee)
    or (account.is_tied and proceeds_for(events, payee) >= account.owed - paid_to(entries, payee))
}

// Whether the ledger has paid `payee` at most `limit` since `before`, in at most one payment.
spec fn pays_at_most(
  ledger: Ledger,
  before: Ledger,
  payee: Int,
  limit: Money,
  payday: Date,
) -> Bool {
  if not (0 <= payee < before.accounts.size and follows(ledger, before, payday)) { return false }
  if ledger.received != before.received { return false }
  entry = ledger.entries.get(before.entries.size) else return ledger.owed == before.owed
  ledger.entries == before.entries + [entry]
    and entry.account == payee
    and entry.amount <= min(limit, before.owed[payee])
    and ledger.owed == before.owed.with_item_at(payee, before.owed[payee] - entry.amount)
}

proof fn spare_step(
  start: Ledger,
  before: Ledger,
  ledger: Ledger,
  payee: Int,
  spare: Amount,
  payday: Date,
  late: [Event],
) {
  require pays_at_most(ledger, before, payee, spare, payday), takes_only_spare(before, start, late)
  require every count in 0..late.size + 1 { is_spare(spare, before, payee, late[..count]) }
  claim takes_only_spare(ledger, start, late)

  prove every count in 0..late.size + 1 { leaves_no_shorter(ledger, start, late[..count]) } by {
    cost_of_paying(before, ledger, payee, spare, payday, late[..count])
    prove every at in 0..before.entries.size { ledger.entries[..at] == before.entries[..at] }
  }
}

// Paying someone early costs the guarantees only what that person would still be owed by then.
proof fn cost_of_paying(
  before: Ledger,
  ledger: Ledger,
  payee: Int,
  limit: Money,
  payday: Date,
  events: [Event],
) {
  require pays_at_most(ledger, before, payee, limit, payday)
  claim balance_after(ledger, events)
    == balance_after(before, events)
      - min(before.owed[payee] - ledger.owed[payee], still_owed(before, payee, events))

  sum_differs_at(
    range_list(0, before.accounts.size),
    payee,
    at => still_owed(ledger, at, events).units,
    at => still_owed(before, at, events).units,
  )
}

pub spec fn is_due(due: [Due], account: Int) -> Bool {
  any one in due { one.account == account }
}

// Whether an account's guarantee is due with its date still to come, or is yet to fall due.
pub spec fn has_coming_date(planner: Planner, account: Int, payday: Date, ahead: [Event]) -> Bool {
  falls_due_in(ahead, account)
    or any one in planner.due { one.account == account and one.deadline > payday }
}

// How much the cash exceeds what's due now and what falls due in these events.
pub spec fn margin(planner: Planner, events: [Event]) -> Money {
  ledger = planner.ledger
  ledger.cash
    + inflow(events)
    - ledger.owed.sum()
    + range_list(0, ledger.accounts.size).sum(at => can_wait(planner, at, events))
}

// The part of what an account is owed that these events don't have to pay.
pub spec fn can_wait(planner: Planner, at: Int, events: [Event]) -> Money {
  if is_due(planner.due, at) { 0 } else { still_owed(planner.ledger, at, events) }
}

// Whether `due` is a guarantee that these events leave short.
pub spec fn falls_short(planner: Planner, due: Event, events: [Event]) -> Bool {
  due.what is :falls_due(account, _)
    and owed_past_home(planner.ledger, account, events) > 0
    and margin(planner, events) < 0
}

// A margin leaves out the rests of shares, since no advance or turn is paid while any is owed.
pub spec fn was_short(planner: Planner, due: Event, events: [Event]) -> Bool {
  owes_rests(planner.ledger) or falls_short(planner, due, events)
}

// If a coming guarantee is short after a payday, then it was short before it, and that day's
// advances and turns cost it nothing.
pub spec fn protects_coming(
  planner: Planner,
  earlier: Planner,
  payday: Date,
  today: [Event],
  ahead: [Event],
) -> Bool {
  every at, event in ahead {
    if event.what is :falls_due(_, deadline)
        and deadline > payday
        and falls_short(planner, event, ahead[..at + 1]) {
      was_short(earlier, event, today + ahead[..at + 1])
        and cost_nothing(planner.ledger, earlier.ledger.entries.size, ahead[..at + 1])
    }
  }
}

// Whether this payday pays a guarantee that's due.
pub spec fn is_payable(deadline: Date, payday: Date) -> Bool {
  is_month_end(payday) or deadline <= payday
}

// What's due once these events have been taken in.
pub spec fn all_due(planner: Planner, events: [Event]) -> [Due] {
  planner.due + events.filter_map(event => due_in(event))
}

// Each payment from `start` on is from an own home, or for a date that has come.
pub spec fn pays_only_dates(ledger: Ledger, start: Size, due: [Due], payday: Date) -> Bool {
  every at in start..ledger.entries.size {
    entry = ledger.entries[at]
    entry.basis is :own_home
      or (entry.basis is :guarantee
        and any one in due { one.account == entry.account and one.deadline <= payday })
  }
}

// From `start` on, a guarantee's small payment finishes its refund, or else can't wait.
pub spec fn has_no_small_parts(
  ledger: Ledger,
  start: Size,
  due: [Due],
  payday: Date,
  ahead: [Event],
) -> Bool {
  every at in start..ledger.entries.size {
    entry = ledger.entries[at]
    if entry.basis is :guarantee and entry.amount < ledger.smallest_payment {
      finishes(ledger.accounts, ledger.entries[..at], entry) or any one in due {
        one.account == entry.account and is_last_chance(one.deadline, payday, ahead)
      }
    }
  }
}

spec fn is_last_chance(deadline: Date, payday: Date, ahead: [Event]) -> Bool {
  deadline == payday
    or any event in ahead { event.what is :falls_due(_, _) and event.date <= deadline }
}

// A guarantee that falls due today is left unpaid only if it was short before, and then there are
// no advances or turns.
pub spec fn honors_today(planner: Planner, earlier: Planner, payday: Date, today: [Event]) -> Bool {
  entries = planner.ledger.entries
  every at, event in today {
    if event.what is :falls_due(account, deadline)
        and event.date == payday <= deadline
        and is_payable(deadline, payday)
        and planner.ledger.owed.get(account) is some(owed)
        and owed > 0 {
      was_short(earlier, event, today[..at + 1])
        and every added in earlier.ledger.entries.size..entries.size {
          entries[added].basis is :own_home | :guarantee
        }
    }
  }
}

// Whether the cash that's left is none, or too little for a guarantee that's due and unpaid.
pub spec fn is_too_little(
  cash: Money,
  smallest: Money,
  owed: Money,
  deadline: Date,
  day: Date,
) -> Bool {
  cash == 0 or (0 < cash < smallest and (day < deadline or (deadline < day and cash < owed)))
}

// Only cash that was too little for a passed date goes to an advance or a turn while it's unpaid.
pub spec fn may_pass(entry: Entry, smallest: Money, deadline: Date) -> Bool {
  entry.basis is :own_home | :guarantee or (deadline < entry.payday and entry.amount < smallest)
}

spec fn has_had_enough(ledger: Ledger, due: Due, payday: Date) -> Bool {
  ledger.owed.get(due.account) is some(owed)
    and is_too_little(ledger.cash, ledger.smallest_payment, owed, due.deadline, payday)
}

// A guarantee stays due until it's paid, and until then it takes all the common cash of each payday
// that may pay it, unless that's too little to send.
pub spec fn keeps_due(planner: Planner, earlier: Planner, payday: Date, today: [Event]) -> Bool {
  entries = planner.ledger.entries
  (every at, owed in planner.ledger.owed {
    if owed > 0 and (is_due(earlier.due, at) or falls_due_in(today, at)) { is_due(planner.due, at) }
  })
    and (every one in planner.due { all_due(earlier, today).has(one) })
    and every one in planner.due {
      if is_payable(one.deadline, payday) {
        has_had_enough(planner.ledger, one, payday)
          and every added in earlier.ledger.entries.size..entries.size {
            may_pass(entries[added], planner.ledger.smallest_payment, one.deadline)
          }
      }
    }
}

spec fn has_taken_in(planner: Planner, earlier: Planner, events: [Event]) -> Bool {
  planner.ledger.accounts == earlier.ledger.accounts
    and planner.ledger.received == earlier.ledger.received + inflow(events)
    and (every at, owed in planner.ledger.owed {
      is_share(earlier.ledger.owed[at] - owed, earlier.ledger, at, events)
    })
    and planner.due == all_due(earlier, events)
}

pub spec fn due_in(event: Event) -> Due? {
  if event.what is :falls_due(account, deadline) { Due { deadline, account } } else { none }
}

// Only what's due has been paid. Where the payday may pay it and leaves it unpaid, too little cash
// is left. Unless its date has passed, the cash fell short of it or of an earlier date.
spec fn has_paid_by_date(planner: Planner, earlier: Planner, payday: Date) -> Bool {
  ledger = planner.ledger
  ledger.accounts == earlier.ledger.accounts
    and ledger.received == earlier.ledger.received
    and (every at, owed in ledger.owed {
      owed == earlier.ledger.owed[at] or is_due(earlier.due, at)
    })
    and (every one in earlier.due {
      ledger.owed.get(one.account) is some(owed) and (owed == 0 or planner.due.has(one))
    })
    and (every one in planner.due { earlier.due.has(one) and ledger.owed.get(one.account) != 0 })
    and every one in planner.due { is_rightly_unpaid(one, ledger, earlier, payday) }
}

spec fn is_rightly_unpaid(due: Due, ledger: Ledger, earlier: Planner, payday: Date) -> Bool {
  if not is_payable(due.deadline, payday) { return true }
  has_had_enough(ledger, due, payday)
    and (due.deadline < payday
      or (is_only_paid_up_to(due, ledger, earlier) and any one in earlier.due {
        one <= due and ledger.owed.get(one.account) is some(owed) and ledger.cash < owed
      }))
}

// Whether `due[at]` has been paid in full, or else has had all that this payday can give it.
spec fn has_had_its_turn(
  due: [Due],
  at: Int,
  ledger: Ledger,
  earlier: Ledger,
  payday: Date,
) -> Bool {
  Due { deadline, account } = due.get(at) else return false
  if not is_payable(deadline, payday) or ledger.owed.get(account) == 0 { return true }
  if deadline < payday { return has_had_enough(ledger, due[at], payday) }
  ledger.cash == 0 and account < ledger.owed.size and every other, left in ledger.owed {
    earlier.owed.get(other) == left or is_due(due[..at + 1], other)
  }
}

spec fn is_only_paid_up_to(last: Due, ledger: Ledger, earlier: Planner) -> Bool {
  every at, owed in ledger.owed {
    earlier.ledger.owed.get(at) == owed
      or any one in earlier.due { one.account == at and one <= last }
  }
}

// Going through a sorted list pays the earliest dates first. It stops at `end`, if that one waits.
proof fn sorted_are_paid_by_date(
  due: [Due],
  end: Int,
  ledger: Ledger,
  earlier: Planner,
  payday: Date,
) {
  require due.is_sorted(), every one in due { earlier.due.has(one) }
  require ledger.owed.size == earlier.ledger.owed.size, 0 <= end <= due.size
  require every at in 0..end { has_had_its_turn(due, at, ledger, earlier.ledger, payday) }
  require every at, owed in ledger.owed {
    owed == earlier.ledger.owed[at] or is_due(due[..end], at)
  }

  require if due.get(end) is some(Due { deadline, account }) {
    deadline > payday
      and ledger.owed.get(account) is some(owed)
      and ledger.is_too_small(ledger.cash, owed)
  }

  claim every one in due {
    if ledger.owed.get(one.account) is some(owed) and owed > 0 {
      is_rightly_unpaid(one, ledger, earlier, payday)
    }
  }

  prove every at, one in due {
    if ledger.owed.get(one.account) is some(owed) and owed > 0 {
      is_rightly_unpaid(one, ledger, earlier, payday)
    }
  } by {
    if at < end {
      prove has_had_its_turn(due, at, ledger, earlier.ledger, payday)
      prove every sooner in due[..at + 1] { sooner <= one and earlier.due.has(sooner) }
    } else {
      prove due[end] <= one and earlier.due.has(due[end])
      prove every sooner in due[..end] { sooner <= one and earlier.due.has(sooner) }
    }
  }
}

proof fn newly_due(planner: Planner, earlier: Planner, events: [Event]) {
  require has_taken_in(planner, earlier, events)
  claim every at in 0..earlier.ledger.accounts.size {
    is_due(planner.due, at) == (is_due(earlier.due, at) or falls_due_in(events, at))
  }
}

// Taking in the day's events and paying what's due is just what a margin counts on.
proof fn margin_is_kept(
  earlier: Planner,
  taken_in: Planner,
  honored: Planner,
  payday: Date,
  today: [Event],
  coming: [Event],
) {
  require has_taken_in(taken_in, earlier, today), has_paid_by_date(honored, taken_in, payday)
  require not owes_rests(earlier.ledger)
  claim margin(honored, coming) == margin(earlier, today + coming)

  accounts = range_list(0, earlier.ledger.accounts.size)
  newly_due(taken_in, earlier, today)

  sum_same(
    accounts,
    at => can_wait(honored, at, coming).units,
    at => can_wait(earlier, at, today + coming).units,
  )
}

proof fn margin_is_balance(planner: Planner, events: [Event]) {
  require planner.due.is_empty()
  claim margin(planner, events) == balance_after(planner.ledger, events)
}

proof fn coming_are_protected(
  earlier: Planner,
  taken_in: Planner,
  honored: Planner,
  planner: Planner,
  payday: Date,
  today: [Event],
  ahead: [Event],
) {
  require has_taken_in(taken_in, earlier, today), has_paid_by_date(honored, taken_in, payday)
  require follows_with(taken_in.ledger, earlier.ledger, payday, :own_home)
  require follows_with(honored.ledger, taken_in.ledger, payday, :guarantee)
  require follows(planner.ledger, honored.ledger, payday), planner.due == honored.due
  require takes_only_spare(planner.ledger, honored.ledger, ahead)
  require if honored.ledger.cash == 0 or not is_month_end(payday) {
    planner.ledger == honored.ledger
  }

  require planner.ledger.received == honored.ledger.received
  require planner.ledger == honored.ledger
    or planner.due.is_empty()
    or meets_all_dates(planner, honored.ledger, payday, ahead)

  claim protects_coming(planner, earlier, payday, today, ahead)

  prove every at, event in ahead {
    if event.what is :falls_due(_, deadline)
        and deadline > payday
        and falls_short(planner, event, ahead[..at + 1]) {
      was_short(earlier, event, today + ahead[..at + 1])
        and cost_nothing(planner.ledger, earlier.ledger.entries.size, ahead[..at + 1])
    }
  } by {
    coming = ahead[..at + 1]
    if not owes_rests(earlier.ledger) {
      margin_is_kept(earlier, taken_in, honored, payday, today, coming)
    }

    if event.what is :falls_due(account, _) and account < planner.ledger.accounts.size {
      owed_only_falls(planner.ledger, honored.ledger, payday, account)
      owed_only_falls(honored.ledger, taken_in.ledger, payday, account)
    }

    if honored.due.is_empty() {
      margin_is_balance(honored, coming)
      margin_is_balance(planner, coming)
    } else if are_all_own(planner.ledger, honored.ledger, event) {
      own_cost_nothing(planner, honored, payday, event, coming)
    }
  }
}

proof fn todays_are_honored(
  earlier: Planner,
  taken_in: Planner,
  honored: Planner,
  planner: Planner,
  payday: Date,
  today: [Event],
) {
  require is_in_order(today), every event in today { event.date <= payday }
  require has_taken_in(taken_in, earlier, today), has_paid_by_date(honored, taken_in, payday)
  require follows_with(taken_in.ledger, earlier.ledger, payday, :own_home)
  require follows_with(honored.ledger, taken_in.ledger, payday, :guarantee)
  require follows(planner.ledger, honored.ledger, payday)
  require if honored.ledger.cash == 0 or not is_month_end(payday) {
    planner.ledger == honored.ledger
  }

  require planner.ledger == honored.ledger or every one in honored.due { one.deadline < payday }

  claim honors_today(planner, earlier, payday, today)

  prove every at, event in today {
    if event.what is :falls_due(account, deadline)
        and event.date == payday <= deadline
        and is_payable(deadline, payday)
        and planner.ledger.owed.get(account) is some(owed)
        and owed > 0 {
      was_short(earlier, event, today[..at + 1]) and planner.ledger == honored.ledger
    }
  } by {
    if event.what is :falls_due(account, deadline) {
      owed_only_falls(planner.ledger, honored.ledger, payday, account)
      unpaid_was_short(earlier, taken_in, honored, payday, today, at, account, deadline)
    }
  }
}

proof fn due_are_kept(
  earlier: Planner,
  taken_in: Planner,
  honored: Planner,
  planner: Planner,
  payday: Date,
  today: [Event],
) {
  require has_taken_in(taken_in, earlier, today), has_paid_by_date(honored, taken_in, payday)
  require follows_with(taken_in.ledger, earlier.ledger, payday, :own_home)
  require follows_with(honored.ledger, taken_in.ledger, payday, :guarantee)
  require follows(planner.ledger, honored.ledger, payday), planner.due == honored.due
  require if honored.ledger.cash == 0 or not is_month_end(payday) {
    planner.ledger == honored.ledger
  }

  require planner.ledger == honored.ledger or every one in honored.due { one.deadline < payday }
  require planner.ledger.received == honored.ledger.received

  claim keeps_due(planner, earlier, payday, today)

  prove every one in planner.due {
    if is_payable(one.deadline, payday) { has_had_enough(planner.ledger, one, payday) }
  } by {
    cash_falls_as_much(planner.ledger, honored.ledger, payday, one.account)
  }

  prove every at in honored.ledger.entries.size..planner.ledger.entries.size {
    planner.ledger.entries[at].amount <= honored.ledger.cash
  } by {
    was_in_hand(planner.ledger, honored.ledger, payday, at)
  }

  prove every at, owed in planner.ledger.owed {
    if owed > 0 and is_due(taken_in.due, at) { is_due(honored.due, at) }
  } by {
    owed_only_falls(planner.ledger, honored.ledger, payday, at)
  }
}

proof fn unpaid_was_short(
  earlier: Planner,
  taken_in: Planner,
  honored: Planner,
  payday: Date,
  today: [Event],
  at: Int,
  account: Size,
  deadline: Date,
) {
  spec due = Due { deadline, account }

  require is_in_order(today), every event in today { event.date <= payday }
  require has_taken_in(taken_in, earlier, today), has_paid_by_date(honored, taken_in, payday)
  require 0 <= at < today.size and today[at].what == :falls_due(account, deadline)
  require today[at].date == payday <= deadline, is_payable(deadline, payday)
  require honored.ledger.owed.get(account) is some(owed) and owed > 0
  require follows(honored.ledger, taken_in.ledger, payday)

  claim honored.due.has(due) and was_short(earlier, today[at], today[..at + 1])

  // All of the day's receipts have come in by this event.
  sooner = today[..at + 1]
  later = today[at + 1..]
  prove today == sooner + later
  prove every event in later { may_precede(today[at], event) }
  prove inflow(later) == 0
  prove taken_in.due.has(due)
  prove honored.due.has(due)
  prove is_rightly_unpaid(due, honored.ledger, taken_in, payday)
  owed_only_falls(honored.ledger, taken_in.ledger, payday, account)
  prove owed_past_home(earlier.ledger, account, sooner) > 0

  // Whoever could wait past this event has had none of the cash, which is too little for `short`.
  owed = honored.ledger.owed
  accounts = range_list(0, owed.size)
  prove every one in taken_in.due {
    if one <= due {
      is_due(earlier.due, one.account) or falls_due_in(sooner, one.account)
    }
  }

  found = taken_in.due.first_where(one => {
    one <= due and owed.get(one.account) is some(left) and honored.ledger.cash < left
  })

  if found is some(Due { account: short, .. }) and not owes_rests(earlier.ledger) {
    prove every other in accounts {
      can_wait(earlier, other, sooner) <= if other == short { 0 } else { owed[other] }
    } by {
      prove proceeds_for(later, other) == 0
    }

    total_is_less(owed, short, other => can_wait(earlier, other, sooner))
    prove margin(earlier, sooner) < 0
  }
}

proof fn total_is_less(owed: [Amount], short: Int, part: fn(Int) -> Money) {
  require 0 <= short < owed.size
  require every at in 0..owed.size {
    part(at) <= if at == short { 0 } else { owed[at] }
  }

  claim range_list(0, owed.size).sum(at => part(at)) <= owed.sum() - owed[short]
}
