// Decides who is paid on a payday, and in what order.
//
// `ahead` is always the events in the look-ahead on their planned dates, and `late` is the same
// events with all the expected money on its late dates.
part proofs/planner, proofs/slips, proofs/unpaid

import time { Date }
import ./forecast { first_beyond_help, first_in_need, spare_cash }
import ./ledger { Entry, Ledger, follows, follows_with, owes_rests }
import ./opening { Opening }
import ./recorded { is_month_end }
import ./records { Amount }
import ./timeline { Event, if_late, inflow, is_in_order }

pub type Planner {
  pub readonly ledger: Ledger,
  pub readonly due: List<Due> = [],  // The guarantees that have fallen due and are unpaid.
}

// A guarantee that has fallen due. They sort by date, and then in the queue's order.
pub data Due { deadline: Date, account: Size }

pub Due is Ordered

// Why cash is left while someone is waiting for it. Both are accounts.
pub data Hold { waiting: Size, guaranteed: Size }

pub fn Planner.new(opening: Opening, smallest_payment: Amount) -> Planner {
  claim result.ledger.accounts == opening.leavers.map(leaver => leaver.account)
  claim result.ledger.approvals == opening.approvals and result.ledger.entries.is_empty()
  claim result.ledger.cash == opening.cash and result.due.is_empty()
  claim result.ledger.smallest_payment == smallest_payment

  accounts = opening.leavers.map(leaver => leaver.account)
  Planner { ledger: Ledger.new(accounts, opening.cash, opening.approvals, smallest_payment) }
}

// Takes in `today` and makes the day's payments. It may hold cash back for the events `ahead`.
pub fn Planner.run_payday(edit self, payday: Date, today: [Event], ahead: [Event]) {
  proved require is_in_order(today) and every event in today { event.date <= payday }
  proved require is_in_order(ahead)
  claim follows(@ledger, old @ledger, payday)
  claim @ledger.received == old @ledger.received + inflow(today)

  claim has_paid_shares(@ledger, old @ledger, today)
  claim are_in_steps_from(@ledger.entries, old @ledger.entries.size)
  claim @ledger.cash == 0 or not owes_rests(@ledger)
  claim pays_rests_first(@ledger, old @ledger.entries.size)

  claim protects_coming(self, old self, payday, today, ahead)
  claim honors_today(self, old self, payday, today)
  claim keeps_due(self, old self, payday, today)
  claim has_no_small_parts(
    @ledger,
    old @ledger.entries.size,
    all_due(old self, today),
    payday,
    ahead,
  )
  claim is_month_end(payday)
    or pays_only_dates(@ledger, old @ledger.entries.size, all_due(old self, today), payday)

  @take_in(payday, today)
  spec taken_in = self
  @pay_guarantees(payday, ahead)
  spec honored = self
  if not is_extra(payday) { @pay_from_spare(payday, ahead) }

  proof shares_stay(@ledger, taken_in.ledger, payday)
  proof rests_stay_first(@ledger, taken_in.ledger, payday)
  proof coming_are_protected(old self, taken_in, honored, self, payday, today, ahead)
  proof todays_are_honored(old self, taken_in, honored, self, payday, today)
  proof due_are_kept(old self, taken_in, honored, self, payday, today)
}

// Whether a month's payments may let another be made, though nothing else happens. While a
// guarantee is unpaid, an advance or a turn can free an advance that was stopped before it.
pub fn Planner.may_have_freed_more(self, entries: [Entry]) -> Bool {
  not @due.is_empty() and entries.any(entry => entry.basis is :advance | :queue)
}

// A payday before the month's end is only for own homes, and the guarantees whose dates have come.
fn is_extra(payday: Date) -> Bool { payday < payday.year_month().last_day() }

// After a month's end, the first who's waiting, if a guarantee keeps some of the cash from them.
pub fn Planner.hold(self, payday: Date, ahead: [Event]) -> Hold? {
  claim if result is some(hold) {
    hold.guaranteed != hold.waiting and has_coming_date(self, hold.guaranteed, payday, ahead)
  }

  if @ledger.cash == 0 { return none }
  (waiting, wanted) = try @first_waiting(payday)
  late = if_late(ahead)
  guaranteed = if @due.is_empty() {
    @held_for_coming(waiting, late)
  } else {
    @held_while_unpaid(waiting, wanted, payday, late)
  }

  Hold { waiting, guaranteed: try guaranteed }
}

// With no guarantee due and unpaid, cash is held for the first that one more cent would hurt.
fn Planner.held_for_coming(self, waiting: Size, late: [Event]) -> Size? {
  proved require waiting < @ledger.accounts.size
  claim if result is some(account) { account != waiting and falls_due_in(late, account) }

  if spare_cash(@ledger, waiting, late).held_for is some(account) { return account }
  if @ledger.cash < @ledger.smallest_payment { return none }
  panic("they've had all that no guarantee needs")
}

// While one is unpaid, cash is held only if it's enough to send, and another's date stops it.
fn Planner.held_while_unpaid(
  self,
  waiting: Size,
  wanted: Amount,
  payday: Date,
  late: [Event],
) -> Size? {
  proved require waiting < @ledger.accounts.size
  claim if result is some(account) {
    account != waiting and has_coming_date(self, account, payday, late)
  }

  if @ledger.is_too_small(@ledger.cash, wanted) { return none }
  account = try @stopped_by(waiting, min(wanted, @ledger.cash), payday, late)
  if account == waiting { none } else { account }
}

// The first date that stops this payment, while a guarantee is due and unpaid. The cash was too
// little to send to that one, and waits for its date. After that, any later guarantee may get the
// cash, whatever its rank, so it's all kept if another resident's would still need any.
fn Planner.stopped_by(self, payee: Size, amount: Amount, payday: Date, late: [Event]) -> Size? {
  proved require payee < @ledger.accounts.size
  claim (result is none) == may_have(self, payee, amount, payday, late)
  claim if result is some(account) { has_coming_date(self, account, payday, late) }

  if @due.is_empty() { return none }
  if @first_before_its_date(payday) is some(account) { return account }
  first_in_need(@ledger, payee, amount, payday, @unpaid_events(payday) + late)
}

// A resident whose date stops every payment to anyone else, whatever its amount.
fn Planner.stops_all_others(self, payday: Date, late: [Event]) -> Size? {
  claim if result is some(account) { shuts_others_out(self, account, payday, late) }

  if @due.is_empty() { return none }
  if @first_before_its_date(payday) is some(account) { return account }
  first_beyond_help(@ledger, payday, @unpaid_events(payday) + late)
}

// The first account whose guarantee is due and unpaid, with its date still to come.
fn Planner.first_before_its_date(self, payday: Date) -> Size? {
  @due.first_where(due => due.deadline > payday)?.account
}

// The unpaid guarantees, as events for a forecast to begin with.
fn Planner.unpaid_events(self, payday: Date) -> List<Event> {
  @due.map(due => Event { date: payday, what: :falls_due(due.account, due.deadline) })
}

// How much of `wanted` the guarantees let this payee have.
fn Planner.allowed(self, payee: Size, wanted: Amount, payday: Date, late: [Event]) -> Amount {
  proved require payee < @ledger.accounts.size
  claim result <= wanted and result <= @ledger.cash
  claim every count in 0..late.size + 1 { is_spare(result, @ledger, payee, late[..count]) }
  claim result == 0 or may_have(self, payee, result, payday, late)

  amount = min(wanted, spare_cash(@ledger, payee, late).amount)
  if @stopped_by(payee, amount, payday, late) is none { amount } else { 0 }
}

// The first account that's waiting for an advance, or else for a turn, and how much it's waiting
// for.
fn Planner.first_waiting(self, payday: Date) -> (Size, Amount)? {
  for at, approval in @ledger.approvals {
    wanted = @ledger.advance_wanted(at, payday)
    if wanted > 0 { return (approval.account, wanted) }
  }

  front = try @ledger.front_of_queue(payday)
  (front, @ledger.owed[front])
}

fn Planner.take_in(edit self, payday: Date, today: [Event]) {
  claim follows_with(@ledger, old @ledger, payday, :own_home)
  claim has_paid_shares(@ledger, old @ledger, today)
  claim has_taken_in(self, old self, today)
  claim @ledger.cash == 0 or not owes_rests(@ledger)

  var proceeds = List.filled(@ledger.accounts.size, Amount(0))
  for at, event in today {
    invariant @ledger.received + proceeds.sum() == old @ledger.received + inflow(today[..at])
    invariant proceeds.size == @ledger.accounts.size and @due == all_due(old self, today[..at])
    invariant every account, amount in proceeds { amount == proceeds_for(today[..at], account) }

    match event.what {
      :cash(amount) => @ledger.receive(amount)
      :resale(account, amount) => proceeds[account] += amount
      :falls_due(account, deadline) => @due.push(Due { deadline, account })
      :month_to_plan => {}
    }
  }

  @ledger.receive_resales(proceeds, payday)
}

fn Planner.pay_guarantees(edit self, payday: Date, ahead: [Event]) {
  claim follows_with(@ledger, old @ledger, payday, :guarantee)
  claim has_paid_by_date(self, old self, payday)
  claim has_no_small_parts(@ledger, old @ledger.entries.size, old @due, payday, ahead)
  claim is_month_end(payday) or pays_only_dates(@ledger, old @ledger.entries.size, old @due, payday)

  @due.sort()
  spec var end = @due.size
  for done, Due { deadline, account } in @due {
    invariant follows_with(@ledger, old @ledger, payday, :guarantee)
    invariant has_no_small_parts(@ledger, old @ledger.entries.size, @due, payday, ahead)
    invariant every at, owed in @ledger.owed {
      owed == (old @ledger).owed[at] or is_due(@due[..done], at)
    }

    invariant every at in 0..done { has_had_its_turn(@due, at, @ledger, old @ledger, payday) }

    if is_extra(payday) and deadline > payday { continue }
    match cash_for_guarantee(account, deadline, payday, @ledger, ahead) {
      :send => @ledger.pay_guarantee(account, payday)
      :pass_on => {}
      :keep => {
        spec end = done
        break
      }
    }
  }

  proof sorted_are_paid_by_date(@due, end, @ledger, old self, payday)
  @due.retain(due => @ledger.owed[due.account] > 0)
}

// What becomes of the cash in hand when a guarantee's time comes to be paid.
type CashUse =
  | send     // The guarantee gets as much as it's owed.
  | pass_on  // It gets nothing, and later ones may have the cash.
  | keep     // It gets nothing today, and the cash waits for its date.

// A guarantee gets the cash unless that's too little to send. Then its date decides.
fn cash_for_guarantee(
  account: Size,
  deadline: Date,
  payday: Date,
  ledger: Ledger,
  ahead: [Event],
) -> CashUse {
  if not ledger.is_too_small(ledger.cash, ledger.owed[account]) { return :send }

  // After the date, the cash can no longer save it, and may save another.
  if deadline < payday { return :pass_on }

  // On the date it's sent anyway, since a date is never missed with cash in hand.
  if deadline == payday { return :send }

  // Before the date it waits to build up, unless waiting would lose it to another guarantee.
  if is_wanted_by(deadline, ledger, ahead) { :send } else { :keep }
}

// Whether another guarantee falls due by this day, and would take any cash that waited until then.
fn is_wanted_by(day: Date, ledger: Ledger, ahead: [Event]) -> Bool {
  ahead.any(event => {
    event.date <= day and event.what is :falls_due(account, _) and ledger.owed[account] > 0
  })
}

// Money that comes sooner can only help a guarantee, so the latest dates cover all the others.
fn Planner.pay_from_spare(edit self, payday: Date, ahead: [Event]) {
  proved require is_in_order(ahead)
  claim survives_slips(@ledger, old @ledger, ahead)
  claim @ledger == old @ledger
    or @due.is_empty()
    or meets_all_dates(self, old @ledger, payday, ahead)
  claim takes_only_spare(@ledger, old @ledger, ahead)
  claim if old @ledger.cash == 0 { @ledger == old @ledger }
  claim only_pays(@ledger, old @ledger, payday)
  claim are_in_steps_from(@ledger.entries, old @ledger.entries.size)
  claim every at in old @ledger.entries.size..@ledger.entries.size {
    @ledger.entries[at].basis is :advance | :queue
  }

  if @ledger.cash == 0 or @first_waiting(payday) is none { return }
  late = if_late(ahead)
  @pay_advances(payday, late)
  spec advanced = self
  @pay_queue(payday, late)
  proof both_spare_others(old @ledger, advanced, self, payday, late)
  proof late_covers_all(@ledger, old @ledger, payday, ahead, late)
  proof unneeded_is_safe(self, old @ledger, payday, ahead, late)
}

fn Planner.pay_advances(edit self, payday: Date, late: [Event]) {
  claim takes_only_spare(@ledger, old @ledger, late)
  claim spares_others(self, old @ledger, payday, late)
  claim if old @ledger.cash == 0 { @ledger == old @ledger }
  claim follows_with(@ledger, old @ledger, payday, :advance)
  claim @ledger.received == old @ledger.received

  // This only saves time, since `allowed` would run a forecast for each approval that it stops.
  var stopper = @stops_all_others(payday, late)
  for at in 0..@ledger.approvals.size {
    invariant follows_with(@ledger, old @ledger, payday, :advance)
    invariant takes_only_spare(@ledger, old @ledger, late)
    invariant if stopper is some(account) { shuts_others_out(self, account, payday, late) }

    wanted = @ledger.advance_wanted(at, payday)
    if @ledger.cash == 0 or wanted == 0 or @ledger.is_too_small(@ledger.cash, wanted) { continue }
    payee = @ledger.approvals[at].account
    if stopper is some(account) and account != payee {
      // Skipping them changes nothing, since they could have no amount at all.
      prove may_have_nothing(self, payee, payday, late)
      continue
    }

    spare = @allowed(payee, wanted, payday, late)
    spec before = self
    @ledger.pay_advance(at, payday, spare)
    proof spare_step(old @ledger, before.ledger, @ledger, payee, spare, payday, late)
    proof others_step(old @ledger, before, self, payee, spare, payday, late)
    if spare > 0 { stopper = @stops_all_others(payday, late) }
  }
}

fn Planner.pay_queue(edit self, payday: Date, late: [Event]) {
  claim takes_only_spare(@ledger, old @ledger, late)
  claim spares_others(self, old @ledger, payday, late)
  claim if old @ledger.cash == 0 { @ledger == old @ledger }
  claim follows_with(@ledger, old @ledger, payday, :queue)
  claim @ledger.received == old @ledger.received

  while @ledger.front_of_queue(payday) is some(front) {
    invariant follows_with(@ledger, old @ledger, payday, :queue)
    invariant takes_only_spare(@ledger, old @ledger, late)

    spare = @allowed(front, @ledger.owed[front], payday, late)
    spec before = self
    @ledger.pay_queue(payday, spare)
    proof spare_step(old @ledger, before.ledger, @ledger, front, spare, payday, late)
    proof others_step(old @ledger, before, self, front, spare, payday, late)
    if @ledger.owed[front] > 0 { break }
  }
}
