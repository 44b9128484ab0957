// What the records say about each departed resident, in terms for claims. None of it is built, and
// none of it calls the code that it judges.
import time { Date, month_length }
import ./leaver { Leaver }
import ./ledger { Approval, approved_by }
import ./opening { Opening }
import ./records { Basis, Cash, Contract, Fee, Hardship, Money, Payment, Resale, Village }
import ./refund { is_exit_fee }

// The records are the village's, with nothing changed but the dates of expected money.
pub spec fn are_planned(records: Village, village: Village) -> Bool {
  records == Village { ..village, resales: records.resales, cash: records.cash }
    and records.resales.size == village.resales.size
    and records.cash.size == village.cash.size
    and (every at, one in village.resales { is_resale_planned(records.resales[at], one, village) })
    and every at, one in village.cash { is_cash_planned(records.cash[at], one, village) }
}

pub spec fn is_resale_planned(planned: Resale, written: Resale, village: Village) -> Bool {
  planned == Resale { ..written, date: planned.date }
    and is_planned_on(planned.date, written.date, written.expected, village)
}

pub spec fn is_cash_planned(planned: Cash, written: Cash, village: Village) -> Bool {
  planned == Cash { ..written, date: planned.date }
    and is_planned_on(planned.date, written.date, written.expected, village)
}

// Expected money is never from before the plan, and moves from its first month to the next.
pub spec fn is_planned_on(date: Date, written: Date, is_expected: Bool, village: Village) -> Bool {
  first = month_number(village.month.first_day())
  if not is_expected or month_number(written) > first { return date == written }
  month_number(written) == first and month_number(date) == first + 1 and date.day == 1
}

// There's one leaver for each departure, and each is as the records say.
pub spec fn are_as_recorded(leavers: [Leaver], village: Village) -> Bool {
  leavers.all_distinct(leaver => leaver.contract.id)
    and (every leaver in leavers { is_as_recorded(leaver, village) })
    and every departure in village.departures {
      any leaver in leavers {
        leaver.contract.id == departure.contract and leaver.left == departure.date
      }
    }
}

pub spec fn is_as_recorded(leaver: Leaver, village: Village) -> Bool {
  id = leaver.contract.id
  village.contracts.has(leaver.contract)
    and (any one in village.departures { one.contract == id and one.date == leaver.left })
    and is_owed_as_recorded(leaver, village)
    and has_recorded_place(leaver, village)
    and has_recorded_deadline(leaver)
    and has_recorded_resale(leaver, village)
    and has_recorded_hardships(leaver, village)
}

// The refund is the entry payment less the fees, and earlier payments come off it exactly. They
// exceed it only by what a late fee could explain.
pub spec fn is_owed_as_recorded(leaver: Leaver, village: Village) -> Bool {
  id = leaver.contract.id
  refund = leaver.refund
  refund.entry_payment == leaver.contract.entry_payment
    and is_exit_fee(refund.exit_fee, leaver.contract, leaver.left)
    and refund.other_fees == fees_of(village.fees, id)
    and refund.amount == max(refund.entry_payment - refund.exit_fee - refund.other_fees, 0)
    and leaver.account.owed == max(refund.amount - paid(village.payments, id), 0)
    and leaver.overpaid == max(paid(village.payments, id) - refund.amount, 0)
    and paid(village.payments, id) <= refund.entry_payment - refund.exit_fee
    and leaver.advanced == paid_as(village.payments, id, :advance)
}

// An earlier payment is listed once. Each of a contract's hardships may explain an advance like it.
pub spec fn has_no_repeats(village: Village) -> Bool {
  every payment in village.payments {
    copies = village.payments.count(one => one == payment)
    hardships = village.hardships.count(one => one.contract == payment.contract)
    copies == 1 or (payment.basis is :advance and copies <= hardships)
  }
}

// A resident joins the queue on leaving, or on the day of the resale if their refund is tied to it.
pub spec fn has_recorded_place(leaver: Leaver, village: Village) -> Bool {
  account = leaver.account
  resale = resale_of(village.resales, leaver.contract.id)
  account.is_tied == (leaver.contract.funding is :own_home)
    and account.queued_on == if account.is_tied { resale?.date } else { leaver.left }
}

pub spec fn has_recorded_deadline(leaver: Leaver) -> Bool {
  is_deadline(leaver.deadline, leaver.contract, leaver.left)
    and match (leaver.deadline, leaver.account.due_on) {
      (some(deadline), some(due_on)) => is_due_on(due_on, deadline, leaver.left)
      (none, none) => true
      else => false
    }
}

// A tied resident's share is what they have yet to be given of the proceeds. After a resale from
// before the plan, that's in the opening cash, unless they've had an own-home payment.
pub spec fn has_recorded_resale(leaver: Leaver, village: Village) -> Bool {
  id = leaver.contract.id
  (share, set_aside, rest) = (leaver.share, leaver.set_aside, leaver.account.rest_of_share)
  if leaver.resale != resale_of(village.resales, id) { return false }
  resale = leaver.resale else return share == 0 and set_aside == 0 and rest == 0
  shared = paid_as(village.payments, id, :own_home)
  is_earlier = resale.date < village.month.first_day()
  share
      == (if leaver.account.is_tied {
        min(resale.proceeds - shared, leaver.account.owed)
      } else {
        0
      })
    and set_aside == (if is_earlier and shared == 0 { share } else { 0 })
    and rest == (if is_earlier and shared > 0 { share } else { 0 })
}

// On any day of the plan, the hardships that are left are those recorded by then, less the earlier
// advances.
pub spec fn has_recorded_hardships(leaver: Leaver, village: Village) -> Bool {
  every day: Date {
    if day >= village.month.first_day() {
      recorded_by(leaver.hardships, day) + leaver.advanced
        == recorded_for(village.hardships, leaver.contract.id, day)
    }
  }
}

// A resident's approvals are their hardships, and none can be drawn on before they leave.
pub spec fn are_approved(approvals: [Approval], leavers: [Leaver]) -> Bool {
  (every approval in approvals { approval.account < leavers.size })
    and every at, leaver in leavers {
      every day: Date {
        approved_by(approvals, at, day)
          == if leaver.left <= day { recorded_by(leaver.hardships, day) } else { 0 }
      }
    }
}

pub spec fn has_recorded_cash(opening: Opening, village: Village) -> Bool {
  start = village.month.first_day()
  every day: Date {
    if day >= start {
      opening.cash + proceeds_by(opening.leavers, start, day)
        == village.opening_cash + resold_by(village.resales, start, day)
    }
  }
}

// The other cash that comes in from the start of the plan until this day.
pub spec fn cash_by(cash: [Cash], start: Date, day: Date) -> Money {
  cash.sum(one => if start <= one.date <= day { one.amount } else { 0 })
}

// The resales that come in from the start of the plan until this day.
pub spec fn resold_by(resales: [Resale], start: Date, day: Date) -> Money {
  resales.sum(resale => if start <= resale.date <= day { resale.proceeds } else { 0 })
}

// What a leaver's resale gives the plan to share out. Of an earlier one, that's what was set aside.
pub spec fn proceeds_of(leaver: Leaver, start: Date) -> Money {
  resale = leaver.resale else return 0
  if resale.date < start { leaver.set_aside } else { resale.proceeds }
}

// The proceeds that the plan has to share out by this day.
pub spec fn proceeds_by(leavers: [Leaver], start: Date, day: Date) -> Money {
  leavers.sum(leaver => {
    if leaver.resale is some(one) and one.date <= day { proceeds_of(leaver, start) } else { 0 }
  })
}

// A guarantee in months keeps the day of leaving, unless its month is too short.
pub spec fn is_deadline(deadline: Date?, contract: Contract, left: Date) -> Bool {
  guarantee = contract.guarantee else return deadline is none
  date = deadline else return false
  left <= date and match guarantee {
    :date(promised) => date == promised
    :months_after_leaving(months) => month_number(date) == month_number(left) + months
      and date.day == min(left.day, month_length(date.year, date.month))
  }
}

// No later month's end would meet the deadline, so nobody passes the queue before they have to.
// It's a month's end itself, unless the resident leaves in the month of their date.
pub spec fn is_due_on(due_on: Date, deadline: Date, left: Date) -> Bool {
  left <= due_on <= deadline
    and (is_month_end(due_on)
      or (due_on == deadline and month_number(due_on) == month_number(left)))
    and every later: Date {
      if is_month_end(later) and due_on < later { deadline < later }
    }
}

pub spec fn are_lined_up(leavers: [Leaver]) -> Bool {
  every later in 0..leavers.size {
    every sooner in 0..later { not is_ahead(leavers[later], leavers[sooner]) }
  }
}

// The queue is in order of joining, then of moving in, then of id.
pub spec fn is_ahead(one: Leaver, other: Leaver) -> Bool {
  joined = one.account.queued_on else return false
  other_joined = other.account.queued_on else return true
  (joined, one.contract.moved_in, one.contract.id[..])
    < (other_joined, other.contract.moved_in, other.contract.id[..])
}

pub spec fn is_month_end(date: Date) -> Bool { date.day == month_length(date.year, date.month) }

pub spec fn is_in_plan(date: Date, village: Village) -> Bool { village.month.first_day() <= date }

pub spec fn is_plans_month_end(date: Date, village: Village) -> Bool {
  is_month_end(date) and is_in_plan(date, village)
}

// Whether a day is within the look-ahead from this payday.
pub spec fn is_in_sight(day: Date, payday: Date, look_ahead_months: Size?) -> Bool {
  limit = look_ahead_months else return true
  month_number(day) - month_number(payday) <= limit
}

pub spec fn month_number(date: Date) -> Int { date.year * 12 + date.month }

pub spec fn resale_of(resales: [Resale], id: Str) -> Resale? {
  resales.first_where(resale => resale.contract == id)
}

pub spec fn recorded_by(hardships: [Hardship], day: Date) -> Money {
  hardships.sum(one => if one.date <= day { one.amount } else { 0 })
}

pub spec fn recorded_for(hardships: [Hardship], id: Str, day: Date) -> Money {
  hardships.sum(one => if one.contract == id and one.date <= day { one.amount } else { 0 })
}

pub spec fn fees_of(fees: [Fee], id: Str) -> Money {
  fees.sum(fee => if fee.contract == id { fee.amount } else { 0 })
}

pub spec fn paid(payments: [Payment], id: Str) -> Money {
  payments.sum(payment => if payment.contract == id { payment.amount } else { 0 })
}

pub spec fn paid_as(payments: [Payment], id: Str, basis: Basis) -> Money {
  payments.sum(one => if one.contract == id and one.basis == basis { one.amount } else { 0 })
}

pub spec fn paid_by(payments: [Payment], id: Str, day: Date) -> Money {
  payments.sum(one => if one.contract == id and one.date <= day { one.amount } else { 0 })
}

pub spec fn paid_before(payments: [Payment], id: Str, day: Date) -> Money {
  payments.sum(one => if one.contract == id and one.date < day { one.amount } else { 0 })
}

pub spec fn advanced_by(payments: [Payment], id: Str, day: Date) -> Money {
  payments.sum(one => {
    if one.contract == id and one.basis is :advance and one.date <= day { one.amount } else { 0 }
  })
}
