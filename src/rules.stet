// Rules 1 to 6, 8 and 12 of NOTES.md, and the smallest payment, as they read on a finished plan.
// plan.stet claims each of them. None of this is built.
import time { Date }
import ./leaver { Leaver }
import ./misses { Miss, are_by_date }
import ./plan { Month }
import ./recorded {
  advanced_by, cash_by, is_ahead, is_in_plan, is_in_sight, is_month_end, is_plans_month_end, paid,
  paid_as, paid_before, paid_by, proceeds_of, recorded_for, resold_by,
}
import ./records { Basis, Contract, Money, Payment, Village }
import ./standings { Standing }

pub spec fn payments_in(months: [Month]) -> [Payment] { months.flat_map(month => month.payments) }

// Each month's end is a payday, and so is the date of anyone who's still owed as its month begins.
pub spec fn is_payday(day: Date, payments: [Payment], leavers: [Leaver], village: Village) -> Bool {
  is_in_plan(day, village)
    and (is_month_end(day) or any leaver in leavers {
      leaver.deadline == day
        and leaver.account.owed
          > paid_before(payments, leaver.contract.id, day.year_month().first_day())
    })
}

// Money is paid only on paydays. An extra one pays only own homes and the dates that have come.
pub spec fn keeps_to_paydays(payments: [Payment], leavers: [Leaver], village: Village) -> Bool {
  every payment in payments {
    is_payday(payment.date, payments, leavers, village)
      and (is_month_end(payment.date) or payment.basis is :own_home or any leaver in leavers {
        leaver.contract.id == payment.contract
          and payment.basis is :guarantee
          and leaver.deadline is some(deadline)
          and deadline <= payment.date
      })
  }
}

// Rule 1. On the first payday from its resale, a tied home pays its resident before anything else
// is paid.
pub spec fn homes_pay_first(payments: [Payment], leavers: [Leaver], village: Village) -> Bool {
  are_in_steps(payments)
    and rests_come_first(payments, leavers)
    and every leaver in leavers { has_own_share(payments, leaver, leavers, village) }
}

// A payday goes through own homes, guarantees, advances and the queue, in that order.
pub spec fn are_in_steps(payments: [Payment]) -> Bool {
  every later, second in payments {
    every first in payments[..later] {
      (first.date, step_of(first.basis)) <= (second.date, step_of(second.basis))
    }
  }
}

pub spec fn step_of(basis: Basis) -> Int {
  match basis {
    :own_home => 1
    :guarantee => 2
    :advance => 3
    :queue => 4
  }
}

// No guarantee, advance or turn is paid until everyone has had the rest of an earlier share.
pub spec fn rests_come_first(payments: [Payment], leavers: [Leaver]) -> Bool {
  every at, payment in payments {
    every leaver in leavers {
      payment.basis is :own_home
        or paid(payments[..at], leaver.contract.id) >= leaver.account.rest_of_share
    }
  }
}

// A tied resident gets the proceeds, up to all that they were owed when the home sold. If those
// were shared out before the plan, the rest of their share waits for common cash.
pub spec fn has_own_share(
  payments: [Payment],
  leaver: Leaver,
  leavers: [Leaver],
  village: Village,
) -> Bool {
  id = leaver.contract.id
  share = paid_as(payments, id, :own_home)
  (true, some(resale)) = (leaver.account.is_tied, leaver.resale) else return share == 0
  if leaver.account.rest_of_share > 0 { return share <= leaver.account.rest_of_share }
  proceeds = proceeds_of(leaver, village.month.first_day())
  share == min(proceeds, leaver.account.owed - paid_before(payments, id, resale.date))
    and every one in payments {
      if one.contract == id and one.basis is :own_home {
        resale.date <= one.date and every day: Date {
          if resale.date <= day < one.date { not is_payday(day, payments, leavers, village) }
        }
      }
    }
}

// Rule 1, where a home has had several contracts. Under whichever of them it's resold, nobody who's
// tied to it, has left and is still owed goes without a share of their own.
pub spec fn homes_pass_nobody_by(leavers: [Leaver]) -> Bool {
  every seller in leavers {
    every leaver in leavers {
      if seller.resale is some(resale)
          and leaver.contract.home == seller.contract.home
          and leaver.account.is_tied
          and leaver.left <= resale.date
          and leaver.account.owed > 0 {
        leaver.resale is not none
      }
    }
  }
}

// Rule 1, where a home has a new resident. Whoever is tied to it and still owed has a resale, so
// the new resident's money can't pass for common cash.
pub spec fn filled_homes_are_resold(leavers: [Leaver], contracts: [Contract]) -> Bool {
  every leaver in leavers {
    every other in contracts {
      if other.id != leaver.contract.id
          and other.home == leaver.contract.home
          and leaver.left <= other.moved_in
          and leaver.account.is_tied
          and leaver.account.owed > 0 {
        leaver.resale is not none
      }
    }
  }
}

// Rule 2. Each leaver has one standing, and it agrees with the payments.
pub spec fn standings_agree(standings: [Standing], payments: [Payment], leavers: [Leaver]) -> Bool {
  standings.size == leavers.size and every leaver in leavers {
    any standing in standings { is_standing_of(standing, leaver, payments) }
  }
}

// What's unfunded is an Amount, so the plan pays nobody more than they're owed.
pub spec fn is_standing_of(standing: Standing, leaver: Leaver, payments: [Payment]) -> Bool {
  id = leaver.contract.id
  standing.contract == id
    and standing.left == leaver.left
    and standing.deadline == leaver.deadline
    and standing.refund == leaver.refund
    and standing.owed == leaver.account.owed
    and standing.advances == leaver.advanced + paid_as(payments, id, :advance)
    and standing.final_refund == leaver.refund.amount - standing.advances
    and standing.overpaid == (if leaver.overpaid > 0 { leaver.overpaid } else { none })
    and standing.unfunded == standing.owed - paid(payments, id)
}

// Rule 3. Every payment is to a leaver, on the grounds that it names.
pub spec fn all_have_grounds(payments: [Payment], leavers: [Leaver], village: Village) -> Bool {
  every at, payment in payments {
    payment.amount > 0 and any leaver in leavers {
      leaver.contract.id == payment.contract and has_grounds(payments, at, leaver, leavers, village)
    }
  }
}

pub spec fn has_grounds(
  payments: [Payment],
  at: Int,
  leaver: Leaver,
  leavers: [Leaver],
  village: Village,
) -> Bool {
  payment = payments.get(at) else return false
  id = payment.contract
  match payment.basis {
    :own_home => leaver.account.is_tied  // Rule 1 says when, and how much.
    :guarantee => leaver.account.due_on is some(due_on) and due_on <= payment.date
    :advance => leaver.left <= payment.date
      and leaver.advanced + advanced_by(payments, id, payment.date)
        <= recorded_for(village.hardships, id, payment.date)
    :queue => leaver.account.queued_on is some(joined)
      and joined <= payment.date
      and every other in leavers {
        if is_ahead(other, leaver) { owed_after(payments[..at], other) == 0 }
      }
  }
}

pub spec fn owed_after(payments: [Payment], leaver: Leaver) -> Money {
  leaver.account.owed - paid(payments, leaver.contract.id)
}

// Rule 4. The months receive just what the records bring in, each amount in its own month, and
// what they don't pay out is left. That's an Amount, so it's never below 0.
pub spec fn keeps_cash(months: [Month], village: Village) -> Bool {
  are_balanced(months, village) and every day: Date {
    if is_plans_month_end(day, village) { received_by(months, day) == income_by(village, day) }
  }
}

pub spec fn are_balanced(months: [Month], village: Village) -> Bool {
  every at, month in months {
    carried = if at == 0 { village.opening_cash } else { months[at - 1].cash_left }
    is_plans_month_end(month.payday, village)
      and (at == 0 or months[at - 1].payday < month.payday)
      and (every payment in month.payments {
        payment.date.year_month() == month.payday.year_month()
      })
      and month.cash_left == carried + month.received - month.payments.sum(one => one.amount)
  }
}

// Rule 4, from day to day. No payment uses money that's dated after it.
pub spec fn never_overdraws(payments: [Payment], village: Village) -> Bool {
  every day: Date {
    if is_in_plan(day, village) {
      paid_out_by(payments, day) <= village.opening_cash + income_by(village, day)
    }
  }
}

pub spec fn received_by(months: [Month], day: Date) -> Money {
  months.sum(month => if month.payday <= day { month.received } else { 0 })
}

pub spec fn income_by(village: Village, day: Date) -> Money {
  start = village.month.first_day()
  cash_by(village.cash, start, day) + resold_by(village.resales, start, day)
}

// Rule 5. If a date is missed, then each advance or turn that was paid by then, and with its due
// date in the look-ahead, cost it nothing.
pub spec fn protects_dates(payments: [Payment], leavers: [Leaver], village: Village) -> Bool {
  every place in 0..leavers.size { protects_date(payments, place, leavers, village) }
}

pub spec fn protects_date(
  payments: [Payment],
  place: Int,
  leavers: [Leaver],
  village: Village,
) -> Bool {
  leaver = leavers.get(place) else return false
  (some(deadline), some(due_on)) = (leaver.deadline, leaver.account.due_on) else return true
  if unpaid_on(deadline, leaver, payments) <= 0 { return true }
  every at, payment in payments {
    if payment.basis is :advance | :queue
        and payment.date <= deadline
        and is_in_sight(due_on, payment.date, village.look_ahead_months) {
      any payee_place, payee in leavers {
        payee.contract.id == payment.contract
          and (comes_first(payee, payee_place, (due_on, deadline, place))
            or sells_in_time(payee, payment.date, due_on, owed_after(payments[..at], payee)))
      }
    }
  }
}

// The payee's own guarantee is this one or ranks before it, so they'd have had the money anyway.
// Guarantees rank by when they fall due, then by date, and then by the queue's order.
pub spec fn comes_first(payee: Leaver, place: Int, rank: (Date, Date, Int)) -> Bool {
  (some(deadline), some(due_on)) = (payee.deadline, payee.account.due_on) else return false
  (due_on, deadline, place) <= rank
}

// The payee's own home is yet to sell, and covers all that they were owed, so the money comes back.
pub spec fn sells_in_time(payee: Leaver, paid_on: Date, due_on: Date, owed: Money) -> Bool {
  resale = payee.resale else return false
  payee.account.is_tied and paid_on < resale.date <= due_on and resale.proceeds >= owed
}

// Rule 5, once a guarantee is due. A month's end that leaves it unpaid keeps no cash, or less than
// the smallest payment. Until its date has passed, that day pays no advance or turn. After that it
// pays only small ones, and what it keeps couldn't finish the refund, which is rule 10.
pub spec fn pays_when_due(payments: [Payment], leavers: [Leaver], village: Village) -> Bool {
  every day: Date {
    every leaver in leavers {
      is_due = leaver.account.due_on is some(due_on) and due_on <= day
      if is_plans_month_end(day, village) and is_due and unpaid_on(day, leaver, payments) > 0 {
        keeps_little_from(leaver, day, payments, village)
      }
    }
  }
}

pub spec fn keeps_little_from(
  leaver: Leaver,
  day: Date,
  payments: [Payment],
  village: Village,
) -> Bool {
  left = village.opening_cash + income_by(village, day) - paid_out_by(payments, day)
  has_passed = leaver.deadline is some(deadline) and deadline < day
  (left == 0 or 0 < left < village.smallest_payment)
    and (not has_passed or left < unpaid_on(day, leaver, payments))
    and every one in payments {
      if one.date == day and one.basis is :advance | :queue {
        has_passed and one.amount < village.smallest_payment
      }
    }
}

// Rule 5, on the date itself. A date in the plan is missed only if all the cash that the village
// has had by the end of that day has been paid out.
pub spec fn misses_only_without_cash(
  payments: [Payment],
  leavers: [Leaver],
  village: Village,
) -> Bool {
  every leaver in leavers {
    if leaver.deadline is some(deadline)
        and is_in_plan(deadline, village)
        and unpaid_on(deadline, leaver, payments) > 0 {
      paid_out_by(payments, deadline) == village.opening_cash + income_by(village, deadline)
    }
  }
}

pub spec fn paid_out_by(payments: [Payment], day: Date) -> Money {
  payments.sum(one => if one.date <= day { one.amount } else { 0 })
}

// Rule 6. The list has every date that the payments miss and no other, in order of date.
pub spec fn lists_misses(missed: [Miss], payments: [Payment], leavers: [Leaver]) -> Bool {
  (every leaver in leavers {
    if leaver.deadline is some(deadline) and unpaid_on(deadline, leaver, payments) > 0 {
      any miss in missed { is_miss_of(miss, leaver, payments) }
    }
  })
    and (every miss in missed {
      any leaver in leavers { is_miss_of(miss, leaver, payments) }
    })
    and are_by_date(missed)
}

pub spec fn is_miss_of(miss: Miss, leaver: Leaver, payments: [Payment]) -> Bool {
  miss.contract == leaver.contract.id
    and leaver.deadline == miss.deadline
    and miss.shortfall == unpaid_on(miss.deadline, leaver, payments)
    and miss.shortfall > 0
}

// What a leaver is still owed at the end of this day.
pub spec fn unpaid_on(day: Date, leaver: Leaver, payments: [Payment]) -> Money {
  leaver.account.owed - paid_by(payments, leaver.contract.id, day)
}

// Rule 8. By each day of the first month, no more has been paid than the firm money covers.
pub spec fn starts_on_firm_money(payments: [Payment], village: Village) -> Bool {
  every day: Date {
    if village.month.first_day() <= day <= village.month.last_day() {
      paid_out_by(payments, day) <= village.opening_cash + firm_income_by(village, day)
    }
  }
}

pub spec fn firm_income_by(village: Village, day: Date) -> Money {
  start = village.month.first_day()
  cash_by(village.cash.filter(one => not one.expected), start, day)
    + resold_by(village.resales.filter(one => not one.expected), start, day)
}

// A turn or a guarantee's payment that's below the smallest finishes its refund, unless rule 5
// needs it. A plan doesn't say which hardship an advance draws on, so the claim for those is on
// Ledger.
pub spec fn sends_no_small_parts(payments: [Payment], leavers: [Leaver], village: Village) -> Bool {
  every at, payment in payments {
    if payment.basis is :guarantee | :queue and payment.amount < village.smallest_payment {
      any leaver in leavers {
        leaver.contract.id == payment.contract
          and (owed_after(payments[..at], leaver) == payment.amount
            or (payment.basis is :guarantee and cannot_wait(leaver, payment.date, leavers)))
      }
    }
  }
}

// It's their guaranteed date, or another guarantee falls due between this day and that one.
pub spec fn cannot_wait(leaver: Leaver, day: Date, leavers: [Leaver]) -> Bool {
  deadline = leaver.deadline else return false
  day == deadline or any other in leavers {
    other.account.due_on is some(due_on) and day < due_on <= deadline
  }
}

// Rule 12. Cash is called held from a resident only for another one's date that hasn't passed.
pub spec fn holds_only_for_others(months: [Month], leavers: [Leaver]) -> Bool {
  every month in months { holds_for_another(month, leavers) }
}

pub spec fn holds_for_another(month: Month, leavers: [Leaver]) -> Bool {
  if not month.is_cash_held { return month.held_from is none and month.held_for is none }
  month.held_from is not none and month.held_from != month.held_for and any leaver in leavers {
    month.held_for == leaver.contract.id and leaver.deadline is some(date) and date > month.payday
  }
}
