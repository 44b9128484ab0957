// The library's entry point: `Plan.of(village)` decides each month's payments.
part proofs/plan, proofs/paydays, proofs/dates, proofs/arrears, proofs/smallest

import json { Json }
import time { Date, YearMonth }
import ./expected { as_late, as_planned, first_month_is_firm, may_slip }
import ./leaver { Leaver }
import ./ledger { Entry, Ledger }
import ./misses { Miss, missed_deadlines }
import ./opening { Opening }
import ./planner { Planner }
import ./recorded {
  are_as_recorded, are_lined_up, are_planned, has_no_repeats, has_recorded_cash,
  has_recorded_deadline, is_in_plan,
}
import ./records { Amount, Payment, Village }
import ./refusals { BadRecords }
import ./risks { at_risk, with_outcomes }
import ./rules {
  all_have_grounds, filled_homes_are_resold, firm_income_by, holds_for_another,
  holds_only_for_others, homes_pass_nobody_by, homes_pay_first, income_by, keeps_cash,
  keeps_to_paydays, lists_misses, misses_only_without_cash, never_overdraws, payments_in,
  pays_when_due, protects_dates, sends_no_small_parts, standings_agree, starts_on_firm_money,
}
import ./standings { Standing, standings_of }
import ./timeline { Event, count_by, count_in_sight, events_of, expected_in, is_timeline }

pub data Month {
  payday: Date,  // The month's last day. Each payment has its own date.
  received: Amount,
  expected: Amount? = none,  // The part of that which isn't firm, if it's above 0.
  payments: List<Payment>,   // In the order that they're made.
  cash_left: Amount,
  is_cash_held: Bool,  // Someone is waiting, but a guarantee needs some of the cash that's left.
  held_from: Text? = none,  // Then, the first who's waiting for an advance, or else for a turn.
  held_for: Text? = none,  // The first guarantee that a cent more than they could have would hurt.
}

pub data Plan {
  overdue: List<Miss>,  // The unpaid guaranteed dates from before the first month, earliest first.
  missed: List<Miss>,  // The later ones that won't be met, earliest first.
  at_risk: List<Miss> = [],  // Those that late money would miss, or miss by more.
  standings: List<Standing>,
  months: List<Month>,  // The first month, and each later one in which money comes or goes.
}

pub Plan is Json

// Plans until nothing more can happen.
pub fn Plan.of(village: Village) -> Plan fails BadRecords {
  spec planned = as_planned(village)
  spec on_time = plan_for(planned)
  spec payments = payments_in(result.months)

  // It's the plan for the planned dates, so all that `plan_for` claims holds of it.
  claim if succeeds { are_planned(planned, village) }
  claim if succeeds {
    result == Plan { ..on_time, at_risk: result.at_risk, standings: result.standings }
  }

  claim if succeeds {
    standings_agree(result.standings, payments, Opening.of(planned).leavers)
  }

  claim if succeeds { starts_on_firm_money(payments, village) }

  records = as_planned(village)
  var plan = plan_for(records)
  prove starts_on_firm_money(payments_in(plan.months), village) by {
    prove every day: Date {
      if day <= village.month.last_day() { income_by(records, day) == firm_income_by(village, day) }
    } by {
      first_month_is_firm(records, village, day)
    }
  }

  if may_slip(records) {
    late = plan_for(as_late(records))
    plan.at_risk = at_risk(plan.missed, late.missed)
    plan.standings = with_outcomes(plan.standings, late.standings)
  }

  plan
}

// Takes each record in on the date that it has.
fn plan_for(village: Village) -> Plan fails BadRecords {
  spec leavers = Opening.of(village).leavers
  spec payments = payments_in(result.months)
  spec start = village.month.first_day()

  // Each departure has a leaver, who is as the records say.
  claim if succeeds { are_as_recorded(leavers, village) and are_lined_up(leavers) }
  claim if succeeds { has_no_repeats(village) }

  // The rules of NOTES.md, which rules.stet spells out.
  claim if succeeds { keeps_to_paydays(payments, leavers, village) }
  claim if succeeds { homes_pay_first(payments, leavers, village) }
  claim if succeeds { homes_pass_nobody_by(leavers) }
  claim if succeeds { filled_homes_are_resold(leavers, village.contracts) }
  claim if succeeds { standings_agree(result.standings, payments, leavers) }
  claim if succeeds { all_have_grounds(payments, leavers, village) }
  claim if succeeds { keeps_cash(result.months, village) }
  claim if succeeds { never_overdraws(payments, village) }
  claim if succeeds { protects_dates(payments, leavers, village) }
  claim if succeeds { pays_when_due(payments, leavers, village) }
  claim if succeeds { misses_only_without_cash(payments, leavers, village) }
  claim if succeeds { sends_no_small_parts(payments, leavers, village) }
  claim if succeeds { holds_only_for_others(result.months, leavers) }
  claim if succeeds {
    lists_misses(result.overdue + result.missed, payments, leavers)
  }

  // No date is called likely to be missed when it has already passed, or overdue when it hasn't.
  claim if succeeds {
    every miss in result.missed { start <= miss.deadline }
  }

  claim if succeeds {
    every miss in result.overdue { miss.deadline < start }
  }

  opening = Opening.of(village)
  (months, ledger) = run_months(village, opening)
  misses = missed_deadlines(opening.leavers, ledger.entries)
  passed = misses.partition_point(miss => miss.deadline < village.month.first_day())
  standings = standings_of(opening.leavers, ledger, village.month.last_day())
  proof standings_follow(standings, payments_in(months), ledger, opening.leavers)
  proof grounds_follow(payments_in(months), ledger, opening.leavers, village)
  proof misses_follow(misses, payments_in(months), ledger, opening.leavers)
  Plan { overdue: misses[..passed], missed: misses[passed..], standings, months }
}

// The first date that's likely to be missed. One that's already overdue doesn't count.
pub fn Plan.first_missed(self) -> read Miss? {
  claim (result is none) == @missed.is_empty()
  claim if result is some(miss) { miss == @missed[0] }

  @missed.first()
}

// Plans each month in which anything can happen. Returns those that `Plan.months` lists, and the
// ledger as they leave it.
fn run_months(village: Village, opening: Opening) -> (List<Month>, Ledger) {
  spec leavers = opening.leavers
  spec made = payments_in(result.0)
  proved require are_as_recorded(leavers, village) and has_recorded_cash(opening, village)
  claim is_ledger_of(made, result.1, leavers) and result.1.approvals == opening.approvals
  claim every payment in made { is_in_plan(payment.date, village) }
  claim keeps_to_paydays(made, leavers, village) and homes_pay_first(made, leavers, village)
  claim keeps_cash(result.0, village) and never_overdraws(made, village)
  claim protects_dates(made, leavers, village) and pays_when_due(made, leavers, village)
  claim misses_only_without_cash(made, leavers, village)
  claim sends_no_small_parts(made, leavers, village) and holds_only_for_others(result.0, leavers)

  events = events_of(village, opening)
  var planner = Planner.new(opening, village.smallest_payment)
  var months = List<Month>(), done: Size = 0
  var next: YearMonth? = village.month
  while next is some(month) {
    invariant is_before(next, planner.ledger, events, done, village)
    invariant is_ledger_of(payments_in(months), planner.ledger, leavers)
    invariant counts_cash(months, planner.ledger, events[..done], next, opening, village)

    // The rules hold after every month. The prover can do without these, which are for the reader.
    invariant keeps_rules(planner, events, done, none, opening, village)
      and holds_only_for_others(months, leavers)

    entries_before = planner.ledger.entries.size
    received_before = if months.is_empty() { village.opening_cash } else { planner.ledger.received }
    spec before = planner.ledger
    spec months_before = months
    end = run_month(edit planner, month, events, done, opening, village)

    ledger = planner.ledger
    payday = month.last_day()
    received = ledger.received - received_before
    entries = ledger.entries[entries_before..]
    if months.is_empty() or received > 0 or not entries.is_empty() {
      taken_in = events[done..end]
      ahead = events[end..count_in_sight(events, payday, village.look_ahead_months)]
      listed = month_of(planner, payday, received, entries, taken_in, ahead, opening.leavers)

      // The proof of rule 12 is slow without this step.
      prove holds_for_another(listed, leavers)
      months.push(listed)
    }

    prove adds_month(months_before, months, before, ledger, received, payday, leavers)
    proof payments_step(months_before, months, before, ledger, received, payday, leavers)

    next = next_to_plan(month, planner, entries, events[end..])
    proof cash_step(
      months_before, months, before, ledger, received, events, done, end, payday, next, opening,
      village,
    )
    done = end
  }

  proof paydays_follow(payments_in(months), planner, leavers, village)
  proof homes_follow(payments_in(months), planner.ledger, events, leavers, village)
  proof dates_follow(payments_in(months), planner, events, leavers, village)
  proof arrears_follow(payments_in(months), planner, events, opening, village)
  proof parts_follow(payments_in(months), planner.ledger, leavers, village)
  (months, planner.ledger)
}

// Reports a month that the planner has just finished. It took in the events `taken_in`, and made
// the payments `entries`.
fn month_of(
  planner: Planner,
  payday: Date,
  received: Amount,
  entries: [Entry],
  taken_in: [Event],
  ahead: [Event],
  leavers: [Leaver],
) -> Month {
  expected = expected_in(taken_in)
  hold = planner.hold(payday, ahead)
  Month {
    payday,
    received,
    expected: if expected > 0 { expected } else { none },
    payments: entries.map(entry => payment_of(entry, leavers)),
    cash_left: planner.ledger.cash,
    is_cash_held: hold is not none,
    held_from: hold.map(one => leavers[one.waiting].contract.id),
    held_for: hold.map(one => leavers[one.guaranteed].contract.id),
  }
}

// The first month after this one in which anything can happen. That's the month of the next event,
// unless this one's payments may have freed another.
fn next_to_plan(
  month: YearMonth,
  planner: Planner,
  entries: [Entry],
  later: [Event],
) -> YearMonth? {
  if planner.may_have_freed_more(entries) { return month.plus_months(1) }
  later.first()?.date.year_month()
}

// Runs the paydays of the month whose events begin at `first`, and returns where they end.
fn run_month(
  edit planner: Planner,
  month: YearMonth,
  events: [Event],
  first: Size,
  opening: Opening,
  village: Village,
) -> Size {
  spec leavers = opening.leavers
  proved require is_timeline(events, leavers, village)
  proved require every leaver in leavers { has_recorded_deadline(leaver) }
  proved require planner.ledger.accounts == leavers.map(leaver => leaver.account)
  proved require village.month <= month and has_reached(planner.ledger, events, first, month, none)
  proved require keeps_rules(planner, events, first, none, opening, village)
  claim is_next_month(events, first, result, month)
  claim follows_in(planner.ledger, old planner.ledger, month)
  claim keeps_rules(planner, events, result, none, opening, village)

  paydays = paydays_in(month, opening.leavers, planner.ledger)
  proof are_all_paydays(paydays, month, planner.ledger, leavers)
  var done = first
  spec var last: Date? = none
  for at, payday in paydays {
    invariant last == if at == 0 { none } else { paydays[at - 1] }
    invariant first <= done and has_reached(planner.ledger, events, done, month, last)
    invariant keeps_rules(planner, events, done, last, opening, village)

    end = count_by(events, payday)
    horizon = count_in_sight(events, payday, village.look_ahead_months)
    spec earlier = planner
    proof payday_is_next(paydays, at, old planner.ledger, planner.ledger, month, last, leavers)

    // The steps below all start from this.
    prove is_next_payday(planner.ledger, events, done, end, last, payday, leavers, village)
    planner.run_payday(payday, events[done..end], events[end..horizon])
    proof paydays_step(earlier, planner, events, done, end, last, payday, leavers, village)
    proof homes_step(
      earlier.ledger, planner.ledger, events, done, end, last, payday, leavers, village,
    )
    proof dates_step(earlier, planner, events, done, end, horizon, last, payday, leavers, village)
    proof arrears_step(earlier, planner, events, done, end, last, payday, opening, village)
    proof parts_step(
      earlier,
      planner.ledger,
      events[done..end],
      events[end..horizon],
      payday,
      leavers,
      village,
    )
    done = end
    spec last = payday
  }

  done
}

// A month's last day is a payday, and so is the guaranteed date of anyone who's still owed as the
// month begins.
fn paydays_in(month: YearMonth, leavers: [Leaver], ledger: Ledger) -> List<Date> {
  proved require ledger.owed.size == leavers.size
  claim is_rising(result) and lists_paydays(result, month, leavers, ledger)

  var paydays: List<Date> = [month.last_day()]
  for at, leaver in leavers {
    invariant lists_paydays(paydays, month, leavers[..at], ledger)

    if leaver.deadline is some(date) and date.year_month() == month and ledger.owed[at] > 0 {
      paydays.push(date)
    }
  }

  paydays.sort()
  paydays.dedup()
  paydays
}

fn payment_of(entry: Entry, leavers: [Leaver]) -> Payment {
  contract = leavers[entry.account].contract.id
  Payment { contract, date: entry.payday, amount: entry.amount, basis: entry.basis }
}
