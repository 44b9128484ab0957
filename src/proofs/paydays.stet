// Why a plan has every payday that it should, and no other.
part of plan

import ../planner { Due, all_due, pays_only_dates }
import ../recorded { is_month_end }
import ../rules { is_payday }

// This is `is_payday` in terms of the ledger, for a day in the plan.
spec fn is_payday_of(day: Date, entries: [Entry], leavers: [Leaver]) -> Bool {
  is_month_end(day) or any at, leaver in leavers {
    leaver.deadline == day
      and leaver.account.owed > paid_to_before(entries, at, day.year_month().first_day())
  }
}

// What's paid from a month's first day on doesn't change its paydays, or those of an earlier month.
proof fn paydays_stay(before: [Entry], entries: [Entry], day: Date, leavers: [Leaver]) {
  require before.is_prefix_of(entries)
  require every at in before.size..entries.size {
    day.year_month() <= entries[at].payday.year_month()
  }

  claim is_payday_of(day, entries, leavers) == is_payday_of(day, before, leavers)
}

// A date on which its resident is left owed was a payday.
proof fn unpaid_date_is_payday(ledger: Ledger, at: Int, day: Date, leavers: [Leaver]) {
  require 0 <= at < leavers.size, leavers[at].deadline == day
  require leavers[at].account.owed > paid_to_by(ledger.entries, at, day)
  claim is_payday_of(day, ledger.entries, leavers)
}

spec fn is_rising(days: [Date]) -> Bool {
  every later in 0..days.size {
    every sooner in 0..later { days[sooner] < days[later] }
  }
}

// `ledger` is as the month begins.
spec fn lists_paydays(
  paydays: [Date],
  month: YearMonth,
  leavers: [Leaver],
  ledger: Ledger,
) -> Bool {
  paydays.has(month.last_day())
    and (every at, leaver in leavers {
      if leaver.deadline is some(day)
          and day.year_month() == month
          and ledger.owed.get(at) is some(owed)
          and owed > 0 {
        paydays.has(day)
      }
    })
    and every day in paydays {
      day.year_month() == month
        and (day == month.last_day() or any at, leaver in leavers {
          leaver.deadline == day and ledger.owed.get(at) is some(owed) and owed > 0
        })
    }
}

spec fn are_paydays(
  paydays: [Date],
  month: YearMonth,
  entries: [Entry],
  leavers: [Leaver],
) -> Bool {
  is_rising(paydays) and paydays.last() == month.last_day() and every day: Date {
    paydays.has(day) == (day.year_month() == month and is_payday_of(day, entries, leavers))
  }
}

proof fn are_all_paydays(paydays: [Date], month: YearMonth, ledger: Ledger, leavers: [Leaver]) {
  require is_rising(paydays), lists_paydays(paydays, month, leavers, ledger)
  require ledger.accounts == leavers.map(leaver => leaver.account)
  require every entry in ledger.entries { entry.payday.year_month() < month }
  claim are_paydays(paydays, month, ledger.entries, leavers)
}

// Whether a month's paydays have got as far as this day. `last` is the latest of them so far.
spec fn is_past(day: Date, month: YearMonth, last: Date?) -> Bool {
  day.year_month() < month or (last is some(payday) and day <= payday)
}

// The events that are done are just the past ones, and all the payments are past too.
spec fn has_reached(
  ledger: Ledger,
  events: [Event],
  done: Int,
  month: YearMonth,
  last: Date?,
) -> Bool {
  0 <= done <= events.size
    and (every at, event in events { (at < done) == is_past(event.date, month, last) })
    and every entry in ledger.entries { is_past(entry.payday, month, last) }
}

// Whether this is its month's first payday after `last`.
spec fn is_first_after(last: Date?, payday: Date, entries: [Entry], leavers: [Leaver]) -> Bool {
  month = payday.year_month()
  (if last is some(day) { day.year_month() == month and day < payday } else { true })
    and is_payday_of(payday, entries, leavers)
    and every day: Date {
      if day < payday and is_payday_of(day, entries, leavers) { is_past(day, month, last) }
    }
}

proof fn payday_is_next(
  paydays: [Date],
  at: Int,
  opened: Ledger,
  ledger: Ledger,
  month: YearMonth,
  last: Date?,
  leavers: [Leaver],
) {
  require are_paydays(paydays, month, opened.entries, leavers), follows_in(ledger, opened, month)
  require 0 <= at < paydays.size, last == if at == 0 { none } else { paydays[at - 1] }
  claim paydays[at].year_month() == month
  claim is_first_after(last, paydays[at], ledger.entries, leavers)

  prove every day: Date {
    if day.year_month() == month {
      is_payday_of(day, ledger.entries, leavers) == paydays.has(day)
    }
  }
}

// Whether this payday comes next, and takes in `events[done..end]`.
spec fn is_next_payday(
  ledger: Ledger,
  events: [Event],
  done: Int,
  end: Int,
  last: Date?,
  payday: Date,
  leavers: [Leaver],
  village: Village,
) -> Bool {
  0 <= done <= end <= events.size
    and is_in_plan(payday, village)
    and has_reached(ledger, events, done, payday.year_month(), last)
    and (every at, event in events { (at < end) == (event.date <= payday) })
    and is_first_after(last, payday, ledger.entries, leavers)
}

spec fn pays_on_paydays(planner: Planner, leavers: [Leaver], village: Village) -> Bool {
  entries = planner.ledger.entries
  has_recorded_dates(planner.due, leavers)
    and (every entry in entries {
      is_in_plan(entry.payday, village) and suits_its_day(entry, leavers)
    })
    and every entry in entries { is_payday_of(entry.payday, entries, leavers) }
}

spec fn has_recorded_dates(due: [Due], leavers: [Leaver]) -> Bool {
  every one in due {
    leavers.get(one.account) is some(leaver) and leaver.deadline == one.deadline
  }
}

spec fn suits_its_day(entry: Entry, leavers: [Leaver]) -> Bool {
  if is_month_end(entry.payday) or entry.basis is :own_home { return true }
  leaver = leavers.get(entry.account) else return false
  entry.basis is :guarantee and leaver.deadline is some(deadline) and deadline <= entry.payday
}

proof fn paydays_step(
  earlier: Planner,
  planner: Planner,
  events: [Event],
  done: Int,
  end: Int,
  last: Date?,
  payday: Date,
  leavers: [Leaver],
  village: Village,
) {
  spec before = earlier.ledger.entries

  require is_next_payday(earlier.ledger, events, done, end, last, payday, leavers, village)
  require every event in events { is_recorded(event, leavers, village) }
  require follows(planner.ledger, earlier.ledger, payday)
  require keeps_due(planner, earlier, payday, events[done..end])
  require is_month_end(payday)
    or pays_only_dates(planner.ledger, before.size, all_due(earlier, events[done..end]), payday)
  require pays_on_paydays(earlier, leavers, village)

  claim pays_on_paydays(planner, leavers, village)

  entries = planner.ledger.entries
  prove every entry in entries { is_payday_of(entry.payday, entries, leavers) } by {
    paydays_stay(before, entries, entry.payday, leavers)
  }
}

proof fn paydays_follow(
  payments: [Payment],
  planner: Planner,
  leavers: [Leaver],
  village: Village,
) {
  require is_ledger_of(payments, planner.ledger, leavers),
    pays_on_paydays(planner, leavers, village)
  claim keeps_to_paydays(payments, leavers, village)
  claim every payment in payments { is_in_plan(payment.date, village) }
}
