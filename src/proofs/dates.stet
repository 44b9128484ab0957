// Why a plan keeps rule 5. A guarantee that's short has been short at every payday that had it in
// sight, and those paydays spent nothing that it could have had.
part of plan

import ../ledger { owes_rests, payee_was_owed }
import ../planner { cost_nothing, falls_short, honors_today, is_paid_anyway, protects_coming }
import ../recorded { is_in_sight }
import ../rules { comes_first, protects_date, sells_in_time }
import ../timeline { falls_due_in, may_precede }

spec fn guards_dates(
  planner: Planner,
  events: [Event],
  done: Int,
  leavers: [Leaver],
  village: Village,
) -> Bool {
  every at, event in events {
    // Nothing can be held for one that's due as the plan begins.
    if village.month.first_day() < event.date and is_short(planner, events, done, at) {
      is_blameless(planner.ledger.entries, event, leavers, village)
    }
  }
}

// Whether the event `at` is a guarantee that wasn't paid as it fell due, or that's heading that
// way.
spec fn is_short(planner: Planner, events: [Event], done: Int, at: Int) -> Bool {
  event = events.get(at) else return false
  :falls_due(account, _) = event.what else return false
  if 0 <= done <= at { return falls_short(planner, event, events[done..at + 1]) }
  planner.ledger.accounts.get(account) is some(opened)
    and opened.owed > paid_to_by(planner.ledger.entries, account, event.date)
}

spec fn is_blameless(entries: [Entry], due: Event, leavers: [Leaver], village: Village) -> Bool {
  every at, entry in entries {
    if entry.basis is :advance | :queue
        and entry.payday <= due.date
        and is_in_sight(due.date, entry.payday, village.look_ahead_months) {
      is_excused(entry, paid_to(entries[..at], entry.account), due, leavers)
    }
  }
}

spec fn is_excused(entry: Entry, paid_earlier: Money, due: Event, leavers: [Leaver]) -> Bool {
  payee = leavers.get(entry.account) else return false
  :falls_due(account, deadline) = due.what else return false
  comes_first(payee, entry.account, (due.date, deadline, account))
    or sells_in_time(payee, entry.payday, due.date, payee.account.owed - paid_earlier)
}

proof fn dates_step(
  earlier: Planner,
  planner: Planner,
  events: [Event],
  done: Int,
  end: Int,
  horizon: Int,
  last: Date?,
  payday: Date,
  leavers: [Leaver],
  village: Village,
) {
  require is_timeline(events, leavers, village),
    every leaver in leavers { has_recorded_deadline(leaver) }
  require is_next_payday(earlier.ledger, events, done, end, last, payday, leavers, village)
  require end <= horizon <= events.size
  require every at, event in events {
    (at < horizon) == is_in_sight(event.date, payday, village.look_ahead_months)
  }

  require follows(planner.ledger, earlier.ledger, payday)
  require earlier.ledger.accounts == leavers.map(leaver => leaver.account)
  require protects_coming(planner, earlier, payday, events[done..end], events[end..horizon])
  require honors_today(planner, earlier, payday, events[done..end])
  require guards_dates(earlier, events, done, leavers, village), pays_rests_first(earlier.ledger, 0)
  claim guards_dates(planner, events, end, leavers, village)

  before = earlier.ledger.entries
  entries = planner.ledger.entries
  prove every entry in before { entry.payday < payday }
  only_homes_so_far(earlier.ledger)
  prove every at, event in events {
    if village.month.first_day() < event.date and is_short(planner, events, end, at) {
      is_blameless(entries, event, leavers, village)
    }
  } by {
    if event.what is :falls_due(account, deadline) {
      prove is_recorded(event, leavers, village) and has_recorded_deadline(leavers[account])
      prove is_month_end(event.date) or event.date == deadline
      if event.date < payday {
        prove paid_to_by(entries[before.size..], account, event.date) == 0
        if not is_month_end(event.date) {
          unpaid_date_is_payday(earlier.ledger, account, deadline, leavers)
        }

        prove at < done
        stays_blameless(before, entries, event, leavers, village)
      } else if at < end {
        prove paid_to_by(entries, account, payday) == paid_to(entries, account)
        prove done <= at and events[done..end][..at - done + 1] == events[done..at + 1]

        // It's unpaid today, so it was short already, and today has no advances or turns.
        prove owes_rests(earlier.ledger) or is_short(earlier, events, done, at)
        stays_blameless(before, entries, event, leavers, village)
      } else if at < horizon {
        coming = events[end..horizon][..at + 1 - end]
        prove events[done..end] + coming == events[done..at + 1]
        prove (owes_rests(earlier.ledger) or is_short(earlier, events, done, at))
          and cost_nothing(planner.ledger, before.size, coming)
        prove every added in before.size..entries.size {
          if entries[added].basis is :advance | :queue {
            is_excused(
              entries[added],
              paid_to(entries[..added], entries[added].account),
              event,
              leavers,
            )
          }
        } by {
          payee_was_owed(planner.ledger, added)
          paid_anyway_is_excused(
            entries[..added],
            entries[added],
            events,
            end,
            at,
            leavers,
            village,
          )
        }

        stays_blameless(before, entries, event, leavers, village)
      } else {
        prove every entry in entries {
          not is_in_sight(event.date, entry.payday, village.look_ahead_months)
        }
      }
    }
  }
}

// While the rest of a share is owed, there's been no advance or turn to blame.
proof fn only_homes_so_far(ledger: Ledger) {
  spec entries = ledger.entries

  require pays_rests_first(ledger, 0)

  claim not owes_rests(ledger) or every entry in entries { entry.basis is :own_home }
}

// The step that carries rule 5 over a payday: only that day's payments need an excuse. The prover
// can do without it, and it's here for the reader.
proof fn stays_blameless(
  before: [Entry],
  entries: [Entry],
  due: Event,
  leavers: [Leaver],
  village: Village,
) {
  require before.is_prefix_of(entries), is_blameless(before, due, leavers, village)
  require every at in before.size..entries.size {
    if entries[at].basis is :advance | :queue and entries[at].payday <= due.date {
      is_excused(entries[at], paid_to(entries[..at], entries[at].account), due, leavers)
    }
  }

  claim is_blameless(entries, due, leavers, village)
}

proof fn paid_anyway_is_excused(
  before: [Entry],
  entry: Entry,
  events: [Event],
  end: Int,
  at: Int,
  leavers: [Leaver],
  village: Village,
) {
  require is_timeline(events, leavers, village),
    every leaver in leavers { has_recorded_deadline(leaver) }
  require 0 <= end <= at < events.size, events[at].what is :falls_due(_, _)
  require is_in_plan(entry.payday, village), entry.payday < events[end].date
  require is_paid_anyway(
    leavers.map(leaver => leaver.account),
    before,
    entry.account,
    events[end..at + 1],
  )
  require leavers.get(entry.account) is some(payee)
    and payee.account.owed > paid_to(before, entry.account)
  claim is_excused(entry, paid_to(before, entry.account), events[at], leavers)

  coming = events[end..at + 1]
  prove every event in coming {
    is_recorded(event, leavers, village)
      and may_precede(event, events[at])
      and entry.payday < event.date
  }

  if not falls_due_in(coming, entry.account) {
    prove events == events[..end] + coming + events[at + 1..]
    prove any event in coming {
      event.what is :resale(account, _) and account == entry.account
    }
  }
}

proof fn dates_follow(
  payments: [Payment],
  planner: Planner,
  events: [Event],
  leavers: [Leaver],
  village: Village,
) {
  require is_ledger_of(payments, planner.ledger, leavers), is_timeline(events, leavers, village)
  require every leaver in leavers { has_recorded_deadline(leaver) }
  require pays_on_paydays(planner, leavers, village)
  require guards_dates(planner, events, events.size, leavers, village)
  claim protects_dates(payments, leavers, village)

  entries = planner.ledger.entries
  prove every at, entry in entries {
    paid(payments[..at], leavers[entry.account].contract.id)
      == paid_to(entries[..at], entry.account)
  }

  prove every account, leaver in leavers { protects_date(payments, account, leavers, village) } by {
    found = events.find_where(event => event.what is :falls_due(at, _) and at == account)
    if found is some(at) and leaver.deadline is some(deadline) {
      due_on = events[at].date
      totals_agree(payments, entries, leavers, account)
      prove is_recorded(events[at], leavers, village) and has_recorded_deadline(leaver)

      // Advances and turns come at a month's end, and there's none between the two dates.
      prove every entry in entries {
        if entry.basis is :advance | :queue and entry.payday <= deadline {
          village.month.first_day() < entry.payday <= due_on
        }
      }

      if village.month.first_day() < due_on and unpaid_on(deadline, leaver, payments) > 0 {
        prove leaver.account.due_on == due_on
        prove paid_to_by(entries, account, due_on) <= paid_to_by(entries, account, deadline)
        prove is_blameless(entries, events[at], leavers, village)
      }
    }
  }
}
