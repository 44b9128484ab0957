// Lists all that will happen, in the order in which the paydays deal with it.
import time { Date }
import ./opening { Opening }
import ./records { Amount, Village }

pub type Happening =
  | cash(Amount)
  | resale(account: Size, proceeds: Amount)
  | falls_due(account: Size, deadline: Date)  // It's the last payday that can meet the deadline.
  | claim_opens                               // Someone may now be paid who couldn't be before.

pub data Event { payday: Date, what: Happening }

// A month with no event can't pay anything, so a plan skips it.
pub fn events_of(village: Village, opening: Opening) -> List<Event> {
  var events: List<Event> = [Event { payday: village.month.last_day(), what: :claim_opens }]
  for cash in village.cash {
    if cash.date < village.month.first_day() { continue }  // It's part of the opening cash.
    events.push(Event { payday: payday_for(cash.date, village), what: :cash(cash.amount) })
  }

  for account, leaver in opening.leavers {
    events.push(Event { payday: payday_for(leaver.left, village), what: :claim_opens })
    if leaver.resale is some(resale) {
      what = Happening.resale(account, resale.proceeds)
      events.push(Event { payday: payday_for(resale.date, village), what })
    }
  }

  for approval in opening.approvals {
    events.push(Event { payday: payday_for(approval.from, village), what: :claim_opens })
  }

  // The sort is stable, so a payday's guarantees stay in order, after all its receipts.
  events.append(guarantees_by_date(village, opening))
  events.sort_by(event => event.payday)
  events
}

// The events after `payday`, as far as `months` ahead if there's a limit.
pub fn events_after(events: [Event], payday: Date, months: Size?) -> [Event] {
  later = events[events.partition_point(event => event.payday <= payday)..]
  limit = months else return later
  now = payday.year_month()
  later[..later.partition_point(event => now.months_until(event.payday.year_month()) <= limit)]
}

fn guarantees_by_date(village: Village, opening: Opening) -> List<Event> {
  var dated = List<(Date, Event)>()
  for account, leaver in opening.leavers {
    (some(deadline), some(due_on)) = (leaver.deadline, leaver.account.due_on) else continue
    dated.push(
      (deadline, Event { payday: payday_for(due_on, village), what: :falls_due(account, deadline) })
    )
  }

  dated.sorted_by(((deadline, _)) => deadline).map(((_, event)) => event)
}

// The plan's first payday on or after this date.
fn payday_for(date: Date, village: Village) -> Date {
  max(date.year_month(), village.month).last_day()
}
