// Lists all that will happen, in the order in which the paydays deal with it.
import time { Date }
import ./opening { Opening }
import ./records { Amount, Village }

pub type Happening =
  | cash(Amount)
  | claim_opens  // Someone may now be paid who couldn't be before.

pub data Event { payday: Date, what: Happening }

// A month with no event can't pay anything, so a plan skips it.
pub fn events_of(village: Village, opening: Opening) -> List<Event> {
  first_payday = village.month.last_day()
  var events: List<Event> = [Event { payday: first_payday, what: :claim_opens }]
  for cash in village.cash {
    if cash.date < village.month.first_day() { continue }  // It's part of the opening cash.
    events.push(Event { payday: month_end(cash.date), what: :cash(cash.amount) })
  }

  for leaver in opening.leavers {
    events.push(Event { payday: max(month_end(leaver.left), first_payday), what: :claim_opens })
  }

  events.sort_by(event => event.payday)
  events
}

fn month_end(date: Date) -> Date { date.year_month().last_day() }
