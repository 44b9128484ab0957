// The rules of NOTES.md, as they read on a finished plan. `Plan.of` claims each of them. None of
// this is built.
import time { Date }
import ./plan { Month }
import ./recorded { cash_by, is_plans_payday, resold_by }
import ./records { Money, Payment, Village }

// Rule 4. The months receive just what the records bring in, each amount on its own payday, and
// what they don't pay out is left. That's an Amount, so it's never below 0.
pub spec fn keeps_cash(months: [Month], village: Village) -> Bool {
  are_balanced(months, village) and every day: Date {
    if is_plans_payday(day, village) { received_by(months, day) == income_by(village, day) }
  }
}

pub spec fn are_balanced(months: [Month], village: Village) -> Bool {
  every at, month in months {
    carried = if at == 0 { village.opening_cash } else { months[at - 1].cash_left }
    is_plans_payday(month.payday, village)
      and (at == 0 or months[at - 1].payday < month.payday)
      and (every payment in month.payments { payment.date == month.payday })
      and month.cash_left == carried + month.received - month.payments.sum(one => one.amount)
  }
}

pub spec fn received_by(months: [Month], day: Date) -> Money {
  months.sum(month => if month.payday <= day { month.received } else { 0 })
}

pub spec fn income_by(village: Village, day: Date) -> Money {
  start = village.month.first_day()
  cash_by(village.cash, start, day) + resold_by(village.resales, start, day)
}
