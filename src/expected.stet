// Dates the money that's only expected, and refuses the records that can't be given a date.
part proofs/expected

import time { Date }
import ./recorded { is_planned_on }
import ./records { Cash, Resale, Village }
import ./refusals { BadRecords, Mistake }

// The same records, with each expected one on its planned date. Every other rule goes by these.
pub fn as_planned(village: Village) -> Village fails BadRecords {
  claim if succeeds { are_planned(result, village) }

  var planned = copy village
  for edit resale in planned.resales {
    date = planned_date(resale.date, resale.expected, resale.delay_months, village) catch mistake {
      fail BadRecords.contract(resale.contract, mistake)
    }

    // Moving a resale mustn't hide that it was written before its departure.
    if date > resale.date and is_before_leaving(resale, village) {
      fail BadRecords.contract(resale.contract, :resold_before_leaving)
    }

    resale.date = date
  }

  for edit cash in planned.cash {
    cash.date = planned_date(cash.date, cash.expected, cash.delay_months, village) catch mistake {
      fail BadRecords.cash(cash.date, mistake)
    }
  }

  planned
}

fn planned_date(date: Date, is_expected: Bool, own_delay: Size?, village: Village) -> Date {
  claim if succeeds { is_planned_on(result, date, is_expected, village) }

  if not is_expected {
    if own_delay is not none { fail Mistake.delay_on_firm }
    return date
  }

  if date < village.month.first_day() { fail Mistake.expected_in_past }

  // The first month's payments are the ones that are really made, so they use no guess.
  next_month = village.month.plus_months(1) else fail Mistake.expected_too_far
  planned = max(date, next_month.first_day())
  if planned.plus_months(own_delay else village.delay_months) is none {
    fail Mistake.expected_too_far
  }

  planned
}

fn is_before_leaving(resale: Resale, village: Village) -> Bool {
  village.departures.any(one => one.contract == resale.contract and resale.date < one.date)
}

// Whether any of the expected money has a delay above 0.
pub fn may_slip(village: Village) -> Bool {
  village.resales.any(one => one.expected and (one.delay_months else village.delay_months) > 0)
    or village.cash.any(one => one.expected and (one.delay_months else village.delay_months) > 0)
}

// The records of `as_planned`, with each expected one firm on its late date.
pub fn as_late(planned: Village) -> Village {
  resales = planned.resales.map(one => {
    date = late_date(one.date, one.expected, one.delay_months, planned) else one.date
    Resale { contract: one.contract, date, proceeds: one.proceeds }
  })

  cash = planned.cash.map(one => {
    date = late_date(one.date, one.expected, one.delay_months, planned) else one.date
    Cash { date, amount: one.amount }
  })

  Village { ..planned, resales, cash }
}

// The latest that a record of `as_planned` may come, or none if it's firm.
pub fn late_date(planned: Date, is_expected: Bool, own_delay: Size?, village: Village) -> Date? {
  if not is_expected { return none }
  planned.plus_months(own_delay else village.delay_months)
    else panic("`as_planned` refuses a late date that's past the calendar")
}
