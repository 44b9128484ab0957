// Dates the money that's only expected, and refuses the records that can't be given a date.
part proofs/expected

import time { Date }
import ./recorded { is_planned_on }
import ./records { Cash, Resale, Village }
import ./refusals { BadRecords, Mistake }

// A resale or a cash record, as far as it says when its money comes.
pub type Receipt {
  contract: Text?,  // Only a resale has one.
  date: Date,
  is_expected: Bool,
  own_delay: Size?,
}

pub fn Receipt.of_resale(resale: Resale) -> Receipt {
  Receipt {
    contract: resale.contract,
    date: resale.date,
    is_expected: resale.expected,
    own_delay: resale.delay_months,
  }
}

pub fn Receipt.of_cash(cash: Cash) -> Receipt {
  Receipt {
    contract: none,
    date: cash.date,
    is_expected: cash.expected,
    own_delay: cash.delay_months,
  }
}

// The same records, with each expected one on its planned date. Every other rule goes by these.
pub fn as_planned(village: Village) -> Village fails BadRecords {
  claim if succeeds { are_planned(result, village) }

  with_receipts(village, receipt => Receipt { ..receipt, date: receipt.planned_date(village) })
}

// The records of `as_planned`, with each expected one firm on its late date.
pub fn as_late(planned: Village) -> Village {
  with_receipts(planned, receipt => {
    date = receipt.late_date(planned) else receipt.date
    Receipt { ..receipt, date, is_expected: false, own_delay: none }
  })
}

// Whether any of the expected money has a delay above 0.
pub fn may_slip(village: Village) -> Bool {
  receipts = village.resales.map(Receipt.of_resale) + village.cash.map(Receipt.of_cash)
  receipts.any(receipt => receipt.is_expected and receipt.delay(village) > 0)
}

// The latest that a record of `as_planned` may come, or none if it's firm.
pub fn Receipt.late_date(self, village: Village) -> Date? {
  if not @is_expected { return none }
  @date.plus_months(@delay(village))
    else panic("`as_planned` refuses a late date that's past the calendar")
}

fn Receipt.delay(self, village: Village) -> Size { @own_delay else village.delay_months }

fn Receipt.planned_date(self, village: Village) -> Date {
  claim if succeeds { is_planned_on(result, @date, @is_expected, village) }

  if not @is_expected {
    if @own_delay is not none { fail @bad(:delay_on_firm) }
    return @date
  }

  if @date < village.month.first_day() { fail @bad(:expected_in_past) }

  // The first month's payments are the ones that are really made, so they use no guess.
  next_month = village.month.plus_months(1) else fail @bad(:expected_too_far)
  planned = max(@date, next_month.first_day())
  if planned.plus_months(@delay(village)) is none { fail @bad(:expected_too_far) }

  // Moving a resale mustn't hide that it was written before its departure.
  if planned > @date and @is_before_leaving(village) { fail @bad(:resold_before_leaving) }
  planned
}

fn Receipt.is_before_leaving(self, village: Village) -> Bool {
  id = @contract else return false
  village.departures.any(one => one.contract == id and @date < one.date)
}

fn Receipt.bad(self, mistake: Mistake) -> BadRecords {
  if @contract is some(id) { :contract(id, mistake) } else { :cash(@date, mistake) }
}

// The same records, with each resale and then each cash record timed as `change` says.
fn with_receipts<E>(village: Village, change: fn(Receipt) -> Receipt fails E) -> Village {
  var records = copy village
  for edit one in records.resales {
    new = change(Receipt.of_resale(one))
    one = Resale { ..one, date: new.date, expected: new.is_expected, delay_months: new.own_delay }
  }

  for edit one in records.cash {
    new = change(Receipt.of_cash(one))
    one = Cash { ..one, date: new.date, expected: new.is_expected, delay_months: new.own_delay }
  }

  records
}
