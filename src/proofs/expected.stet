// Why the planned dates keep expected money out of the first month.
part of expected

import ../recorded { are_planned, cash_by, is_cash_planned, is_resale_planned, resold_by }
import ../rules { firm_income_by, income_by }

pub proof fn first_month_is_firm(records: Village, village: Village, day: Date) {
  require are_planned(records, village), day <= village.month.last_day()
  claim income_by(records, day) == firm_income_by(village, day)

  resales_are_firm(records.resales, village.resales, village, day)
  cash_is_firm(records.cash, village.cash, village, day)
}

proof fn resales_are_firm(planned: [Resale], written: [Resale], village: Village, day: Date) {
  spec start = village.month.first_day()

  require planned.size == written.size, day <= village.month.last_day()
  require every at, one in written { is_resale_planned(planned[at], one, village) }

  claim resold_by(planned, start, day)
    == resold_by(written.filter(one => not one.expected), start, day)

  last = written.size - 1
  if last >= 0 {
    resales_are_firm(planned[..last], written[..last], village, day)
  }
}

proof fn cash_is_firm(planned: [Cash], written: [Cash], village: Village, day: Date) {
  spec start = village.month.first_day()

  require planned.size == written.size, day <= village.month.last_day()
  require every at, one in written { is_cash_planned(planned[at], one, village) }

  claim cash_by(planned, start, day) == cash_by(written.filter(one => not one.expected), start, day)

  last = written.size - 1
  if last >= 0 { cash_is_firm(planned[..last], written[..last], village, day) }
}
