// What the proofs about the opening position need.
part of opening

import ../recorded { has_recorded_resale, resale_of }
import ../records { Money, Resale }

// Each resale is the only one of some leaver.
spec fn belong_to_leavers(resales: [Resale], leavers: [Leaver]) -> Bool {
  resales.all_distinct(resale => resale.contract) and every resale in resales {
    any leaver in leavers { leaver.contract.id == resale.contract }
  }
}

proof fn resales_add_up(leavers: [Leaver], resales: [Resale], start: Date, day: Date) {
  require leavers.all_distinct(leaver => leaver.contract.id), belong_to_leavers(resales, leavers)
  claim leavers.sum(leaver => resold_for(leaver, resales, start, day))
    == resold_by(resales, start, day)

  if resales.last() is some(last)
      and leavers.find_where(one => one.contract.id == last.contract) is some(at) {
    others = resales[..resales.size - 1]
    resales_add_up(leavers, others, start, day)
    sum_differs_at(
      leavers,
      at,
      leaver => resold_for(leaver, resales, start, day).units,
      leaver => resold_for(leaver, others, start, day).units,
    )
  }
}

proof fn proceeds_add_up(leavers: [Leaver], village: Village, day: Date) {
  spec start = village.month.first_day()

  require start <= day, every leaver in leavers { has_recorded_resale(leaver, village) }

  claim proceeds_by(leavers, start, day)
    == leavers.sum(leaver => leaver.set_aside)
      + leavers.sum(leaver => resold_for(leaver, village.resales, start, day))

  if leavers.size > 0 { proceeds_add_up(leavers[..leavers.size - 1], village, day) }
}

spec fn resold_for(leaver: Leaver, resales: [Resale], start: Date, day: Date) -> Money {
  resale = resale_of(resales, leaver.contract.id) else return 0
  if start <= resale.date <= day { resale.proceeds } else { 0 }
}
