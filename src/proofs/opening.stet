// What the proofs about the opening position need.
part of opening

import ../recorded { has_recorded_resale }
import ../records { Departure, Fee }

// Each of these says that a file has all the records of one kind that name its contract, and no
// others.
spec fn has_contracts(files: Map<Text, File>, contracts: [Contract]) -> Bool {
  every id, file in files { file.contract.id == id and contracts.has(file.contract) }
}

spec fn has_departures(files: Map<Text, File>, departures: [Departure]) -> Bool {
  (every one in departures {
    files.get(one.contract) is some(file) and file.left == one.date
  })
    and every id, file in files {
      if file.left is some(left) {
        any one in departures { one.contract == id and one.date == left }
      }
    }
}

spec fn has_fees(files: Map<Text, File>, fees: [Fee]) -> Bool {
  every id, file in files { file.fees == fees_of(fees, id) }
}

spec fn has_resales(files: Map<Text, File>, resales: [Resale]) -> Bool {
  resales.all_distinct(resale => resale.contract)
    and (every one in resales {
      files.get(one.contract) is some(file) and file.left is not none
    })
    and every id, file in files { file.resale == resale_of(resales, id) }
}

spec fn has_hardships(files: Map<Text, File>, hardships: [Hardship]) -> Bool {
  every id, file in files {
    file.hardships == hardships.filter(one => one.contract == id)
  }
}

spec fn has_payments(files: Map<Text, File>, payments: [Payment]) -> Bool {
  every id, file in files { file.payments == payments.filter(one => one.contract == id) }
}

// Each home that's resold has the date of its last resale, and no other home has one.
spec fn has_last_resales(dates: Map<Text, Date>, leavers: [Leaver]) -> Bool {
  (every leaver in leavers {
    if leaver.resale is some(resale) {
      dates.get(leaver.contract.home) is some(last) and resale.date <= last
    }
  })
    and every home, last in dates {
      any leaver in leavers { leaver.contract.home == home and leaver.resale?.date == last }
    }
}

// Each resale is the only one of some leaver.
spec fn are_shared_out(resales: [Resale], leavers: [Leaver]) -> Bool {
  resales.all_distinct(resale => resale.contract) and every resale in resales {
    any leaver in leavers { leaver.contract.id == resale.contract }
  }
}

proof fn resales_add_up(leavers: [Leaver], resales: [Resale], start: Date, day: Date) {
  require leavers.all_distinct(leaver => leaver.contract.id), are_shared_out(resales, leavers)
  claim leavers.sum(leaver => resold_for(leaver, resales, start, day))
    == resold_by(resales, start, day)

  if resales.last() is some(last)
      and leavers.find_where(one => one.contract.id == last.contract) is some(at) {
    others = resales[..resales.size - 1]
    resales_add_up(leavers, others, start, day)
    sum_differs_at(
      leavers,
      at,
      leaver => resold_for(leaver, resales, start, day).units,
      leaver => resold_for(leaver, others, start, day).units,
    )
  }
}

proof fn proceeds_add_up(leavers: [Leaver], village: Village, day: Date) {
  spec start = village.month.first_day()

  require start <= day, every leaver in leavers { has_recorded_resale(leaver, village) }

  claim proceeds_by(leavers, day)
    == leavers
        .filter_map(leaver => leaver.resale)
        .sum(resale => if resale.date < start { resale.proceeds } else { 0 })
      + leavers.sum(leaver => resold_for(leaver, village.resales, start, day))

  if leavers.size > 0 { proceeds_add_up(leavers[..leavers.size - 1], village, day) }
}

spec fn resold_for(leaver: Leaver, resales: [Resale], start: Date, day: Date) -> Money {
  resale = resale_of(resales, leaver.contract.id) else return 0
  if start <= resale.date <= day { resale.proceeds } else { 0 }
}
