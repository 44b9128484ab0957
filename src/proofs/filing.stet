// What claims say about the files.
part of filing

import ../recorded { fees_of, resale_of }
import ../records { Departure, Fee }

// Each of these says that a file has all the records of one kind that name its contract, and no
// others.
spec fn has_contracts(files: Map<Text, File>, contracts: [Contract]) -> Bool {
  every id, file in files { file.contract.id == id and contracts.has(file.contract) }
}

spec fn has_departures(files: Map<Text, File>, departures: [Departure]) -> Bool {
  (every one in departures {
    files.get(one.contract) is some(file) and file.left == one.date
  })
    and every id, file in files {
      if file.left is some(left) {
        any one in departures { one.contract == id and one.date == left }
      }
    }
}

spec fn has_fees(files: Map<Text, File>, fees: [Fee]) -> Bool {
  every id, file in files { file.fees == fees_of(fees, id) }
}

spec fn has_resales(files: Map<Text, File>, resales: [Resale]) -> Bool {
  resales.all_distinct(resale => resale.contract)
    and (every one in resales {
      files.get(one.contract) is some(file) and file.left is not none
    })
    and every id, file in files { file.resale == resale_of(resales, id) }
}

spec fn has_hardships(files: Map<Text, File>, hardships: [Hardship]) -> Bool {
  every id, file in files {
    file.hardships == hardships.filter(one => one.contract == id)
  }
}

spec fn has_payments(files: Map<Text, File>, payments: [Payment]) -> Bool {
  every id, file in files { file.payments == payments.filter(one => one.contract == id) }
}
