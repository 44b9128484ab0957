// Short ways for tests to write records.
import time { Date }
import ./records { Amount, Contract, Funding }

pub fn day(text: Str) -> Date { Date.parse(text) else panic("a test's date is valid") }

// A contract with no fees, so that its refund is its entry payment.
pub fn contract(id: Str, entry_payment: Amount, funding: Funding = :queue) -> Contract {
  Contract {
    id,
    resident: "Resident {id}",
    home: "Home {id}",
    moved_in: day("2020-01-15"),
    entry_payment,
    funding,
  }
}
