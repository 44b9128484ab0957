// Short ways for tests to write records, and to read their plans.
import time { Date }
import ./plan { Plan }
import ./records {
  Amount, Basis, Cash, Contract, Departure, Funding, Hardship, Payment, Resale, Village,
}

pub fn day(text: Str) -> Date { Date.parse(text) else panic("a test's date is valid") }

// A contract with no fees, so that its refund is its entry payment.
pub fn contract(id: Str, entry_payment: Amount, funding: Funding = :queue) -> Contract {
  Contract {
    id,
    resident: "Resident {id}",
    home: "Home {id}",
    moved_in: day("2020-01-15"),
    entry_payment,
    funding,
  }
}

// A village whose plan begins in January 2027.
pub fn village(opening_cash: Amount = 0) -> Village {
  Village { month: day("2027-01-01").year_month(), opening_cash }
}

pub fn add_leaver(edit records: Village, take terms: Contract, left: Str) {
  records.departures.push(Departure { contract: terms.id, date: day(left) })
  records.contracts.push(terms)
}

pub fn add_cash(edit records: Village, date: Str, amount: Amount) {
  records.cash.push(Cash { date: day(date), amount })
}

pub fn add_resale(edit records: Village, id: Str, date: Str, proceeds: Amount) {
  records.resales.push(Resale { contract: id, date: day(date), proceeds })
}

pub fn add_expected_cash(edit records: Village, date: Str, amount: Amount) {
  records.cash.push(Cash { date: day(date), amount, expected: true })
}

pub fn add_expected_resale(edit records: Village, id: Str, date: Str, proceeds: Amount) {
  records.resales.push(Resale { contract: id, date: day(date), proceeds, expected: true })
}

pub fn guaranteed(take terms: Contract, date: Str) -> Contract {
  Contract { ..terms, guarantee: :date(day(date)) }
}

pub fn add_hardship(edit records: Village, id: Str, date: Str, amount: Amount) {
  records.hardships.push(Hardship { contract: id, date: day(date), amount, reason: "care" })
}

pub fn add_payment(edit records: Village, id: Str, date: Str, amount: Amount, basis: Basis) {
  records.payments.push(Payment { contract: id, date: day(date), amount, basis })
}

// The whole plan's payments, one to a line.
pub fn payments(records: Village) -> List<Text> {
  Plan.of(records).months
    .flat_map(month => month.payments)
    .map(payment => "{payment.date} {payment.contract} {payment.amount} {payment.basis}")
}
