import ./records { ExitFee }
import ./samples { contract, day }

fn three_percent_a_year(entry_payment: Amount) -> Contract {
  exit_fee = ExitFee { percent_per_year: 3, max_percent: 30 }
  Contract { ..contract("a", entry_payment), exit_fee }
}

test "the exit fee and other fees come off the entry payment" {
  expect Refund.of(three_percent_a_year(400_000), day("2024-07-15"), 1250.50)
    == Refund { entry_payment: 400_000, exit_fee: 54_000, other_fees: 1250.50, amount: 344_749.50 }
}

test "only whole months count, up to the contract's cap" {
  terms = three_percent_a_year(400_000)
  expect exit_fee_at(terms, day("2020-01-15")) == 0
  expect exit_fee_at(terms, day("2020-02-14")) == 0
  expect exit_fee_at(terms, day("2020-02-15")) == 1000
  expect exit_fee_at(terms, day("2030-01-14")) == 119_000
  expect exit_fee_at(terms, day("9999-12-31")) == 120_000
}

test "a month isn't whole until the day of moving in comes round, even if it's a short one" {
  terms = Contract { ..three_percent_a_year(400_000), moved_in: day("2027-01-31") }
  expect exit_fee_at(terms, day("2027-02-28")) == 0
  expect exit_fee_at(terms, day("2027-03-01")) == 1000
  expect exit_fee_at(terms, day("2027-03-30")) == 1000
  expect exit_fee_at(terms, day("2027-03-31")) == 2000
  expect exit_fee_at(terms, day("2027-04-30")) == 2000
  expect exit_fee_at(terms, day("2028-02-29")) == 12_000

  leap_day = Contract { ..terms, moved_in: day("2024-02-29") }
  expect exit_fee_at(leap_day, day("2024-03-29")) == 1000
  expect exit_fee_at(leap_day, day("2025-02-28")) == 11_000
}

test "a fraction of a cent goes to the resident" {
  expect exit_fee_at(three_percent_a_year(103.99), day("2020-02-15")) == 0.25
}

test "fees above the entry payment leave no refund" {
  expect Refund.of(contract("a", 100), day("2021-01-01"), 100.01).amount == 0
}

test "staying longer never raises a refund" (
  terms: Contract,
  one: Date,
  other: Date,
  fees: Amount,
) {
  sooner = max(terms.moved_in, min(one, other))
  later = max(sooner, max(one, other))
  expect Refund.of(terms, later, fees).amount <= Refund.of(terms, sooner, fees).amount
}
