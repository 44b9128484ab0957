// These tests import the library by its name, so they see only what another project would.
import exit_refunds {
  BadRecords, Cash, Contract, Departure, ExitFee, Fee, Hardship, IfLate, Miss, Month, Payment, Plan,
  Refund, Resale, Village,
}
import ./samples { day }

fn with_every_record() -> Village {
  terms = Contract {
    id: "a",
    resident: "Ada",
    home: "1 Acacia Walk",
    moved_in: day("2025-06-01"),
    entry_payment: 100,
    funding: :own_home,
    exit_fee: ExitFee { percent_per_year: 10 },
    guarantee: :months_after_leaving(7),
  }

  Village {
    month: day("2027-01-01").year_month(),
    contracts: [terms],
    departures: [Departure { contract: "a", date: day("2026-06-01") }],
    fees: [Fee { contract: "a", amount: 5 }],
    resales: [Resale { contract: "a", date: day("2027-01-10"), proceeds: 70 }],
    cash: [Cash { date: day("2027-01-20"), amount: 8 }],
    hardships: [Hardship { contract: "a", date: day("2026-07-01"), amount: 15, reason: "care" }],
    payments: [Payment { contract: "a", date: day("2026-07-31"), amount: 15, basis: :advance }],
  }
}

test "a caller can write every kind of record, and read every part of the plan" {
  plan = Plan.of(with_every_record())
  expect plan.first_missed() == Miss { contract: "a", deadline: day("2027-01-01"), shortfall: 70 }

  [standing] = plan.standings else panic("one resident has left")
  expect standing.status is :own_home
  expect standing.refund == Refund { entry_payment: 100, exit_fee: 10, other_fees: 5, amount: 85 }

  payday = day("2027-01-31")
  payments: List<Payment> = [Payment { contract: "a", date: payday, amount: 70, basis: :own_home }]
  expect plan.months
    == [Month { payday, received: 78, payments, cash_left: 8, is_cash_held: false }]
}

test "a caller can mark money as expected, and see what's at risk" {
  var records = Village { ..with_every_record(), delay_months: 1 }
  records.contracts[0].guarantee = :date(day("2027-02-28"))
  records.resales[0].expected = true
  plan = Plan.of(records)
  expect plan.at_risk == [Miss { contract: "a", deadline: day("2027-02-28"), shortfall: 62 }]
  expect plan.standings[0].if_late == IfLate { unfunded: 0, paid_in_full_on: day("2027-03-31") }
  expect plan.months[1].expected == 70
}

test "a caller can set the smallest payment" {
  var records = Village { ..with_every_record(), opening_cash: 5, resales: [] }
  records.contracts[0].funding = :queue
  records.contracts[0].guarantee = none
  records.smallest_payment = 13
  expect Plan.of(records).standings[0].unfunded == 57

  records.smallest_payment = 13.01
  expect Plan.of(records).standings[0].unfunded == 70
}

test "a caller can tell why records are refused" {
  records = Village { ..with_every_record(), contracts: [] }
  expect Plan.of(records) fails BadRecords.contract("a", :unknown_id)
}
