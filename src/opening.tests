import ./records { Basis, Cash, Contract, Departure, ExitFee, Fee }
import ./samples { add_hardship, add_leaver, add_payment, add_resale, contract, day, village }

fn with_a_queued_leaver() -> Village {
  var records = village()
  add_leaver(edit records, contract("a", 100), "2026-06-01")
  records
}

test "the queue is in order of leaving, then of moving in, then of id" {
  var records = village()
  add_leaver(edit records, contract("tied", 100, :own_home), "2025-01-01")
  add_leaver(edit records, contract("b", 100), "2026-06-01")
  add_leaver(edit records, contract("a", 100), "2026-06-01")
  add_leaver(
    edit records,
    Contract { ..contract("c", 100), moved_in: day("2010-01-01") },
    "2026-06-01",
  )
  add_leaver(edit records, contract("d", 100), "2026-05-31")
  records.contracts.push(contract("still here", 100))
  expect Opening.of(records).leavers.map(leaver => leaver.contract.id)
    == ["d", "c", "a", "b", "tied"]
}

test "all of a contract's fees come off its refund" {
  var records = with_a_queued_leaver()
  records.fees = [Fee { contract: "a", amount: 10 }, Fee { contract: "a", amount: 0.05 }]
  expect Opening.of(records).leavers[0].account.owed == 89.95
}

test "contracts, departures and fees have to agree" {
  good = with_a_queued_leaver()
  expect Opening.of(Village { ..good, contracts: good.contracts + good.contracts }) fails :contract(
    "a",
    :repeated_id,
  )
  expect Opening.of(Village {
    ..good,
    departures: good.departures + good.departures,
  }) fails :contract("a", :repeated_departure)

  expect Opening.of(Village { ..good, contracts: [] }) fails :contract("a", :unknown_id)
  expect Opening.of(Village { ..good, fees: [Fee { contract: "b", amount: 1 }] }) fails :contract(
    "b",
    :unknown_id,
  )

  too_soon = Departure { contract: "a", date: day("2020-01-14") }
  expect Opening.of(Village { ..good, departures: [too_soon] }) fails :contract(
    "a",
    :left_before_moving_in,
  )
}

test "amounts that can't be added up are refused" {
  var records = village(Money.units(Int.max_value()))
  records.cash = [Cash { date: day("2027-01-01"), amount: 0.01 }]
  expect Opening.of(records) fails :too_large
}

test "a home is resold once, after its resident leaves" {
  var records = with_a_queued_leaver()
  add_resale(edit records, "a", "2026-06-01", 100)
  expect Opening.of(records).leavers.size == 1
  expect Opening.of(Village { ..records, departures: [] }) fails :contract(
    "a",
    :resold_before_leaving,
  )
  expect Opening.of(Village {
    ..records,
    resales: records.resales + records.resales,
  }) fails :contract("a", :repeated_resale)

  records.resales[0].date = day("2026-05-31")
  expect Opening.of(records) fails :contract("a", :resold_before_leaving)
}

// "tied" left the home on June 1, and its resale is recorded under the contract "other".
fn with_another_contracts_resale(other_left: Str, resold: Str) -> Village {
  var records = village()
  add_leaver(edit records, Contract { ..contract("tied", 100, :own_home), home: "1" }, "2026-06-01")
  add_leaver(edit records, Contract { ..contract("other", 100), home: "1" }, other_left)
  add_resale(edit records, "other", resold, 100)
  records
}

test "a tied resident needs a share of their home's resale, from the day of leaving on" {
  left_out = BadRecords.contract("tied", :left_out_of_resale)
  expect Opening.of(with_another_contracts_resale("2026-06-01", "2026-06-01")) fails left_out
  expect Opening.of(with_another_contracts_resale("2030-01-01", "2030-06-01")) fails left_out
  expect Opening.of(with_another_contracts_resale("2026-01-01", "2026-05-31")).leavers.size == 2
}

test "no share of another contract's resale is needed by someone who isn't waiting for one" {
  var records = with_another_contracts_resale("2026-06-01", "2027-02-01")
  match each("not tied", "paid", "share of 0", "later share") {
    "not tied" => records.contracts[0].funding = :queue
    "paid" => add_payment(edit records, "tied", "2026-12-31", 100, :guarantee)
    "share of 0" => add_resale(edit records, "tied", "2027-02-01", 0)
    else => add_resale(edit records, "tied", "2027-09-01", 100)
  }

  expect Opening.of(records).leavers.size == 2
}

// "tied" left the home on June 1, and the contract "new" moves into it.
fn with_a_newcomer(moved_in: Str) -> Village {
  var records = village()
  add_leaver(edit records, Contract { ..contract("tied", 100, :own_home), home: "1" }, "2026-06-01")
  records.contracts.push(Contract { ..contract("new", 100), home: "1", moved_in: day(moved_in) })
  records
}

test "a tied home needs a resale if someone moves in, from the day of leaving on" {
  expect Opening.of(with_a_newcomer(each("2026-06-01", "2030-01-01"))) fails :home_filled(
    "tied",
    "new",
  )
  expect Opening.of(with_a_newcomer("2026-05-31")).leavers.size == 1
}

test "of several newcomers, the first to move in is named" {
  var records = with_a_newcomer("2026-07-01")
  records.contracts.push(Contract { ..records.contracts[1], id: "a", moved_in: day("2026-08-01") })
  if each(false, true) { records.contracts.reverse() }
  expect Opening.of(records) fails :home_filled("tied", "new")
}

test "a newcomer needs no resale from someone who isn't waiting for one" {
  var records = with_a_newcomer("2026-12-01")
  match each("not tied", "paid", "resold", "spelled another way") {
    "not tied" => records.contracts[0].funding = :queue
    "paid" => add_payment(edit records, "tied", "2026-12-31", 100, :guarantee)
    "resold" => add_resale(edit records, "tied", "2027-09-01", 100)
    else => records.contracts[1].home = "1 "
  }

  expect Opening.of(records).leavers.size == 1
}

test "someone who leaves on the day of moving in doesn't fill their own home" {
  var records = village()
  add_leaver(edit records, contract("a", 100, :own_home), "2020-01-15")
  expect Opening.of(records).leavers.size == 1
}

test "a guarantee counts from the departure, or names its date" {
  var records = village()
  add_leaver(edit records, contract("a", 100), "2026-08-31")
  records.contracts[0].guarantee = :months_after_leaving(18)
  expect Opening.of(records).leavers[0].deadline == day("2028-02-29")

  records.contracts[0].guarantee = :months_after_leaving(100_000)
  expect Opening.of(records) fails :contract("a", :guarantee_too_far)
  records.contracts[0].guarantee = :date(day("2026-08-30"))
  expect Opening.of(records) fails :contract("a", :guarantee_before_leaving)
}

fn deadline_after(left: Str, months: Size) -> Date? {
  var records = village()
  add_leaver(edit records, contract("a", 100), left)
  records.contracts[0].guarantee = :months_after_leaving(months)
  Opening.of(records).leavers[0].deadline
}

test "a guarantee in months keeps the day of leaving, or ends with a month that's too short" {
  expect deadline_after("2027-01-31", 0) == day("2027-01-31")
  expect deadline_after("2027-01-31", 1) == day("2027-02-28")
  expect deadline_after("2027-01-31", 2) == day("2027-03-31")
  expect deadline_after("2028-01-31", 1) == day("2028-02-29")
  expect deadline_after("2027-02-28", 1) == day("2027-03-28")
}

test "a hardship needs a departure" {
  var records = village()
  records.contracts.push(contract("a", 100))
  add_hardship(edit records, "a", "2027-01-01", 10)
  expect Opening.of(records) fails :contract("a", :hardship_without_departure)
}

fn after_paying(date: Str, amount: Amount, basis: Basis) -> Village {
  var records = with_a_queued_leaver()
  add_hardship(edit records, "a", "2026-07-01", 10)
  add_hardship(edit records, "a", "2027-01-01", 10)
  add_payment(edit records, "a", date, amount, basis)
  records
}

test "earlier payments have to fit the other records" {
  expect Opening.of(after_paying("2026-12-31", 100, :queue)).leavers[0].account.owed == 0
  expect Opening.of(after_paying("2026-12-31", 100.01, :queue)) fails :contract("a", :overpaid)
  expect Opening.of(after_paying("2027-01-01", 1, :queue)) fails :contract("a", :payment_not_past)
  expect Opening.of(after_paying("2026-12-31", 10.01, :advance)) fails :contract(
    "a",
    :advance_not_approved,
  )
  expect Opening.of(after_paying("2026-12-31", 1, :own_home)) fails :contract(
    "a",
    :proceeds_overdrawn,
  )
  expect Opening.of(Village {
    ..after_paying("2026-12-31", 1, :queue),
    departures: [],
    hardships: [],
  }) fails :contract("a", :payment_without_departure)
}

test "a late fee explains payments up to the entry payment less the exit fee, and no more" {
  var records = after_paying("2026-12-31", 70, :queue)
  records.contracts[0].exit_fee = ExitFee { percent_per_year: 10, max_percent: 30 }
  records.fees = [Fee { contract: "a", amount: 500 }]
  [leaver] = Opening.of(records).leavers else panic("one resident has left")
  expect leaver.account.owed == 0 and leaver.overpaid == 70

  add_payment(edit records, "a", "2026-12-31", 0.01, :queue)
  expect Opening.of(records) fails :contract("a", :overpaid)
}

test "payments that differ in their contract, date, amount or basis aren't repeats" {
  var records = after_paying("2026-12-31", 5, :queue)
  add_leaver(edit records, contract("b", 100), "2026-06-01")
  add_payment(edit records, "b", "2026-12-31", 5, :queue)
  add_payment(edit records, "a", "2026-12-30", 5, :queue)
  add_payment(edit records, "a", "2026-12-31", 5.01, :queue)
  add_payment(edit records, "a", "2026-12-31", 5, :guarantee)
  expect Opening.of(records).leavers.map(leaver => leaver.account.owed) == [79.99, 95]

  add_payment(edit records, "a", "2026-12-31", 5, :queue)
  expect Opening.of(records) fails :repeated_payment("a", _)
}

test "advances may be alike, up to the number of their own contract's hardships" {
  var records = after_paying("2026-12-31", 2, :advance)
  add_leaver(edit records, contract("b", 100), "2026-06-01")
  add_hardship(edit records, "b", "2026-07-01", 10)
  add_payment(edit records, "a", "2026-12-31", 2, :advance)
  expect Opening.of(records).leavers[0].advanced == 4

  add_payment(edit records, "a", "2026-12-31", 2, :advance)
  expect Opening.of(records) fails BadRecords.repeated_payment("a", day("2026-12-31"))
}
