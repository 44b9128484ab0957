// What a resident relies on, checked on the finished plans of generated villages.
import random
import time { Date, YearMonth }
import ./generated { Income, Smallest, generated_village }
import ./plan { Plan }
import ./records {
  Amount, Basis, Contract, Departure, Fee, Hardship, Money, Payment, Resale, Village,
}
import ./samples

fn payments_in(plan: Plan) -> List<Payment> { plan.months.flat_map(month => month.payments) }

fn total(payments: [Payment]) -> Money { payments.sum(payment => payment.amount) }

// Records the first month's payments, and moves on to the next.
fn pay_first_month(edit records: Village) {
  month = Plan.of(records).months[0]
  records.payments.extend(month.payments)
  records.opening_cash = month.cash_left
  records.month = records.month.plus_months(1) else panic("it's near 2027")
}

test "every cent that comes in is paid out or left over" (seed: u64) {
  records = generated_village(seed, :firm, each(:no_smallest, :smallest))
  plan = Plan.of(records)
  var cash: Money = records.opening_cash
  for month in plan.months {
    cash += month.received - total(month.payments)
    expect cash == month.cash_left
  }

  start = records.month.first_day()
  expect plan.months.sum(month => month.received)
    == records.cash.filter(one => one.date >= start).sum(one => one.amount)
      + records.resales.filter(one => one.date >= start).sum(one => one.proceeds)
}

// The cash that's in hand at the end of a day.
fn cash_on(day: Date, records: Village, plan: Plan) -> Money {
  start = records.month.first_day()
  records.opening_cash
    + records.cash.filter(one => start <= one.date <= day).sum(one => one.amount)
    + records.resales.filter(one => start <= one.date <= day).sum(one => one.proceeds)
    - total(payments_in(plan).filter(one => one.date <= day))
}

test "a date is missed only if the village has no cash left at the end of that day" {
  seed = u64(each(0..3000))
  records = generated_village(seed, :firm, each(:no_smallest, :smallest))
  plan = Plan.of(records)
  for miss in plan.missed { expect cash_on(miss.deadline, records, plan) == 0 }
}

test "a smallest payment never leaves a date shorter, when every date is in the look-ahead" {
  seed = u64(each(0..3000))
  without = generated_village(seed, :firm, :no_smallest)
  records = generated_village(seed, :firm, :smallest)
  missed_without = Plan.of(Village { ..without, look_ahead_months: none }).missed
  for miss in Plan.of(Village { ..records, look_ahead_months: none }).missed {
    expect missed_without.any(
      one => one.contract == miss.contract and one.shortfall >= miss.shortfall
    )
  }
}

test "having the only coming date never costs a resident a first month's advance or turn" {
  seed = u64(each(0..1000))
  var records = generated_village(seed, :firm, :stalled)
  for edit terms in records.contracts {
    if terms.id != "overdue" { terms.guarantee = none }
  }

  without = Plan.of(records).months[0].payments
  first = without.first_where(one => one.basis is :advance | :queue) else return
  for edit terms in records.contracts {
    if terms.id == first.contract and terms.guarantee is none {
      terms.guarantee = :date(samples.day("2027-11-30"))
    }
  }

  expect Plan.of(records).months[0].payments.has(first)
}

test "no payment uses money that's dated after it, or a tied resident's share of their home" {
  seed = u64(each(0..3000))
  expect_homes_to_pay_first(generated_village(seed, :firm, each(:no_smallest, :smallest)))
}

test "a home pays its resident first, even if a fee is lowered after its proceeds are shared out" {
  seed = u64(each(0..1000))
  var records = generated_village(seed, :firm, each(:no_smallest, :smallest))
  for terms in records.contracts {
    records.fees.push(Fee { contract: terms.id, amount: terms.entry_payment.div(3, :down) })
  }

  for _ in 0..each(2, 6) { pay_first_month(edit records) }
  paid_by_home = records.payments.filter(one => one.basis is :own_home).map(one => one.contract)
  records.fees.retain(fee => not paid_by_home.has(fee.contract))
  expect_homes_to_pay_first(records)
}

fn expect_homes_to_pay_first(records: Village) {
  plan = Plan.of(records)
  for day in payments_in(plan).map(payment => payment.date) {
    expect cash_on(day, records, plan) >= 0
    made = records.payments + payments_in(plan).filter(one => one.date <= day)
    for resale in records.resales {
      is_tied = records.contracts.any(one => one.id == resale.contract and one.funding is :own_home)
      if not is_tied or resale.date > day { continue }

      // By now they've had all of the proceeds, or all of their refund.
      own = made.filter(one => one.contract == resale.contract)
      has_had_share = total(own.filter(one => one.basis is :own_home)) == resale.proceeds
        or plan.standings.any(
          one => one.contract == resale.contract and one.refund.amount <= total(own)
        )
      if has_had_share { continue }

      // Or else the rest was spent before the plan, and they're first in line for all common cash.
      expect records.payments.any(one => one.contract == resale.contract and one.basis is :own_home)
      expect cash_on(day, records, plan) == 0
      expect payments_in(plan).all(one => one.date > day or one.basis is :own_home)
    }
  }
}

test "the first month pays no more than its firm money" {
  seed = u64(each(0..3000))
  records = generated_village(seed, :expected, each(:no_smallest, :smallest))
  var firm = copy records
  firm.cash.retain(one => not one.expected)
  firm.resales.retain(one => not one.expected)
  plan = Plan.of(records)
  for payment in plan.months[0].payments { expect cash_on(payment.date, firm, plan) >= 0 }
}

test "a standing agrees with the payments, and advances come off the final refund exactly" (
  seed: u64,
) {
  records = generated_village(seed, :firm, each(:no_smallest, :smallest))
  plan = Plan.of(records)
  for standing in plan.standings {
    own = (records.payments + payments_in(plan)).filter(one => one.contract == standing.contract)
    advances = total(own.filter(payment => payment.basis is :advance))
    expect standing.advances == advances
    expect standing.final_refund == standing.refund.amount - advances
    expect total(own) - advances + standing.unfunded - (standing.overpaid else 0)
      == standing.final_refund
    expect (standing.overpaid is not none) == (total(own) > standing.refund.amount)
  }
}

test "the places that are shown are the order in which turns come" (seed: u64) {
  plan = Plan.of(generated_village(seed, :firm, each(:no_smallest, :smallest)))
  for turn in payments_in(plan).filter(payment => payment.basis is :queue) {
    place = plan.standings.first_where(one => one.contract == turn.contract)?.place
    for other in plan.standings {
      other_place = other.place else continue
      if place is some(own_place) and own_place <= other_place { continue }
      expect other.paid_in_full_on is some(date) and date <= turn.date
    }
  }
}

test "the order of the records doesn't matter" (seed: u64) {
  records = generated_village(seed, each(Income.all), each(:no_smallest, :smallest))
  var shuffled = copy records, rng = random.new(seed)
  rng.shuffle(edit shuffled.contracts)
  rng.shuffle(edit shuffled.departures)
  rng.shuffle(edit shuffled.resales)
  rng.shuffle(edit shuffled.cash)
  rng.shuffle(edit shuffled.hardships)
  rng.shuffle(edit shuffled.fees)
  rng.shuffle(edit shuffled.payments)
  expect Plan.of(shuffled) == Plan.of(records)
}

test "recording a month's payments and planning again changes nothing" {
  seed = u64(each(0..3000))
  var records = generated_village(seed, :firm, each(Smallest.all))
  expected = records.payments + payments_in(Plan.of(records))
  for _ in 0..18 { pay_first_month(edit records) }
  expect records.payments == expected
}

// With each hardship doubled, a payday often makes advances that are alike.
fn with_twin_hardships(records: Village) -> Village {
  Village { ..records, hardships: records.hardships + records.hardships }
}

test "a plan's own payments are accepted once, and refused if they're copied in again" {
  seed = u64(each(0..1000))
  var records = with_twin_hardships(generated_village(seed, :firm, each(:no_smallest, :smallest)))
  for _ in 0..6 { pay_first_month(edit records) }
  expect refusal_of(records) is none
  for payment in records.payments {
    var repeated = copy records
    repeated.payments.push(payment)
    if payment.basis is :advance {
      for _ in records.hardships { repeated.payments.push(payment) }
    }

    expect refusal_of(repeated) is some(message)
      and message.contains("{payment.contract} has a repeated payment on {payment.date}")
  }
}

fn refusal_of(records: Village) -> Text? {
  _ = Plan.of(records) catch e { return "{e}" }
  none
}

test "a fee against someone who's been paid in full changes nobody's payments" {
  seed = u64(each(0..1000))
  var records = generated_village(seed, :firm, each(:no_smallest, :smallest))
  for _ in 0..each(0, 2, 5) { pay_first_month(edit records) }
  expect_fees_to_change_nothing(records)
}

test "with expected money, a fee against someone who's been paid in full changes no payments" {
  seed = u64(each(0..1000))
  expect_fees_to_change_nothing(generated_village(seed, :expected, each(:no_smallest, :smallest)))
}

fn expect_fees_to_change_nothing(records: Village) {
  plan = Plan.of(records)
  for standing in plan.standings.filter(one => one.owed == 0) {
    amounts: List<Amount> = [0.01, standing.refund.amount, standing.refund.entry_payment + 1]
    for amount in amounts {
      var billed = copy records
      billed.fees.push(Fee { contract: standing.contract, amount })
      expect Plan.of(billed).months == plan.months
    }
  }
}

test "the generated villages reach every kind of outcome" {
  plans = List.filled_by(400, seed => Plan.of(generated_village(u64(seed), :firm, :no_smallest)))
  for basis in Basis.all {
    expect plans.count(plan => payments_in(plan).any(payment => payment.basis == basis)) >= 40
  }

  expect plans.count(
    plan => plan.months.any(month => month.payments.any(one => one.date < month.payday))
  ) >= 40
  expect plans.count(plan => plan.first_missed() is not none) >= 40
  expect plans.count(plan => not plan.overdue.is_empty()) >= 20
  expect plans.count(plan => plan.standings.any(one => one.overpaid is not none)) >= 20
  expect plans.count(plan => plan.months.any(month => month.is_cash_held)) >= 40
}

test "a delay often changes the generated villages' payments, and puts dates at risk" {
  villages = List.filled_by(400, seed => generated_village(u64(seed), :expected, :no_smallest))
  expect villages.count(records => {
    var on_time = Village { ..records, delay_months: 0 }
    for edit resale in on_time.resales { resale.delay_months = none }
    for edit cash in on_time.cash { cash.delay_months = none }
    payments_in(Plan.of(on_time)) != payments_in(Plan.of(records))
  }) >= 40

  expect villages.count(records => not Plan.of(records).at_risk.is_empty()) >= 40
}

test "a smallest payment often changes the generated villages' payments" {
  expect List.filled_by(400, seed => u64(seed)).count(seed => {
    payments_in(Plan.of(generated_village(seed, :firm, :smallest)))
      != payments_in(Plan.of(generated_village(seed, :firm, :no_smallest)))
  }) >= 40
}

test "the generated villages have every kind of record" {
  villages = List.filled_by(400, seed => generated_village(u64(seed), :firm, :no_smallest))
  for basis in Basis.all {
    expect villages.count(one => one.payments.any(payment => payment.basis == basis)) >= 5
  }

  expect villages.count(one => one.resales.any(resale => resale.date.year < 2027)) >= 40
  expect villages.count(one => one.payments.count(payment => payment.basis is :own_home) > 1) >= 10
  expect villages.count(one => one.cash.any(cash => cash.date.year < 2027)) >= 40
  expect villages.count(one => one.departures.size < one.contracts.size) >= 40

  contracts = villages.flat_map(one => one.contracts)
  expect contracts.count(terms => terms.guarantee is some(:months_after_leaving(_))) >= 40
  expect Set.of(contracts.map(terms => terms.moved_in)).size == 4

  refunds = villages.flat_map(one => Plan.of(one).standings).map(standing => standing.refund)
  expect refunds.count(refund => refund.exit_fee > 0) >= 40
  expect refunds.count(refund => refund.other_fees > 0) >= 40
  expect refunds.count(refund => refund.amount.units % 100 != 0) >= 40
}

// The generated villages are small and near 2027. This one takes any dates and amounts at all.
test "any records give a plan or a reason, and never an overpayment" (
  month: YearMonth,
  opening_cash: Amount,
  people: List<(Contract, Date, Date, Amount, Amount)>,
  delay_months: Size,
  smallest_payment: Amount,
) {
  var records = Village { month, opening_cash }
  if each(false, true) { records.smallest_payment = smallest_payment }
  for number, (terms, one, other, proceeds, advance) in people {
    id = "{number}"
    left = max(terms.moved_in, min(one, other))
    records.contracts.push(Contract { ..terms, id })
    records.departures.push(Departure { contract: id, date: left })
    records.resales.push(Resale { contract: id, date: max(left, max(one, other)), proceeds })
    records.hardships.push(Hardship { contract: id, date: other, amount: advance, reason: "care" })
  }

  if each(false, true) {
    records.delay_months = delay_months
    for edit resale in records.resales { resale.expected = resale.date >= month.first_day() }
  }

  plan = Plan.of(records) catch _ { return }
  for terms in records.contracts {
    expect total(payments_in(plan).filter(one => one.contract == terms.id)) <= terms.entry_payment
  }
}
