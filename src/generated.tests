// Makes small, crowded villages from a seed. Most amounts are whole dollars and there are few
// dates, so ties and exact fits are common.
import random { Rng }
import time { Date }
import ./records {
  Amount, Basis, Cash, Contract, Departure, ExitFee, Fee, Hardship, Money, Payment, Rate, Resale,
  Village,
}
import ./refund { Refund }
import ./samples { add_hardship, add_leaver, add_payment, contract, day, guaranteed, village }

pub type Income =
  | firm      // No money is marked as expected.
  | expected  // Much of it is, and there are more guarantees and cash records.

pub type Smallest =
  | no_smallest  // There's no smallest payment.
  | smallest     // It's about the size of the other amounts.
  | stalled      // It's large, and the cash is often too little for someone who's overdue.

// Its records are always valid. Every kind of village for one seed begins with the same residents.
pub fn generated_village(seed: u64, income: Income, smallest: Smallest) -> Village {
  records = match income {
    :firm => firm_village(seed)
    :expected => with_expected_money(firm_village(seed), seed)
  }

  match smallest {
    :no_smallest => records
    :smallest => with_smallest(records, seed)
    :stalled => with_stalled_cash(records, seed)
  }
}

fn firm_village(seed: u64) -> Village {
  var rng = random.new(seed)
  var records = village(amount(edit rng))
  if rng.below(4) == 0 { records.look_ahead_months = rng.below(4) }
  for _ in 0..rng.below(5) {
    date = soon_after(day("2026-12-01"), edit rng)
    records.cash.push(Cash { date, amount: amount(edit rng) })
  }

  for number in 0..rng.below(9) { add_resident(edit records, "{number}", edit rng) }
  while rng.below(4) == 0 { add_partly_paid_home(edit records, edit rng) }
  records
}

fn with_expected_money(base: Village, seed: u64) -> Village {
  var records = copy base, rng = random.new(~seed)
  start = records.month.first_day()
  records.delay_months = rng.below(7)
  for edit terms in records.contracts {
    if terms.guarantee is none and rng.below(2) == 0 {
      terms.guarantee = :months_after_leaving(3 + rng.below(7))
    }
  }

  for _ in 0..2 {
    records.cash.push(Cash { date: soon_after(start, edit rng), amount: amount(edit rng) })
  }

  for edit resale in records.resales {
    resale.expected = resale.date >= start and rng.below(3) > 0
    if resale.expected and rng.below(3) == 0 { resale.delay_months = rng.below(7) }
  }

  for edit cash in records.cash {
    cash.expected = cash.date >= start and rng.below(3) > 0
    if cash.expected and rng.below(3) == 0 { cash.delay_months = rng.below(7) }
  }

  records
}

fn with_smallest(records: Village, seed: u64) -> Village {
  var rng = random.new(seed ^ 0x5555)
  Village { ..records, smallest_payment: 1 + amount(edit rng) }
}

// Cash that's too little for the overdue resident could still pay all of a small hardship or
// refund.
fn with_stalled_cash(base: Village, seed: u64) -> Village {
  var records = copy base, rng = random.new(seed ^ 0xaaaa)
  records.smallest_payment = Money.units(100 * (10 + rng.below(30)))
  overdue = guaranteed(contract("overdue", 10 + amount(edit rng)), "2026-12-31")
  add_leaver(edit records, overdue, "2026-12-01")
  for departure in copy records.departures {
    if rng.below(2) == 0 { continue }
    add_hardship(edit records, departure.contract, "2027-01-01", amount(edit rng).div(3, :down))
  }

  records
}

fn add_resident(edit records: Village, id: Str, edit rng: Rng) {
  left = soon_after(day("2026-10-01"), edit rng)
  terms = generated_contract(id, left, edit rng)
  records.contracts.push(terms)
  while rng.below(4) == 0 {
    records.fees.push(Fee { contract: id, amount: amount(edit rng).div(4, :down) })
  }

  if rng.below(12) == 0 { return }  // This one is staying.
  records.departures.push(Departure { contract: id, date: left })
  if rng.below(2) == 0 {
    date = soon_after(left, edit rng)
    records.resales.push(Resale { contract: id, date, proceeds: amount(edit rng) })
  }

  while rng.below(3) == 0 {
    date = soon_after(day("2026-11-01"), edit rng)
    records.hardships.push(Hardship {
      contract: id,
      date,
      amount: amount(edit rng),
      reason: "care",
    })
  }

  add_history(edit records, terms, left, edit rng)

  // This fee is late, so the earlier payments took no account of it.
  if records.payments.last()?.contract == id and rng.below(3) == 0 {
    records.fees.push(Fee { contract: id, amount: amount(edit rng) })
  }
}

fn generated_contract(id: Str, left: Date, edit rng: Rng) -> Contract {
  var terms = contract(id, amount(edit rng), if rng.below(2) == 0 { :queue } else { :own_home })
  terms.moved_in = day(["2020-01-15", "2024-02-29", "2026-08-31", "2026-10-01"][rng.below(4)])
  if rng.below(3) == 0 {
    percent_per_year = Rate.units(rng.below(300_000))
    terms.exit_fee = ExitFee { percent_per_year, max_percent: Rate(25 * rng.below(5)) }
  }

  terms.guarantee = match rng.below(4) {
    0 => :date(soon_after(left, edit rng))
    1 => :months_after_leaving(rng.below(10))
    else => none
  }

  terms
}

// Makes some payments from before the plan, and leaves the unpaid part of an earlier tied resale in
// the opening cash.
fn add_history(edit records: Village, terms: Contract, left: Date, edit rng: Rng) {
  date = day("2026-12-31")
  if left > date { return }

  id = terms.id
  fees = records.fees.filter(one => one.contract == id).sum(one => one.amount)
  approved =
    records.hardships.filter(one => one.contract == id and one.date <= date).sum(one => one.amount)
  var proceeds: Money = records.resales
    .filter(one => one.contract == id and one.date <= date and terms.funding is :own_home)
    .sum(one => one.proceeds)
  var owed: Money = Refund.of(terms, left, fees).amount
  for basis in Basis.all {
    most: Money = match basis {
      :own_home => proceeds
      :advance => approved
      :guarantee | :queue => if rng.below(4) == 0 { owed } else { 0 }
    }

    paid = min(amount(edit rng), min(most, owed))
    if paid == 0 or rng.below(2) == 0 { continue }
    records.payments.push(Payment { contract: id, date, amount: paid, basis })
    owed -= paid
    if basis is :own_home { proceeds -= paid }
  }

  records.opening_cash += min(proceeds, owed)
}

// A tied resident who has had some of their home's proceeds. The rest were spent.
fn add_partly_paid_home(edit records: Village, edit rng: Rng) {
  id = "{records.contracts.size}"
  left = day("2026-10-01")
  terms = Contract { ..generated_contract(id, left, edit rng), funding: :own_home }
  resold = day(["2026-10-31", "2026-12-15"][rng.below(2)])
  proceeds = amount(edit rng)
  paid = min(amount(edit rng), min(proceeds, Refund.of(terms, left, 0).amount)).div(2, :down)
  if paid == 0 { return }

  records.contracts.push(terms)
  records.departures.push(Departure { contract: id, date: left })
  records.resales.push(Resale { contract: id, date: resold, proceeds })
  add_payment(edit records, id, "2026-12-31", paid, :own_home)
  if rng.below(3) == 0 {
    add_hardship(edit records, id, "2026-11-01", amount(edit rng))
  }
}

fn amount(edit rng: Rng) -> Amount {
  cents = if rng.below(4) == 0 { [1, 50, 99][rng.below(3)] } else { 0 }
  Money.units(100 * rng.below(13) + cents)
}

// The start, middle, 28th or end of one of six months, and never before `date`.
fn soon_after(date: Date, edit rng: Rng) -> Date {
  month = date.year_month().plus_months(rng.below(6)) else panic("these dates are near 2027")
  max(date, month.first_day().with_day([1, 15, 28, 31, 31][rng.below(5)]))
}
