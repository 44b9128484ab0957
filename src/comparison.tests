// Compares the plans of generated villages with what the slow model in model.tests does.
import random
import ./generated { Income, Smallest, generated_village }
import ./misses { Miss }
import ./model { Model, months_to_run, position, slipped }
import ./plan { Plan }
import ./records { Payment, Village }
import ./standings { IfLate }

test "a plan makes the same payments as the model" {
  set_time_limit(120s)
  seed = u64(each(0..3000))
  expect_same_payments(generated_village(seed, each(Income.all), each(:no_smallest, :smallest)))
}

test "a plan pays as the model does while the cash is too little for someone who's overdue" {
  seed = u64(each(0..1500))
  expect_same_payments(generated_village(seed, each(Income.all), :stalled))
}

fn expect_same_payments(records: Village) {
  var model = Model.new(records)
  for month in 0..=months_to_run { model.run_month(month) }
  expect Plan.of(records).months.flat_map(month => month.payments) == model.paid
}

test "a plan's months and standings end up as the model's do" {
  set_time_limit(120s)
  seed = u64(each(0..1000))
  records = generated_village(seed, each(Income.all), each(Smallest.all))
  plan = Plan.of(records)
  var model = Model.new(records)
  for month in 0..=months_to_run {
    model.run_month(month)
    listed = plan.months.first_where(one => one.payday == model.payday(month)) else continue
    expect listed.cash_left == model.cash
    expect (listed.expected else 0) == model.expected_in(month)
    hold = model.hold(month)
    is_too_little = model.cash < records.smallest_payment and hold is none
    expect listed.is_cash_held
      == (model.cash > 0 and model.is_anyone_waiting(month) and not is_too_little)
    expect listed.held_from == hold.map(one => one.0) and listed.held_for == hold.map(one => one.1)
  }

  for person in model.people {
    standing =
      plan.standings.first_where(one => one.contract == person.id) else panic("it has left")
    last_paid_on = model.paid.last_where(one => one.contract == person.id)?.date
    expect standing.unfunded == person.owed
    expect standing.paid_in_full_on == if person.owed == 0 { last_paid_on } else { none }
  }
}

test "a place goes to everyone who has joined the queue, unless their own home will pay them" {
  seed = u64(each(0..1000))
  records = generated_village(seed, each(Income.all), each(:no_smallest, :smallest))
  model = Model.new(records)
  var after_resales = copy model

  // The rest of a share is as good as paid.
  after_resales.cash += model.people.sum(one => one.owed)
  for edit person in after_resales.people { person.deadline = none }
  after_resales.pay_what_must_be_paid(0)
  waiting = after_resales.people.filter(one => {
    one.owed > 0 and one.joins_on() is some(date) and date <= model.payday(0)
  })

  placed = Plan.of(records).standings.filter(one => one.place is not none)
  expect placed.map(one => one.contract) == waiting.map(one => one.id)
  for at, standing in placed { expect standing.place == at + 1 }
}

// The advances and turns that were paid while a passed date was unpaid. They keep the cash from
// building up for that date as soon, which can change what's left for their own resident's.
fn paid_past_a_date(plan: Plan) -> List<Payment> {
  plan.months.flat_map(month => month.payments).filter(payment => {
    payment.basis is :advance | :queue and plan.standings.any(one => {
      is_settled = one.owed == 0 or (one.paid_in_full_on is some(date) and date <= payment.date)
      one.deadline is some(deadline) and deadline < payment.date and not is_settled
    })
  })
}

test "a date is missed only if it would be with no queue and no advances, and by as much" {
  seed = u64(each(0..1000))
  base = generated_village(seed, each(Income.all), each(Smallest.all))
  records = Village { ..base, look_ahead_months: none }
  var model = Model.new(records)
  for month in 0..=months_to_run { model.pay_what_must_be_paid(month) }

  var expected = List<Miss>()
  for person in Model.new(records).people {
    deadline = person.deadline else continue
    in_time = model.paid.filter(one => one.contract == person.id and one.date <= deadline)
    shortfall = person.owed - in_time.sum(one => one.amount)
    if shortfall > 0 {
      expected.push(Miss { contract: person.id, deadline, shortfall })
    }
  }

  expected.sort_by(miss => miss.deadline)
  plan = Plan.of(records)
  expect plan.overdue == expected.filter(miss => miss.deadline.year < 2027)
  own = paid_past_a_date(plan)
  expect plan.missed.filter(miss => not has_had_one(miss, own))
    == expected.filter(miss => miss.deadline.year >= 2027 and not has_had_one(miss, own))
}

fn has_had_one(miss: Miss, payments: [Payment]) -> Bool {
  payments.any(one => one.contract == miss.contract and one.date < miss.deadline)
}

// Each of these is planned anew, so it has the queue order that the real dates give.
test "however expected money slips, the first month's advances and turns leave no date shorter" {
  seed = u64(each(0..3000))
  records = generated_village(seed, :expected, each(Smallest.all))
  plan = Plan.of(records)
  first = plan.months[0]

  // A resident's own advance never counts as costing them their date.
  own = paid_past_a_date(plan).filter(one => one.date == first.payday and one.basis is :advance)
  advanced = own.map(one => one.contract)
  var rng = random.new(seed)
  for _ in 0..5 {
    actual = slipped(records, first.payday, (planned, late) => {
      days = planned.through(late)
      between = days[rng.below(days.size)]
      [planned, between, late][rng.below(3)]
    })

    var unpaid = Model.new(actual)
    unpaid.pay_what_must_be_paid(0)
    var paid = copy unpaid
    for one in first.payments.filter(one => one.basis is :advance | :queue) {
      paid.pay(position(paid.people, one.contract), one.date, one.amount, one.basis)
    }

    for month in 1..=months_to_run {
      unpaid.pay_what_must_be_paid(month)
      paid.pay_what_must_be_paid(month)
    }

    for date in paid.people.filter_map(one => one.deadline) {
      expect paid.short_on(date, advanced) <= unpaid.short_on(date, advanced)
    }
  }
}

test "what's at risk comes from the plan with every expected record firm on its late date" {
  seed = u64(each(0..3000))
  records = generated_village(seed, :expected, each(:no_smallest, :smallest))
  today = records.month.last_day()
  late_records = slipped(records, today, (_, late_date) => late_date)
  plan = Plan.of(records)
  late = Plan.of(late_records)
  expect plan.at_risk == late.missed.filter(miss => {
    not plan.missed.any(one => one.contract == miss.contract and one.shortfall >= miss.shortfall)
  })

  has_delay = late_records != slipped(records, today, (planned, _) => planned)
  for one in late.standings {
    standing = plan.standings.first_where(own => own.contract == one.contract) else panic("it left")
    outcome = IfLate { unfunded: one.unfunded, paid_in_full_on: one.paid_in_full_on }
    expect standing.if_late == if has_delay { outcome } else { none }
  }
}
