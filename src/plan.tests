import ./records { Contract, Fee, Money }
import ./samples {
  add_cash, add_hardship, add_leaver, add_payment, add_resale, contract, day, guaranteed, payments,
  village,
}

test "the queue is paid in order as cash comes in" {
  var records = village(60)
  add_leaver(edit records, contract("b", 10), "2026-02-01")
  add_leaver(edit records, contract("a", 100), "2026-01-01")
  add_cash(edit records, "2027-04-30", 70)
  expect payments(records)
    == ["2027-01-31 a 60.00 queue", "2027-04-30 a 40.00 queue", "2027-04-30 b 10.00 queue"]
  expect Plan.of(records).months.map(month => month.cash_left) == [0, 20]
}

test "nobody is paid before they leave" {
  var records = village(500)
  add_leaver(edit records, contract("a", 100), "2027-03-01")
  expect payments(records) == ["2027-03-31 a 100.00 queue"]
}

test "cash from before the first month isn't counted twice" {
  var records = village(30)
  add_leaver(edit records, contract("a", 100), "2026-01-01")
  add_cash(edit records, "2026-12-31", 30)
  add_cash(edit records, "2027-01-01", 5)
  expect payments(records) == ["2027-01-31 a 35.00 queue"]
}

test "an empty village has one month with no payments" {
  expect Plan.of(village()).months.map(month => month.payments.size) == [0]
}

test "a tied home's proceeds pay its resident first, and the rest goes to the queue" {
  var records = village()
  add_leaver(edit records, contract("queued", 100), "2026-01-01")
  add_leaver(edit records, contract("tied", 80, :own_home), "2026-09-01")
  add_resale(edit records, "tied", "2027-02-10", 110)
  expect payments(records) == ["2027-02-28 tied 80.00 own_home", "2027-02-28 queued 30.00 queue"]
}

test "a queued resident's home pays whoever is at the front" {
  var records = village()
  add_leaver(edit records, contract("a", 100), "2026-01-01")
  add_leaver(edit records, contract("b", 100), "2026-09-01")
  add_resale(edit records, "b", "2027-01-10", 110)
  expect payments(records) == ["2027-01-31 a 100.00 queue", "2027-01-31 b 10.00 queue"]
}

test "a tied resident waits for the resale, and what it leaves unpaid joins the back of the queue" {
  var records = village(10)
  add_leaver(edit records, contract("tied", 80, :own_home), "2025-01-01")
  add_leaver(edit records, contract("a", 50), "2027-02-09")
  add_leaver(edit records, contract("b", 50), "2027-02-11")
  add_resale(edit records, "tied", "2027-02-10", 60)
  add_cash(edit records, "2027-03-01", 65)
  expect payments(records) == [
    "2027-02-28 tied 60.00 own_home",
    "2027-02-28 a 10.00 queue",
    "2027-03-31 a 40.00 queue",
    "2027-03-31 tied 20.00 queue",
    "2027-03-31 b 5.00 queue",
  ]
}

test "proceeds that arrived before the first month still pay their own resident first" {
  var records = village(110)
  add_leaver(edit records, contract("queued", 100), "2026-01-01")
  add_leaver(edit records, contract("tied", 80, :own_home), "2026-09-01")
  add_resale(edit records, "tied", "2026-12-10", 110)
  add_resale(edit records, "queued", "2026-12-10", 999)
  expect payments(records) == ["2027-01-31 tied 80.00 own_home", "2027-01-31 queued 30.00 queue"]
  expect Plan.of(Village { ..records, opening_cash: 79.99 }) fails BadRecords.proceeds_missing(80, [
    "tied",
  ])
}

// Their home sold for 150 and paid them 95 of their 100, before a fee of 5 was taken back.
fn add_partly_paid(edit records: Village, id: Str, resold: Str) {
  add_leaver(edit records, contract(id, 100, :own_home), "2026-06-01")
  add_resale(edit records, id, resold, 150)
  add_payment(edit records, id, "2026-12-31", 95, :own_home)
}

test "the rests of shares are paid in order of resale, with ties as in the queue" {
  var records = village(7)
  add_partly_paid(edit records, "a", "2026-12-20")
  add_partly_paid(edit records, "b", "2026-12-10")
  add_partly_paid(edit records, "c", "2026-12-10")
  records.contracts[2].moved_in = day("2019-01-01")
  add_leaver(edit records, guaranteed(contract("overdue", 100), "2026-12-01"), "2026-01-01")
  add_cash(edit records, "2027-03-01", 9)
  expect payments(records) == [
    "2027-01-31 c 5.00 own_home",
    "2027-01-31 b 2.00 own_home",
    "2027-03-31 b 3.00 own_home",
    "2027-03-31 a 5.00 own_home",
    "2027-03-31 overdue 1.00 guarantee",
  ]
}

test "the rest of a share takes another tied home's surplus, and not its resident's share" {
  var records = village(81)
  add_partly_paid(edit records, "a", "2026-12-01")
  for id in ["earlier", "later"] {
    add_leaver(edit records, contract(id, 80, :own_home), "2026-06-01")
  }

  add_resale(edit records, "earlier", "2026-12-10", 150)
  add_resale(edit records, "later", "2027-01-10", 82)
  expect payments(records) == [
    "2027-01-31 a 3.00 own_home",
    "2027-01-31 earlier 80.00 own_home",
    "2027-01-31 later 80.00 own_home",
  ]

  records.opening_cash = 79.99
  expect Plan.of(records) fails BadRecords.proceeds_missing(80, ["earlier"])
}

test "what a lowered fee adds beyond the home's proceeds waits in the queue" {
  var records = village(10)
  add_leaver(edit records, contract("front", 100), "2026-01-01")
  add_partly_paid(edit records, "a", "2026-12-01")
  records.resales[0].proceeds = 97
  expect payments(records) == ["2027-01-31 a 2.00 own_home", "2027-01-31 front 8.00 queue"]
  expect Plan.of(records).standings[1].place == 2
}

test "an own-home payment of 0 doesn't excuse a share that's missing from the opening cash" {
  var records = village()
  for id in ["a", "b"] { add_partly_paid(edit records, id, "2026-12-01") }
  for edit payment in records.payments { payment.amount = 0 }
  expect Plan.of(records) fails BadRecords.proceeds_missing(200, ["a", "b"])
}

// Two residents, each with a contract of their own, are tied to one home. It sells for 100.
fn with_two_tied_to_one_home(share_of_a: Amount) -> Village {
  var records = village()
  add_leaver(edit records, contract("queued", 100), "2025-01-01")
  for id in ["a", "b"] {
    add_leaver(
      edit records,
      Contract { ..contract(id, 50, :own_home), home: "shared" },
      "2026-01-01",
    )
  }

  add_resale(edit records, "a", "2027-01-10", share_of_a)
  records
}

test "a shared home's proceeds don't go to the queue while someone tied to it is left out" {
  expect payments(with_two_tied_to_one_home(100)) fails :contract("b", :left_out_of_resale)

  var records = with_two_tied_to_one_home(50)
  add_resale(edit records, "b", "2027-01-10", 50)
  expect payments(records) == ["2027-01-31 a 50.00 own_home", "2027-01-31 b 50.00 own_home"]
}

test "a guarantee goes ahead of the queue at the last month's end before its date" {
  var records = village()
  add_leaver(edit records, contract("front", 100), "2026-01-01")
  add_leaver(edit records, guaranteed(contract("b", 40), "2027-03-15"), "2026-09-01")
  add_cash(edit records, "2027-01-01", 10)
  add_cash(edit records, "2027-02-01", 50)
  expect payments(records) == [
    "2027-01-31 front 10.00 queue",
    "2027-02-28 b 40.00 guarantee",
    "2027-02-28 front 10.00 queue",
  ]
}

test "the earliest guaranteed date is paid first, and stays first once it's overdue" {
  var records = village(30)
  add_leaver(edit records, guaranteed(contract("a", 40), "2027-02-20"), "2026-01-01")
  add_leaver(edit records, guaranteed(contract("b", 40), "2027-02-10"), "2026-09-01")
  add_cash(edit records, "2027-06-01", 20)
  expect payments(records) == [
    "2027-01-31 b 30.00 guarantee",
    "2027-06-30 b 10.00 guarantee",
    "2027-06-30 a 10.00 guarantee",
  ]
}

test "a tied home's proceeds pay its resident before someone else's overdue guarantee" {
  var records = village()
  add_leaver(edit records, guaranteed(contract("late", 100), "2026-12-01"), "2026-01-01")
  add_leaver(edit records, contract("tied", 80, :own_home), "2026-09-01")
  add_resale(edit records, "tied", "2027-01-10", 90)
  expect payments(records) == ["2027-01-31 tied 80.00 own_home", "2027-01-31 late 10.00 guarantee"]
}

test "once a guarantee has paid a tied resident, their home's proceeds go to the others" {
  var records = village(80)
  add_leaver(edit records, guaranteed(contract("tied", 80, :own_home), "2027-01-31"), "2026-01-01")
  add_leaver(edit records, contract("a", 100), "2026-02-01")
  add_resale(edit records, "tied", "2027-05-10", 90)
  expect payments(records) == ["2027-01-31 tied 80.00 guarantee", "2027-05-31 a 90.00 queue"]
}

test "an advance goes ahead of the queue, and comes off the final refund" {
  var records = village(50)
  add_leaver(edit records, contract("front", 100), "2026-01-01")
  add_leaver(edit records, contract("care", 80), "2026-09-01")
  add_hardship(edit records, "care", "2027-01-05", 30.01)
  add_cash(edit records, "2027-02-01", 500)
  expect payments(records) == [
    "2027-01-31 care 30.01 advance",
    "2027-01-31 front 19.99 queue",
    "2027-02-28 front 80.01 queue",
    "2027-02-28 care 49.99 queue",
  ]
}

test "an advance stops at the refund, and leaves the home's proceeds to the others" {
  var records = village(500)
  add_leaver(edit records, contract("care", 80, :own_home), "2026-09-01")
  add_hardship(edit records, "care", "2027-01-05", 200)
  add_resale(edit records, "care", "2027-03-01", 90)
  expect payments(records) == ["2027-01-31 care 80.00 advance"]
  expect Plan.of(records).months.last()?.cash_left == 510
}

test "advances are paid in the order recorded, and never before the record or the departure" {
  var records = village(15)
  for id in ["a", "b", "c"] {
    add_leaver(edit records, contract(id, 80, :own_home), "2026-09-01")
  }

  add_leaver(edit records, contract("d", 80, :own_home), "2027-04-01")
  add_hardship(edit records, "a", "2026-12-02", 10)
  add_hardship(edit records, "b", "2026-12-01", 10)
  add_hardship(edit records, "c", "2027-03-01", 10)
  add_hardship(edit records, "d", "2026-11-01", 10)
  add_cash(edit records, "2027-02-01", 500)
  expect payments(records) == [
    "2027-01-31 b 10.00 advance",
    "2027-01-31 a 5.00 advance",
    "2027-02-28 a 5.00 advance",
    "2027-03-31 c 10.00 advance",
    "2027-04-30 d 10.00 advance",
  ]
}

test "no cash is held for an advance whose resident is yet to leave" {
  var records = village(50)
  add_leaver(edit records, contract("front", 100), "2026-01-01")
  add_leaver(edit records, contract("care", 80), "2027-02-01")
  add_hardship(edit records, "care", "2026-10-01", 30)
  expect payments(records) == ["2027-01-31 front 50.00 queue"]
}

test "an advance still goes ahead of the queue after the resident's own home has paid them more" {
  var records = village()
  add_leaver(edit records, contract("front", 100), "2025-01-01")
  add_leaver(edit records, contract("care", 100, :own_home), "2026-01-01")
  add_hardship(edit records, "care", "2026-02-01", 20)
  add_resale(edit records, "care", "2027-01-05", 80)
  add_cash(edit records, "2027-02-01", 20)
  expect payments(records) == ["2027-01-31 care 80.00 own_home", "2027-02-28 care 20.00 advance"]
}

// The second in the queue is guaranteed 80 by the end of June, and only 30 more will come in.
fn with_a_june_guarantee() -> Village {
  var records = village(70)
  add_leaver(edit records, contract("front", 100), "2026-01-01")
  add_leaver(edit records, guaranteed(contract("june", 80), "2027-06-30"), "2026-09-01")
  add_cash(edit records, "2027-05-01", 30)
  records
}

test "the queue gets only what a coming guarantee doesn't need" {
  records = with_a_june_guarantee()
  expect payments(records) == ["2027-01-31 front 20.00 queue", "2027-06-30 june 80.00 guarantee"]
  expect Plan.of(records).months.map(month => month.is_cash_held) == [true, true, false]
}

test "an advance gets only what a coming guarantee doesn't need" {
  var records = with_a_june_guarantee()
  add_hardship(edit records, "front", "2027-01-01", 50)
  expect payments(records) == ["2027-01-31 front 20.00 advance", "2027-06-30 june 80.00 guarantee"]
}

// Who each month's cash is held from, and for.
fn holds(records: Village) -> List<Text> {
  Plan.of(records).months.map(month => "{month.held_from else "-"} {month.held_for else "-"}")
}

test "cash is held from the first waiting advance, or else from the front of the queue" {
  var records = with_a_june_guarantee()
  expect holds(records) == ["front june", "front june", "- -"]

  for id in ["a", "b", "c"] { add_leaver(edit records, contract(id, 50), "2026-10-01") }
  add_hardship(edit records, "c", "2026-11-01", 20)  // This one is paid in full.
  add_hardship(edit records, "b", "2026-11-02", 20)
  add_hardship(edit records, "a", "2026-11-03", 20)
  expect holds(records) == ["b june", "b june", "- -"]
}

test "cash is held for the first guarantee that one more cent would leave shorter" {
  var records = with_a_june_guarantee()
  add_leaver(edit records, guaranteed(contract("march", 69.99), "2027-03-31"), "2026-10-01")
  expect holds(records)[0] == "front june"

  records.contracts[2].entry_payment = 70
  expect holds(records)[0] == "front march"
}

test "cash that's held for a resident can be advanced to that resident" {
  var records = with_a_june_guarantee()
  add_hardship(edit records, "june", "2027-01-01", 45)
  expect payments(records) == [
    "2027-01-31 june 45.00 advance",
    "2027-01-31 front 20.00 queue",
    "2027-06-30 june 35.00 guarantee",
  ]
}

test "an advance is safe if the resident's own resale will bring it back in time" {
  var records = with_a_june_guarantee()
  records.opening_cash = 50
  add_leaver(edit records, contract("care", 60, :own_home), "2026-12-01")
  add_hardship(edit records, "care", "2027-01-01", 40)
  add_resale(edit records, "care", "2027-04-01", 60)
  expect payments(records) == [
    "2027-01-31 care 40.00 advance",
    "2027-04-30 care 20.00 own_home",
    "2027-06-30 june 80.00 guarantee",
  ]
}

test "cash is held only for the guarantees within the look-ahead" {
  records = with_a_june_guarantee()
  expect payments(Village { ..records, look_ahead_months: 5 }) == payments(records)
  expect payments(Village { ..records, look_ahead_months: 4 })
    == ["2027-01-31 front 70.00 queue", "2027-06-30 june 30.00 guarantee"]
}

test "missed dates are listed earliest first, with what's unpaid on the day" {
  var records = village(50)
  add_leaver(edit records, guaranteed(contract("may", 40), "2027-05-31"), "2026-01-01")
  add_leaver(edit records, guaranteed(contract("march", 40), "2027-03-15"), "2026-02-01")
  add_leaver(edit records, guaranteed(contract("met", 40), "2027-01-31"), "2026-03-01")
  add_cash(edit records, "2027-03-16", 45)  // It's a day too late for March 15.

  plan = Plan.of(records)
  first = Miss { contract: "march", deadline: day("2027-03-15"), shortfall: 30 }
  expect plan.first_missed() == first
  expect plan.missed
    == [first, Miss { contract: "may", deadline: day("2027-05-31"), shortfall: 25 }]
}

test "a date in the first month is met on the day" {
  date = each("2027-01-01", "2027-01-30", "2027-01-31")
  var records = village(500)
  add_leaver(edit records, guaranteed(contract("a", 40), date), "2026-01-01")
  expect Plan.of(records).first_missed() is none
  expect payments(records) == ["{date} a 40.00 guarantee"]
}

test "an extra payday leaves later dates, advances and the queue to wait" {
  var records = village(500)
  add_leaver(edit records, contract("front", 100), "2026-01-01")
  add_leaver(edit records, guaranteed(contract("february", 10), "2027-02-05"), "2026-02-01")
  add_leaver(edit records, guaranteed(contract("20th", 20), "2027-01-20"), "2026-03-01")
  add_leaver(edit records, guaranteed(contract("10th", 30), "2027-01-10"), "2026-04-01")
  add_leaver(edit records, guaranteed(contract("also 10th", 40), "2027-01-10"), "2026-05-01")
  add_hardship(edit records, "front", "2026-12-01", 5)
  expect payments(records) == [
    "2027-01-10 10th 30.00 guarantee",
    "2027-01-10 also 10th 40.00 guarantee",
    "2027-01-20 20th 20.00 guarantee",
    "2027-01-31 february 10.00 guarantee",
    "2027-01-31 front 5.00 advance",
    "2027-01-31 front 95.00 queue",
  ]
}

test "a date is a payday just if its resident is owed as the month begins" {
  var records = village()
  add_leaver(edit records, guaranteed(contract("a", 10), "2027-02-10"), "2026-01-01")
  add_leaver(edit records, guaranteed(contract("b", 20, :own_home), "2027-02-20"), "2026-01-01")
  add_leaver(edit records, contract("c", 30, :own_home), "2026-01-01")
  add_resale(edit records, "b", "2027-02-05", 30)
  add_resale(edit records, "c", "2027-02-15", 30)
  expect payments(records) == [
    "2027-02-10 b 20.00 own_home",
    "2027-02-10 a 10.00 guarantee",
    "2027-02-20 c 30.00 own_home",
  ]

  records.opening_cash = 30
  expect payments(records) == [
    "2027-01-31 a 10.00 guarantee",
    "2027-01-31 b 20.00 guarantee",
    "2027-02-28 c 30.00 own_home",
  ]
}

// "march" leaves in the month of their date, and more cash comes a day too late for it.
fn with_a_short_guarantee() -> Village {
  var records = village(50)
  add_leaver(edit records, contract("front", 100), "2026-01-01")
  add_leaver(edit records, guaranteed(contract("march", 40), "2027-03-19"), "2027-03-05")
  add_cash(edit records, "2027-03-19", 10)
  add_cash(edit records, "2027-03-20", 15)
  records
}

test "cash is held to the day for someone who leaves in the month of their date" {
  records = with_a_short_guarantee()
  expect payments(Village { ..records, look_ahead_months: 2 }) == [
    "2027-01-31 front 20.00 queue",
    "2027-03-19 march 40.00 guarantee",
    "2027-03-31 front 15.00 queue",
  ]
  expect payments(Village { ..records, look_ahead_months: 1 }) == [
    "2027-01-31 front 50.00 queue",
    "2027-03-19 march 10.00 guarantee",
    "2027-03-31 march 15.00 guarantee",
  ]
}

test "a month's end pays a later date ahead, even from cash that's held for an earlier one" {
  var records = with_a_short_guarantee()
  add_leaver(edit records, guaranteed(contract("later", 50), "2027-03-25"), "2026-06-01")
  expect payments(records) == [
    "2027-02-28 later 50.00 guarantee",
    "2027-03-19 march 10.00 guarantee",
    "2027-03-31 march 15.00 guarantee",
  ]
}

test "a date that has already passed is listed only while something is owed, with what's owed now" {
  var records = village()
  add_leaver(edit records, guaranteed(contract("a", 40), "2026-06-30"), "2026-01-01")
  add_payment(edit records, "a", "2026-12-31", 30, :guarantee)
  expect Plan.of(records).overdue
    == [Miss { contract: "a", deadline: day("2026-06-30"), shortfall: 10 }]

  add_payment(edit records, "a", "2026-12-31", 10, :guarantee)
  expect Plan.of(records).overdue.is_empty() and Plan.of(records).missed.is_empty()
}

test "the look-ahead counts to the payday that has to meet a date, and not to the date" {
  var records = village(40)
  records.look_ahead_months = 1
  add_leaver(edit records, contract("front", 100), "2026-01-01")
  add_leaver(edit records, guaranteed(contract("march", 40), "2027-03-30"), "2026-09-01")
  expect payments(records) == ["2027-02-28 march 40.00 guarantee"]

  records.contracts[1].guarantee = :date(day("2027-03-31"))
  expect payments(records) == ["2027-01-31 front 40.00 queue"]
}

test "a fixed date counts for nothing until its contract has a departure" {
  var records = village(100)
  records.contracts.push(guaranteed(contract("staying", 100), "2027-03-31"))
  add_leaver(edit records, contract("front", 100), "2026-01-01")
  expect payments(records) == ["2027-01-31 front 100.00 queue"]
  expect Plan.of(records).missed.is_empty()
}

test "a date that's met to the cent isn't reported" {
  expect Plan.of(with_a_june_guarantee()).first_missed() is none
}

test "everyone has a place, or a reason for having none" {
  var records = village()
  add_leaver(edit records, contract("nothing owed", 0), "2025-01-01")
  add_leaver(edit records, contract("leaving", 10), "2027-02-01")
  add_leaver(edit records, contract("unsold", 10, :own_home), "2025-01-01")
  add_leaver(edit records, contract("sold well", 10, :own_home), "2025-01-01")
  add_leaver(edit records, contract("sold low", 10, :own_home), "2025-01-01")
  add_leaver(edit records, contract("queued", 10), "2026-01-01")
  add_resale(edit records, "sold well", "2027-01-02", 10)
  add_resale(edit records, "sold low", "2027-01-03", 9.99)
  expect Plan.of(records).standings.map(one => "{one.contract}: {one.status} {one.place else 0}")
    == [
      "queued: queue 1",
      "sold low: queue 2",
      "sold well: own_home 0",
      "unsold: own_home 0",
      "leaving: departure 0",
      "nothing owed: settled 0",
    ]
}

test "a standing shows the advances, the final refund and when it's paid" {
  var records = with_a_june_guarantee()
  add_hardship(edit records, "june", "2027-01-01", 45)
  [front, june] = Plan.of(records).standings else panic("two residents have left")
  expect front.owed == 100 and front.unfunded == 80 and front.paid_in_full_on is none
  expect june.advances == 45
    and june.final_refund == 35
    and june.paid_in_full_on == day("2027-06-30")
}

test "an advance that was already paid isn't paid again, and still comes off the refund" {
  var records = village(500)
  add_leaver(edit records, contract("care", 80), "2026-09-01")
  add_hardship(edit records, "care", "2026-10-01", 30)
  add_payment(edit records, "care", "2026-10-31", 25, :advance)
  expect payments(records) == ["2027-01-31 care 5.00 advance", "2027-01-31 care 50.00 queue"]
  expect Plan.of(records).standings[0].final_refund == 50
}

test "proceeds that were already paid out give no second claim" {
  var records = village(30)
  add_leaver(edit records, contract("front", 100), "2026-01-01")
  add_leaver(edit records, contract("tied", 80, :own_home), "2026-09-01")
  add_resale(edit records, "tied", "2026-12-10", 60)
  add_payment(edit records, "tied", "2026-12-31", 55, :own_home)
  expect payments(records) == ["2027-01-31 tied 5.00 own_home", "2027-01-31 front 25.00 queue"]
  expect Plan.of(records).months[0].received == 0
}

test "the earlier of two overdue dates is paid first, even if it fell due second" {
  var records = village()
  add_leaver(edit records, guaranteed(contract("later", 40), "2027-03-25"), "2026-01-01")
  add_leaver(edit records, guaranteed(contract("sooner", 40), "2027-03-20"), "2027-03-05")
  add_cash(edit records, "2027-03-10", 30)
  expect payments(records) == ["2027-03-20 sooner 30.00 guarantee"]
}

test "a plan can reach the last day of the calendar, with the largest amounts" {
  half: Amount = Money.units(Int.max_value() / 2)
  var records = village()
  add_leaver(edit records, guaranteed(contract("a", half), "9999-12-31"), "2026-01-01")
  add_resale(edit records, "a", "9999-12-31", half)
  expect payments(records) == ["9999-12-31 a {half} guarantee"]
  expect Plan.of(records).first_missed() is none
}

test "a date that has already passed doesn't hide the first that can still be saved" {
  var records = village()
  add_leaver(edit records, guaranteed(contract("november", 50), "2026-11-30"), "2026-03-01")
  add_leaver(edit records, guaranteed(contract("february", 80), "2027-02-10"), "2026-05-01")
  expect Plan.of(records).first_missed()
    == Miss { contract: "february", deadline: day("2027-02-10"), shortfall: 80 }
}

test "a date is overdue only if it's before the first day of the plan" {
  var records = village()
  add_leaver(edit records, guaranteed(contract("a", 10), "2027-01-01"), "2026-01-01")
  add_leaver(edit records, guaranteed(contract("b", 10), "2026-12-31"), "2026-02-01")
  plan = Plan.of(records)
  expect plan.overdue.map(miss => miss.contract) == ["b"]
  expect plan.missed.map(miss => miss.contract) == ["a"]
}

// "paid" had their whole 200 in November, and was then billed 0.25.
fn with_a_late_fee() -> Village {
  var records = village(60)
  add_leaver(edit records, contract("paid", 200), "2026-03-01")
  add_leaver(edit records, contract("waiting", 100), "2026-05-31")
  add_payment(edit records, "paid", "2026-11-30", 200, :queue)
  records.fees.push(Fee { contract: "paid", amount: 0.25 })
  records
}

test "the plan goes on after a late fee, and doesn't count on getting it" {
  expect payments(with_a_late_fee()) == ["2027-01-31 waiting 60.00 queue"]
}
