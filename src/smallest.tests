// Which payments the smallest payment leaves out, and who gets their cash.
import ./plan { Plan }
import ./records { Amount, Village }
import ./samples {
  add_cash, add_hardship, add_leaver, add_payment, add_resale, contract, day, guaranteed, payments,
  village,
}

// The smallest payment is 20.
fn thrifty(opening_cash: Amount) -> Village {
  Village { ..village(opening_cash), smallest_payment: 20 }
}

// From whom the first month's cash is held, and for whom.
fn first_hold(records: Village) -> Text? {
  month = Plan.of(records).months[0]
  "{try month.held_from} for {try month.held_for}"
}

test "nobody passes the front of the queue while its payment is too small" {
  var records = thrifty(15)
  add_leaver(edit records, contract("front", 100), "2026-01-01")
  add_leaver(edit records, contract("next", 5), "2026-02-01")
  expect payments(records).is_empty() and first_hold(records) is none
}

test "two payments to one resident are each judged alone" {
  var records = thrifty(30)
  add_leaver(edit records, contract("a", 100), "2026-01-01")
  add_hardship(edit records, "a", "2026-12-01", 15)
  expect payments(records) == ["2027-01-31 a 15.00 advance"]
}

test "an advance that finishes a refund is made, though some of its hardship is left" {
  var records = thrifty(10)
  add_leaver(edit records, contract("a", 5, :own_home), "2026-01-01")
  add_hardship(edit records, "a", "2026-12-01", 50)
  expect payments(records) == ["2027-01-31 a 5.00 advance"]
}

test "a small hardship that was paid ahead of an older one isn't paid again by the next plan" {
  var records = thrifty(15)
  add_leaver(edit records, contract("a", 100, :own_home), "2026-01-01")
  add_hardship(edit records, "a", "2026-11-01", 50)
  add_hardship(edit records, "a", "2026-12-01", 5)
  expect payments(records) == ["2027-01-31 a 5.00 advance"]

  records.month = day("2027-02-01").year_month()
  records.opening_cash = 10
  add_payment(edit records, "a", "2027-01-31", 5, :advance)
  expect payments(records).is_empty()
}

test "an earlier advance doesn't use up a hardship of its size that was recorded after it" {
  var records = thrifty(10)
  add_leaver(edit records, contract("a", 100, :own_home), "2026-01-01")
  for _ in 0..2 { add_hardship(edit records, "a", "2026-10-01", 3) }
  add_payment(edit records, "a", "2026-10-31", 6, :advance)
  add_hardship(edit records, "a", "2026-12-01", 6)
  expect payments(records) == ["2027-01-31 a 6.00 advance"]
}

test "a tied home's proceeds pay its resident, however small they are" {
  var records = thrifty(0)
  add_leaver(edit records, contract("queued", 5), "2026-01-01")
  add_leaver(edit records, contract("tied", 100, :own_home), "2026-02-01")
  add_resale(edit records, "tied", "2027-01-10", 5)
  expect payments(records) == ["2027-01-31 tied 5.00 own_home"]
}

test "cash is held for the guarantee that limits what could have been sent" {
  var records = thrifty(30)
  add_leaver(edit records, contract("front", 100), "2026-01-01")
  add_leaver(edit records, guaranteed(contract("march", 12), "2027-03-31"), "2026-02-01")
  add_leaver(edit records, guaranteed(contract("april", 8), "2027-04-30"), "2026-03-01")
  add_leaver(edit records, guaranteed(contract("may", 50), "2027-05-31"), "2026-04-01")
  add_cash(edit records, "2027-05-01", 50)
  expect first_hold(records) == "front for april"
}

fn with_a_passed_date(opening_cash: Amount) -> Village {
  var records = thrifty(opening_cash)
  add_leaver(edit records, guaranteed(contract("passed", 100), "2026-12-15"), "2026-06-01")
  records
}

test "a guarantee is paid whatever there is on its date, and after that the cash builds up" {
  date = each("2027-01-20", "2027-01-31")
  var records = thrifty(8)
  add_leaver(edit records, guaranteed(contract("a", 40), date), "2026-06-01")
  for month in 2..=6 { add_cash(edit records, "2027-0{month}-15", 8) }
  expect payments(records)
    == ["{date} a 8.00 guarantee", "2027-04-30 a 24.00 guarantee", "2027-05-31 a 8.00 guarantee"]
}

test "cash that's too little for a passed date goes to a later date, on its day" {
  var records = with_a_passed_date(10)
  add_leaver(edit records, guaranteed(contract("met", 4), "2027-01-10"), "2026-07-01")
  add_leaver(edit records, guaranteed(contract("missed", 50), "2027-01-20"), "2026-07-01")
  expect payments(records) == ["2027-01-10 met 4.00 guarantee", "2027-01-20 missed 6.00 guarantee"]
}

test "cash that's too little for a passed date goes to advances and turns if no date needs it" {
  var records = with_a_passed_date(10)
  add_leaver(edit records, contract("front", 4), "2026-01-01")
  add_hardship(edit records, "passed", "2026-12-01", 3)
  if each(false, true) {
    add_leaver(edit records, guaranteed(contract("june", 50), "2027-06-30"), "2026-07-01")
    add_cash(edit records, "2027-06-30", 150)
  }

  expect payments(records)[..2] == ["2027-01-31 passed 3.00 advance", "2027-01-31 front 4.00 queue"]
  expect first_hold(records) is none
}

test "a turn waits if a coming date needs the cash once a passed date is paid" {
  var records = with_a_passed_date(10)
  add_leaver(edit records, contract("front", 4), "2026-01-01")
  add_leaver(edit records, guaranteed(contract("june", 50), "2027-06-30"), "2026-07-01")
  add_cash(edit records, "2027-06-30", 140)
  expect first_hold(records) == "front for june"
  expect Plan.of(records).missed.is_empty()
}

test "an advance to a resident whose date has passed waits if a coming date needs the cash" {
  var records = with_a_passed_date(10)
  add_hardship(edit records, "passed", "2026-12-01", 3)
  add_leaver(edit records, guaranteed(contract("june", 10), "2027-06-30"), "2026-07-01")
  expect first_hold(records) == "passed for june"
  expect payments(records) == ["2027-06-30 june 10.00 guarantee"]
}

test "a coming date that's settled, or that its own home will meet, keeps nothing" {
  var records = with_a_passed_date(10)
  add_leaver(edit records, contract("front", 4), "2026-01-01")
  add_leaver(edit records, guaranteed(contract("settled", 0), "2027-05-31"), "2026-07-01")
  add_leaver(edit records, guaranteed(contract("tied", 50, :own_home), "2027-06-30"), "2026-07-01")
  add_resale(edit records, "tied", "2027-06-30", 50)
  expect payments(records)[0] == "2027-01-31 front 4.00 queue"
}

test "cash isn't called held from a resident for their own date" {
  var records = with_a_passed_date(10)
  add_leaver(edit records, guaranteed(contract("front", 50), "2027-06-30"), "2026-01-01")
  expect first_hold(records) is none
}

test "cash is called held for another resident's later date, if that stops the payment" {
  var records = with_a_passed_date(10)
  add_leaver(edit records, guaranteed(contract("front", 5), "2027-06-30"), "2026-01-01")
  add_leaver(edit records, guaranteed(contract("july", 50), "2027-07-31"), "2026-07-01")
  expect first_hold(records) == "front for july"

  records.contracts[1].entry_payment = 10.01
  expect first_hold(records) is none
}

// "june" needs 3 of the cash in hand, once "passed" has been paid.
fn with_a_date_nearly_met() -> Village {
  var records = with_a_passed_date(10)
  add_leaver(edit records, guaranteed(contract("june", 50), "2027-06-30"), "2026-07-01")
  add_cash(edit records, "2027-06-30", 147)
  records
}

test "while a passed date is unpaid, an advance is made if no coming date needs cash after it" {
  var records = with_a_date_nearly_met()
  add_hardship(edit records, "passed", "2026-12-01", 3)
  expect payments(records)[0] == "2027-01-31 passed 3.00 advance"

  records.hardships[0].amount = 2.99
  expect payments(records)[0] == "2027-06-30 passed 100.00 guarantee"
}

test "a resident's own advance still waits for another resident's date" {
  var records = with_a_date_nearly_met()
  add_leaver(edit records, guaranteed(contract("july", 5), "2027-07-31"), "2026-08-01")
  add_hardship(edit records, "june", "2026-12-01", 4)
  expect payments(records)[0] == "2027-06-30 passed 100.00 guarantee"
}

test "a payment that a later one frees is made at the next month's end, though no money comes" {
  var records = with_a_passed_date(10)
  add_leaver(edit records, guaranteed(contract("front", 5), "2027-11-30"), "2026-01-01")
  add_leaver(edit records, contract("care", 100), "2026-07-01")
  add_hardship(edit records, "care", "2026-12-01", 2)
  expect payments(records) == ["2027-01-31 front 5.00 queue", "2027-02-28 care 2.00 advance"]
  expect first_hold(records) is none
}

// It falls due on January 31.
fn with_a_february_date(opening_cash: Amount) -> Village {
  var records = thrifty(opening_cash)
  add_leaver(edit records, guaranteed(contract("february", 100), "2027-02-20"), "2026-06-01")
  records
}

test "a small part payment waits for the guaranteed date, even if no more money comes" {
  var records = with_a_february_date(10)
  expect payments(records) == ["2027-02-20 february 10.00 guarantee"]
  expect first_hold(records) is none

  add_cash(edit records, "2027-02-10", 90)
  expect payments(records) == ["2027-02-20 february 100.00 guarantee"]
  expect payments(with_a_february_date(20)) == ["2027-01-31 february 20.00 guarantee"]
}

test "cash that waits for a guaranteed date goes to no later guarantee, advance or turn" {
  var records = with_a_february_date(10)
  if each(false, true) { records.look_ahead_months = 0 }
  add_leaver(edit records, contract("front", 2), "2026-01-01")
  add_hardship(edit records, "front", "2026-12-01", 1)
  add_leaver(edit records, guaranteed(contract("later", 3), "2027-02-25"), "2026-07-01")
  add_cash(edit records, "2027-02-10", 90)
  expect payments(records) == ["2027-02-20 february 100.00 guarantee"]
  expect first_hold(records) == "front for february"
}

test "cash that waits for a guaranteed date doesn't go to that resident's own advance" {
  var records = with_a_february_date(10)
  add_hardship(edit records, "february", "2026-12-01", 5)
  expect payments(records) == ["2027-02-20 february 10.00 guarantee"]
}

test "cash that waits for a resident's own date isn't called held for a later or a passed one" {
  var records = with_a_february_date(10)
  add_hardship(edit records, "february", "2026-12-01", 5)
  date = each("2026-12-15", "2027-02-25")
  add_leaver(edit records, guaranteed(contract("other", 100), date), "2026-07-01")
  expect first_hold(records) is none
}

test "a small part payment doesn't wait if someone who has yet to leave would take its cash" {
  var records = with_a_february_date(10)
  add_leaver(edit records, guaranteed(contract("sooner", 50), "2027-02-19"), "2027-02-05")
  expect payments(records) == ["2027-01-31 february 10.00 guarantee"]

  records.contracts[1].guarantee = :date(day("2027-02-21"))
  expect payments(records) == ["2027-02-20 february 10.00 guarantee"]
}
