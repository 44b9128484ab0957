import ./plan { Plan }
import ./records { Amount, Contract }
import ./samples {
  add_cash, add_expected_cash, add_expected_resale, add_hardship, add_leaver, add_payment,
  add_resale, contract, day, guaranteed, payments, village,
}

fn with_a_tied_leaver(left: Str = "2026-06-01") -> Village {
  var records = village()
  add_leaver(edit records, contract("a", 100, :own_home), left)
  records
}

test "expected money keeps its date, unless that's in the first month" {
  (written, planned) = each(
    ("2027-01-01", "2027-02-01"),
    ("2027-01-31", "2027-02-01"),
    ("2027-02-01", "2027-02-01"),
    ("2027-02-02", "2027-02-02"),
  )
  var records = with_a_tied_leaver()
  add_expected_resale(edit records, "a", written, 10)
  add_expected_cash(edit records, written, 10)
  add_cash(edit records, written, 10)
  expect as_planned(records).resales[0].date == day(planned)
  expect as_planned(records).cash.map(cash => cash.date) == [day(planned), day(written)]
}

test "expected money from before the first month has to be confirmed" {
  var records = with_a_tied_leaver()
  add_expected_cash(edit records, "2026-12-31", 10)
  expect Plan.of(records) fails BadRecords.cash(day("2026-12-31"), :expected_in_past)

  // As a firm resale, this would be refused because its proceeds aren't in the opening cash.
  records.cash.clear()
  add_expected_resale(edit records, "a", "2026-12-31", 10)
  expect Plan.of(records) fails :contract("a", :expected_in_past)
}

test "a firm record can't have a delay, even of 0" {
  delay: Size = each(0, 2)
  var records = with_a_tied_leaver()
  add_cash(edit records, "2026-03-01", 10)
  records.cash[0].delay_months = delay
  expect Plan.of(records) fails BadRecords.cash(day("2026-03-01"), :delay_on_firm)

  records.cash.clear()
  add_resale(edit records, "a", "2027-03-01", 10)
  records.resales[0].delay_months = delay
  expect Plan.of(records) fails :contract("a", :delay_on_firm)
}

test "a planned or late date has to be in the calendar" {
  var records = with_a_tied_leaver()
  records.delay_months = 1 << 56
  expect Plan.of(records).months.size == 1  // Nothing is expected, so nothing has this delay.

  add_expected_resale(edit records, "a", "9999-11-30", 10)
  expect Plan.of(records) fails :contract("a", :expected_too_far)
  records.resales[0].delay_months = 2
  expect Plan.of(records) fails :contract("a", :expected_too_far)
  records.resales[0].delay_months = 1
  expect Plan.of(records).months.size == 2

  records = Village { month: day("9999-12-01").year_month() }
  add_expected_cash(edit records, "9999-12-05", 10)
  expect Plan.of(records) fails BadRecords.cash(day("9999-12-05"), :expected_too_far)
}

test "a resale that's written before its departure is refused, even if it's planned after it" {
  var records = with_a_tied_leaver("2027-01-20")
  add_expected_resale(edit records, "a", "2027-01-19", 10)
  expect Plan.of(records) fails :contract("a", :resold_before_leaving)

  records.resales[0].date = day("2027-01-20")
  expect Plan.of(records).months.size == 2
}

test "a tied resident joins the queue on the planned date" {
  var records = with_a_tied_leaver()
  add_expected_resale(edit records, "a", "2027-01-10", 10)
  add_leaver(edit records, contract("b", 100), "2027-01-20")
  add_cash(edit records, "2027-02-01", 5)
  plan = Plan.of(records)
  expect plan.standings.map(one => "{one.contract} {one.status}") == ["b queue", "a own_home"]
  expect plan.months[1].payments.map(one => "{one.contract} {one.basis}")
    == ["a own_home", "b queue"]
}

// "a" leaves the home that "other" sells.
fn with_another_contracts_expected_resale(left: Str, resold: Str) -> Village {
  var records = with_a_tied_leaver(left)
  add_leaver(edit records, Contract { ..contract("other", 100), home: "Home a" }, "2026-01-01")
  add_expected_resale(edit records, "other", resold, 10)
  records
}

test "a shared home's sale can't pass a tied resident by on its planned date" {
  records = with_another_contracts_expected_resale("2027-02-01", "2027-01-10")
  expect Plan.of(records) fails :contract("a", :left_out_of_resale)
}

test "records are refused if their late plan would be" {
  var records = with_another_contracts_expected_resale("2027-04-10", "2027-02-10")
  records.delay_months = 1
  expect Plan.of(records).standings.size == 2

  records.delay_months = 2
  expect Plan.of(records) fails :contract("a", :left_out_of_resale)
}

test "a month says how much of its money is expected, if any is" {
  var records = with_a_tied_leaver()
  add_cash(edit records, "2027-01-10", 1)
  add_expected_cash(edit records, "2027-01-10", 2)
  add_expected_resale(edit records, "a", "2027-02-28", 4)
  add_cash(edit records, "2027-02-10", 8)
  add_cash(edit records, "2027-03-10", 16)
  add_expected_cash(edit records, "2027-03-10", 0)
  amounts: List<(Amount, Amount?)> = [(1, none), (14, 6), (16, none)]
  expect Plan.of(records).months.map(month => (month.received, month.expected)) == amounts
}

// The guarantee needs 30 of the money that's expected on March 31, if the front is paid 20.
fn with_june_needing_expected_cash(delay_months: Size) -> Village {
  var records = Village { ..village(70), delay_months }
  add_leaver(edit records, contract("front", 100), "2026-01-01")
  add_leaver(edit records, guaranteed(contract("june", 80), "2027-06-30"), "2026-09-01")
  add_expected_cash(edit records, "2027-03-31", 30)
  records
}

test "a turn counts on expected money only if its late date is in time, until it has come" {
  june = "2027-06-30 june 80.00 guarantee"
  expect payments(with_june_needing_expected_cash(3)) == ["2027-01-31 front 20.00 queue", june]
  expect payments(with_june_needing_expected_cash(4)) == ["2027-03-31 front 20.00 queue", june]
}

test "a record's own delay wins, whether it's longer or shorter" {
  (usual, own) = each((Size(0), Size(4)), (Size(4), Size(0)))
  var records = with_june_needing_expected_cash(usual)
  records.cash[0].delay_months = own
  expect payments(records) == payments(with_june_needing_expected_cash(own))
}

test "a delay is counted from the planned date" {
  var records = with_june_needing_expected_cash(5)
  records.cash[0].date = day("2027-01-10")
  expect payments(records)[0] == "2027-02-28 front 20.00 queue"
}

test "no margin is kept for a guarantee beyond the look-ahead" {
  records = Village { ..with_june_needing_expected_cash(4), look_ahead_months: 4 }
  expect payments(records)[0] == "2027-01-31 front 70.00 queue"
}

test "an advance waits if the resident's own resale may bring it back too late" {
  var records = with_june_needing_expected_cash(0)
  records.opening_cash = 50
  add_leaver(edit records, contract("care", 60, :own_home), "2026-12-01")
  add_hardship(edit records, "care", "2027-01-01", 40)
  add_expected_resale(edit records, "care", "2027-04-01", 60)
  records.resales[0].delay_months = 2
  expect payments(records)[0] == "2027-01-31 care 40.00 advance"

  records.resales[0].delay_months = 3
  expect payments(records)[0] == "2027-04-30 care 60.00 own_home"
  first = Plan.of(records).months[0]
  expect first.held_from == "care" and first.held_for == "june"
}

test "equal dates keep the rank that the planned dates give them" {
  var records = village(50)
  for id in ["a", "b"] {
    add_leaver(edit records, guaranteed(contract(id, 80, :own_home), "2027-03-31"), "2026-01-01")
  }

  add_expected_resale(edit records, "a", "2027-05-01", 80)
  records.resales[0].delay_months = 2
  add_resale(edit records, "b", "2027-06-01", 80)
  add_hardship(edit records, "a", "2027-01-01", 40)
  expect payments(records)[0] == "2027-01-31 a 40.00 advance"
}

test "a date is at risk only if late money would leave it shorter" {
  var records = with_june_needing_expected_cash(3)
  records.opening_cash = 10
  expect Plan.of(records).missed.map(miss => miss.shortfall) == [40]
  expect Plan.of(records).at_risk.is_empty()

  records.delay_months = 4
  expect Plan.of(records).at_risk.map(miss => miss.shortfall) == [70]
}

test "standings say how they'd fare if late only when some expected record has a delay" {
  var records = with_june_needing_expected_cash(4)
  expect Plan.of(records).standings.all(one => one.if_late is not none)

  records.cash[0].delay_months = 0
  expect Plan.of(records).standings.all(one => one.if_late is none)
}

// README.md gives this limit of the margin. The sale of "a" slips past that of "b", and the records
// are planned anew in February, with or without January's advance.
fn missed_after_a_swap(advance: Amount) -> List<Text> {
  var records = village(100)
  for id in ["a", "b"] {
    add_leaver(edit records, guaranteed(contract(id, 100, :own_home), "2027-03-25"), "2026-01-01")
  }

  add_leaver(edit records, guaranteed(contract("c", 100), "2027-03-10"), "2027-03-06")
  add_expected_resale(edit records, "a", "2027-03-01", 100)
  records.delay_months = 2
  add_resale(edit records, "b", "2027-03-05", 100)
  add_hardship(edit records, "a", "2027-01-01", 50)
  expect payments(records)[0] == "2027-01-31 a 50.00 advance"

  records.month = day("2027-02-01").year_month()
  records.opening_cash -= advance
  add_payment(edit records, "a", "2027-01-31", advance, :advance)
  records.resales[0].date = day("2027-05-01")
  Plan.of(records).missed.map(miss => "{miss.deadline} {miss.shortfall}")
}

test "if a slip swaps equal dates, an advance can move a shortfall to another date in their month" {
  expect missed_after_a_swap(0) == ["2027-03-25 100.00"]
  expect missed_after_a_swap(50) == ["2027-03-10 50.00", "2027-03-25 50.00"]
}
