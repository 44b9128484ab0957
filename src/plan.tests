import ./samples { add_cash, add_leaver, contract, village }

// The whole plan's payments, one to a line.
fn payments(records: Village) -> List<Text> {
  Plan.of(records).months
    .flat_map(month => month.payments)
    .map(payment => "{payment.date} {payment.contract} {payment.amount} {payment.basis}")
}

test "the queue is paid in order as cash comes in" {
  var records = village(60)
  add_leaver(edit records, contract("b", 10), "2026-02-01")
  add_leaver(edit records, contract("a", 100), "2026-01-01")
  add_cash(edit records, "2027-04-30", 70)
  expect payments(records)
    == ["2027-01-31 a 60.00 queue", "2027-04-30 a 40.00 queue", "2027-04-30 b 10.00 queue"]
  expect Plan.of(records).months.map(month => month.cash_left) == [0, 20]
}

test "nobody is paid before they leave" {
  var records = village(500)
  add_leaver(edit records, contract("a", 100), "2027-03-01")
  expect payments(records) == ["2027-03-31 a 100.00 queue"]
}

test "cash from before the first month isn't counted twice" {
  var records = village(30)
  add_leaver(edit records, contract("a", 100), "2026-01-01")
  add_cash(edit records, "2026-12-31", 30)
  add_cash(edit records, "2027-01-01", 5)
  expect payments(records) == ["2027-01-31 a 35.00 queue"]
}

test "an empty village has one month with no payments" {
  expect Plan.of(village()).months.map(month => month.payments.size) == [0]
}
