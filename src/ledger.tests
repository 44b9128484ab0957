import ./samples { day }

fn queued(owed: Amount, since: Str) -> Account {
  Account { owed, is_tied: false, queued_on: day(since) }
}

test "the front of the queue is paid in full before the next gets anything" {
  payday = day("2027-01-31")
  var ledger = Ledger.new([queued(100, "2026-01-01"), queued(10, "2026-02-01")], 60)
  ledger.pay_queue(payday, 1000)
  ledger.pay_queue(payday, 1000)
  expect ledger.owed == [40, 10] and ledger.cash == 0

  ledger.receive(100)
  ledger.pay_queue(payday, 1000)
  ledger.pay_queue(payday, 4)
  expect ledger.owed == [0, 6] and ledger.cash == 56
}

test "nobody has a turn before joining the queue" {
  var ledger = Ledger.new([queued(100, "2027-02-01")], 500)
  ledger.pay_queue(day("2027-01-31"), 500)
  expect ledger.entries.is_empty()
}
