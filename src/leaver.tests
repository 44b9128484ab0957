import ./samples { day }

test "a guarantee is due at the last month's end that isn't too late, or else on its date" {
  left = day("2026-12-05")
  expect due_date(day("2027-03-31"), left) == day("2027-03-31")
  expect due_date(day("2027-03-30"), left) == day("2027-02-28")
  expect due_date(day("2027-01-01"), left) == day("2026-12-31")
  expect due_date(day("2026-12-20"), left) == day("2026-12-20")
  expect due_date(day("0000-01-02"), day("0000-01-01")) == day("0000-01-02")
}
