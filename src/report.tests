import ./generated { generated_village }
import ./records { Fee }
import ./samples { add_expected_cash, add_leaver, add_payment, contract, guaranteed, village }

test "the report has every missed date, and every reason for having no place" {
  var records = village(25)
  add_leaver(edit records, guaranteed(contract("a", 40), "2027-05-31"), "2026-01-01")
  add_leaver(edit records, guaranteed(contract("b", 1040.05), "2027-03-15"), "2026-02-01")
  add_leaver(edit records, contract("c", 30, :own_home), "2026-03-01")
  add_leaver(edit records, contract("d", 20), "2027-06-01")
  add_leaver(edit records, contract("e", 0), "2027-07-01")
  add_leaver(edit records, contract("f", 0), "2025-01-01")
  expect report(Plan.of(records)) == """
    First date likely to be missed:  2027-03-15  b  short by 1,015.05
    Then:                            2027-05-31  a  short by 40.00

    Place         Contract  Resident    Home    Guaranteed  Paid in full
    1             a         Resident a  Home a  2027-05-31  no date for 40.00
    2             b         Resident b  Home b  2027-03-15  no date for 1,015.05
    own home      c         Resident c  Home c  -           no date for 30.00
    yet to leave  d         Resident d  Home d  -           no date for 20.00
    yet to leave  e         Resident e  Home e  -           nothing owed

    Contract  Entry payment  Exit fee  Other fees  Advances  Final refund  Owed now
    a                 40.00      0.00        0.00      0.00         40.00     40.00
    b              1,040.05      0.00        0.00      0.00      1,040.05  1,040.05
    c                 30.00      0.00        0.00      0.00         30.00     30.00
    d                 20.00      0.00        0.00      0.00         20.00     20.00
    e                  0.00      0.00        0.00      0.00          0.00      0.00
    f                  0.00      0.00        0.00      0.00          0.00      0.00

    2027-01-31: 0.00 in, 25.00 left, held from a for b (guaranteed 2027-03-15)

    2027-02-28: 0.00 in, 0.00 left
      b  25.00  guaranteed date

    """
}

test "the report begins with the overdue dates, and then says whether any other will be missed" {
  var records = village()
  add_leaver(edit records, guaranteed(contract("a", 40), "2026-12-15"), "2026-01-01")
  add_leaver(edit records, guaranteed(contract("bb", 1000), "2026-11-30"), "2026-02-01")
  overdue = """
    Already overdue:  2026-11-30  bb  short by 1,000.00
    Already overdue:  2026-12-15  a   short by 40.00

    """
  expect report(Plan.of(records))
    .starts_with("{overdue}\nNo other guaranteed date is expected to be missed.\n\nPlace")

  add_leaver(edit records, guaranteed(contract("c", 5), "2027-02-10"), "2026-03-01")
  expect report(Plan.of(records)).starts_with(
    "{overdue}\nFirst date likely to be missed:  2027-02-10  c  short by 5.00\n\nPlace"
  )
}

test "a date can be at risk when none is missed, and \"If late\" is worded as \"Paid in full\" is" {
  var records = village()
  records.delay_months = 1
  add_leaver(edit records, guaranteed(contract("a", 40), "2027-03-31"), "2026-01-01")
  add_leaver(edit records, contract("b", 20), "2026-02-01")
  add_leaver(edit records, contract("c", 0), "2027-07-01")
  add_expected_cash(edit records, "2027-03-01", 45)
  expect report(Plan.of(records)).starts_with("""
    No guaranteed date is expected to be missed.

    At risk if late:  2027-03-31  a  short by 40.00

    Place         Contract  Resident    Home    Guaranteed  Paid in full       If late
    1             a         Resident a  Home a  2027-03-31  2027-03-31         2027-04-30
    2             b         Resident b  Home b  -           no date for 15.00  no date for 15.00
    yet to leave  c         Resident c  Home c  -           nothing owed       nothing owed

    """)
}

test "the overpaid are listed after the refunds, in that table's order" {
  var records = village()
  add_leaver(edit records, contract("a", 5000), "2026-02-01")
  add_leaver(edit records, contract("bb", 5000), "2026-01-01")
  for id in ["a", "bb"] { add_payment(edit records, id, "2026-11-30", 5000, :queue) }
  records.fees = [Fee { contract: "a", amount: 1250 }, Fee { contract: "bb", amount: 0.01 }]
  expect report(Plan.of(records)).ends_with("""
    Contract  Entry payment  Exit fee  Other fees  Advances  Final refund  Owed now
    bb             5,000.00      0.00        0.01      0.00      4,999.99      0.00
    a              5,000.00      0.00    1,250.00      0.00      3,750.00      0.00

    Overpaid:  bb  by 0.01
    Overpaid:  a   by 1,250.00

    2027-01-31: 0.00 in, 0.00 left

    """)
}

test "the report prints each of a plan's payments, in order, under its month and with its date" (
  seed: u64,
) {
  plan = Plan.of(generated_village(seed, :firm, :no_smallest))
  var printed = List<Text>(), payday = ""
  for line in report(plan).lines() {
    if line.contains(" in, ") { payday = copy line.cut(':').0 }
    if line.starts_with(" ") {
      date = line.cut_text(", on ").1 else payday
      printed.push("{payday} {date} {line.words().list().first_items(2).join(" ")}")
    }
  }

  payments = plan.months.flat_map(month => month.payments)
  expect printed == payments.map(
    one => "{one.date.year_month().last_day()} {one.date} {one.contract} {one.amount}"
  )
}
