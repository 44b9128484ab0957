// These tests run the real main on a simulated machine.
import server/scenarios { CommandResult, run_command, start_command, write_file }

const example: [u8] = embed "../examples/village.json"
const example_report: [u8] = embed "../examples/village.txt"

// Each NAME.json has what the command prints for it in NAME.out.
const cases = embed "../test/cases/"

fn text_of(bytes: [u8]) -> Text { bytes.utf8() else panic("the examples are UTF-8") }

fn with_tool(scene: fn()) {
  scenarios.run(main, autostart: false, () => {
    write_file("village.json", example)
    scene()
  })
}

fn refusal(message: Str) -> CommandResult {
  CommandResult { exit_code: 1, stderr: "exit-refunds: {message}\n" }
}

fn case_file(name: Str) -> Text {
  (_, bytes) = cases.first_where(((file, _)) => file == name) else panic("it's in test/cases")
  text_of(bytes)
}

fn expect_case(name: Str, options: Str = "") {
  expect run_command(options, input: case_file("{name}.json"))
    == CommandResult { stdout: case_file("{name}.out") }
}

test "the example gets its report, from a file or from standard input" with scenarios {
  with_tool(() => {
    expected = CommandResult { stdout: text_of(example_report) }
    expect run_command("village.json") == expected
    expect run_command("", input: text_of(example)) == expected
  })
}

test "--json prints the whole plan" with scenarios {
  with_tool(() => {
    printed = run_command("--json village.json").stdout
    expect json.decode<Plan>(printed) == Plan.of(json.decode<Village>(example))
    expect json.parse(printed).at("missed").item(0).at("deadline").text() == "2027-09-30"
  })
}

test "a date inside a month is met with the cash that's there on the day" with scenarios {
  with_tool(() => {
    expect_case(each("date-in-first-month", "home-sells-in-time", "leaves-in-month-of-date"))
  })
}

test "a shortfall is what the day's payments leave, after any overdue dates" with scenarios {
  with_tool(() => {
    expect_case("money-on-the-day", "--json")
    expect_case("overdue-and-missed")
  })
}

test "a late fee is shown as an overpayment, unless it can't explain the payments" with scenarios {
  with_tool(() => {
    expect_case("late-fee")
    expect_case("late-fee-after-advance", "--json")
    expect run_command("", input: case_file("paid-too-much.json")) == refusal(
      "contract A1 has payments that add up to more than its entry payment less its exit fee"
    )
  })
}

test "money that's expected in the first month is planned for the next" with scenarios {
  with_tool(() => { expect_case("expected-in-first-month") })
}

test "cash is held in case expected money is late, and the report says for whom" with scenarios {
  with_tool(() => {
    expect_case(each("sale-may-come-late", "own-delay", "advance-before-late-sale"))
  })
}

test "the dates that late money would miss come after the missed ones" with scenarios {
  with_tool(() => {
    expect_case("at-risk-if-late", "--json")
    expect_case("missed-and-at-risk")
  })
}

test "a guess that has passed is refused, and so is a delay on firm money" with scenarios {
  with_tool(() => {
    confirm = "has expected money from before the first month, which may or may not be in the "
      + "opening cash, so confirm it or date it again"
    expect run_command("", input: case_file("expected-in-past.json"))
      == refusal("contract A1 {confirm}")

    cash = `{"month": "2027-01", "cash": [{"date": "2026-12-31", "amount": 1, "expected": true}]}`
    expect run_command("", input: cash) == refusal("the cash record of 2026-12-31 {confirm}")
    expect run_command("", input: case_file("delay-on-firm.json"))
      == refusal("contract A1 has delay_months on money that isn't expected")
  })
}

test "a delay is a whole number of months, from 0" with scenarios {
  with_tool(() => {
    delay = each("-1", "1.5", `"3"`)
    printed = run_command("", input: `{"month": "2027-01", "delay_months": ` + "{delay}}")
    expect printed.exit_code == 1 and printed.stderr.contains("delay_months")
  })
}

test "part payments wait until they reach the smallest payment" with scenarios {
  with_tool(() => {
    expect_case(each("levies-build-up", "exactly-the-smallest", "smallest-if-late"))
  })
}

test "a small payment is made if it finishes a refund or a hardship" with scenarios {
  with_tool(() => {
    expect_case(each("small-but-finishing", "whole-hardship", "turn-after-small-advance"))
  })
}

test "cash is called held only while a guarantee keeps some of it" with scenarios {
  with_tool(() => { expect_case("too-little-is-spare", "--json") })
}

test "cash that's too little to send to someone overdue isn't called held" with scenarios {
  with_tool(() => { expect_case("too-little-for-overdue") })
}

test "a turn or an advance doesn't wait for its own resident's date" with scenarios {
  with_tool(() => {
    expect_case(each("turn-meets-own-date", "advance-before-own-date"))
  })
}

test "the smallest payment can't be below 0" with scenarios {
  with_tool(() => {
    expect run_command("", input: `{"month": "2027-01", "smallest_payment": -1}`)
      == refusal(`"smallest_payment": must be at least 0`)
  })
}

test "a tied home that's filled with no resale is refused, naming both contracts" with scenarios {
  with_tool(() => {
    expect run_command("", input: case_file("home-filled.json")) == refusal(
      "contract A1 is tied to a home that contract D4 moves into, so record the resale for A1"
    )
  })
}

test "a payment that's listed twice is refused, naming the contract and date" with scenarios {
  with_tool(() => {
    expect run_command("", input: case_file("payment-listed-twice.json")) == refusal(
      "contract A1 has a repeated payment on 2026-12-31, so remove the copy, or record real "
        + "payments that are alike as one sum"
    )
  })
}

test "the rest of a tied resident's share is paid from the common cash" with scenarios {
  with_tool(() => { expect_case(each("fee-lowered", "rest-of-share")) })
}

test "a wholly unpaid share has to be in hand, and the message says whose" with scenarios {
  with_tool(() => {
    expect run_command("", input: case_file("share-not-in-hand.json")) == refusal(
      "the opening cash is less than the 100000.00 that earlier resales owe to their own "
        + "residents: A1"
    )
  })
}

test "a share from a lowered fee has to be in hand if the home never paid any" with scenarios {
  with_tool(() => {
    expect run_command("", input: case_file("fee-lowered-after-guarantee.json")) == refusal(
      "the opening cash is less than the 250.00 that earlier resales owe to their own residents: A1"
    )
  })
}

test "the rests of two shares are paid in order of resale" with scenarios {
  with_tool(() => { expect_case("rests-in-order-of-resale", "--json") })
}

test "a shared home is refused if only one of its tied residents has a resale" with scenarios {
  with_tool(() => {
    expect run_command("", input: case_file("shared-home.json")) == refusal(
      "contract B2 is tied to a home that's resold under another contract, and needs a resale for "
        + "its own share"
    )
  })
}

test "what a tied home leaves unpaid joins the queue on the day of the resale" with scenarios {
  with_tool(() => { expect_case("home-sells-low") })
}

test "an exit fee and a guarantee each count their months in their own way" with scenarios {
  with_tool(() => { expect_case("exit-fee-and-guarantee") })
}

test "no cash is held for a date until it's in the look-ahead" with scenarios {
  with_tool(() => { expect_case("beyond-look-ahead") })
}

test "two earlier advances may be alike if there are two hardships" with scenarios {
  with_tool(() => { expect_case("advances-alike") })
}

test "an advance that a turn frees is paid at the next month's end" with scenarios {
  with_tool(() => { expect_case("turn-frees-advance") })
}

test "a village with nobody waiting says so" with scenarios {
  with_tool(() => {
    expect run_command("", input: `{"month": "2027-01"}`).stdout == """
      No guaranteed date is expected to be missed.

      Nobody is waiting for a refund.

      2027-01-31: 0.00 in, 0.00 left

      """
  })
}

test "bad records are refused, with the reason" with scenarios {
  with_tool(() => {
    expect run_command("", input: `{"month": "2027-01", "opening_cash": -1}`)
      == refusal(`"opening_cash": must be at least 0`)
    expect run_command("", input: `{"month": "2027-01", "opening_cash": 1.005}`)
      == refusal(`"opening_cash": must have at most 2 digits after the point`)
    expect run_command("", input: `{"month": "2027-01", "fees": [{"contract": "Z9", "amount": 1}]}`)
      == refusal("contract Z9 isn't among the contracts")

    misspelled = run_command("", input: text_of(example).replace("guarantee", "garantee"))
    expect misspelled.exit_code == 1 and misspelled.stderr.contains("garantee isn't allowed here")
  })
}

test "a name can't send control characters to the terminal" with scenarios {
  with_tool(() => {
    printed = run_command("", input: text_of(example).replace(each("A1", "D4"), `D\u001b4`))
    expect printed.exit_code == 0 and not printed.stdout.bytes.has(0x1b)
  })
}

test "a file that can't be read ends the tool with 2" with scenarios {
  with_tool(() => {
    expect run_command("x")
      == CommandResult { exit_code: 2, stderr: "exit-refunds: \"x\": no such file or folder\n" }
  })
}

test "a reader that goes away ends the tool with 141" with scenarios {
  with_tool(() => {
    process = start_command("village.json")
    process.close_output()
    expect process.wait_for_exit(1m) == 141
  })
}
