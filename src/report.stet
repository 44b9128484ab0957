// Writes a plan for people to read. All text from the records goes through `format_table`, which
// keeps control characters away from the terminal.
import time { Date }
import unicode { format_table }
import ./misses { Miss }
import ./plan { Month, Plan }
import ./records { Basis, Money, Payment }
import ./standings { Standing, Status }

pub fn report(plan: Plan) -> Text {
  sections = [
    overdue_section(plan.overdue),
    missed_section(plan),
    at_risk_section(plan.at_risk),
    places_section(plan.standings),
    refunds_section(plan.standings),
    overpaid_section(plan.standings),
  ]
  deadlines = Map.of(plan.standings, standing => (standing.contract, standing.deadline))
  months = plan.months.map(month => month_section(month, deadlines))
  (sections + months).filter(section => not section.is_empty()).join("\n")
}

fn overdue_section(overdue: [Miss]) -> Text {
  format_table(overdue.map(miss => miss_row("Already overdue:", miss)), [])
}

fn missed_section(plan: Plan) -> Text {
  if plan.missed.is_empty() {
    other = if plan.overdue.is_empty() { "" } else { " other" }
    return "No{other} guaranteed date is expected to be missed.\n"
  }

  var rows = List<List<Text>>()
  for at, miss in plan.missed {
    rows.push(miss_row(if at == 0 { "First date likely to be missed:" } else { "Then:" }, miss))
  }

  format_table(rows, [])
}

fn at_risk_section(at_risk: [Miss]) -> Text {
  format_table(at_risk.map(miss => miss_row("At risk if late:", miss)), [])
}

fn miss_row(label: Str, miss: Miss) -> List<Text> {
  [label, "{miss.deadline}", miss.contract, "short by {money(miss.shortfall)}"]
}

fn places_section(standings: [Standing]) -> Text {
  var rows: List<List<Text>> = [
    ["Place", "Contract", "Resident", "Home", "Guaranteed", "Paid in full"],
  ]
  if standings.any(standing => standing.if_late is not none) { rows[0].push("If late") }
  for standing in standings {
    if standing.status is :settled { continue }
    var row: List<Text> = [
      standing.place.map(place => "{place}") else status_text(standing.status),
      standing.contract,
      standing.resident,
      standing.home,
      standing.deadline.map(date => "{date}") else "-",
      outlook(standing.paid_in_full_on, standing.unfunded),
    ]
    if standing.if_late is some(late) { row.push(outlook(late.paid_in_full_on, late.unfunded)) }
    rows.push(row)
  }

  if rows.size == 1 { "Nobody is waiting for a refund.\n" } else { format_table(rows, []) }
}

fn outlook(paid_in_full_on: Date?, unfunded: Money) -> Text {
  if paid_in_full_on is some(date) { return "{date}" }
  if unfunded == 0 { "nothing owed" } else { "no date for {money(unfunded)}" }
}

fn refunds_section(standings: [Standing]) -> Text {
  if standings.is_empty() { return "" }

  var rows: List<List<Text>> = [
    ["Contract", "Entry payment", "Exit fee", "Other fees", "Advances", "Final refund", "Owed now"],
  ]
  for standing in standings {
    refund = standing.refund
    rows.push([
      standing.contract,
      money(refund.entry_payment),
      money(refund.exit_fee),
      money(refund.other_fees),
      money(standing.advances),
      money(standing.final_refund),
      money(standing.owed),
    ])
  }

  format_table(rows, [:left, :right, :right, :right, :right, :right, :right])
}

fn overpaid_section(standings: [Standing]) -> Text {
  var rows = List<List<Text>>()
  for standing in standings {
    overpaid = standing.overpaid else continue
    rows.push(["Overpaid:", standing.contract, "by {money(overpaid)}"])
  }

  format_table(rows, [])
}

fn month_section(month: Month, deadlines: Map<Text, Date?>) -> Text {
  expected = month.expected.map(amount => " ({money(amount)} expected)") else ""
  left = "{money(month.cash_left)} left{held_text(month, deadlines)}"
  heading = "{month.payday}: {money(month.received)} in{expected}, {left}"
  rows: List<List<Text>> = month.payments.map(payment => [
    "",
    payment.contract,
    money(payment.amount),
    grounds(payment, month),
  ])
  format_table([[heading]], []) + format_table(rows, [:left, :left, :right])
}

fn held_text(month: Month, deadlines: Map<Text, Date?>) -> Text {
  (some(waiting), some(guaranteed)) = (month.held_from, month.held_for) else return ""
  some(some(deadline)) = deadlines.get(guaranteed) else panic("cash is held for a guarantee")
  ", held from {waiting} for {guaranteed} (guaranteed {deadline})"
}

fn grounds(payment: Payment, month: Month) -> Text {
  basis = basis_text(payment.basis)
  if payment.date < month.payday { "{basis}, on {payment.date}" } else { basis }
}

table status_text(status: Status) -> Str {
  :queue     => "in the queue"
  :own_home  => "own home"
  :departure => "yet to leave"
  :settled   => "settled"
}

table basis_text(basis: Basis) -> Str {
  :own_home  => "from their own home"
  :guarantee => "guaranteed date"
  :advance   => "hardship advance"
  :queue     => "turn in the queue"
}

fn money(amount: Money) -> Text { amount.text().with_commas() }
