// Checks a village's records against each other, and works out where they leave each departed
// resident before the first payday.
part proofs/opening

import time { Date }
import ./ledger { Account, Approval, approved_by }
import ./recorded {
  are_approved, are_as_recorded, are_lined_up, fees_of, has_no_repeats, has_recorded_cash,
  is_as_recorded, is_deadline, is_due_on, proceeds_by, recorded_by, resale_of, resold_by,
}
import ./records { Amount, Basis, Contract, Hardship, Money, Payment, Resale, Village }
import ./refund { Refund }
import ./refusals { BadRecords, Mistake }
import ./rules { filled_homes_are_resold, homes_pass_nobody_by }

pub data Leaver {
  contract: Contract,
  left: Date,
  refund: Refund,
  deadline: Date?,
  resale: Resale?,            // An earlier one's proceeds are what the opening cash holds for them.
  hardships: List<Hardship>,  // Each one's amount is the part that hasn't been advanced yet.
  advanced: Amount,
  overpaid: Amount,  // What late fees have left them with beyond their refund.
  account: Account,
}

pub data Opening {
  leavers: List<Leaver>,  // In the order of the common queue.
  approvals: List<Approval>,  // In order of priority.
  cash: Amount,  // The opening cash, less the earlier proceeds that belong to tied residents.
}

pub fn Opening.of(village: Village) -> Opening {
  claim if succeeds {
    are_as_recorded(result.leavers, village) and are_lined_up(result.leavers)
  }

  claim if succeeds { has_no_repeats(village) }
  claim if succeeds { are_approved(result.approvals, result.leavers) }
  claim if succeeds { homes_pass_nobody_by(result.leavers) }
  claim if succeeds { filled_homes_are_resold(result.leavers, village.contracts) }

  // No cash is lost or counted twice by setting a tied resident's earlier proceeds aside.
  claim if succeeds { has_recorded_cash(result, village) }

  check_total(village)
  check_repeats(village)

  start = village.month.first_day()
  leavers = leavers_of(village)
  check_shared_homes(leavers)
  check_filled_homes(leavers, village.contracts)

  tied_up = leavers
    .filter_map(leaver => leaver.resale)
    .sum(resale => if resale.date < start { resale.proceeds } else { 0 })
  prove every day: Date {
    if day >= start {
      proceeds_by(leavers, day) == tied_up + resold_by(village.resales, start, day)
    }
  } by {
    resales_add_up(leavers, village.resales, start, day)
    proceeds_add_up(leavers, village, day)
  }

  if tied_up > village.opening_cash {
    unpaid =
      leavers.filter(one => one.resale is some(sale) and sale.date < start and sale.proceeds > 0)
    fail BadRecords.proceeds_missing(tied_up, unpaid.map(leaver => leaver.contract.id))
  }

  Opening { leavers, approvals: approvals_of(leavers), cash: village.opening_cash - tied_up }
}

fn leavers_of(village: Village) -> List<Leaver> {
  claim if succeeds { are_as_recorded(result, village) and are_lined_up(result) }
  claim if succeeds { are_shared_out(village.resales, result) }

  files = files_by_contract(village)
  var leavers = List<Leaver>()
  for _, file in files {
    invariant leavers.all_distinct(leaver => leaver.contract.id)
    invariant every leaver in leavers {
      is_as_recorded(leaver, village) and not _rest.has(leaver.contract.id)
    }

    invariant every id, done in files {
      if not _rest.has(id) and done.left is some(left) {
        any leaver in leavers { leaver.contract.id == id and leaver.left == left }
      }
    }

    if file.left is some(left) { leavers.push(file.leaver(left, village)) }
  }

  leavers.sort_by(leaver => leaver.queue_key())
  leavers
}

// Ties go to whoever moved in first, and then by id, so the order of the records never matters.
fn Leaver.queue_key(self) -> (Bool, Date, Date, Str) {
  queued_on = @account.queued_on
  (queued_on is none, queued_on else @left, @contract.moved_in, @contract.id)
}

// Only the records can say how a home's proceeds are split among its contracts. Without a share, a
// tied resident would see them go to others, and wait for ever for a home that has been sold.
fn check_shared_homes(leavers: [Leaver]) {
  claim succeeds == homes_pass_nobody_by(leavers)

  var last_resold = Map<Text, Date>()
  for at, leaver in leavers {
    invariant has_last_resales(last_resold, leavers[..at])

    resale = leaver.resale else continue
    home = leaver.contract.home
    last_resold[home] = max(resale.date, last_resold.get(home) else resale.date)
  }

  for leaver in leavers {
    if not leaver.awaits_resale() { continue }
    if last_resold.get(leaver.contract.home) is some(date) and date >= leaver.left {
      fail BadRecords.contract(leaver.contract.id, :left_out_of_resale)
    }
  }
}

// A new resident has paid for the home. With no resale, that money would pass for common cash.
fn check_filled_homes(leavers: [Leaver], contracts: [Contract]) {
  claim succeeds == filled_homes_are_resold(leavers, contracts)

  by_home = contracts.group_by(contract => contract.home)
  for leaver in leavers {
    if not leaver.awaits_resale() { continue }
    id = leaver.contract.id
    residents = by_home.get(leaver.contract.home) else continue
    newcomers = residents.filter(other => other.id != id and other.moved_in >= leaver.left)
    if newcomers.min_by(other => (other.moved_in, other.id[..])) is some(first) {
      fail BadRecords.home_filled(id, first.id)
    }
  }
}

fn Leaver.awaits_resale(self) -> Bool { @account.is_tied and @account.owed > 0 and @resale is none }

// The hardship that was recorded first is served first.
fn approvals_of(leavers: [Leaver]) -> List<Approval> {
  claim are_approved(result, leavers)

  var recorded = List<(Date, Approval)>()
  for account, leaver in leavers {
    invariant are_approved(recorded.map(one => one.1), leavers[..account])

    spec before = recorded.map(one => one.1)
    for at, hardship in leaver.hardships {
      invariant every one in recorded { one.1.account <= account }
      invariant every other in 0..account + 1 {
        every day: Date {
          is_open = other == account and leaver.left <= day
          approved_by(recorded.map(one => one.1), other, day)
            == approved_by(before, other, day)
              + if is_open { recorded_by(leaver.hardships[..at], day) } else { 0 }
        }
      }

      from = max(hardship.date, leaver.left)
      recorded.push((hardship.date, Approval { account, from, amount: hardship.amount }))
    }
  }

  recorded.sorted_by(((date, _)) => date).map(((_, approval)) => approval)
}

// No sum in a plan is larger than this one, so none of them can overflow.
fn check_total(village: Village) {
  amounts = village.contracts.map(contract => contract.entry_payment)
    + village.fees.map(fee => fee.amount)
    + village.resales.map(resale => resale.proceeds)
    + village.hardships.map(hardship => hardship.amount)
    + village.payments.map(payment => payment.amount)
    + village.cash.map(cash => cash.amount)
  var total: Money = village.opening_cash
  for amount in amounts {
    total = total.checked_add(amount) else fail BadRecords.too_large
  }
}

// A payday makes an advance for each hardship, so those can be alike. Its other payments can't.
fn check_repeats(village: Village) {
  claim succeeds == has_no_repeats(village)

  hardships = village.hardships.group_by(hardship => hardship.contract)
  alike = village.payments.group_by(payment => payment)
  for payment in village.payments {
    copies = alike[payment].size
    approved = hardships.get(payment.contract)?.size else 0
    prove copies == village.payments.count(one => one == payment)
    prove approved == village.hardships.count(one => one.contract == payment.contract)
    if copies > 1 and not (payment.basis is :advance and copies <= approved) {
      fail BadRecords.repeated_payment(payment.contract, payment.date)
    }
  }
}

// All the records that name one contract.
type File {
  contract: Contract,
  left: Date? = none,
  fees: Amount = 0,
  resale: Resale? = none,
  hardships: List<Hardship> = [],
  payments: List<Payment> = [],
}

fn files_by_contract(village: Village) -> Map<Text, File> {
  claim if succeeds { has_contracts(result, village.contracts) }
  claim if succeeds { has_departures(result, village.departures) }
  claim if succeeds { has_fees(result, village.fees) }
  claim if succeeds { has_resales(result, village.resales) }
  claim if succeeds { has_hardships(result, village.hardships) }
  claim if succeeds { has_payments(result, village.payments) }

  var files = Map<Text, File>()
  for contract in village.contracts {
    invariant has_contracts(files, village.contracts)

    if files.has(contract.id) { fail BadRecords.contract(contract.id, :repeated_id) }
    files[contract.id] = File { contract }
  }

  for at, departure in village.departures {
    invariant has_departures(files, village.departures[..at])

    edit file = files.get(departure.contract) else fail unknown(departure.contract)
    if file.left is not none { fail file.bad(:repeated_departure) }
    if departure.date < file.contract.moved_in { fail file.bad(:left_before_moving_in) }
    file.left = departure.date
  }

  for at, fee in village.fees {
    invariant has_fees(files, village.fees[..at])

    edit file = files.get(fee.contract) else fail unknown(fee.contract)
    file.fees += fee.amount
  }

  for at, resale in village.resales {
    invariant has_resales(files, village.resales[..at])

    edit file = files.get(resale.contract) else fail unknown(resale.contract)
    if file.resale is not none { fail file.bad(:repeated_resale) }
    if not (file.left is some(left) and left <= resale.date) {
      fail file.bad(:resold_before_leaving)
    }

    file.resale = resale
  }

  for at, hardship in village.hardships {
    invariant has_hardships(files, village.hardships[..at])

    edit file = files.get(hardship.contract) else fail unknown(hardship.contract)
    if file.left is none { fail file.bad(:hardship_without_departure) }
    file.hardships.push(hardship)
  }

  for at, payment in village.payments {
    invariant has_payments(files, village.payments[..at])

    edit file = files.get(payment.contract) else fail unknown(payment.contract)
    if file.left is none { fail file.bad(:payment_without_departure) }
    if payment.date >= village.month.first_day() { fail file.bad(:payment_not_past) }
    file.payments.push(payment)
  }

  files
}

fn unknown(id: Str) -> BadRecords { :contract(id, :unknown_id) }

fn File.bad(self, mistake: Mistake) -> BadRecords { :contract(@contract.id, mistake) }

fn File.leaver(self, left: Date, village: Village) -> Leaver {
  spec id = @contract.id
  proved require village.contracts.has(@contract)
  proved require any one in village.departures { one.contract == id and one.date == left }
  proved require @fees == fees_of(village.fees, id) and @resale == resale_of(village.resales, id)
  proved require @hardships == village.hardships.filter(one => one.contract == id)
  proved require @payments == village.payments.filter(one => one.contract == id)
  claim if succeeds { result.contract == @contract and result.left == left }
  claim if succeeds { is_as_recorded(result, village) }

  // What was paid before the plan, advances included, comes off the refund exactly.
  claim if succeeds {
    result.account.owed - result.overpaid + @payments.sum(payment => payment.amount)
      == result.refund.amount
  }

  start = village.month.first_day()
  refund = Refund.of(@contract, left, @fees)
  paid = @payments.sum(payment => payment.amount)

  // Any other fee may have been recorded after the payments, so it can explain an overpayment.
  if paid > refund.entry_payment - refund.exit_fee { fail @bad(:overpaid) }

  is_tied = @contract.funding is :own_home
  deadline = @deadline(left)
  owed = max(refund.amount - paid, 0)

  // The opening cash has to hold their share of an earlier resale, unless that was already shared
  // out. Then a fee may have been lowered since, with the surplus spent.
  share = min(@unshared_proceeds(is_tied, start), owed)
  rest_of_share = if @paid_as(:own_home) > 0 { share } else { 0 }
  resale = @resale.map(one => {
    if one.date < start { Resale { ..one, proceeds: share - rest_of_share } } else { one }
  })

  account = Account {
    owed,
    is_tied,
    queued_on: if is_tied { @resale?.date } else { left },
    due_on: deadline.map(date => due_date(date, left)),
    rest_of_share,
  }

  Leaver {
    contract: @contract,
    left,
    refund,
    deadline,
    resale,
    hardships: @unadvanced_hardships(start, village.smallest_payment),
    advanced: @paid_as(:advance),
    overpaid: max(paid - refund.amount, 0),
    account,
  }
}

fn File.paid_as(self, basis: Basis) -> Amount {
  @payments.sum(payment => if payment.basis == basis { payment.amount } else { 0 })
}

// What the earlier advances leave of each hardship, oldest first.
fn File.unadvanced_hardships(self, start: Date, smallest_payment: Amount) -> List<Hardship> {
  claim if succeeds {
    every day: Date {
      if day >= start {
        recorded_by(result, day) + @paid_as(:advance) == recorded_by(@hardships, day)
      }
    }
  }

  var hardships = @hardships.sorted_by(hardship => (hardship.date, hardship.amount))
  advances = @payments.filter(one => one.basis is :advance).sorted_by(one => (one.date, one.amount))
  for done, advance in advances {
    invariant every day: Date {
      if day >= start {
        recorded_by(hardships, day) + advances[..done].sum(one => one.amount)
          == recorded_by(@hardships, day)
      }
    }

    // A small one may have passed an older hardship, whose part payment was left out.
    whole =
      hardships.find_where(one => one.date <= advance.date < start and one.amount == advance.amount)
    if advance.amount < smallest_payment and whole is some(at) {
      hardships[at].amount = 0
    } else if use_oldest(edit hardships, advance.amount, start) > 0 {
      fail @bad(:advance_not_approved)
    }
  }

  hardships
}

// Takes an advance off the hardships from before `start`, and returns the part that they can't
// cover.
fn use_oldest(edit hardships: List<Hardship>, advance: Amount, start: Date) -> Amount {
  claim every day: Date {
    if day >= start {
      recorded_by(hardships, day) + advance - result == recorded_by(old hardships, day)
    }
  }

  var left = advance
  for edit hardship in hardships {
    if hardship.date >= start { break }
    used = min(left, hardship.amount)
    hardship.amount -= used
    left -= used
  }

  left
}

fn File.deadline(self, left: Date) -> Date? {
  claim if succeeds { is_deadline(result, @contract, left) }

  match try @contract.guarantee {
    :months_after_leaving(months) => left.plus_months(months) else fail @bad(:guarantee_too_far)
    :date(date) => if date < left { fail @bad(:guarantee_before_leaving) } else { date }
  }
}

// The last month's end from leaving to the deadline, or the deadline itself if there isn't one.
fn due_date(deadline: Date, left: Date) -> Date {
  require left <= deadline
  claim is_due_on(result, deadline, left)

  month = deadline.year_month()
  if deadline == month.last_day() or month == left.year_month() { return deadline }
  month.first_day().plus_days(-1) else panic("the resident left in an earlier month")
}

// What a tied home brought in before `start`, less what it has paid its resident.
fn File.unshared_proceeds(self, is_tied: Bool, start: Date) -> Amount {
  past_proceeds: Amount = match @resale {
    some(resale) if is_tied and resale.date < start => resale.proceeds
    else => 0
  }

  unshared = past_proceeds - @paid_as(:own_home)
  if unshared < 0 { fail @bad(:proceeds_overdrawn) }
  unshared
}
