// Works out where a contract's records leave its departed resident, before the first payday.
import time { Date }
import ./filing { File }
import ./ledger { Account }
import ./recorded { fees_of, is_as_recorded, is_deadline, is_due_on, recorded_by, resale_of }
import ./records { Amount, Contract, Hardship, Resale, Village }
import ./refund { Refund }

pub data Leaver {
  contract: Contract,
  left: Date,
  refund: Refund,
  deadline: Date?,
  resale: Resale?,
  share: Amount,  // What a tied home's resale has yet to pay them, up to all that they're owed.
  set_aside: Amount,  // That share, if the opening cash has to hold it.
  hardships: List<Hardship>,  // Each one's amount is the part that hasn't been advanced yet.
  advanced: Amount,
  overpaid: Amount,  // What late fees have left them with beyond their refund.
  account: Account,
}

pub fn Leaver.of(file: File, left: Date, village: Village) -> Leaver {
  spec id = file.contract.id
  proved require village.contracts.has(file.contract)
  proved require any one in village.departures { one.contract == id and one.date == left }
  proved require file.fees == fees_of(village.fees, id)
    and file.resale == resale_of(village.resales, id)
  proved require file.hardships == village.hardships.filter(one => one.contract == id)
  proved require file.payments == village.payments.filter(one => one.contract == id)
  claim if succeeds { result.contract == file.contract and result.left == left }
  claim if succeeds { is_as_recorded(result, village) }

  // What was paid before the plan, advances included, comes off the refund exactly.
  claim if succeeds {
    result.account.owed - result.overpaid + file.payments.sum(payment => payment.amount)
      == result.refund.amount
  }

  start = village.month.first_day()
  refund = Refund.of(file.contract, left, file.fees)
  paid = file.payments.sum(payment => payment.amount)

  // Any other fee may have been recorded after the payments, so it can explain an overpayment.
  if paid > refund.entry_payment - refund.exit_fee { fail file.bad(:overpaid) }

  is_tied = file.contract.funding is :own_home
  deadline = deadline_of(file, left)
  owed = max(refund.amount - paid, 0)
  share = min(unshared_proceeds(file, is_tied, start), owed)

  // The opening cash has to hold their share of an earlier resale, unless the home has paid them
  // before. Then a fee may have been lowered since, with the surplus spent, so the rest of their
  // share comes from the common cash.
  was_resold = file.resale is some(resale) and resale.date < start
  has_had_some = file.paid_as(:own_home) > 0

  account = Account {
    owed,
    is_tied,
    queued_on: if is_tied { file.resale?.date } else { left },
    due_on: deadline.map(date => due_date(date, left)),
    rest_of_share: if has_had_some { share } else { 0 },
  }

  Leaver {
    contract: file.contract,
    left,
    refund,
    deadline,
    resale: file.resale,
    share,
    set_aside: if was_resold and not has_had_some { share } else { 0 },
    hardships: unadvanced_hardships(file, start, village.smallest_payment),
    advanced: file.paid_as(:advance),
    overpaid: max(paid - refund.amount, 0),
    account,
  }
}

// Ties go to whoever moved in first, and then by id, so the order of the records never matters.
pub fn Leaver.queue_key(self) -> (Bool, Date, Date, Str) {
  queued_on = @account.queued_on
  (queued_on is none, queued_on else @left, @contract.moved_in, @contract.id)
}

// What the earlier advances leave of each hardship, oldest first.
fn unadvanced_hardships(file: File, start: Date, smallest_payment: Amount) -> List<Hardship> {
  claim if succeeds {
    every day: Date {
      if day >= start {
        recorded_by(result, day) + file.paid_as(:advance) == recorded_by(file.hardships, day)
      }
    }
  }

  var hardships = file.hardships.sorted_by(hardship => (hardship.date, hardship.amount))
  advances =
    file.payments.filter(one => one.basis is :advance).sorted_by(one => (one.date, one.amount))
  for done, advance in advances {
    invariant every day: Date {
      if day >= start {
        recorded_by(hardships, day) + advances[..done].sum(one => one.amount)
          == recorded_by(file.hardships, day)
      }
    }

    // A small one may have passed an older hardship, whose part payment was left out.
    whole =
      hardships.find_where(one => one.date <= advance.date < start and one.amount == advance.amount)
    if advance.amount < smallest_payment and whole is some(at) {
      hardships[at].amount = 0
    } else if use_oldest(edit hardships, advance.amount, start) > 0 {
      fail file.bad(:advance_not_approved)
    }
  }

  hardships
}

// Takes an advance off the hardships from before `start`, and returns the part that they can't
// cover.
fn use_oldest(edit hardships: List<Hardship>, advance: Amount, start: Date) -> Amount {
  claim every day: Date {
    if day >= start {
      recorded_by(hardships, day) + advance - result == recorded_by(old hardships, day)
    }
  }

  var left = advance
  for edit hardship in hardships {
    if hardship.date >= start { break }
    used = min(left, hardship.amount)
    hardship.amount -= used
    left -= used
  }

  left
}

fn deadline_of(file: File, left: Date) -> Date? {
  claim if succeeds { is_deadline(result, file.contract, left) }

  match try file.contract.guarantee {
    :months_after_leaving(months) => left.plus_months(months) else fail file.bad(:guarantee_too_far)
    :date(date) => if date < left { fail file.bad(:guarantee_before_leaving) } else { date }
  }
}

// The last month's end from leaving to the deadline, or the deadline itself if there isn't one.
fn due_date(deadline: Date, left: Date) -> Date {
  require left <= deadline
  claim is_due_on(result, deadline, left)

  month = deadline.year_month()
  if deadline == month.last_day() or month == left.year_month() { return deadline }
  month.first_day().plus_days(-1) else panic("the resident left in an earlier month")
}

// A tied home's proceeds, less what they've paid its resident.
fn unshared_proceeds(file: File, is_tied: Bool, start: Date) -> Amount {
  resale = if is_tied { file.resale } else { none }
  brought_in = if resale is some(one) and one.date < start { one.proceeds } else { 0 }
  paid = file.paid_as(:own_home)
  if paid > brought_in { fail file.bad(:proceeds_overdrawn) }
  (resale?.proceeds else 0) - paid
}
