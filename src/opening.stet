// Checks a village's records against each other, and works out where they leave each departed
// resident before the first payday.
import time { Date }
import ./ledger { Account }
import ./records { Amount, Contract, Money, Village }
import ./refund { Refund }

// A mistake in the records of one contract.
pub table Mistake       | message: Str {
  repeated_id           | "is listed twice"
  unknown_id            | "isn't among the contracts"
  repeated_departure    | "has two departures"
  left_before_moving_in | "has a departure before the day of moving in"
}

pub type BadRecords = contract(id: Text, mistake: Mistake) | too_large

pub BadRecords is Shown {
  fn text(self) -> Text {
    match self {
      :contract(id, mistake) => "contract {id} {mistake.message}"
      :too_large => "the amounts add up to more than can be counted"
    }
  }
}

pub data Leaver { contract: Contract, left: Date, refund: Refund, account: Account }

pub data Opening {
  leavers: List<Leaver>,  // In the order of the common queue.
  cash: Amount,
}

pub fn Opening.of(village: Village) -> Opening {
  check_total(village)

  var leavers = List<Leaver>()
  for _, file in files_by_contract(village) {
    if file.left is some(left) { leavers.push(file.leaver(left)) }
  }

  leavers.sort_by(leaver => leaver.queue_key())
  Opening { leavers, cash: village.opening_cash }
}

// Ties go to whoever moved in first, and then by id, so the order of the records never matters.
fn Leaver.queue_key(self) -> (Bool, Date, Date, Str) {
  queued_on = @account.queued_on
  (queued_on is none, queued_on else @left, @contract.moved_in, @contract.id)
}

// No sum in a plan is larger than this one, so none of them can overflow.
fn check_total(village: Village) {
  amounts = village.contracts.map(contract => contract.entry_payment)
    + village.fees.map(fee => fee.amount)
    + village.cash.map(cash => cash.amount)
  var total: Money = village.opening_cash
  for amount in amounts {
    total = total.checked_add(amount) else fail BadRecords.too_large
  }
}

// All the records that name one contract.
type File { contract: Contract, left: Date? = none, fees: Amount = 0 }

fn files_by_contract(village: Village) -> Map<Text, File> {
  var files = Map<Text, File>()
  for contract in village.contracts {
    if files.has(contract.id) { fail BadRecords.contract(contract.id, :repeated_id) }
    files[contract.id] = File { contract }
  }

  for departure in village.departures {
    edit file = files.get(departure.contract) else fail unknown(departure.contract)
    if file.left is not none { fail file.bad(:repeated_departure) }
    if departure.date < file.contract.moved_in { fail file.bad(:left_before_moving_in) }
    file.left = departure.date
  }

  for fee in village.fees {
    edit file = files.get(fee.contract) else fail unknown(fee.contract)
    file.fees += fee.amount
  }

  files
}

fn unknown(id: Str) -> BadRecords { :contract(id, :unknown_id) }

fn File.bad(self, mistake: Mistake) -> BadRecords { :contract(@contract.id, mistake) }

fn File.leaver(self, left: Date) -> Leaver {
  refund = Refund.of(@contract, left, @fees)
  queued_on: Date? = match @contract.funding {
    :queue => left
    :own_home => none
  }

  Leaver { contract: @contract, left, refund, account: Account { owed: refund.amount, queued_on } }
}
