// Works out what a departed resident is owed.
import time { Date }
import ./records { Amount, Contract, Percent }

pub data Refund {
  entry_payment: Amount,
  exit_fee: Amount,
  other_fees: Amount,
  amount: Amount,  // What the fees leave of the entry payment, or 0 if they leave nothing.
}

pub fn Refund.of(contract: Contract, left: Date, other_fees: Amount) -> Refund {
  require contract.moved_in <= left
  claim result.entry_payment == contract.entry_payment and result.other_fees == other_fees
  claim is_exit_fee(result.exit_fee, contract, left)
  claim result.amount == max(contract.entry_payment - result.exit_fee - other_fees, 0)

  entry_payment = contract.entry_payment
  exit_fee = exit_fee_at(contract, left)
  amount = max(entry_payment - exit_fee - other_fees, 0)
  Refund { entry_payment, exit_fee, other_fees, amount }
}

// The contract's percentage for the whole months lived there, up to its cap and rounded down.
pub spec fn is_exit_fee(amount: Amount, contract: Contract, left: Date) -> Bool {
  fee = contract.exit_fee else return amount == 0
  moved_in = contract.moved_in
  months = (left.year - moved_in.year) * 12 + left.month - moved_in.month
  whole_months = if left.day < moved_in.day { months - 1 } else { months }

  // A percentage's units are millionths, and a month is a twelfth of a year.
  share = min(fee.percent_per_year.units * whole_months, fee.max_percent.units * 12)
  amount.units == contract.entry_payment.units * share / 12_000_000
}

// A fraction of a cent goes to the resident.
fn exit_fee_at(contract: Contract, left: Date) -> Amount {
  require contract.moved_in <= left
  claim result <= contract.entry_payment
  claim is_exit_fee(result, contract, left)

  fee = contract.exit_fee else return 0
  months = contract.moved_in.months_until(left)

  // These count twelfths of a percent, so that a month's share isn't rounded.
  charged = min(fee.percent_per_year * months, fee.max_percent * 12)
  whole = Percent(100) * 12
  contract.entry_payment.mul_div(charged.units, whole.units, :down)
    else panic("an exit fee is at most the entry payment")
}
