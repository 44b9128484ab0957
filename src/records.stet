// What a village keeps on file. These types are the library's input, and their JSON is the
// command's.
import json { Json }
import time { Date, YearMonth }

pub type Money = Decimal(2)
pub type Amount = Money where it >= 0
pub type Rate = Decimal(4)
pub type Percent = Rate where 0 <= it <= 100
pub type Label = Text where not it.is_blank(), "can't be blank"

pub type Funding =
  | own_home  // The refund waits for the resale of the resident's own home.
  | queue     // The refund waits its turn for the village's common cash.

// The share of the entry payment that the village keeps. It grows with each whole month lived
// there.
pub data ExitFee { percent_per_year: Percent, max_percent: Percent = 100 }

// The date by which the village promises to have paid in full, whether or not any home has sold.
pub type Guarantee = months_after_leaving(Size) | date(Date)

pub data Contract {
  id: Label,
  resident: Label,
  home: Label,
  moved_in: Date,
  entry_payment: Amount,
  funding: Funding,
  exit_fee: ExitFee? = none,
  guarantee: Guarantee? = none,
}

pub data Departure { contract: Label, date: Date }

// A charge that comes off a refund, such as repairs or unpaid service fees.
pub data Fee { contract: Label, amount: Amount, description: Text = "" }

// The sale of the home that a contract's resident left. `proceeds` is what it leaves for refunds.
pub data Resale {
  contract: Label,
  date: Date,
  proceeds: Amount,
  expected: Bool = false,      // It's a guess, and may come late. Otherwise it's firm.
  delay_months: Size? = none,  // For an expected one, in place of the village's.
}

// Money for refunds that doesn't come from a departed resident's home.
pub data Cash { date: Date, amount: Amount, expected: Bool = false, delay_months: Size? = none }

// Approves an advance of up to `amount` on a refund, such as for a move into care.
pub data Hardship { contract: Label, date: Date, amount: Amount, reason: Label }

// What entitled a resident to a payment.
pub type Basis = own_home | guarantee | advance | queue

pub data Payment { contract: Label, date: Date, amount: Amount, basis: Basis }

// A record that's dated in the future is a forecast, and the plan counts on it. It keeps a margin
// only for those that are marked as expected.
pub data Village {
  month: YearMonth,  // The first month to plan.
  opening_cash: Amount = 0,  // In hand as that month begins, so it includes all earlier receipts.
  look_ahead_months: Size? = none,  // How far ahead cash is held for guarantees. None is no limit.
  delay_months: Size = 0,  // How late expected money may come.
  smallest_payment: Amount = 0,  // A part payment below this waits for more cash to build up.
  contracts: List<Contract> = [],
  departures: List<Departure> = [],
  fees: List<Fee> = [],
  resales: List<Resale> = [],
  cash: List<Cash> = [],
  hardships: List<Hardship> = [],
  payments: List<Payment> = [],  // Those already made, before `month`.
}

pub Village is Json
