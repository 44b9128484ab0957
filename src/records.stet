// What a village keeps on file. These types are the library's input, and their JSON is the
// command's.
import json { Json }
import time { Date }

pub type Money = Decimal(2)
pub type Amount = Money where it >= 0
pub type Rate = Decimal(4)
pub type Percent = Rate where 0 <= it <= 100
pub type Label = Text where not it.is_blank(), "can't be blank"

pub type Funding =
  | own_home  // The refund waits for the resale of the resident's own home.
  | queue     // The refund waits its turn for the village's common cash.

// The share of the entry payment that the village keeps. It grows with each whole month lived
// there.
pub data ExitFee { percent_per_year: Percent, max_percent: Percent = 100 }

pub data Contract {
  id: Label,
  resident: Label,
  home: Label,
  moved_in: Date,
  entry_payment: Amount,
  funding: Funding,
  exit_fee: ExitFee? = none,
}

pub Contract is Json
