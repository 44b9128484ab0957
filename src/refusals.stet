// Every reason for which records are refused, and its message.
import time { Date }
import ./records { Amount }

// A mistake in the records of one contract, or in a cash record.
pub table Mistake            | message: Str {
  repeated_id                | "is listed twice"
  unknown_id                 | "isn't among the contracts"
  repeated_departure         | "has two departures"
  left_before_moving_in      | "has a departure before the day of moving in"
  repeated_resale            | "has two resales"
  resold_before_leaving      | "has a resale with no departure on or before it"
  left_out_of_resale         | "is tied to a home that's resold under another contract, and needs a resale for its own share"
  guarantee_before_leaving   | "has a guaranteed date before its departure"
  guarantee_too_far          | "has a guaranteed date after the year 9999"
  hardship_without_departure | "has a hardship but no departure, so there's no refund to advance"
  payment_without_departure  | "has a payment but no departure"
  payment_not_past           | "has a payment that isn't before the first month of the plan"
  overpaid                   | "has payments that add up to more than its entry payment less its exit fee"
  advance_not_approved       | "has more in advances than its hardships had approved"
  proceeds_overdrawn         | "has more in own_home payments than a resale of its tied home had brought in"
  expected_in_past           | "has expected money from before the first month, which may or may not be in the opening cash, so confirm it or date it again"
  expected_too_far           | "has expected money that may come after the year 9999"
  delay_on_firm              | "has delay_months on money that isn't expected"
}

pub type BadRecords =
  | contract(id: Text, mistake: Mistake)
  | home_filled(id: Text, newcomer: Text)
  | repeated_payment(id: Text, date: Date)
  | too_large
  | proceeds_missing(owed: Amount, ids: List<Text>)
  | cash(date: Date, mistake: Mistake)

pub BadRecords is Shown {
  fn text(self) -> Text {
    match self {
      :contract(id, mistake) => "contract {id} {mistake.message}"
      :home_filled(id, newcomer) => "contract {id} is tied to a home that contract {newcomer} "
        + "moves into, so record the resale for {id}"
      :repeated_payment(id, date) => "contract {id} has a repeated payment on {date}, so remove "
        + "the copy, or record real payments that are alike as one sum"
      :too_large => "the amounts add up to more than can be counted"
      :proceeds_missing(owed, ids) => "the opening cash is less than the {owed} that earlier "
        + "resales owe to their own residents: {ids.join(", ")}"
      :cash(date, mistake) => "the cash record of {date} {mistake.message}"
    }
  }
}
