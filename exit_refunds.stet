// Shares a retirement village's limited cash among the residents who have left. Put the records in
// a `Village`, and call `Plan.of(village)`.
//
// This is all that other projects can import. The types are defined in src/.
pub module

import ./src/misses
import ./src/plan
import ./src/records
import ./src/refund
import ./src/refusals
import ./src/standings

// The records that go in.
pub type Village = records.Village
pub type Contract = records.Contract
pub type Funding = records.Funding
pub type ExitFee = records.ExitFee
pub type Guarantee = records.Guarantee
pub type Departure = records.Departure
pub type Fee = records.Fee
pub type Resale = records.Resale
pub type Cash = records.Cash
pub type Hardship = records.Hardship
pub type Payment = records.Payment
pub type Basis = records.Basis

// The plan that comes out.
pub type Plan = plan.Plan
pub type Month = plan.Month
pub type Miss = misses.Miss
pub type Standing = standings.Standing
pub type IfLate = standings.IfLate
pub type Status = standings.Status
pub type Refund = refund.Refund

// Why records are refused.
pub type BadRecords = refusals.BadRecords
pub type Mistake = refusals.Mistake

// The values in them.
pub type Money = records.Money
pub type Amount = records.Amount
pub type Rate = records.Rate
pub type Percent = records.Percent
pub type Label = records.Label
