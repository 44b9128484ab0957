// Makes small, crowded villages from a seed. Amounts are whole dollars and there are few dates, so
// ties and exact fits are common.
import random { Rng }
import time { Date }
import ./records { Amount, Cash, Departure, Hardship, Resale, Village }
import ./samples { contract, day, village }

// All of its resales are in the plan's months, and it has no earlier payments.
pub fn generated_village(seed: u64) -> Village {
  var rng = random.new(seed)
  var records = village(dollars(edit rng))
  start = records.month.first_day()
  if rng.below(4) == 0 { records.look_ahead_months = rng.below(4) }
  for _ in 0..rng.below(5) {
    records.cash.push(Cash { date: soon_after(start, edit rng), amount: dollars(edit rng) })
  }

  for number in 0..rng.below(7) {
    id = "{number}"
    left = soon_after(day("2026-10-01"), edit rng)
    var terms = contract(id, dollars(edit rng), if rng.below(2) == 0 { :queue } else { :own_home })
    if rng.below(2) == 0 { terms.guarantee = :date(soon_after(left, edit rng)) }
    records.contracts.push(terms)
    records.departures.push(Departure { contract: id, date: left })
    if rng.below(2) == 0 {
      date = soon_after(max(left, start), edit rng)
      records.resales.push(Resale { contract: id, date, proceeds: dollars(edit rng) })
    }

    while rng.below(3) == 0 {
      date = soon_after(day("2026-11-01"), edit rng)
      records.hardships.push(Hardship {
        contract: id,
        date,
        amount: dollars(edit rng),
        reason: "care",
      })
    }
  }

  records
}

fn dollars(edit rng: Rng) -> Amount { Amount(rng.below(13)) }

// The start, middle or end of one of six months, and never before `date`.
fn soon_after(date: Date, edit rng: Rng) -> Date {
  month = date.year_month().plus_months(rng.below(6)) else panic("these dates are near 2027")
  choices = [month.first_day(), month.first_day().with_day(15), month.last_day()]
  max(date, choices[rng.below(3)])
}
