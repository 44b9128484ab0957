// Compares a plan with the late plan, in which all the expected money comes on its late dates.
import ./misses { Miss }
import ./standings { IfLate, Standing }

// The late plan's missed dates that this plan meets, or misses by less.
pub fn at_risk(missed: [Miss], missed_if_late: [Miss]) -> List<Miss> {
  proved require every late in missed_if_late { late.shortfall > 0 }
  claim every miss in result { missed_if_late.has(miss) }

  // No date that late money would miss goes without a warning of at least its shortfall.
  claim every late in missed_if_late {
    result.has(late) or any miss in missed {
      miss.contract == late.contract and miss.shortfall >= late.shortfall
    }
  }

  shortfalls = Map.of(missed, miss => (miss.contract, miss.shortfall))
  missed_if_late.filter(late => (shortfalls.get(late.contract) else 0) < late.shortfall)
}

// The two plans may list their standings in different orders.
pub fn with_outcomes(standings: [Standing], late_standings: [Standing]) -> List<Standing> {
  claim result.size == standings.size
  claim every at, standing in standings {
    result[at] == Standing { ..standing, if_late: result[at].if_late }
  }

  outcomes = Map.of(late_standings, late => {
    (late.contract, IfLate { unfunded: late.unfunded, paid_in_full_on: late.paid_in_full_on })
  })

  standings.map(standing => {
    if_late = outcomes.get(standing.contract) else panic("both plans have the same departures")
    Standing { ..standing, if_late }
  })
}
