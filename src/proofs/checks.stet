// What the proofs of the checks need.
part of checks

// Each home that's resold has the date of its last resale, and no other home has one.
spec fn has_last_resales(dates: Map<Text, Date>, leavers: [Leaver]) -> Bool {
  (every leaver in leavers {
    if leaver.resale is some(resale) {
      dates.get(leaver.contract.home) is some(last) and resale.date <= last
    }
  })
    and every home, last in dates {
      any leaver in leavers { leaver.contract.home == home and leaver.resale?.date == last }
    }
}
