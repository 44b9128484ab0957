// Why a plan makes no part payment below the smallest, but for those that a guaranteed date needs.
part of plan

import ../ledger { finishes }
import ../planner { has_no_small_parts }
import ../rules { cannot_wait }

spec fn lets_small_parts_wait(ledger: Ledger, leavers: [Leaver]) -> Bool {
  every at, entry in ledger.entries {
    if entry.basis is :guarantee and entry.amount < ledger.smallest_payment {
      finishes(ledger.accounts, ledger.entries[..at], entry)
        or (leavers.get(entry.account) is some(leaver)
          and cannot_wait(leaver, entry.payday, leavers))
    }
  }
}

proof fn parts_step(
  earlier: Planner,
  ledger: Ledger,
  today: [Event],
  ahead: [Event],
  payday: Date,
  leavers: [Leaver],
  village: Village,
) {
  spec before = earlier.ledger.entries

  require follows(ledger, earlier.ledger, payday), is_in_plan(payday, village)
  require every event in today { is_recorded(event, leavers, village) }
  require every event in ahead { is_recorded(event, leavers, village) and payday < event.date }
  require has_recorded_dates(earlier.due, leavers), lets_small_parts_wait(earlier.ledger, leavers)
  require has_no_small_parts(ledger, before.size, all_due(earlier, today), payday, ahead)

  claim lets_small_parts_wait(ledger, leavers)
}

proof fn parts_follow(payments: [Payment], ledger: Ledger, leavers: [Leaver], village: Village) {
  require is_ledger_of(payments, ledger, leavers), lets_small_parts_wait(ledger, leavers)
  require ledger.smallest_payment == village.smallest_payment
  claim sends_no_small_parts(payments, leavers, village)
}
