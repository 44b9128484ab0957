// Works out how much can be paid today without hurting a guarantee that falls due later.
import ./ledger { Ledger }
import ./records { Amount, Money }
import ./timeline { Event }

// The most that `payee` can have today, such that no guarantee in `ahead` is left any shorter.
//
// It plays out the coming events as if only resales and guarantees were paid. Paying someone early
// costs the common cash nothing once they would have been paid anyway, so each guarantee has to
// leave room only for what the payee would still be owed by then.
pub fn spare_cash(ledger: Ledger, payee: Size, ahead: [Event]) -> Amount {
  claim result <= ledger.cash

  var spare = ledger.cash
  var balance: Money = ledger.cash  // Below 0, it's what the guarantees so far are short.
  var owed = copy ledger.owed
  for event in ahead {
    if spare == 0 or owed[payee] == 0 { break }
    match event.what {
      :cash(amount) => balance += amount
      :resale(account, proceeds) => {
        share = if ledger.accounts[account].is_tied { min(proceeds, owed[account]) } else { 0 }
        owed[account] -= share
        balance += proceeds - share
      }
      :falls_due(account, _) => if owed[account] > 0 {
        balance -= owed[account]
        owed[account] = 0
        room = max(balance, 0)
        if owed[payee] > room { spare = min(spare, room) }
      }
      :claim_opens => {}
    }
  }

  spare
}
