// Decides who is paid on a payday, and in what order.
import time { Date }
import ./ledger { Ledger }
import ./opening { Opening }
import ./timeline { Event }

pub type Planner {
  pub readonly ledger: Ledger,
  due: List<Size> = [],  // The accounts with a guarantee that's due and unpaid, earliest first.
}

pub fn Planner.new(opening: Opening) -> Planner {
  accounts = opening.leavers.map(leaver => leaver.account)
  Planner { ledger: Ledger.new(accounts, opening.cash, opening.approvals) }
}

pub fn Planner.run_payday(edit self, payday: Date, today: [Event]) {
  for event in today {
    match event.what {
      :cash(amount) => @ledger.receive(amount)
      :resale(account, proceeds) => @ledger.receive_resale(account, proceeds, payday)
      :falls_due(account) => @due.push(account)
      :claim_opens => {}
    }
  }

  @pay_guarantees(payday)
  @pay_advances(payday)
  @pay_queue(payday)
}

fn Planner.pay_guarantees(edit self, payday: Date) {
  for account in @due { @ledger.pay_guarantee(account, payday) }
  @due.retain(account => @ledger.owed[account] > 0)
}

fn Planner.pay_advances(edit self, payday: Date) {
  for at in 0..@ledger.approvals.size {
    if @ledger.approvals[at].from <= payday { @ledger.pay_advance(at, payday, @ledger.cash) }
  }
}

fn Planner.pay_queue(edit self, payday: Date) {
  while @ledger.front_of_queue(payday) is some(front) {
    @ledger.pay_queue(payday, @ledger.cash)
    if @ledger.owed[front] > 0 { break }
  }
}
