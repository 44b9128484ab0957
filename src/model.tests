// A slow, plain planner for generated villages, written from the rules and sharing no code with the
// real one. It visits every month, and finds what can be spared by trying amounts. The tests that
// use it are in comparison.tests.
import time { Date }
import ./records { Basis, Cash, Contract, Hardship, Money, Payment, Resale, Village }

pub const months_to_run = 18  // Every generated date is within these.

pub data Person {
  id: Text,
  is_tied: Bool,
  moved_in: Date,
  left: Date,
  deadline: Date?,
  resale: Resale?,
  owed: Money,
}

pub data Model {
  records: Village,
  people: List<Person>,
  hardships: List<Hardship>,
  cash: Money,
  paid: List<Payment> = [],
  last_payday: Date? = none,
}

pub fn Person.joins_on(self) -> Date? {
  if @is_tied { @resale?.date } else { @left }
}

pub fn Model.new(written: Village) -> Model {
  records = on_planned_dates(written)
  var people = List<Person>()
  for departure in records.departures {
    id = departure.contract
    terms = records.contracts.first_where(one => one.id == id) else panic("it's generated")
    paid = records.payments.filter(one => one.contract == id).sum(one => one.amount)
    people.push(Person {
      id,
      is_tied: terms.funding is :own_home,
      moved_in: terms.moved_in,
      left: departure.date,
      deadline: deadline_of(terms, departure.date),
      resale: records.resales.first_where(one => one.contract == id),
      owed: max(refund_of(records, terms, departure.date) - paid, 0),
    })
  }

  people.sort_by(one => {
    (one.joins_on() is none, one.joins_on() else one.left, one.moved_in, one.id[..])
  })

  var hardships =
    records.hardships.sorted_by(one => (one.date, position(people, one.contract), one.amount))
  advances = records.payments.filter(one => one.basis is :advance)
  for advance in advances.sorted_by(one => (one.date, one.amount)) {
    var advanced = advance.amount
    whole = hardships.find_where(one => {
      one.contract == advance.contract
        and one.date <= advance.date
        and one.amount == advance.amount < records.smallest_payment
    })

    for at, edit hardship in hardships {
      if hardship.contract != advance.contract or (whole else at) != at { continue }
      used = min(advanced, hardship.amount)
      hardship.amount -= used
      advanced -= used
    }
  }

  Model { records, people, hardships, cash: records.opening_cash }
}

fn on_planned_dates(written: Village) -> Village {
  var records = copy written
  first_of_next = months_later(records.month.first_day(), 1)
  for edit one in records.resales {
    if one.expected and one.date.year_month() == written.month { one.date = first_of_next }
  }

  for edit one in records.cash {
    if one.expected and one.date.year_month() == written.month { one.date = first_of_next }
  }

  records
}

// Makes the expected money that's planned after `today` firm. `arrival` chooses its day, given its
// planned and late dates.
pub fn slipped(written: Village, today: Date, arrival: fn(Date, Date) -> Date) -> Village {
  var records = on_planned_dates(written)
  for edit one in records.resales {
    if not (one.expected and one.date > today) { continue }
    date = arrival(one.date, months_later(one.date, one.delay_months else written.delay_months))
    one = Resale { contract: one.contract, date, proceeds: one.proceeds }
  }

  for edit one in records.cash {
    if not (one.expected and one.date > today) { continue }
    date = arrival(one.date, months_later(one.date, one.delay_months else written.delay_months))
    one = Cash { date, amount: one.amount }
  }

  records
}

fn paid_earlier(records: Village, id: Str, basis: Basis) -> Money {
  records.payments.filter(one => one.contract == id and one.basis == basis).sum(one => one.amount)
}

// The year, month and day that are so many months on. It may not exist, as with February 31.
fn months_on(date: Date, months: Int) -> (Int, Int, Int) {
  count = date.year * 12 + date.month - 1 + months
  (count / 12, count % 12 + 1, date.day)
}

fn months_later(date: Date, months: Int) -> Date {
  (year, month, day) = months_on(date, months)
  [0, 1, 2, 3].filter_map(back => Date.of(year, month, day - back)).first()
    else panic("a month has at least 28 days")
}

fn deadline_of(terms: Contract, left: Date) -> Date? {
  match try terms.guarantee {
    :date(date) => date
    :months_after_leaving(months) => months_later(left, months)
  }
}

fn refund_of(records: Village, terms: Contract, left: Date) -> Money {
  var refund: Money = terms.entry_payment
  refund -= records.fees.filter(one => one.contract == terms.id).sum(one => one.amount)
  if terms.exit_fee is some(fee) {
    var months = 0
    while months_on(terms.moved_in, months + 1) <= months_on(left, 0) { months += 1 }

    // A rate's units are millionths of the whole.
    cents = terms.entry_payment.units
    by_time = cents * fee.percent_per_year.units * months / 12_000_000
    refund -= Money.units(min(by_time, cents * fee.max_percent.units / 1_000_000))
  }

  max(refund, 0)
}

pub fn position(people: [Person], id: Str) -> Size {
  people.find_where(one => one.id == id) else panic("it's generated")
}

pub fn Model.payday(self, month: Int) -> Date {
  (@records.month.plus_months(month) else panic("it's near 2027")).last_day()
}

pub fn Model.pay(edit self, who: Size, date: Date, amount: Money, basis: Basis) {
  if amount == 0 { return }
  @cash -= amount
  @people[who].owed -= amount
  @paid.push(Payment { contract: @people[who].id, date, amount, basis })
}

// A guarantee is due once its resident has left, and the next month's end would be too late.
fn Model.is_due(self, person: Person, month: Int) -> Bool {
  person.left <= @payday(month) and person.deadline is some(date) and date < @payday(month + 1)
}

pub fn Model.pay_what_must_be_paid(edit self, month: Int) {
  month_end = @payday(month)
  guaranteed_dates = @people.filter(one => one.owed > 0).filter_map(one => one.deadline)
  for day in 1..month_end.day {
    date = month_end.with_day(day)
    if not guaranteed_dates.has(date) { continue }
    @take_in(date)
    @pay_guarantees(@people.filter(one => one.deadline is some(due) and due <= date), date)
  }

  @take_in(month_end)
  @pay_guarantees(@people.filter(one => @is_due(one, month)), month_end)
}

// Takes in the money that has come since the last payday, and pays the tied homes' residents.
fn Model.take_in(edit self, payday: Date) {
  start = @records.month.first_day()
  for cash in @records.cash {
    if cash.date >= start and @is_new(cash.date, payday) { @cash += cash.amount }
  }

  for resale in @people.filter_map(person => person.resale) {
    if resale.date >= start and @is_new(resale.date, payday) { @cash += resale.proceeds }
  }

  // Someone who has had part of their share gets the rest only from cash that's nobody else's.
  for who, person in copy @people {
    var amount = @share_left(person, payday)
    if amount > 0 and @is_partly_paid(person) {
      others = @people.filter(one => not @is_partly_paid(one)).sum(one => @share_left(one, payday))
      amount = min(amount, @cash - others)
    }

    @pay(who, payday, amount, :own_home)
  }

  @last_payday = payday
}

fn Model.is_partly_paid(self, person: Person) -> Bool {
  paid_earlier(@records, person.id, :own_home) > 0
}

// What a tied resident has yet to get of their home's proceeds, if it has sold by this day.
fn Model.share_left(self, person: Person, day: Date) -> Money {
  resale = person.resale else return 0
  if not person.is_tied or person.owed == 0 or resale.date > day { return 0 }
  in_plan = @paid.filter(one => one.contract == person.id and one.basis is :own_home)
  paid = paid_earlier(@records, person.id, :own_home) + in_plan.sum(one => one.amount)
  min(person.owed, resale.proceeds - paid)
}

fn Model.is_new(self, date: Date, payday: Date) -> Bool {
  date <= payday and not (@last_payday is some(last) and date <= last)
}

fn Model.pay_guarantees(edit self, due: [Person], payday: Date) {
  for person in due.sorted_by(one => one.deadline else one.left) {
    who = position(@people, person.id)
    amount = min(@cash, person.owed)
    date = person.deadline else panic("it's due")
    if @is_small_part(who, amount) and date < payday { continue }
    if @is_small_part(who, amount) and date > payday and not @has_rival(payday, date) { return }
    @pay(who, payday, amount, :guarantee)
  }
}

// Whether someone who leaves next month is guaranteed a day by this date, within the look-ahead.
fn Model.has_rival(self, month_end: Date, date: Date) -> Bool {
  @records.look_ahead_months != 0 and @people.any(one => {
    one.owed > 0 and one.left > month_end and one.deadline is some(own) and own <= date
  })
}

// What a guarantee is short on a day by which it should have been paid.
data Arrear { id: Text, rank: (Date, Date, Size), amount: Money }

// The arrears if the expected money comes as planned, and then if all that's still to come is late.
// The people keep their order.
fn Model.coming_arrears(self, month: Int) -> List<Arrear> {
  var late = copy self
  late.records = slipped(@records, @payday(month), (_, late_date) => late_date)
  if late.records == @records { return @arrears_after(month) }
  for edit person in late.people {
    person.resale = late.records.resales.first_where(one => one.contract == person.id)
  }

  @arrears_after(month) + late.arrears_after(month)
}

// What's due and unpaid at each later month's end, if only resales and guarantees are paid. For
// someone who leaves in the month of their date, it also has what's unpaid on the date itself.
// They're paid by rank, in parts of any size, and dates that have passed aren't listed.
fn Model.arrears_after(self, month: Int) -> List<Arrear> {
  var future = copy self, arrears = List<Arrear>()
  future.records.smallest_payment = 0
  last = min(month + (@records.look_ahead_months else months_to_run), months_to_run)
  for later in month + 1..=last {
    future.pay_what_must_be_paid(later)
    now = @payday(later).year_month()
    for who, person in future.people {
      date = person.deadline else continue
      if date <= @payday(month) { continue }
      if @is_due(person, later) {
        rank = (@payday(later), date, who)
        arrears.push(Arrear { id: person.id, rank, amount: person.owed })
      }

      if date.year_month() == now and person.left.year_month() == now {
        too_late = future.paid.filter(one => one.contract == person.id and one.date > date)
        amount = person.owed + too_late.sum(one => one.amount)
        arrears.push(Arrear { id: person.id, rank: (date, date, who), amount })
      }
    }
  }

  arrears
}

// The arrears that this payment would add to.
fn Model.hurt_by(self, who: Size, month: Int, amount: Money, arrears: [Arrear]) -> List<Arrear> {
  var trial = copy self, hurt = List<Arrear>()
  trial.pay(who, @payday(month), amount, :queue)
  for at, after in trial.coming_arrears(month) {
    if after.amount > arrears[at].amount { hurt.push(after) }
  }

  hurt
}

fn Model.would_hurt(self, who: Size, month: Int, amount: Money, arrears: [Arrear]) -> Bool {
  not @hurt_by(who, month, amount, arrears).is_empty()
}

// Those whose guarantees are due and unpaid, earliest date first.
fn Model.unpaid(self, month: Int) -> List<Person> {
  @people
    .filter(one => one.owed > 0 and @is_due(one, month))
    .sorted_by(one => one.deadline else one.left)
}

// While a guarantee is unpaid, the first date that stops this payment. It's a due one that hasn't
// passed, or else another resident's that would be short without the cash, after the payment.
fn Model.stopped_by(self, who: Size, month: Int, amount: Money) -> Text? {
  if @unpaid(month).is_empty() { return none }
  if @unpaid(month).first_where(one => one.deadline is some(date) and date > @payday(month))
      is some(one) {
    return one.id
  }

  var without_cash = copy self
  without_cash.pay(who, @payday(month), amount, :queue)
  without_cash.cash = 0
  short = without_cash.coming_arrears(month).filter(one => one.amount > 0)
  short.filter(one => one.id != @people[who].id).min_by(one => one.rank)?.id
}

// As much of `wanted` as leaves no guarantee worse off. It comes down a dollar at a time, and then
// goes back up by dimes and cents.
fn Model.could_have(self, who: Size, month: Int, wanted: Money) -> Money {
  most = min(wanted, min(@cash, @people[who].owed))
  if most == 0 or @stopped_by(who, month, most) is not none { return 0 }
  if not @unpaid(month).is_empty() { return most }

  arrears = @coming_arrears(month)
  var amount = most
  while amount > 0 and @would_hurt(who, month, amount, arrears) { amount = max(amount - 1, 0) }
  steps: List<Money> = [0.10, 0.01]
  for step in steps {
    while amount + step <= most and not @would_hurt(who, month, amount + step, arrears) {
      amount += step
    }
  }

  amount
}

// Pays what they could have, unless it's a small part payment, and returns how much it paid.
fn Model.offer(edit self, who: Size, month: Int, wanted: Money, basis: Basis) -> Money {
  amount = @could_have(who, month, wanted)
  ends_hardship = basis is :advance and amount == wanted
  if @is_small_part(who, amount) and not ends_hardship { return 0 }
  @pay(who, @payday(month), amount, basis)
  amount
}

fn Model.is_small_part(self, who: Size, amount: Money) -> Bool {
  @people[who].owed - amount > 0 and amount < @records.smallest_payment
}

pub fn Model.run_month(edit self, month: Int) {
  payday = @payday(month)
  @pay_what_must_be_paid(month)
  for at, hardship in copy @hardships {
    who = position(@people, hardship.contract)
    if hardship.date > payday or @people[who].left > payday { continue }
    advanced = @offer(who, month, hardship.amount, :advance)
    @hardships[at].amount -= advanced
  }

  for who, person in copy @people {
    if not (person.joins_on() is some(date) and date <= payday) { continue }
    if @offer(who, month, person.owed, :queue) < person.owed { break }
  }
}

// Whether anyone could have had more on this payday, if cash had been no object.
pub fn Model.is_anyone_waiting(self, month: Int) -> Bool {
  payday = @payday(month)
  @people.any(person => {
    has_joined = person.joins_on() is some(date) and date <= payday
    is_in_need =
      @hardships.any(one => one.contract == person.id and one.date <= payday and one.amount > 0)
    person.owed > 0 and person.left <= payday and (has_joined or is_in_need)
  })
}

// Who is kept waiting at this month's end, and whose guarantee their next cent would hurt first.
pub fn Model.hold(self, month: Int) -> (Text, Text)? {
  if @cash == 0 { return none }
  payday = @payday(month)
  waiting = @people.filter(one => one.owed > 0 and one.left <= payday)
  in_need = @hardships.first_where(hardship => {
    hardship.date <= payday
      and hardship.amount > 0
      and waiting.any(one => one.id == hardship.contract)
  })

  front = waiting.first_where(one => one.joins_on() is some(date) and date <= payday)
  id: Text = try (in_need?.contract else front?.id)
  who = position(@people, id)
  if not @unpaid(month).is_empty() {
    wanted = min(in_need?.amount else @people[who].owed, @people[who].owed)
    if @cash < wanted and @cash < @records.smallest_payment { return none }
    needy = try @stopped_by(who, month, min(wanted, @cash))
    return if needy == id { none } else { (id, needy) }
  }

  spare = @could_have(who, month, @cash)
  if spare == @cash { return none }
  hurt = @hurt_by(who, month, spare + 0.01, @coming_arrears(month))
  (id, (try hurt.min_by(one => one.rank)).id)
}

pub fn Model.expected_in(self, month: Int) -> Money {
  now = @payday(month).year_month()
  @records.cash.filter(one => one.expected and one.date.year_month() == now).sum(one => one.amount)
    + @records.resales
      .filter(one => one.expected and one.date.year_month() == now)
      .sum(one => one.proceeds)
}

// What's unpaid on this date, of all the guarantees that have it and are in the first look-ahead.
pub fn Model.short_on(self, date: Date, except: [Text]) -> Money {
  last = @records.look_ahead_months else months_to_run
  counted = @people.filter(one => one.deadline == date and not except.has(one.id))
  counted.filter(one => @is_due(one, last)).sum(person => {
    person.owed
      + @paid.filter(one => one.contract == person.id and one.date > date).sum(one => one.amount)
  })
}
