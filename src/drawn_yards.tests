// Takes drawn steps on the real server and in a PlainYard, and compares what they accept and
// charge.
import calls { Edit, Seen }
import time { Date }
import extra/data_table { Query }
import server/scenarios { Reply, TestClient, kill, move_clock, start, wait }
import ../share/helpers { on, opening_edition }
import ../share/money { Sgd }
import ../share/price_book { DayCharge, Edition, Transition }
import ../share/tariff { Kind, Schedule, Tariff }
import ./containers { Status }
import ./drafts
import ./editions { Publication }
import ./estimates
import ./gate
import ./helpers/accounts { invited, signed_in }
import ./helpers/boxes { box_a, box_b, box_c, box_e }
import ./helpers/staff_work { publishing }
import ./helpers/yards { empty_rising_yard }
import ./impact { Horizon, Proposal }
import ./main { play }
import ./overview
import ./plain_yard { PlainStay, PlainYard, plus }
import ./statements
import ./stay { Details }

// There are few lines, containers and rates, so that steps often meet.
pub const line_codes: List<Text> = ["KES", "MER"]
pub const numbers: List<Text> = [box_a, box_e, box_c, box_b]
const rates: List<Sgd> = [10, 12.25, 7.05]

// A place in a list, which wraps round.
pub type Pick = Int where 0 <= it <= 11
type DaysAgo = Int where -1 <= it <= 65
type Days = Int where 0 <= it <= 20

data Terms { notice: Days, transition: Transition, free_days: Pick, rate: Pick, step_gap: Pick }

// `meanwhile` comes after the director has seen the preview, and before they press Publish.
pub type Step =
  | arrive(line: Pick, number: Pick, kind: Kind, ago: DaysAgo)
  | record_late(line: Pick, number: Pick, kind: Kind, ago: DaysAgo, nights: Days)
  | depart(stay: Pick, ago: DaysAgo)
  | correct(stay: Pick, kind: Kind, ago: DaysAgo, nights: Days?)
  | void(stay: Pick)
  | publish(terms: Terms, days: Horizon, meanwhile: Step?)
  | withdraw
  | replace_newest(terms: Terms)
  | pass(days: Days)

type Steps = List<Step> where 30 <= it.size <= 50

test "the server agrees with a plain yard" (steps: Steps) with scenarios {
  set_time_limit(5m)
  compare_after(steps)
}

// Drawn steps seldom land on this limit.
test "previews and lists go back just 90 days" with scenarios {
  terms = Terms { notice: 1, transition: :switch, free_days: 0, rate: 1, step_gap: 0 }
  compare_after([
    :arrive(0, 0, :reefer, 59),
    :depart(0, 50),
    :arrive(0, 1, :reefer, 59),
    :depart(1, 49),
    :pass(20),
    :pass(20),
    :publish(terms, 7, none),
  ])
}

// From 1 March. Two of these may be over 30 days apart.
type ClockOffset = Int where -18 <= it <= 22

type ClockStep = set_clock(offset: ClockOffset, restarts: Bool) | publish(terms: Terms) | withdraw

type ClockSteps = List<ClockStep> where 15 <= it.size <= 25

test "the price book follows a plain yard's, however the clock is set" (steps: ClockSteps)
    with scenarios {
  set_time_limit(5m)
  compare_as_clock_moves(steps)
}

test "the price book follows a plain yard's before the first stay, and after it" (
  before_any_stay: ClockSteps,
  steps: ClockSteps,
) with scenarios {
  set_time_limit(5m)
  compare_as_clock_moves(steps, before_any_stay: before_any_stay)
}

test "a date is remembered at 30 days ahead of the clock, and forgotten for good at 31"
    with scenarios {
  terms = Terms { notice: 1, transition: :switch, free_days: 0, rate: 1, step_gap: 0 }
  restarts = each(false, true)
  compare_as_clock_moves([
    :set_clock(22, restarts),
    :set_clock(-8, restarts),
    :publish(terms),
    :set_clock(-9, restarts),
    :set_clock(-8, restarts),
    :publish(terms),
  ])
}

fn compare_as_clock_moves(steps: [ClockStep], before_any_stay: [ClockStep] = []) {
  play(() => {
    var director = empty_rising_yard()
    var yard = PlainYard { today: on("2027-03-01"), editions: [opening_edition()] }
    for step in before_any_stay { take_clock_step(edit director, edit yard, step) }
    take_step(edit director, edit yard, :arrive(0, 0, :reefer, 20))
    take_step(edit director, edit yard, :arrive(1, 1, :dry_20, 0))
    for step in steps { take_clock_step(edit director, edit yard, step) }
  })
}

fn compare_after(steps: [Step]) {
  play(() => {
    var director = empty_rising_yard()
    var yard = PlainYard { today: on("2027-03-01"), editions: [opening_edition()] }
    for line in line_codes { _ = invited(line.lower_ascii(), line: line) }
    for step in steps {
      take_step(edit director, edit yard, step)
      expect_estimates(director, yard, yard.stays)
    }

    for line in line_codes {
      customer = signed_in(line.lower_ascii())
      expect_estimates(customer, yard, yard.stays_of(line))
      expect_statements(customer, yard, line)
      expect_lists(customer, yard, line)
      expect_rises(customer, yard, line)
    }
  })
}

// ## Steps

pub fn take_step(edit director: TestClient, edit yard: PlainYard, step: Step) {
  match step {
    :arrive(line_pick, number_pick, kind, ago) => {
      arrival = next_stay(yard, line_pick, number_pick, kind, ago)
      reply =
        director.post_call(Server.gate.arrive(arrival.number, arrival.line, kind, arrival.arrived))
      if is_accepted(reply, expected: yard.allows(arrival)) { yard.stays.push(arrival) }
    }
    :record_late(line_pick, number_pick, kind, ago, nights) => {
      var past = next_stay(yard, line_pick, number_pick, kind, ago)
      past.departed = plus(past.arrived, nights)
      recording = Server.gate.arrive(past.number, past.line, kind, past.arrived, past.departed)
      reply = director.post_call(recording)
      if is_accepted(reply, expected: yard.allows(past)) { yard.stays.push(past) }
    }
    :depart(pick, _) | :correct(pick, _, _, _) | :void(pick) => if not yard.stays.is_empty() {
      change_stay(director, edit yard, pick % yard.stays.size, step)
    }
    :publish(terms, days, meanwhile) =>
      preview_and_publish(edit director, edit yard, edition_from(terms, yard), days, meanwhile)
    :withdraw => {
      newest = copy (yard.editions.last() else opening_edition())
      reply = director.post_call(Server.editions.withdraw(Seen.of(newest)))
      if is_accepted(reply, expected: yard.may_withdraw()) { _ = yard.editions.pop() }
    }
    :replace_newest(terms) => if yard.editions.last()?.starts is some(starts) {
      take_step(edit director, edit yard, :withdraw)
      other = Edition { ..edition_from(terms, yard), starts }
      preview_and_publish(edit director, edit yard, other, 7, none)
    }
    :pass(days) => {
      kill()
      wait(24h * days)
      start([])
      director = signed_in("director")
      yard.set_clock(plus(yard.today, days))
    }
  }
}

fn take_clock_step(edit director: TestClient, edit yard: PlainYard, step: ClockStep) {
  match step {
    :set_clock(offset, restarts) => {
      date = plus(on("2027-03-01"), offset)
      if restarts { kill() }
      move_clock(24h * time.days_between(yard.today, date))
      if restarts { start([]) }
      wait(1m)
      director = signed_in("director")
      yard.set_clock(date)
    }
    :publish(terms) => take_step(edit director, edit yard, :publish(terms, 7, none))
    :withdraw => take_step(edit director, edit yard, :withdraw)
  }

  expect director.send(Server.editions.book()).editions == yard.editions
}

fn next_stay(
  yard: PlainYard,
  line_pick: Pick,
  number_pick: Pick,
  kind: Kind,
  ago: DaysAgo,
) -> PlainStay {
  (line, number) = (line_codes[line_pick % 2], numbers[number_pick % numbers.size])
  reference = "{line}-{(yard.stays.count(it => it.line == line) + 1).zero_pad(4)}"
  PlainStay { reference, line, number, kind, arrived: plus(yard.today, -ago) }
}

fn change_stay(director: TestClient, edit yard: PlainYard, position: Int, step: Step) {
  var changed = copy yard.stays[position]
  (reference, was) = (copy changed.reference, details_of(changed))
  var is_allowed = not changed.is_void
  reply = match step {
    :depart(_, ago) => {
      changed.departed = plus(yard.today, -ago)
      is_allowed = was.departed is none and yard.allows(changed)
      director.post_call(Server.gate.depart(reference, Seen.of(was), plus(yard.today, -ago)))
    }
    :correct(_, kind, ago, nights) => {
      arrived = plus(yard.today, -ago)
      changed = PlainStay { ..changed, kind, arrived, departed: nights.map(n => plus(arrived, n)) }
      is_allowed = yard.allows(changed)
      director.post_call(Server.gate.correct(reference, Edit.of(was, details_of(changed)), "Slip"))
    }
    else => {
      changed.is_void = true
      director.post_call(Server.gate.void(reference, Seen.of(was), "Slip"))
    }
  }

  if is_accepted(reply, expected: is_allowed) { yard.stays[position] = changed }
}

fn preview_and_publish(
  edit director: TestClient,
  edit yard: PlainYard,
  next: Edition,
  days: Horizon,
  meanwhile: Step?,
) {
  id = director.send(Server.drafts.add(next))
  if not yard.may_publish(next) {
    expect director.send(Server.impact.preview(id, days)) is :blocked(_)
    expect director.post_call(publishing(director, id)).status() == 400
    return
  }

  shown = expect_preview(director, yard, id, next, days)
  seen = Publication { book_hash: shown.book_hash, edition: shown.edition }
  if meanwhile is some(step) { take_step(edit director, edit yard, step) }

  last = plus(next.starts, days - 1)
  before = line_codes.map(line => estimated_total(director, yard, line, last))
  reply = director.post_call(Server.editions.publish(id, Seen.of(seen)))
  if yard.may_publish(next) and yard.editions != shown.book.editions {
    expect reply.text_at("code") == "changed_elsewhere"
  } else if is_accepted(reply, expected: yard.may_publish(next)) {
    for i, line in line_codes {
      expect estimated_total(director, yard, line, last) - before[i]
        == yard.effect_on(yard.in_yard(line), next, days).change
    }

    yard.editions.push(next)
  }
}

// A refusal has to be the export's own. One that's left to State's rules would get 500.
pub fn is_accepted(reply: Reply, expected: Bool) -> Bool {
  expect reply.status() == if expected { 200 } else { 400 }
  expected
}

fn details_of(plain: PlainStay) -> Details {
  Details { kind: plain.kind, arrived: plain.arrived, departed: plain.departed }
}

// A first edition starts in the past, so that most arrivals have a price.
fn edition_from(terms: Terms, yard: PlainYard) -> Edition {
  schedule = Schedule {
    dry_20: tariff_from(terms, 1),
    dry_40: tariff_from(terms, 2),
    reefer: tariff_from(terms, 3),
    dangerous: tariff_from(terms, 5),
  }

  Edition {
    title: "Drawn",
    starts: plus(
      yard.today,
      if yard.editions.is_empty() { terms.notice - 65 } else { terms.notice },
    ),
    transition: terms.transition,
    schedule,
  }
}

fn tariff_from(terms: Terms, factor: Int) -> Tariff {
  (free_days, rate) = ((terms.free_days + factor) % 9, rates[terms.rate % rates.size] * factor)
  from_day = free_days + 2 + terms.step_gap
  Tariff {
    free_days,
    first_rate: rate,
    steps: [
      tariff.Step { from_day, rate: rate * 2 },
      tariff.Step { from_day: from_day * 2, rate: rate * 4 },
    ],
  }
}

// ## Comparisons

fn cost_of(days: [DayCharge]) -> Sgd { days.sum(day => day.amount) }

pub fn expect_estimates(client: TestClient, yard: PlainYard, stays: [PlainStay]) {
  leaves = plus(yard.today, 25)
  for plain in stays {
    estimate = client.send(Server.estimates.for_stay(plain.reference, leaves))
    expect estimate.days == yard.days_of(plain, leaves)

    (shown, so_far) = (estimate.container, yard.days_of(plain, yard.today))
    expect shown.charged == cost_of(so_far)
    latest = so_far.last() else continue
    expect (shown.day, shown.edition, shown.rate) == (latest.day, latest.edition, latest.amount)
    expect shown.free_days == yard.free_days_of(plain)
  }
}

fn estimated_total(staff: TestClient, yard: PlainYard, line: Str, last: Date) -> Sgd {
  yard.stays_of(line)
    .flat_map(it => staff.send(Server.estimates.for_stay(it.reference, last)).days)
    .sum(day => day.amount)
}

// Returns what the director saw.
fn expect_preview(
  director: TestClient,
  yard: PlainYard,
  id: Str,
  next: Edition,
  days: Horizon,
) -> Proposal {
  :ready(proposal, effects) =
    director.send(Server.impact.preview(id, days)) else panic("the preview is blocked")
  expect proposal.book.editions == yard.editions
  expect proposal.edition == next and proposal.days == days
  expect proposal.lines == [
    yard.line_effect("KES", "Kestrel", next, days),
    yard.line_effect("MER", "Merlion Line", next, days),
  ]

  (in_yard, last) = (line_codes.flat_map(line => yard.in_yard(line)), plus(next.starts, days - 1))
  expect effects.map(it => it.reference) == in_yard.map(it => it.reference)
  for i, plain in in_yard {
    expect effects[i].yard == yard.effect_on([plain], next, days)
    expect effects[i].day_at_start == time.days_between(plain.arrived, next.starts) + 1
    shown = director.send(Server.impact.on_stay(id, days, plain.reference))
    expect shown.current == yard.days_of(plain, last)
    expect shown.drafted == yard.with_edition(next).days_of(plain, last)
  }

  proposal
}

// Laid end to end, a stay's items in all the statements are its estimate, with each day once.
pub fn expect_statements(customer: TestClient, yard: PlainYard, line: Str) {
  var rows = List<statements.StatementRow>()
  newest = customer.send(Server.statements.for_month(none, none)) else never
  for month in newest.months.reversed() {
    statement = customer.send(Server.statements.for_month(none, month)) else never
    expect statement.rows.all(
      row => row.item.first.year_month() == month and row.item.last.year_month() == month
    )
    rows.extend(statement.rows)
  }

  own = yard.stays_of(line)
  expect rows.all(
    row => own.any(
      it => (it.reference, it.number, it.kind) == (row.reference, row.number, row.kind)
    )
  )
  for plain in own {
    items = rows.filter(row => row.reference == plain.reference).map(row => row.item)
    days = customer.send(Server.estimates.for_stay(plain.reference, yard.today)).days
    billed = items.flat_map(
      item => item.first.through(item.last).map(date => (date, item.edition, item.rate))
    )
    expect billed == days.map(day => (day.date, day.edition, day.amount))
    expect items.sum(item => item.amount) == cost_of(yard.days_of(plain, yard.today))
  }
}

fn expect_lists(customer: TestClient, yard: PlainYard, line: Str) {
  (own, today) = (yard.stays_of(line), yard.today)
  (in_yard, lately_left) = (yard.in_yard(line), yard.lately_left(line))
  for (status, expected) in [
    (Status.in_yard, copy in_yard),
    (Status.departed, lately_left),
    (:voided, []),
  ] {
    listed = customer.send(Server.containers.list(status, Query {})).rows
    expect listed.map(it => it.reference).sorted() == expected.map(it => it.reference)
  }

  rates_today = in_yard.map(it => yard.days_of(it, today).last()?.amount else never)
  this_month = own
    .flat_map(it => yard.days_of(it, today))
    .filter(day => day.date.year_month() == today.year_month())
  [totals] = customer.send(Server.overview.get()).lines else panic("a customer has one line")
  expect totals == overview.LineTotals {
    code: line,
    name: totals.name,
    in_yard: in_yard.size,
    still_free: rates_today.count(rate => rate == 0),
    today: rates_today.sum(rate => rate),
    so_far: in_yard.sum(it => cost_of(yard.days_of(it, today))),
    this_month: cost_of(this_month),
  }
}

fn expect_rises(customer: TestClient, yard: PlainYard, line: Str) {
  expected = yard.in_yard(line).filter_map(plain => {
    days = yard.days_of(plain, plus(yard.today, 3)).filter(day => day.date >= yard.today)
    days
      .first_where(day => day.amount > days[0].amount)
      .map(day => (copy plain.reference, copy day))
  })

  rises = customer.send(Server.overview.get()).rises.sorted_by(it => it.container.reference[..])
  expect rises.map(it => (it.container.reference, it.next)) == expected
}
