// Draws logs that overlap, undos and work by hand, and compares the server with a PlainGate.
import calls { Seen }
import random
import time
import server/scenarios { TestClient }
import ../share/helpers { on, opening_edition }
import ./drawn_yards { Pick, expect_estimates, expect_statements, is_accepted, line_codes, numbers }
import ./helpers/accounts { invited }
import ./helpers/logs { log_of, undoing }
import ./helpers/yards { empty_rising_yard }
import ./imports { Check }
import ./log_check { Outcome }
import ./main { play }
import ./moves { Move }
import ./past_imports
import ./plain_imports { PlainGate, charged_through, moves_beyond, moves_in }
import ./plain_yard { PlainYard, plus }
import ./statements { Statement }

// There are few days, so that moves often meet.
type DaysAgo = Int where -1 <= it <= 14
type Nights = Int where 0 <= it <= 5

// `again` is a row of an earlier log, or of this one. `mended` is a departure that has been
// imported, with an arrival that may not be the one that it had.
type Rows =
  | visit(line: Pick, number: Pick, is_reefer: Bool, ago: DaysAgo, nights: Nights?)
  | departure(stay: Pick, nights: Nights)
  | again(Pick)
  | mended(departure: Pick, nights: Nights)

type DrawnLog = List<Rows> where 2 <= it.size <= 6

type Later =
  | undo(Pick)
  | correct(stay: Pick, ago: DaysAgo, nights: Nights?)
  | reopen(stay: Pick)
  | void(stay: Pick)
  | arrive(line: Pick, number: Pick, ago: DaysAgo)

data Round { log: DrawnLog, order: Pick, is_undone_at_once: Bool, later: (Later, Later) }

type Rounds = List<Round> where 8 <= it.size <= 12

// `ids` are those of the imports, and `past_rows` are every log's, newest first.
data Trial { staff: TestClient, plain: PlainGate, ids: List<Text> = [], past_rows: List<Move> = [] }

test "imports and undos agree with a plain gate" (rounds: Rounds) with scenarios {
  set_time_limit(5m)
  play(() => {
    yard = PlainYard { today: on("2027-03-01"), editions: [opening_edition()] }
    var trial = Trial { staff: empty_rising_yard(), plain: PlainGate { yard } }
    for round in rounds {
      trial.import_log(round)
      trial.take_step(round.later.0)
      trial.take_step(round.later.1)
      expect_estimates(trial.staff, trial.plain.yard, trial.plain.yard.stays)
    }

    _ = trial.expect_check(trial.past_rows)
    for line in line_codes {
      expect_statements(invited(line.lower_ascii(), line: line).0, trial.plain.yard, line)
    }
  })
}

fn Trial.import_log(edit self, round: Round) {
  var log = List<Move>()
  for rows in round.log {
    for move in @moves_for(rows) {
      log.push(move)
      @past_rows.insert(0, move)
    }
  }

  (shown, before) = (@expect_check(log).new_moves, @all_statements())

  // What was shown for one order of the rows is recorded from another.
  var dice = random.new(round.order)
  dice.shuffle(edit log)
  recording = Server.imports.record(text_of(log), none, Seen.of(shown))
  reply = @staff.post_call(recording)
  if not is_accepted(reply, expected: not shown.is_empty()) { return }
  id = recording.result_in(reply.body) else never
  recorded = @staff.send(Server.past_imports.moves_of(id)).map(it => it.move)
  expect are_the_same(recorded, shown.map(it => it.move))
  expect not recorded.any(move => @plain.imported.has(move))
  @plain.record(log)
  @ids.push(id)

  if round.is_undone_at_once {
    @staff.send(undoing(id))
    expect @all_statements() == before
    was_undone = @plain.undo(@ids.size - 1)
    expect was_undone
  }
}

fn Trial.moves_for(self, rows: Rows) -> List<Move> {
  match rows {
    :visit(line, number, is_reefer, ago, nights) => {
      arrival = Move {
        number: numbers[number % numbers.size],
        direction: :arrival,
        date: plus(@plain.yard.today, -ago),
        line: line_codes[line % 2],
        kind: if is_reefer { :reefer } else { :dry_20 },
      }

      [copy arrival, leaving_after(arrival, nights else return [arrival])]
    }
    :departure(pick, nights) => {
      open = moves_in(@plain.yard.stays.filter(it => it.departed is none))
      if open.is_empty() { [] } else { [leaving_after(open[pick % open.size], nights)] }
    }
    :again(pick) => [@past_rows.get(pick) else return []]
    :mended(pick, nights) => {
      imported = @plain.imported.filter(it => it.direction is :departure)
      if imported.is_empty() { return [] }
      departure = imported[pick % imported.size]
      [Move { ..departure, direction: :arrival, date: plus(departure.date, -nights) }, departure]
    }
  }
}

fn leaving_after(arrival: Move, nights: Nights) -> Move {
  Move { ..arrival, direction: :departure, date: plus(arrival.date, nights) }
}

fn text_of(log: [Move]) -> Text {
  log_of(
    log.map(
      it => "{it.number},{["IN", "OUT"][Int(it.direction)]},{it.date},{it.line},{it.kind.label}"
    )
  )
}

fn Trial.take_step(edit self, step: Later) {
  by_hand: drawn_yards.Step = match step {
    :undo(pick) => return @undo(pick)
    :correct(pick, ago, nights) => :correct(pick, :dry_20, ago, nights)
    :reopen(pick) => {
      stay = @plain.yard.stays.get(pick) else return
      :correct(pick, stay.kind, time.days_between(stay.arrived, @plain.yard.today), none)
    }
    :void(pick) => :void(pick)
    :arrive(line, number, ago) => :arrive(line, number, :dry_20, ago)
  }

  drawn_yards.take_step(edit @staff, edit @plain.yard, by_hand)
}

fn Trial.undo(edit self, pick: Pick) {
  if @ids.is_empty() { return }
  is_allowed = @plain.undo(pick % @ids.size)
  _ = is_accepted(@staff.post_call(undoing(@ids[pick % @ids.size])), expected: is_allowed)
}

fn Trial.expect_check(self, log: [Move]) -> Check {
  found = @staff.send(Server.imports.check(text_of(log)))
  @expect_no_skipped_departure(log, found.new_moves.map(it => it.move))
  expect found.rows.map(row => if row.outcome is :problem { Outcome.left_out } else { row.outcome })
    == log.map(move => @plain.outcome(move, log))
  for row in found.rows.filter(it => it.outcome is :left_out) {
    expect found.rows.any(
      it => it.outcome is :problem and it.cells.container == row.cells.container
    )
  }

  (before, after) = (@plain.yard, @plain.with_log(log))
  added = moves_beyond(after.stays, before.stays)
  expect are_the_same(found.new_moves.map(it => it.move), added)
  expect found.lines.map(it => it.code)
    == line_codes.filter(code => added.any(it => it.line == code))
  for line in found.lines {
    own = added.filter(it => it.line == line.code)
    expect line.arrivals == own.count(it => it.direction is :arrival)
    expect line.departures == own.count(it => it.direction is :departure)
    for (change, last) in [(line.change, before.today), (line.earlier, on("2027-02-28"))] {
      expect change
        == charged_through(after, line.code, last) - charged_through(before, line.code, last)
    }
  }

  found
}

// If a new arrival is followed in the log by a departure that no stay will have, another has to end
// its stay. This doesn't rely on the plain gate's rules for a log.
fn Trial.expect_no_skipped_departure(self, log: [Move], new_moves: [Move]) {
  kept = moves_in(@plain.yard.stays) + new_moves
  for arrival in new_moves.filter(it => it.direction is :arrival) {
    later = log.filter(it => {
      it.date >= arrival.date and it == Move { ..arrival, direction: :departure, date: it.date }
    })

    expect later.all(it => kept.has(it)) or later.any(it => new_moves.has(it))
  }
}

fn are_the_same(moves: [Move], others: [Move]) -> Bool {
  moves.size == others.size and Set.of(moves) == Set.of(others)
}

fn Trial.all_statements(self) -> List<Statement?> {
  line_codes.flat_map(line => ["2027-02-01", "2027-03-01"].map(date => {
    @staff.send(Server.statements.for_month(copy line, on(date).year_month()))
  }))
}
