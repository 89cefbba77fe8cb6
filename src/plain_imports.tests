// Imports into a PlainYard, written from NOTES.md, with none of the app's functions.
// drawn_imports.tests compares it with the server.
import time { Date }
import ../share/money { Sgd }
import ./log_check { Outcome }
import ./moves { Move }
import ./plain_yard { PlainStay, PlainYard }

// `before` and `after` are all of the yard's stays.
pub data PlainImport { before: List<PlainStay>, after: List<PlainStay>, is_undone: Bool = false }

// `imported` are the moves that no undo has taken back.
pub data PlainGate { yard: PlainYard, imports: List<PlainImport> = [], imported: List<Move> = [] }

pub fn moves_in(stays: [PlainStay]) -> List<Move> {
  var found = List<Move>()
  for PlainStay { number, line, kind, arrived, departed, .. } in stays.filter(
    it => not it.is_void
  ) {
    found.push(Move { number, direction: :arrival, date: arrived, line, kind })
    if departed is some(date) {
      found.push(Move { number, direction: :departure, date, line, kind })
    }
  }

  found
}

// The moves that `stays` have and `others` don't.
pub fn moves_beyond(stays: [PlainStay], others: [PlainStay]) -> List<Move> {
  theirs = moves_in(others)
  moves_in(stays).filter(move => not theirs.has(move))
}

// This gives `left_out` for a problem too.
pub fn PlainGate.outcome(self, move: Move, log: [Move]) -> Outcome {
  if moves_in(@yard.stays).has(move) { return :known }
  if @imported.has(move) { return :overruled }
  if moves_in(@with_log(log).stays).has(move) { :new } else { :left_out }
}

pub fn PlainGate.with_log(self, log: [Move]) -> PlainYard {
  skipped = moves_in(@yard.stays) + @imported
  fresh = Set.of(log).into_list().filter(move => not skipped.has(move))
  overruled = log.filter(move => @imported.has(move) and not moves_in(@yard.stays).has(move))
  sound = fresh.filter(move => {
    after = live_through(@yard, fresh.filter(it => it.number == move.number)) else return false
    not after.stays[@yard.stays.size..].any(begun => misses_departure(begun, overruled))
  })

  live_through(@yard, sound) else panic("one container can't affect another")
}

fn misses_departure(stay: PlainStay, overruled: [Move]) -> Bool {
  stay.departed is none and overruled.any(it => {
    (it.direction, it.number, it.line, it.kind) == (:departure, stay.number, stay.line, stay.kind)
      and it.date >= stay.arrived
  })
}

// Takes the moves as they happened. It's none if any is a problem.
fn live_through(start: PlainYard, moves: [Move]) -> PlainYard? {
  var yard = copy start
  for move in moves.sorted_by(it => (it.date, it.number[..], Int(it.direction))) {
    Move { number, direction, date, line, kind } = move
    if direction is :arrival {
      reference = "{line}-{(yard.stays.count(it => it.line == line) + 1).zero_pad(4)}"
      yard.stays.push(PlainStay { reference, line, number, kind, arrived: date })
    } else {
      open = yard.in_yard(line).filter(it => it.number == number and it.kind == kind)
      at = yard.stays.find(try open.min_by(it => it.arrived)) else never
      yard.stays[at].departed = date
    }
  }

  if yard.stays.all(it => it.is_void or yard.allows(it)) { yard } else { none }
}

pub fn PlainGate.record(edit self, log: [Move]) {
  after = @with_log(log)
  @imports.push(PlainImport { before: @yard.stays, after: after.stays })
  @imported.append(moves_beyond(after.stays, @yard.stays))
  @yard = after
}

// Returns false, and changes nothing, if it's refused.
pub fn PlainGate.undo(edit self, position: Int) -> Bool {
  PlainImport { before, after, is_undone } = copy @imports[position]
  var yard = copy @yard
  for i, left in after {
    if before.get(i) == left or yard.stays[i].is_void { continue }
    if yard.stays[i] != left { return false }
    yard.stays[i] = before.get(i) else PlainStay { ..left, is_void: true }
  }

  if is_undone or not yard.stays.all(it => it.is_void or yard.allows(it)) { return false }
  taken_back = moves_beyond(@yard.stays, yard.stays)
  @imported.retain(move => not taken_back.has(move))
  @imports[position].is_undone = true
  @yard = yard
  true
}

pub fn charged_through(yard: PlainYard, line: Str, last: Date) -> Sgd {
  yard.stays_of(line).flat_map(stay => yard.days_of(stay, last)).sum(day => day.amount)
}
