// A container's passing through the gate, as a log tells of it.
import time { Date }
import ../share/tariff { Kind }
import ./container_number { ContainerNumber }
import ./stay { Details, Stay }

pub type Direction = arrival | departure

// `line` is a line's code. `number` is plain text, since the page gets this and can't check one.
pub data Move { number: Text, direction: Direction, date: Date, line: Text, kind: Kind }

pub type MoveKey = (Text, Text, Date, Text, Text)

// This is saved, so a direction or a kind can't be renamed without changing the saved keys.
pub fn Move.key(self) -> MoveKey { (@number, @direction.name, @date, @line, @kind.name) }

// Otherwise a move could be skipped as overruled, though it was never imported.
pub proof fn each_move_has_its_own_key(one: Move, other: Move) {
  claim (one.key() == other.key()) == (one == other)
}

pub fn Move.is_in(self, saved: Stay) -> Bool {
  Details { kind, arrived, departed } = saved.details
  is_that_day = if @direction is :arrival { arrived == @date } else { departed == @date }
  is_that_day and kind == @kind and saved.line == @line and saved.number == @number
}

// A stay as an import leaves it. Either the import begins a new one, or `ends` is the reference of
// a saved stay, to which it adds only the departure.
pub data ImportedStay { number: ContainerNumber, line: Text, details: Details, ends: Text? }

// Claims and spec functions read `ends` themselves, so that a slip here can't get past them.
pub fn ImportedStay.is_new(self) -> Bool { @ends is none }

// The moves that the import gives it.
pub fn ImportedStay.moves(self) -> List<Move> {
  claim every it: Move {
    result.has(it)
      == ((@ends is none and it == @move(:arrival, @details.arrived))
        or (@details.departed is some(date) and it == @move(:departure, date)))
  }

  var given = List<Move>()
  if @is_new() { given.push(@move(:arrival, @details.arrived)) }
  if @details.departed is some(date) { given.push(@move(:departure, date)) }
  given
}

pub fn ImportedStay.move(self, direction: Direction, date: Date) -> Move {
  Move { number: @number, direction, date, line: @line, kind: @details.kind }
}

// Whether the import begins this stay and leaves it in the yard, though `move` could end it.
pub spec fn ImportedStay.awaits(self, move: Move) -> Bool {
  @ends is none
    and @details.departed is none
    and move == @move(:departure, move.date)
    and move.date >= @details.arrived
}

// What undoing the import makes of the stay.
pub fn ImportedStay.taken_from(self, saved: Stay) -> Stay {
  if @is_new() { return Stay { ..saved, is_void: true } }
  Stay { ..saved, details: Details { ..saved.details, departed: none } }
}
