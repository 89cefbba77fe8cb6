// Works out what a log's moves would do to one container's stays.
import time { Date }
import ../share/dates { written }
import ./container_number { ContainerNumber }
import ./gate
import ./moves { ImportedStay, Move }
import ./state { State }
import ./stay { Details, Stay }

// `stays` are those that the moves would begin or end, which is only allowed if there are no
// `problems`. A move has just the first problem that was found: its line, its date, its pairing,
// being left open, or an overlap, in that order.
pub data Plan { stays: List<ImportedStay>, problems: Map<Move, Text> = Map() }

spec fn Plan.gives(self, move: Move) -> Bool {
  any planned in @stays { planned.moves().has(move) }
}

spec fn Plan.is_all_for(self, number: Str) -> Bool {
  every planned in @stays { planned.number == number }
}

// Whether this is `earlier`, with `move` given to a stay or blamed.
spec fn Plan.has_taken(self, move: Move, earlier: Plan) -> Bool {
  @is_all_for(move.number)
    and (@gives(move) or @problems.has(move))
    and (every other: Move {
      if other != move { @gives(other) == earlier.gives(other) }
    })
    and every other: Move {
      if earlier.problems.has(other) { @problems.has(other) }
    }
}

// Whether the stay's arrival is a problem, if one of `skipped` could end it.
spec fn Plan.blames_if_awaiting(self, planned: ImportedStay, skipped: [Move]) -> Bool {
  every move in skipped {
    if planned.awaits(move) {
      @problems.has(planned.move(:arrival, planned.details.arrived))
    }
  }
}

// `saved` are the container's stays that aren't void. None has any of `fresh`, which may be in any
// order. `overruled` are the container's moves that the same log has and the import skips.
pub fn plan(db: State, today: Date, saved: [Stay], fresh: [Move], overruled: [Move]) -> Plan {
  spec number = fresh.first()?.number else saved.first()?.number else ""
  spec is_one_container =
    saved.all(it => it.number == number) and fresh.all(it => it.number == number)

  // It makes up no move, and drops none without saying why.
  claim if is_one_container {
    every move: Move {
      if result.gives(move) { fresh.has(move) }
    }
  }

  claim if is_one_container {
    every move in fresh { result.gives(move) or result.problems.has(move) }
  }

  claim every planned in result.stays { result.blames_if_awaiting(planned, overruled) }

  var proposed = Plan { stays: saved.filter(it => it.details.departed is none).map(as_it_is) }
  in_turn = fresh.sorted_by(turn)
  for done, move in in_turn {
    invariant if is_one_container { proposed.is_all_for(number) }
    invariant if is_one_container {
      every it: Move {
        if proposed.gives(it) { fresh.has(it) }
      }
    }

    invariant if is_one_container {
      every it in in_turn[..done] { proposed.gives(it) or proposed.problems.has(it) }
    }

    proposed.add(db, today, move)
  }

  // A move keeps its first problem, so this order decides which reason staff see. A stay that's
  // left open overlaps every later one, and it's the missing departure that they have to hear of.
  proposed.blame_left_open(overruled)
  proposed.blame_overlaps(saved.filter(it => it.details.departed is not none).map(as_it_is))
  proposed.stays.retain(it => not it.moves().is_empty())
  proposed
}

fn as_it_is(saved: Stay) -> ImportedStay {
  Stay { number, line, details, reference, .. } = saved
  ImportedStay { number, line, details, ends: reference }
}

// Arrivals go first, so that each departure can find its stay. No two moves tie.
fn turn(move: Move) -> (Bool, Date, Text, Int) {
  (move.direction is :departure, move.date, move.line, Int(move.kind))
}

// A move with a bad date still counts, so that the other end of its stay isn't blamed too.
fn Plan.add(edit self, db: State, today: Date, move: Move) {
  claim if (old self).is_all_for(move.number) { @has_taken(move, old self) }

  Move { direction, date, line, kind, .. } = move
  if not db.lines.has(line) {
    return @blame(move, "No shipping line has the code “{line.first_bytes(30)}”.")
  }

  gate.check_has_come(date, today) catch mistake { @blame(move, mistake.message) }
  if direction is :departure { return @end_earliest(move) }
  gate.check_has_price(db, date) catch mistake { @blame(move, mistake.message) }
  number = ContainerNumber.of(move.number) else panic("it was checked as the log was read")
  @stays.push(ImportedStay { number, line, details: Details { kind, arrived: date }, ends: none })
}

fn Plan.end_earliest(edit self, departure: Move) {
  require departure.direction is :departure
  claim if (old self).is_all_for(departure.number) { @has_taken(departure, old self) }

  Move { date, line, kind, .. } = departure
  var open = List<Int>()
  for i, it in @stays {
    if it.details.departed is none and it.details.kind == kind and it.line == line { open.push(i) }
  }

  earliest = open.min_by(i => @stays[i].details.arrived)
    else return @blame(departure, "It has no stay to end with line {line} and type {kind.label}.")
  arrived = @stays[earliest].details.arrived
  @stays[earliest].details = gate.details_from(kind, arrived, date) catch mistake {
    return @blame(departure, mistake.message)
  }
}

// Such a stay would go on being charged, though the log says that its container has left.
fn Plan.blame_left_open(edit self, overruled: [Move]) {
  claim identical(@stays, old @stays)
  claim every move: Move {
    if (old @problems).has(move) { @problems.has(move) }
  }

  claim every planned in @stays { @blames_if_awaiting(planned, overruled) }

  for done, begun in copy @stays {
    invariant every planned in @stays[..done] { @blames_if_awaiting(planned, overruled) }

    Details { kind, arrived, departed } = begun.details
    if not begun.is_new() or departed is not none { continue }
    skipped = overruled
        .filter(it => {
          it.direction is :departure
            and it.line == begun.line
            and it.kind == kind
            and it.date >= arrived
        })
        .min_by(it => it.date)
      else continue
    @blame(
      begun.move(:arrival, arrived),
      "Its departure on {written(skipped.date)} is overruled, so it would be left in the yard. Record the stay by hand.",
    )
  }
}

// Ending a saved stay can't make it overlap another, so only the new ones are blamed.
fn Plan.blame_overlaps(edit self, ended: List<ImportedStay>) {
  claim identical(@stays, old @stays)
  claim every move: Move {
    if (old @problems).has(move) { @problems.has(move) }
  }

  stays = ended + @stays
  for begun in stays {
    if not begun.is_new() { continue }
    other =
      stays.first_where(it => it.details.overlaps(begun.details) and it != begun) else continue
    @blame(begun.move(:arrival, begun.details.arrived), match other.ends {
      some(reference) => "It's already recorded in the yard then, as {reference}."
      none => "It would be in the yard twice, since this log also has it arriving on {written(other.details.arrived)}."
    })
  }
}

// A move keeps its first problem.
fn Plan.blame(edit self, move: Move, why: Str) {
  if not @problems.has(move) { @problems[move] = why }
}
