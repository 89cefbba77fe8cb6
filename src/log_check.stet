// Says what would become of each row of a log.
import fields
import time { Date }
import server/backend { Staff }
import ./access
import ./container_plan { Plan }
import ./gate_log { Cells, LogRow }
import ./moves { ImportedStay, Move }
import ./state { State }
import ./stay { Stay }

// A move is `left_out` if it would be new, but another of its container's is a problem.
pub type Outcome = new | known | overruled | problem | left_out

// `date` is how its date was read. `repeats` is the position of an earlier row that has the same
// five values.
pub data CheckedRow {
  key position: Int,
  cells: Cells,
  date: Date?,
  outcome: Outcome,
  note: Text,
  repeats: Int?,
}

pub CheckedRow is fields.Fields

// `stays` are those that the new moves begin or end, in the order in which they get references.
pub data Findings { rows: List<CheckedRow>, stays: List<ImportedStay> }

data Verdict { outcome: Outcome, note: Text }

pub fn check(db: State, staff: Staff, today: Date, log: Str) -> Findings {
  rows = gate_log.read(log)
  var verdicts = Map<Move, Verdict>(), stays = List<ImportedStay>()
  for number, its_rows in by_container(rows) {
    judgment = judge(db, staff, today, number, its_rows)
    for (move, verdict) in take judgment.verdicts { verdicts[move] = verdict }
    stays.append(take judgment.stays)
  }

  stays.sort_by(it => (it.details.arrived, it.number[..]))
  Findings { rows: with_verdicts(rows, verdicts), stays }
}

fn by_container(rows: [LogRow]) -> Map<Text, List<LogRow>> {
  var groups = Map<Text, List<LogRow>>()
  for row in rows {
    number = match row.reading {
      :move(move) => move.number
      :unreadable(named, _) => named else continue
    }

    groups.get_or_insert(number, []).push(row)
  }

  groups
}

// ## One container

// A verdict on each of a container's moves, and the stays that the new ones begin or end.
data Judgment { verdicts: List<(Move, Verdict)>, stays: List<ImportedStay> }

spec fn is_recorded(db: State, move: Move) -> Bool {
  any key: Text {
    db.stay_at(key) is some(saved) and not saved.is_void and move.is_in(saved)
  }
}

fn judge(db: State, staff: Staff, today: Date, number: Str, rows: [LogRow]) -> Judgment {
  spec is_one_container = every row in rows {
    if row.reading is :move(move) { move.number == number }
  }

  // A stay is only begun and left in the yard if each departure that could end it is another's.
  claim if is_one_container and db.has_stays_by_reference() {
    every planned in result.stays {
      every row in rows {
        if row.reading is :move(move) and planned.awaits(move) {
          is_recorded(db, move) or any other in result.stays { other.moves().has(move) }
        }
      }
    }
  }

  saved = access.stays_of_container(db, staff, number)
  SortedMoves { known, overruled, fresh } = sort_moves(db, saved, rows)
  plan = container_plan.plan(db, today, saved, fresh, overruled)
  skipped = as_known(known) + as_overruled(overruled)
  if first_problem_row(rows, plan) is some(position) {
    return Judgment { verdicts: skipped + as_held_back(fresh, plan, position), stays: [] }
  }

  Judgment { verdicts: skipped + as_new(plan.stays), stays: plan.stays }
}

// A known move comes with the reference of the stay that has it. `fresh` has each of the moves that
// are neither known nor overruled, once.
data SortedMoves { known: List<(Move, Text)>, overruled: List<Move>, fresh: List<Move> }

fn sort_moves(db: State, saved: [Stay], rows: [LogRow]) -> SortedMoves {
  claim every move in result.fresh {
    any row in rows { row.reading == :move(move) }
  }

  claim every row in rows {
    if row.reading is :move(move) {
      saved.any(it => move.is_in(it)) or result.overruled.has(move) or result.fresh.has(move)
    }
  }

  var known = List<(Move, Text)>(), overruled = List<Move>(), fresh = Set<Move>()
  for done, row in rows {
    invariant every move in fresh {
      any earlier in rows { earlier.reading == :move(move) }
    }

    invariant every earlier in rows[..done] {
      if earlier.reading is :move(move) {
        saved.any(it => move.is_in(it)) or overruled.has(move) or fresh.has(move)
      }
    }

    :move(move) = row.reading else continue
    if saved.first_where(it => move.is_in(it)) is some(holder) {
      known.push((move, holder.reference))
    } else if db.has_imported(move) {
      overruled.push(move)
    } else {
      fresh.add(move)
    }
  }

  SortedMoves { known, overruled, fresh: fresh.into_list() }
}

// Gives the row's position.
fn first_problem_row(rows: [LogRow], plan: Plan) -> Int? {
  first = rows.first_where(row => match row.reading {
    :move(move) => plan.problems.has(move)
    :unreadable(_, _) => true
  })

  first?.position
}

// ## Verdicts

fn as_known(known: [(Move, Text)]) -> List<(Move, Verdict)> {
  known.map(((move, reference)) => (move, Verdict { outcome: :known, note: "{reference} has it." }))
}

fn as_overruled(overruled: [Move]) -> List<(Move, Verdict)> {
  note = "It was imported, and staff have since corrected or voided it."
  overruled.map(move => (move, Verdict { outcome: :overruled, note }))
}

// Each move is either a problem itself, or is left out because of `problem_row`.
fn as_held_back(fresh: [Move], plan: Plan, problem_row: Int) -> List<(Move, Verdict)> {
  fresh.map(move => {
    if plan.problems.get(move) is some(why) {
      return (move, Verdict { outcome: :problem, note: why })
    }

    note: Text = "Its container has a problem in row {problem_row}."
    (move, Verdict { outcome: :left_out, note })
  })
}

fn as_new(stays: [ImportedStay]) -> List<(Move, Verdict)> {
  stays.flat_map(planned => {
    note = planned.ends.map(reference => "It ends {reference}.") else ""
    planned.moves().map(move => (move, Verdict { outcome: :new, note }))
  })
}

// ## Rows as they're shown

fn with_verdicts(rows: [LogRow], verdicts: Map<Move, Verdict>) -> List<CheckedRow> {
  var first_positions = Map<Values, Int>(), checked = List<CheckedRow>()
  for row in rows {
    Verdict { outcome, note } = match row.reading {
      :move(move) => verdicts.get(move) else panic("every move has been judged")
      :unreadable(_, why) => Verdict { outcome: :problem, note: why }
    }

    repeats = copy first_positions.get(values_of(row))
    if repeats is none { first_positions[values_of(row)] = row.position }
    checked.push(CheckedRow {
      position: row.position,
      cells: row.cells,
      date: row.date,
      outcome,
      note,
      repeats,
    })
  }

  checked
}

type Values = read(Move) | as_written(List<Text>)

fn values_of(row: LogRow) -> Values {
  if row.reading is :move(found) { return :read(found) }
  Cells { container, move, date, line, kind } = row.cells
  :as_written([container, move, date, line, kind].map(cell => cell.upper_ascii()))
}
