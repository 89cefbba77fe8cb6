// Says what would become of each row of a log.
import fields
import time { Date }
import server/backend { Staff }
import ./access
import ./container_plan
import ./gate_log { Cells, LogRow }
import ./moves { ImportedStay, Move }
import ./state { State }

// A move is `left_out` if it would be new, but another of its container's is a problem.
pub type Outcome = new | known | overruled | problem | left_out

// `date` is how its date was read. `repeats` is the position of an earlier row that has the same
// five values.
pub data CheckedRow {
  key position: Int,
  cells: Cells,
  date: Date?,
  outcome: Outcome,
  note: Text,
  repeats: Int?,
}

pub CheckedRow is fields.Fields

// `stays` are those that the new moves begin or end, in the order in which they get references.
pub data Findings { rows: List<CheckedRow>, stays: List<ImportedStay> }

data Verdict { outcome: Outcome, note: Text }

pub fn check(db: State, staff: Staff, today: Date, log: Str) -> Findings {
  rows = gate_log.read(log)
  var verdicts = Map<Move, Verdict>(), stays = List<ImportedStay>()
  for number, its_rows in by_container(rows) {
    stays.append(judge(db, staff, today, number, its_rows, edit verdicts))
  }

  stays.sort_by(it => (it.details.arrived, it.number[..]))
  Findings { rows: with_verdicts(rows, verdicts), stays }
}

fn by_container(rows: [LogRow]) -> Map<Text, List<LogRow>> {
  var groups = Map<Text, List<LogRow>>()
  for row in rows {
    number = match row.reading {
      :move(move) => move.number
      :unreadable(named, _) => named else continue
    }

    groups.get_or_insert(number, []).push(row)
  }

  groups
}

spec fn is_recorded(db: State, move: Move) -> Bool {
  any key: Text {
    db.stay_at(key) is some(saved) and not saved.is_void and move.is_in(saved)
  }
}

// Gives each of one container's moves a verdict, and returns the stays that the new ones make.
fn judge(
  db: State,
  staff: Staff,
  today: Date,
  number: Str,
  rows: [LogRow],
  edit verdicts: Map<Move, Verdict>,
) -> List<ImportedStay> {
  spec is_one_container = every row in rows {
    if row.reading is :move(move) { move.number == number }
  }

  // A stay is only begun and left in the yard if each departure that could end it is another's.
  claim if is_one_container and db.has_stays_by_reference() {
    every planned in result {
      every row in rows {
        if row.reading is :move(move) and planned.awaits(move) {
          is_recorded(db, move) or any other in result { other.moves().has(move) }
        }
      }
    }
  }

  saved = access.stays_of_container(db, staff, number)
  var fresh = Set<Move>(), overruled = List<Move>()
  for done, row in rows {
    invariant every it in fresh {
      any earlier in rows { earlier.reading == :move(it) }
    }

    invariant if db.has_stays_by_reference() {
      every earlier in rows[..done] {
        if earlier.reading is :move(it) {
          is_recorded(db, it) or overruled.has(it) or fresh.has(it)
        }
      }
    }

    :move(move) = row.reading else continue
    if saved.first_where(it => move.is_in(it)) is some(holder) {
      verdicts[move] = Verdict { outcome: :known, note: "{holder.reference} has it." }
    } else if db.has_imported(move) {
      note = "It was imported, and staff have since corrected or voided it."
      verdicts[move] = Verdict { outcome: :overruled, note }
      overruled.push(move)
    } else {
      fresh.add(move)
    }
  }

  plan = container_plan.plan(db, today, saved, fresh.into_list(), overruled)
  first_problem = rows.first_where(row => match row.reading {
    :move(move) => plan.problems.has(move)
    :unreadable(_, _) => true
  })

  if first_problem is some(row) {
    for move in fresh {
      verdicts[move] = match plan.problems.get(move) {
        some(why) => Verdict { outcome: :problem, note: why }
        none => Verdict {
          outcome: :left_out,
          note: "Its container has a problem in row {row.position}.",
        }
      }
    }

    return []
  }

  for planned in plan.stays {
    note = planned.ends.map(reference => "It ends {reference}.") else ""
    for move in planned.moves() { verdicts[move] = Verdict { outcome: :new, note } }
  }

  plan.stays
}

fn with_verdicts(rows: [LogRow], verdicts: Map<Move, Verdict>) -> List<CheckedRow> {
  var first_positions = Map<Values, Int>(), checked = List<CheckedRow>()
  for row in rows {
    Verdict { outcome, note } = match row.reading {
      :move(move) => verdicts.get(move) else panic("every move has been judged")
      :unreadable(_, why) => Verdict { outcome: :problem, note: why }
    }

    repeats = copy first_positions.get(values_of(row))
    if repeats is none { first_positions[values_of(row)] = row.position }
    checked.push(CheckedRow {
      position: row.position,
      cells: row.cells,
      date: row.date,
      outcome,
      note,
      repeats,
    })
  }

  checked
}

type Values = read(Move) | as_written(List<Text>)

fn values_of(row: LogRow) -> Values {
  if row.reading is :move(found) { return :read(found) }
  Cells { container, move, date, line, kind } = row.cells
  :as_written([container, move, date, line, kind].map(cell => cell.upper_ascii()))
}
