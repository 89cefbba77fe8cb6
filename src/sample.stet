// A made-up terminal, for trying the app out.
import calls
import random
import time { Date }
import server/backend { Staff, Tx }
import ../share/dates { in_singapore, shifted }
import ../share/money { Sgd }
import ../share/price_book { Edition, PriceBook }
import ../share/tariff { FreeDays, Kind, Schedule, Step, Tariff }
import ./access
import ./container_number { ContainerNumber, with_check_digit }
import ./gate
import ./state { Line, LineName, State }
import ./stay { Details }

// `longest` is the most days that one of its containers stays.
data SampleLine { code: Text, name: LineName, stays: Int, longest: Int }

const sample_lines: List<SampleLine> = [
  SampleLine { code: "MER", name: "Merlion Line", stays: 130, longest: 22 },
  SampleLine { code: "KES", name: "Kestrel Maritime", stays: 90, longest: 14 },
  SampleLine { code: "SUN", name: "Sunda Strait Carriers", stays: 60, longest: 40 },
  SampleLine { code: "NOR", name: "Nordlys Container Line", stays: 70, longest: 18 },
  SampleLine { code: "COR", name: "Coromandel Feeders", stays: 40, longest: 30 },
]

// Editions and stays are never erased, so this mustn't be mixed with real ones.
export mutation load(staff: Staff, edit db: State, edit tx: Tx) {
  access.check_director(staff, "load the sample data")
  if db.lines.size() > 0 or not db.book.editions.is_empty() {
    fail calls.invalid("The sample data can only be loaded before there are any lines or editions.")
  }

  today = in_singapore(tx.now)
  db.book = PriceBook {
    editions: [
      Edition {
        title: "Standard storage rates",
        starts: shifted(today, -200),
        transition: :keep,
        schedule: schedule(5, 16),
      },
      Edition {
        title: "Annual review",
        starts: shifted(today, -45),
        transition: :keep,
        schedule: schedule(5, 17.50),
      },
      Edition {
        title: "Yard congestion rates",
        starts: shifted(today, -6),
        transition: :switch,
        schedule: schedule(5, 19.50),
      },
    ],
  }

  next = Edition {
    title: "Peak season",
    starts: shifted(today, 3),
    transition: :switch,
    schedule: schedule(4, 21),
  }

  id = tx.new_id()
  db.save_draft(tx, id, next)
  for line in sample_lines { add_line(edit db, tx, line, today) }
}

// `rate` is what a 20 ft container pays at first.
fn schedule(free_days: FreeDays, rate: Sgd) -> Schedule {
  Schedule {
    dry_20: rising(free_days, rate),
    dry_40: rising(free_days, rate * 2),
    reefer: rising(free_days - 2, rate * 3),
    dangerous: rising(free_days - 3, rate * 4),
  }
}

fn rising(free_days: FreeDays, rate: Sgd) -> Tariff {
  Tariff {
    free_days,
    first_rate: rate,
    steps: [
      Step { from_day: free_days + 6, rate: rate * 2 },
      Step { from_day: free_days + 13, rate: rate * 3 },
    ],
  }
}

// The common kinds are listed more often.
const kinds: List<Kind> = [
  :dry_20, :dry_20, :dry_20, :dry_40, :dry_40, :dry_40, :dry_40, :reefer, :reefer, :dangerous,
]

fn add_line(edit db: State, tx: Tx, line: SampleLine, today: Date) {
  db.lines.insert(line.code, Line { name: line.name })
  var dice = random.new(line.stays)
  for i in 0..line.stays {
    serial = 200_000 + i * 5_000 + dice.below(5_000)
    number = ContainerNumber.of(with_check_digit("{line.code}U{serial}")) else never
    arrived = shifted(today, (i + 1) * 75 / line.stays - 75)
    leaves = shifted(arrived, 1 + min(dice.below(line.longest), dice.below(line.longest)))
    details = Details {
      kind: kinds[dice.below(kinds.size)],
      arrived,
      departed: if leaves < today { leaves } else { none },
    }

    gate.save(edit db, tx, gate.new_stay(db, line.code, number, details), "Loaded as sample data")
  }
}
