// Proves that what a shipping line is told doesn't depend on what's hidden from it. Nothing calls
// this code.
import calls { CallError }
import error
import time { Date, YearMonth }
import extra/data_table { Query }
import server/backend { Now, User }
import server/private_rows { Private }
import server/store
import ../share/price_book
import ./account
import ./containers { Status }
import ./editions
import ./estimates
import ./lines
import ./moves { ImportedStay, MoveKey }
import ./overview
import ./roles { Role }
import ./state { DraftEdition, Event, Import, State }
import ./statements
import ./stay { Stay }

// Every query that reads the saved data and doesn't take `Staff`. Add a case for each new one.
pub type Question =
  | me
  | book
  | lines
  | overview
  | containers(status: Status, query: Query)
  | estimate(reference: Text, leaves: Date?)
  | statement(line: Text?, month: YearMonth?)

type Answer =
  | me(account.Me)
  | book(price_book.PriceBook)
  | lines(List<lines.Line>)
  | overview(overview.Overview)
  | containers(data_table.ServerPage<containers.Container>)
  | estimate(estimates.Estimate)
  | statement(statements.Statement?)
  | refused(CallError)
  | failed(error.Error)

fn answer(user: User, now: Now, db: State, question: Question) -> Answer {
  ask(user, now, db, question) catch failure {
    match failure {
      CallError(refusal) => :refused(refusal)
      error.Error(other) => :failed(other)
    }
  }
}

fn ask(user: User, now: Now, db: State, question: Question) -> Answer {
  match question {
    :me => :me(account.me(user, db))
    :book => :book(editions.book(user, db))
    :lines => :lines(lines.list(user, db))
    :overview => :overview(overview.get(user, now, db))
    :containers(status, query) => :containers(containers.list(user, now, db, status, query))
    :estimate(reference, leaves) => :estimate(estimates.for_stay(user, now, db, reference, leaves))
    :statement(line, month) => :statement(statements.for_month(user, now, db, line, month))
  }
}

pub fn drafts_change_no_reply(
  user: User,
  now: Now,
  edit db: State,
  question: Question,
  take other_drafts: store.Table<Text, Private<DraftEdition>>,
  take other_decisions: store.Table<Text, Private<Event>>,
) -> ProofOnly<Bool> fails nothing {
  claim result

  if user.role >= Role.staff.rank() { return proof_only(true) }
  before = answer(user, now, db, question)
  db.drafts = other_drafts
  db.decisions = other_decisions
  after = answer(user, now, db, question)
  proof_only(identical(before, after))
}

pub fn past_imports_change_no_reply(
  user: User,
  now: Now,
  edit db: State,
  question: Question,
  take other_imports: store.Table<Text, Private<Import>>,
  take other_stays: store.Table<(Text, Text), Private<ImportedStay>>,
  take other_moves: store.Table<MoveKey, Text>,
) -> ProofOnly<Bool> fails nothing {
  claim result

  if user.role >= Role.staff.rank() { return proof_only(true) }
  before = answer(user, now, db, question)
  db.imports = other_imports
  db.imported_stays = other_stays
  db.imported_moves = other_moves
  after = answer(user, now, db, question)
  proof_only(identical(before, after))
}

// Recording, changing or voiding another line's stay makes no difference to any estimate.
pub fn anothers_stay_changes_no_estimate(
  user: User,
  now: Now,
  edit db: State,
  asked: Text,
  leaves: Date?,
  reference: Str,
  take row: Private<Stay>,
) -> ProofOnly<Bool> fails nothing {
  claim result

  own_line = db.employers.get(user.id)
  if user.role >= Role.staff.rank() or own_line == row.owner { return proof_only(true) }
  if db.stays.get(reference) is some(replaced) and own_line == replaced.owner {
    return proof_only(true)
  }

  before = answer(user, now, db, :estimate(asked, leaves))
  db.stays.put(reference, row)
  after = answer(user, now, db, :estimate(asked, leaves))
  proof_only(identical(before, after))
}
