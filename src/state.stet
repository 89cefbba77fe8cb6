// What the server saves, and the rules that it follows. Rows are held in memory, and each change is
// synced to a log on disk before the reply is sent.
part overlap
part valid_state

import time { Date }
import server/members
import server/private_rows { Private }
import server/saved_state
import server/store
import ../share/dates { in_singapore }
import ../share/guarantees { keeps_the_past }
import ../share/price_book { Edition, PriceBook }
import ./moves { ImportedStay, Move, MoveKey }
import ./roles { Role }
import ./stay { Details, Stay, StayIndexes, are_at_once }

// A form shows the message that follows each `where`.
pub type UserName = Text
  where not it.is_blank() and it.char_count() <= 100, "Enter a name of up to 100 characters."

// The short name that a line has on the terminal's papers. It never changes.
pub type LineCode = Text
  where 2 <= it.size <= 4 and it.bytes.all(letter => letter is 'A'..='Z'), "Enter 2 to 4 letters."

pub type LineName = Text
  where not it.is_blank() and it.char_count() <= 60, "Enter a name of up to 60 characters."

pub data Line { name: LineName }

// Something that a person did, in words.
pub data Event { what: Text, user_id: Text, at: Moment }

pub data DraftEdition { edition: Edition, editor_id: Text, edited_at: Moment }

pub type FileName = Text where it.char_count() <= 255

// `file_name` is none if the log was pasted. An undoing's `what` is its reason.
pub data Import {
  file_name: FileName?,
  user_id: Text,
  at: Moment,
  arrivals: Int,
  departures: Int,
  undoing: Event? = none,
}

// The owner of the private rows that only staff may see. It's in lower case, so it's no line's
// code.
pub const terminal = "terminal"

pub type State {
  // By user id. Histories show these, and never an email address.
  pub names: store.Table<Text, UserName> = store.Table(),
  pub lines: store.Table<Text, Line> = store.Table(),  // by code
  // The code of the line that a customer works for, by user id.
  pub employers: store.Table<Text, Text> = store.Table(),
  // The id of whoever last invited someone or raised their role before they accepted, by user id.
  // The oldest invitations aren't here.
  pub inviters: store.Table<Text, Text> = store.Table(),
  pub book: PriceBook = PriceBook {},
  pub latest_date: Date? = none,  // the latest that the server has run on, in Singapore
  pub drafts: store.Table<Text, Private<DraftEdition>> = store.Table(),  // by id
  pub decisions: store.Table<Text, Private<Event>> = store.Table(),  // oldest first
  // By reference. A stay's owner is its line's code.
  pub stays: store.Table<Text, Private<Stay>, store.InMemory, StayIndexes> = store.Table(),
  pub imports: store.Table<Text, Private<Import>> = store.Table(),  // by id, oldest first
  // By the import's id and the stay's reference.
  pub imported_stays: store.Table<(Text, Text), Private<ImportedStay>> = store.Table(),
  // The id of the import that recorded each move. An undo removes those that it takes back.
  pub imported_moves: store.Table<MoveKey, Text> = store.Table(),
}

pub State is store.Tables

pub fn State.line_name(self, code: Str) -> LineName {
  @lines.get(code)?.name else panic("a line is never removed")
}

// A void stay counts too.
pub fn State.has_had_a_stay(self) -> Bool { @stays.size() > 0 }

pub fn State.has_imported(self, move: Move) -> Bool { @imported_moves.has(move.key()) }

// A date that's further ahead of the clock is forgotten, so that a clock that once ran ahead can't
// lock the book for long.
const max_days_ahead = 30

// The last day that has been charged. That's `today`, unless the clock has been set back.
pub fn State.charged_through(self, today: Date) -> Date {
  claim if @latest_date is some(latest) and 0 <= time.days_between(today, latest) <= 30 {
    result == latest
  } else {
    result == today
  }

  latest = @latest_date else return today
  if time.days_between(today, latest) > max_days_ahead { today } else { max(today, latest) }
}

pub spec fn State.draft_at(self, id: Str) -> Edition? {
  row = try @drafts.row(id)
  copy row.read(private_rows.read_as(row.owner))?.edition
}

pub spec fn State.imported_at(self, id: Text, reference: Text) -> ImportedStay? {
  copy unsealed(try @imported_stays.row((id, reference)))
}

pub fn State.save_draft(edit self, tx: saved_state.Tx, id: Str, edition: Edition) {
  @drafts.put(id, Private(terminal, DraftEdition {
    edition,
    editor_id: tx.user_id,
    edited_at: tx.now,
  }))
}

pub const database = saved_state.Database<State>.new()

// Users sign in with an email address that they've shown is theirs. Their session is in a cookie.
pub const store_options: saved_state.Options = saved_state.Options {
  members: members.Options {
    token_transport: :cookie,
    names: :confirmed_emails,
    // So that a director who leaves can be removed by another. Any director can then demote or
    // disable the rest.
    top_role: Role.director.rank(),
  },
}

pub State is saved_state.Stored {
  keeps_members = true
  keeps_jobs = true
  staff_role = Role.staff.rank()  // The lowest rank for an export that takes `Staff`.

  // This runs after every change, whichever mutation or job made it. If a rule is broken, nothing
  // is saved. state.tests breaks each one on purpose.
  fn rules(before: State, after: State, edit tx: saved_state.Tx) {
    // A new field won't compile until it's listed here, so that it isn't left without a rule.
    State {
      names: _,
      lines: _,
      employers: _,
      inviters: _,
      book: _,
      latest_date: _,
      drafts: _,
      decisions: _,
      stays: _,
      imports: _,
      imported_stays: _,
      imported_moves: _,
    } = after

    // A function only passes `proved require` lines on to its callers if it has one of its own. So
    // this has each change prove those in the functions below.
    proved require true

    people_rules(before, after, edit tx)
    line_rules(before, after, edit tx)
    draft_rules(before, after, edit tx)
    book_rules(before, after, edit tx)
    stay_rules(before, after, edit tx)
    import_rules(before, after, edit tx)
  }

  // These also run after every change. A new release tests them on all the rows before it starts.
  fn invariants(before: State, after: State, edit checks: saved_state.Checks) {
    State {
      names: _,
      lines,
      employers,
      inviters: _,
      book,
      latest_date: _,
      drafts,
      decisions,
      stays,
      imports,
      imported_stays,
      imported_moves: _,
    } = after

    no_line_is_lost_or_terminal =
      lines.all_changes(before.lines, (code, _, line) => code != terminal and line is not none)
    checks.guard_rule(
      "a line is never removed, and never has the terminal's code",
      no_line_is_lost_or_terminal,
    )

    employer_exists =
      employers.all_new_values(before.employers, code => code, code => lines.has(code))
    employer_invariant_holds = checks.keeps_rule("a customer's line exists", employer_exists)
    proved require employer_invariant_holds

    are_drafts_and_decisions_hidden =
      are_the_terminals(before.drafts, drafts) and are_the_terminals(before.decisions, decisions)
    checks.guard_rule(
      "drafts and decisions belong to the terminal",
      are_drafts_and_decisions_hidden,
    )

    are_imports_hidden = are_the_terminals(before.imports, imports)
      and are_the_terminals(before.imported_stays, imported_stays)
    checks.guard_rule("imports belong to the terminal", are_imports_hidden)

    is_filed_right = stays.all_changes(before.stays, (reference, _, new_row) => {
      row = new_row else return true
      unsealed(row).reference == reference
        and unsealed(row).line == row.owner
        and lines.has(row.owner)
    })

    checks.guard_rule(
      "a stay is saved under its own reference, for a line that exists",
      is_filed_right,
    )

    new_arrivals_have_a_price = stays.all_new_values(
      before.stays,
      row => unsealed(row).details.arrived,
      date => book.covers(date),
    )
    checks.guard_rule("a stay has a price", new_arrivals_have_a_price)

    // A withdrawal can only break this if the server's clock has been set back.
    book_still_covers_old_stays =
      before.stays.size() == 0 or before.book.editions.all(edition => book.covers(edition.starts))
    checks.guard_rule(
      "no stay loses its price",
      book_still_covers_old_stays,
      message: "Containers have arrived under that edition.",
    )

    no_stays_overlap = stays.all_changes(before.stays, (reference, _, new_row) => {
      after.is_alone(reference, unsealed(new_row else return true))
    })

    checks.guard_rule("a container is never in the yard twice at once", no_stays_overlap)

    proved require if before.is_valid() and checks.have_passed() { after.is_valid() }
  }
}

// ## The rules on each kind of data

// A rule that's passed to `keeps_rule` is also proved for every change, by the `proved require`
// after it. One that's passed to `guard_rule` is only checked.

fn people_rules(before: State, after: State, edit tx: saved_state.Tx) {
  State { names, employers, inviters, .. } = after
  is_staff = tx.role >= Role.staff.rank()

  only_own_name = names.all_changes(before.names, (member_id, _, _) => member_id == tx.user_id)
  tx.guard_rule("only staff can set someone else's name", only_own_name or is_staff)

  only_staff_set_employers = employers.all_changes(before.employers, (_, _, _) => is_staff)
  employer_rule_holds =
    tx.keeps_rule("only staff say which line someone works for", only_staff_set_employers)
  proved require employer_rule_holds

  is_own_invitation = inviters.all_changes(before.inviters, (_, _, inviter_id) => {
    is_staff and (inviter_id is none or inviter_id == tx.user_id)
  })

  invitation_rule_holds =
    tx.keeps_rule("an invitation belongs to whoever sent it", is_own_invitation)
  proved require invitation_rule_holds
}

fn line_rules(before: State, after: State, edit tx: saved_state.Tx) {
  State { lines, .. } = after
  is_staff = tx.role >= Role.staff.rank()

  only_staff_add_or_rename =
    lines.all_changes(before.lines, (_, _, line) => is_staff and line is not none)
  line_rule_holds =
    tx.keeps_rule("only staff change a line, and none is removed", only_staff_add_or_rename)
  proved require line_rule_holds
}

fn draft_rules(before: State, after: State, edit tx: saved_state.Tx) {
  State { drafts, .. } = after
  is_staff = tx.role >= Role.staff.rank()

  only_staff_write_drafts = drafts.all_changes(before.drafts, (_, _, draft) => {
    is_staff and (draft is none or draft?.owner == terminal)
  })

  draft_rule_holds =
    tx.keeps_rule("only staff write a draft, and it belongs to no line", only_staff_write_drafts)
  proved require draft_rule_holds
}

fn book_rules(before: State, after: State, edit tx: saved_state.Tx) {
  State { book, latest_date, decisions, .. } = after

  only_directors_decide = book == before.book or tx.role >= Role.director.rank()
  director_rule_holds =
    tx.keeps_rule("only a director publishes or withdraws", only_directors_decide)
  proved require director_rule_holds

  last_charged = before.charged_through(in_singapore(tx.now))
  date_follows_charges = latest_date == before.latest_date or latest_date == last_charged
  date_rule_holds =
    tx.keeps_rule("the latest date only moves to the last day charged", date_follows_charges)
  proved require date_rule_holds

  // While the book is empty there are no stays, and without stays there's nothing to reprice.
  past_is_fixed = before.book.editions.is_empty()
    or keeps_the_past(before.book, book, last_charged)
    or (before.stays.size() == 0
      and book.editions == before.book.editions[..before.book.editions.size - 1])
  repricing_rule_holds = tx.keeps_rule("no day that has been charged is repriced", past_is_fixed)
  proved require repricing_rule_holds

  decisions_are_fixed = decisions.all_old_rows(before.decisions, _ => false)
  tx.guard_rule("a decision stays on record", decisions_are_fixed)
}

fn stay_rules(before: State, after: State, edit tx: saved_state.Tx) {
  State { stays, .. } = after

  only_staff_change_stays =
    stays.all_changes(before.stays, (_, _, _) => tx.role >= Role.staff.rank())
  stay_rule_holds = tx.keeps_rule("only staff record or change a stay", only_staff_change_stays)
  proved require stay_rule_holds

  keeps_line_and_history = stays.all_changes(before.stays, (_, old_row, new_row) => {
    row = new_row else return false
    previous = old_row else return true
    (earlier, later) = (unsealed(previous).history, unsealed(row).history)
    row.owner == previous.owner and later.size > earlier.size and later[..earlier.size] == earlier
  })

  tx.guard_rule(
    "a stay keeps its line, and each change adds to its history",
    keeps_line_and_history,
  )

  keeps_number = stays.all_changes(before.stays, (_, old_row, new_row) => {
    unsealed(old_row else return true).number == unsealed(new_row else return true).number
  })

  tx.guard_rule("a stay keeps its container", keeps_number)

  void_is_final = stays.all_old_rows(before.stays, row => not unsealed(row).is_void)
  tx.guard_rule("a void stay is never restored or changed", void_is_final)

  has_real_dates = stays.all_new_values(
    before.stays,
    row => unsealed(row).details,
    details => (details.departed else details.arrived) <= in_singapore(tx.now),
  )
  tx.guard_rule("a stay's dates have come", has_real_dates)
}

fn import_rules(before: State, after: State, edit tx: saved_state.Tx) {
  State { imports, imported_stays, imported_moves, .. } = after
  is_staff = tx.role >= Role.staff.rank()

  only_staff_import = imports.all_changes(before.imports, (_, _, _) => is_staff)
    and imported_stays.all_changes(before.imported_stays, (_, _, _) => is_staff)
    and imported_moves.all_changes(before.imported_moves, (_, _, _) => is_staff)
  import_rule_holds = tx.keeps_rule("only staff record or change an import", only_staff_import)
  proved require import_rule_holds

  imports_stay_on_record = imported_stays.all_old_rows(before.imported_stays, _ => false)
    and imports.all_changes(before.imports, (_, old_row, new_row) => {
      unsealed(old_row else return true)
        == Import { ..unsealed(new_row else return false), undoing: none }
    })

  tx.guard_rule("an import stays on record, and is undone at most once", imports_stay_on_record)

  is_imported_once = imported_moves.all_changes(before.imported_moves, (_, old_id, new_id) => {
    id = old_id else return true
    new_id is none and not has_undoing(before, id) and has_undoing(after, id)
  })

  tx.guard_rule("no move is imported twice, unless an undo took it back", is_imported_once)
}

fn has_undoing(db: State, id: Str) -> Bool {
  db.imports.get(id) is some(row) and unsealed(row).undoing is not none
}

fn are_the_terminals<K: store.SavedKey, T: Owned + Copy + Equal>(
  before: store.Table<K, Private<T>>,
  after: store.Table<K, Private<T>>,
) -> Bool {
  after.all_changes(before, (_, _, row) => row is none or row?.owner == terminal)
}

// A claim in main.stet keeps this for the rules and invariants alone.
fn unsealed<T>(row: Private<T>) -> read T { row.read(private_rows.read_as(row.owner)) else never }
