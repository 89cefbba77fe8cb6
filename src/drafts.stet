// Editions that haven't been published, which only the terminal's staff can see.
import calls { Edit, Seen }
import time { Date }
import server/backend { Now, Staff, Tx }
import ../share/dates { in_singapore, shifted }
import ../share/price_book { Edition }
import ../share/tariff { Schedule }
import ./access
import ./account
import ./state { State }

pub data ShownDraft { key id: Text, edition: Edition, edited_by: Text, edited_at: Moment }

// Gives the newest first.
export query list(staff: Staff, db: State) -> List<ShownDraft> {
  db.drafts.all().reversed().keys().map(id => one(staff, db, id))
}

export query one(staff: Staff, db: State, id: Text) -> ShownDraft {
  draft = access.draft(db, staff, id)
  edited_by = account.name_of(db, draft.editor_id)
  ShownDraft { id, edition: draft.edition, edited_by, edited_at: draft.edited_at }
}

// What a new draft begins from: the newest edition's rates, and two weeks' notice.
pub data Suggestion { starts: Date, schedule: Schedule }

// There's none for the first edition, whose date depends on arrivals that aren't recorded yet.
export query suggestion(_: Staff, now: Now, db: State) -> Suggestion? {
  today = in_singapore(now)
  newest = try db.book.editions.last()
  Suggestion { starts: shifted(max(today, newest.starts), 14), schedule: newest.schedule }
}

export mutation add(_: Staff, edit db: State, edit tx: Tx, edition: Edition) -> Text {
  id = tx.new_id()
  db.save_draft(tx, id, edition)
  id
}

export mutation change(
  staff: Staff,
  edit db: State,
  edit tx: Tx,
  id: Text,
  typed: Edit<Edition>,
) -> Edition {
  edition = typed.over(access.draft(db, staff, id).edition)
  db.save_draft(tx, id, edition)
  edition
}

export mutation delete(staff: Staff, edit db: State, id: Text, seen: Seen<Edition>) {
  seen.check_unchanged(access.draft(db, staff, id).edition)
  db.drafts.remove(id)
}
