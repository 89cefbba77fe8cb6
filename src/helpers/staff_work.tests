// What staff and directors do, by the calls that their screens make.
import calls { Edit, Seen }
import extra/data_table { Query }
import server/scenarios { TestClient }
import ../../share/helpers { on }
import ../../share/price_book { Edition }
import ../../share/tariff { Kind }
import ../containers { Status }
import ../drafts
import ../editions { Publication, hash_of }
import ../estimates
import ../gate
import ../lines
import ../stay { Details }

// Adds Merlion Line (MER) or Kestrel (KES), unless it's there already.
pub fn add_line(staff: TestClient, code: Str) {
  if staff.send(Server.lines.list()).any(line => line.code == code) { return }
  staff.send(Server.lines.add(if code == "MER" { "Merlion Line" } else { "Kestrel" }, code))
}

// The call that a director's page would make, having just shown the draft.
pub fn publishing(staff: TestClient, id: Str) -> calls.ExportCall<Int> {
  shown = Publication {
    book_hash: hash_of(staff.send(Server.editions.book())),
    edition: staff.send(Server.drafts.one(id)).edition,
  }

  Server.editions.publish(id, Seen.of(shown))
}

pub fn draft_and_publish(director: TestClient, terms: Edition) {
  _ = director.send(publishing(director, director.send(Server.drafts.add(terms))))
}

// Returns the stay's reference.
pub fn record_stay(
  staff: TestClient,
  line: Str,
  number: Str,
  kind: Kind,
  arrived: Str,
  departed: Str? = none,
) -> Text {
  reference = copy staff.send(Server.gate.arrive(number, line, kind, on(arrived)))[0]
  if departed is some(date) {
    staff.send(
      Server.gate.depart(reference, Seen.of(Details { kind, arrived: on(arrived) }), on(date))
    )
  }

  reference
}

pub fn details_of(staff: TestClient, reference: Str) -> Details {
  staff.send(Server.estimates.for_stay(reference, none)).container.details
}

pub fn correct_stay(staff: TestClient, reference: Str, mend: fn(Details) -> Details) {
  was = details_of(staff, reference)
  _ = staff.send(Server.gate.correct(reference, Edit.of(was, mend(was)), "The log was wrong"))
}

pub fn void_stay(staff: TestClient, reference: Str) {
  staff.send(Server.gate.void(reference, Seen.of(details_of(staff, reference)), "It never came"))
}

// Each stay that isn't void, with its charges so far.
pub fn stays_listed(staff: TestClient) -> List<Text> {
  [Status.in_yard, :departed]
    .flat_map(status => {
      staff.send(Server.containers.list(status, Query {})).rows
        .map(it => "{it.reference} {it.number} {status.name} {it.charged}")
    })
    .sorted()
}
