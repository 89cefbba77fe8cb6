// Who did what, as a page shows it.
import ./account
import ./state { Event, State }

pub data Entry { what: Text, who: Text, at: Moment }

pub fn newest_first(db: State, events: [Event]) -> List<Entry> {
  events.reversed().map(event => entry_for(db, event))
}

pub fn entry_for(db: State, event: Event) -> Entry {
  Entry { what: event.what, who: account.name_of(db, event.user_id), at: event.at }
}
