// These tests break each of State's rules and invariants on purpose. The mutations never do, so
// nothing else would notice if a rule were weakened or removed.

import ../share/helpers { edition, on, opening_edition }
import ./helpers/boxes { box_a, box_e }

// Returns whether the rules let `user_id` make this edit, starting from a State that has
// one line, one edition, one stay, one void stay, one import and one that's undone.
fn is_allowed(
  user_id: Str,
  role: Int = 0,
  today: Str = "2027-03-01",
  latest: Str = "2027-03-01",
  make_edit: fn(edit State),
) -> Bool {
  var before = State { book: PriceBook { editions: [opening_edition()] }, latest_date: on(latest) }
  before.lines.insert("MER", Line { name: "Merlion Line" })
  put(edit before, stay_from("MER-1", "2027-02-10", "2027-02-20"))
  put(edit before, Stay { ..stay_from("MER-0", "2027-01-10", "2027-01-20"), is_void: true })
  before.decisions.insert("1", Private(terminal, noted))
  add_import(edit before, "0", "2027-01-10")
  mark_undone(edit before, "0")
  add_import(edit before, "1", "2027-02-10")
  var after = copy before, tx = saved_state.fake_tx(user_id, on(today).start_of_day(), role)
  make_edit(edit after)
  saved_state.run_rules(before, after, edit tx)
  tx.broken_rule is none  // It's an Error, whose text() is the rule's message, or else its name.
}

test "only staff can set someone else's name" {
  expect is_allowed("ann", current => current.names.put("ann", "Ann"))
  expect not is_allowed("bo", current => current.names.put("ann", "Ann"))
  expect is_allowed("bo", Role.staff.rank(), current => current.names.put("ann", "Ann"))
}

test "only staff change a line, and none is removed" {
  line = Line { name: "Kestrel" }
  expect is_allowed("bo", Role.staff.rank(), current => current.lines.put("KES", line))
  expect not is_allowed("bo", current => current.lines.put(each("KES", "MER"), line))
  expect not is_allowed("bo", Role.director.rank(), current => current.lines.remove("MER"))
}

test "only staff say which line someone works for" {
  expect is_allowed("bo", Role.staff.rank(), current => current.employers.put("ann", "MER"))
  expect not is_allowed("ann", current => current.employers.put("ann", "MER"))
}

test "an invitation is only recorded by staff, as their own" {
  expect is_allowed("bo", Role.staff.rank(), it => it.inviters.put("ann", "bo"))
  expect not is_allowed("bo", Role.director.rank(), it => it.inviters.put("ann", "cy"))
  expect not is_allowed("bo", it => it.inviters.put("ann", "bo"))
}

test "a customer's line exists, and is never the owner of the drafts" {
  director = Role.director.rank()
  expect not is_allowed("bo", director, it => it.employers.put("ann", each("KES", "", terminal)))
  expect not is_allowed("bo", director, it => it.lines.put(terminal, Line { name: "Terminal" }))
}

test "only staff write a draft, and it belongs to no line" {
  draft = DraftEdition { edition: opening_edition(), editor_id: "bo", edited_at: Moment.epoch() }
  expect is_allowed("bo", Role.staff.rank(), it => it.drafts.put("1", Private(terminal, draft)))
  expect not is_allowed("bo", Role.staff.rank(), it => it.drafts.put("1", Private("MER", draft)))
  expect not is_allowed("bo", it => it.drafts.put("1", Private(terminal, draft)))
}

fn may_set_book(role: Role, editions: List<Edition>) -> Bool {
  is_allowed("bo", role.rank(), current => { current.book = PriceBook { editions } })
}

test "only a director publishes, and only for a day that's still to come" {
  (first, tomorrow) = (opening_edition(), edition("Next", "2027-03-02", :switch, 3, 15))
  expect may_set_book(:director, [first, tomorrow])
  expect not may_set_book(:staff, [first, tomorrow])
  expect not may_set_book(:director, [first, Edition { ..tomorrow, starts: on("2027-03-01") }])
}

test "once there's a stay, an edition that has started is never changed or removed" {
  expect not may_set_book(:director, [])
  expect not may_set_book(:director, [edition("Opening rates", "2027-01-01", :keep, 3, 10.01)])
  expect not may_set_book(:director, [Edition { ..opening_edition(), starts: on("2027-04-01") }])
}

fn may_set_book_of_empty_yard(editions: List<Edition>) -> Bool {
  before = State { book: PriceBook { editions: [opening_edition()] } }
  var tx = saved_state.fake_tx("bo", on("2027-03-01").start_of_day(), Role.director.rank())
  saved_state.run_rules(before, State { book: PriceBook { editions } }, edit tx)
  tx.broken_rule is none
}

test "before the first stay, an edition that has started can go, but can't come or change" {
  expect may_set_book_of_empty_yard([])
  expect not may_set_book_of_empty_yard([edition("Opening rates", "2027-01-01", :keep, 3, 10.01)])
  started = edition("Next", "2027-03-01", :switch, 3, 15)
  expect not may_set_book_of_empty_yard([opening_edition(), started])
}

test "a day that the server has run on keeps its price, unless it's over 30 days ahead" {
  for (latest, starts, is_free_to_price) in [
    ("2027-03-02", "2027-03-02", false),
    ("2027-03-02", "2027-03-03", true),
    ("2027-03-31", "2027-03-31", false),
    ("2027-04-01", "2027-03-02", true),
    ("2027-04-01", "2027-03-01", false),
    ("2027-02-27", "2027-03-01", false),
  ] {
    book = PriceBook { editions: [opening_edition(), edition("Next", starts, :switch, 3, 15)] }
    expect is_allowed("bo", Role.director.rank(), latest: latest, it => { it.book = book })
      == is_free_to_price
  }
}

fn may_move_latest_date(from: Str, to: Str) -> Bool {
  is_allowed("", latest: from, it => { it.latest_date = on(to) })
}

test "the latest date moves only to today, and back only from over 30 days ahead" {
  expect may_move_latest_date(each("2027-02-28", "2027-04-01"), "2027-03-01")
  expect not may_move_latest_date(each("2027-03-02", "2027-03-31"), "2027-03-01")
  expect not may_move_latest_date("2027-03-01", "2027-03-02")
  expect not is_allowed("", it => { it.latest_date = none })
}

const noted = Event { what: "Something", user_id: "bo", at: Moment.epoch() }

// These stays are all of the same container.
fn stay_from(reference: Str, arrived: Str, departed: Str) -> Stay {
  details = stay.Details { kind: :reefer, arrived: on(arrived), departed: on(departed) }
  Stay { reference, line: "MER", number: box_a, details, history: [noted] }
}

fn put(edit current: State, row: Stay) { current.stays.put(row.reference, Private(row.line, row)) }

fn staff_may_put(row: Stay) -> Bool { is_allowed("bo", Role.staff.rank(), it => put(edit it, row)) }

test "only staff record a stay" {
  next = stay_from("MER-2", "2027-02-20", "2027-03-01")
  expect staff_may_put(next) and not is_allowed("ann", it => put(edit it, next))
}

test "a stay's dates have come, have a price, and don't overlap another's" {
  expect not staff_may_put(stay_from("MER-2", "2027-02-20", "2027-03-02"))
  expect not staff_may_put(stay_from("MER-2", "2026-12-31", "2027-01-05"))
  expect not staff_may_put(stay_from("MER-2", "2027-02-19", "2027-03-01"))
}

// The saved stay is from 10 to 20 February.
test "a container's stays may meet on a day of return, but not overlap" {
  for (arrived, departed, is_apart) in [
    ("01", "09", true),
    ("01", "10", true),
    ("01", "11", false),
    ("01", "28", false),
    ("10", "10", false),
    ("10", "20", false),
    ("15", "15", false),
    ("19", "20", false),
    ("20", "20", true),
    ("21", "28", true),
  ] {
    other = stay_from("MER-2", "2027-02-{arrived}", "2027-02-{departed}")
    expect staff_may_put(other) == is_apart
    expect staff_may_put(Stay { ..other, number: box_e })
    expect staff_may_put(Stay { ..other, is_void: true })

    never_left = Stay { ..other, details: Details { ..other.details, departed: none } }
    expect staff_may_put(never_left) == (arrived >= "20")
  }
}

test "a stay is never erased or moved to another line, and each change adds to its history" {
  changed = stay_from("MER-1", "2027-02-11", "2027-02-20")
  expect staff_may_put(Stay { ..changed, history: [noted, noted] })
  expect not staff_may_put(changed)
  expect not staff_may_put(Stay { ..changed, history: [Event { ..noted, what: "Else" }, noted] })
  expect not staff_may_put(Stay { ..changed, line: "KES", history: [noted, noted] })
  expect not is_allowed("bo", Role.director.rank(), it => it.stays.remove("MER-1"))
}

test "a stay keeps its container and its line, even if the other line exists" {
  changed = Stay { ..stay_from("MER-1", "2027-02-10", "2027-02-20"), history: [noted, noted] }
  expect staff_may_put(changed) and not staff_may_put(Stay { ..changed, number: box_e })
  expect not is_allowed("bo", Role.staff.rank(), it => {
    it.lines.put("KES", Line { name: "Kestrel" })
    put(edit it, Stay { ..changed, line: "KES" })
  })
}

test "a stay can be voided, but is then never restored or changed" {
  history: List<Event> = [noted, noted]
  expect staff_may_put(Stay {
    ..stay_from("MER-1", "2027-02-10", "2027-02-20"),
    history,
    is_void: true,
  })

  expect not staff_may_put(Stay {
    ..stay_from("MER-0", "2027-01-10", "2027-01-20"),
    history,
    is_void: each(false, true),
  })
}

test "a decision stays on record" {
  expect not is_allowed("bo", Role.director.rank(), it => it.decisions.remove("1"))
}

test "a decision belongs to no line" {
  expect is_allowed(
    "bo",
    Role.director.rank(),
    it => it.decisions.put("2", Private(terminal, noted)),
  )
  expect not is_allowed(
    "bo",
    Role.director.rank(),
    it => it.decisions.put("2", Private("MER", noted)),
  )
}

test "a stay is saved under its own reference and line, and that line exists" {
  (next, staff) = (stay_from("MER-2", "2027-02-20", "2027-03-01"), Role.staff.rank())
  expect not is_allowed("bo", staff, it => it.stays.put("MER-3", Private("MER", next)))
  expect not staff_may_put(Stay { ..next, line: each("KES", terminal) })
  expect not is_allowed("bo", staff, it => {
    it.lines.put("KES", Line { name: "Kestrel" })
    it.stays.put("MER-2", Private("KES", next))
  })
}

test "a stay's only edition isn't withdrawn, even if the clock is set back to before it" {
  expect not is_allowed("bo", Role.director.rank(), today: "2026-12-31", it => {
    it.book = PriceBook {}
  })
}

const one_arrival = Import {
  file_name: none,
  user_id: "bo",
  at: Moment.epoch(),
  arrivals: 1,
  departures: 0,
}

fn imported_on(arrived: Str) -> ImportedStay {
  details = Details { kind: :reefer, arrived: on(arrived) }
  ImportedStay { number: box_a, line: "MER", details, ends: none }
}

fn add_import(edit current: State, id: Str, arrived: Str) {
  current.imports.put(id, Private(terminal, one_arrival))
  current.imported_stays.put((id, "MER-1"), Private(terminal, imported_on(arrived)))
  current.imported_moves.put(imported_on(arrived).moves()[0].key(), id)
}

fn staff_may(make_edit: fn(edit State)) -> Bool { is_allowed("bo", Role.staff.rank(), make_edit) }

test "only staff record an import, and it belongs to no line" {
  expect staff_may(it => add_import(edit it, "2", "2027-02-11"))
  expect not is_allowed("ann", it => add_import(edit it, "2", "2027-02-11"))
  expect not staff_may(it => it.imports.put("2", Private("MER", one_arrival)))
  merlions = Private("MER", imported_on("2027-02-11"))
  expect not staff_may(it => it.imported_stays.put(("2", "MER-1"), merlions))
}

test "an import stays on record" {
  expect not staff_may(it => it.imports.remove("1"))
  expect not staff_may(it => it.imported_stays.remove(("1", "MER-1")))
  expect not staff_may(it => it.imports.put("1", Private(terminal, Import {
    ..one_arrival,
    user_id: "cy",
  })))
}

fn mark_undone(edit current: State, id: Str) {
  current.imports.put(id, Private(terminal, Import { ..one_arrival, undoing: noted }))
}

test "an import is undone at most once" {
  expect staff_may(it => mark_undone(edit it, "1"))
  rewritten = Import { ..one_arrival, undoing: each(none, some(Event { ..noted, what: "Else" })) }
  expect not staff_may(it => it.imports.put("0", Private(terminal, rewritten)))
}

fn forget_move(edit current: State, arrived: Str) {
  current.imported_moves.remove(imported_on(arrived).moves()[0].key())
}

test "no move is imported twice, and only its import's undo takes it back" {
  arrived = each("2027-01-10", "2027-02-10")
  expect not staff_may(it => add_import(edit it, "2", arrived))
  expect not staff_may(it => forget_move(edit it, arrived))
  is_taken_back = staff_may(it => {
    mark_undone(edit it, "1")
    forget_move(edit it, arrived)
  })

  expect is_taken_back == (arrived == "2027-02-10")
}
