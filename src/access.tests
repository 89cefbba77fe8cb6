import calls { Edit, Seen }
import test_tabs { css }
import extra/data_table { Query }
import server/access_test { Customer }
import server/scenarios { TestClient, anonymous }
import server/two_worlds
import ../share/helpers { edition, on, opening_edition }
import ../share/price_book { Edition, PriceBook }
import ./containers { Status }
import ./drafts
import ./editions { Publication }
import ./estimates
import ./gate
import ./helpers/accounts { invited, signed_in }
import ./helpers/boxes { box_a, box_b, box_c, box_d, box_e }
import ./helpers/logs { import_rows, log_of, recording, undoing }
import ./helpers/staff_work { draft_and_publish, publishing, record_stay }
import ./helpers/yards { busy_rising_yard, empty_rising_yard }
import ./impact
import ./imports
import ./main { play }
import ./past_imports
import ./people
import ./sample
import ./statements
import ./stay { Details }

// This fails if a user can see or change what's another line's, or use what's only for staff. It
// finds each export by itself. What the app is meant to share is listed here.
test "each route keeps the lines apart" with scenarios {
  set_time_limit(10m)
  access_test.run(play_with_an_empty_yard, set_up_users, [
    :shared("/_calls/account/join"),
    :shared("/_calls/reset/*"),
    :shared("/_calls/editions/book"),
  ])
}

// Each of the next tests plays a scene twice, changing only a secret, and fails if any route then
// sends an outsider something different.
test "a shipping line can't tell that there's a draft" with scenarios {
  set_time_limit(5m)
  two_worlds.run(play, worlds => {
    (director, (ann, _)) = (busy_rising_yard(), invited("ann"))
    adding = Server.drafts.add(next_edition())
    reply = worlds.secretly(owner: director, outsiders: [ann], () => director.post_call(adding))
    try_staff_calls(ann, draft_id: adding.result_in(reply.body) else never)
  })
}

type DraftSecret = edited | deleted

// Lines have seen a withdrawn edition, but mustn't learn what becomes of it as a draft.
test "a shipping line can't tell that a draft was edited or deleted" with scenarios {
  set_time_limit(15m)
  (secret, was_published) = (each(DraftSecret.edited, :deleted), each(false, true))
  two_worlds.run(play, worlds => {
    (director, (ann, _), next) = (busy_rising_yard(), invited("ann"), next_edition())
    var id = director.send(Server.drafts.add(next))
    if was_published {
      _ = director.send(publishing(director, id))
      id = director.send(Server.editions.withdraw(Seen.of(next)))
    }

    rewriting = Edit.of(next, edition("Rewritten", "2027-03-04", :keep, 0, 99))
    _ = worlds.secretly(owner: director, outsiders: [ann], () => match secret {
      :edited => director.post_call(Server.drafts.change(id, rewriting))
      :deleted => director.post_call(Server.drafts.delete(id, Seen.of(next)))
    })

    try_staff_calls(ann, draft_id: id)
  })
}

test "a shipping line can't tell that another's container has arrived" with scenarios {
  set_time_limit(15m)
  was_anns = each(false, true)
  two_worlds.run(play, worlds => {
    (director, (ann, _), number) = (busy_rising_yard(), invited("ann"), box_b)
    if was_anns {
      _ = record_stay(director, "MER", number, :reefer, "2027-01-20", "2027-02-01")
    }

    arrival = Server.gate.arrive(number, "KES", :reefer, on("2027-02-01"))
    _ = worlds.secretly(
      owner: director,
      outsiders: [ann, anonymous()],
      () => director.post_call(arrival),
    )

    // A reference that counted every line's stays would give it away.
    _ = record_stay(director, "MER", box_d, :dry_20, "2027-03-01")
    for outsider in [copy ann, anonymous()] { pry_into(outsider, "KES-0002", number) }
  })
}

type StaySecret = departed | corrected | voided

// Merlion had C until 3 February, as MER-0003, and Kestrel has it now, as KES-0001.
test "a line can't tell what has become of a container that it once had" with scenarios {
  set_time_limit(15m)
  secret = each(StaySecret.departed, :corrected, :voided)
  two_worlds.run(play, worlds => {
    (director, (ann, _)) = (busy_rising_yard(), invited("ann"))
    was = Details { kind: :reefer, arrived: on("2027-02-25") }
    correction = Edit.of(was, Details { kind: :dry_40, arrived: on("2027-02-03") })
    _ = worlds.secretly(owner: director, outsiders: [ann], () => match secret {
      :departed =>
        director.post_call(Server.gate.depart("KES-0001", Seen.of(was), on("2027-02-27")))
      :corrected => director.post_call(Server.gate.correct("KES-0001", correction, "It never left"))
      :voided => director.post_call(Server.gate.void("KES-0001", Seen.of(was), "A slip"))
    })

    pry_into(ann, "KES-0001", box_c)
  })
}

test "a line can't tell of changes to its container's earlier stay with another" with scenarios {
  set_time_limit(15m)
  is_voided = each(false, true)
  two_worlds.run(play, worlds => {
    (director, (kim, _)) = (busy_rising_yard(), invited("kim", line: "KES"))
    was = Details { kind: :dry_40, arrived: on("2027-01-28"), departed: on("2027-02-03") }
    correction = Edit.of(was, Details { ..was, departed: on("2027-02-25") })
    _ = worlds.secretly(owner: director, outsiders: [kim], () => {
      if is_voided {
        return director.post_call(Server.gate.void("MER-0003", Seen.of(was), "A slip"))
      }

      director.post_call(Server.gate.correct("MER-0003", correction, "It left late"))
    })

    pry_into(kim, "MER-0003", box_c)
  })
}

test "a line can't tell what a log was called, or what else it had" with scenarios {
  set_time_limit(10m)
  two_worlds.run(play, worlds => {
    (director, (ann, _)) = (busy_rising_yard(), invited("ann"))
    own: Text = "{box_a},OUT,2027-02-26,MER,20"
    (short, long) = (log_of([own]), log_of(["{box_b},IN,2027-02-18,KES,RF", own]))
    shown = director.send(Server.imports.check(long)).new_moves
    (one, other) =
      (recording(director, short), Server.imports.record(long, "kestrel.csv", Seen.of(shown)))
    reply = worlds.secretly_either(
      owner: director,
      outsiders: [ann],
      () => director.post_call(one),
      () => director.post_call(other),
    )

    pry_into(ann, "KES-0002", box_b)
    director.send(undoing(one.result_in(reply.body) else never))
    expect ann.send(Server.estimates.for_stay("MER-0001", none)).history.size == 3
  })
}

test "only staff can tell what a member's email address is" with scenarios {
  set_time_limit(5m)
  two_worlds.run(play, worlds => {
    (director, (bo, _)) = (signed_in("director"), invited("bo"))
    _ = worlds.secretly_either(
      owner: director,
      outsiders: [bo, anonymous()],
      () => director.post_call(Server.people.invite("Ann", "ann@example.com", :customer, "MER")),
      () => director.post_call(Server.people.invite("Ann", "amy@example.com", :customer, "MER")),
    )

    for outsider in [copy bo, anonymous()] { try_staff_calls(outsider) }
  })
}

// These page through a table, filter it and choose its columns.
const table_controls: List<Text> = ["", "1", "Type", "Columns"]

test "no screen offers a customer a command that changes the terminal's data"
    with scenarios, test_tabs {
  set_time_limit(5m)
  play(() => {
    draft_and_publish(busy_rising_yard(), next_edition())
    tab = invited("ann").0.open_tab("/")
    for (address, commands) in [
      ("/", ""),
      ("/account", "Change password"),
      ("/containers", ""),
      ("/containers/MER-0001", "Print"),
      ("/editions?number=2", ""),
      ("/imports", "Go to the overview"),
      ("/imports/1", "Go to the overview"),
      ("/lines", ""),
      ("/new-draft", "Go to the overview"),
      ("/people", "Go to the overview"),
      ("/statement", "CSV"),
    ] {
      tab.visit(address)
      buttons = tab.texts(css("main :is(button, .button):not([role=tab], th *)"))
      expect buttons.filter(it => not table_controls.has(it)).join(", ") == commands
    }
  })
}

fn next_edition() -> Edition { edition("Next", "2027-03-02", :switch, 2, 15) }

// Asks for another line's stay in each way that might find it.
fn pry_into(outsider: TestClient, reference: Str, number: Str) {
  _ = outsider.post_call(Server.estimates.for_stay(reference, none))
  for status in Status.all {
    for search in ["", reference, number] {
      _ = outsider.post_call(Server.containers.list(status, Query { search }))
    }
  }

  for line in ["MER", "KES"] {
    _ = outsider.post_call(Server.statements.for_month(Text(line), on("2027-02-01").year_month()))
  }

  try_staff_calls(outsider, reference: reference, number: number)
}

// two_worlds can't make up the arguments for these calls.
fn try_staff_calls(
  outsider: TestClient,
  draft_id: Str = "1",
  reference: Str = "MER-0001",
  number: Str = box_c,
) {
  next = next_edition()
  book_hash = editions.hash_of(PriceBook { editions: [opening_edition()] })
  publication = Publication { book_hash, edition: next }
  _ = outsider.post_call(Server.drafts.add(next))
  _ = outsider.post_call(Server.drafts.change(draft_id, Edit.of(next, next)))
  _ = outsider.post_call(Server.drafts.delete(draft_id, Seen.of(next)))
  _ = outsider.post_call(Server.editions.publish(draft_id, Seen.of(publication)))
  _ = outsider.post_call(Server.editions.withdraw(Seen.of(next)))
  _ = outsider.post_call(Server.impact.preview(draft_id, 7))
  _ = outsider.post_call(Server.impact.on_stay(draft_id, 7, reference))
  _ = outsider.post_call(Server.sample.load())

  details = Details { kind: :reefer, arrived: on("2027-02-25") }
  _ = outsider.post_call(Server.gate.arrive(number, "MER", :reefer, on("2027-03-01")))
  _ = outsider.post_call(Server.gate.correct(reference, Edit.of(details, details), "A guess"))

  log = log_of(["{number},IN,2027-03-01,MER,RF"])
  _ = outsider.post_call(Server.imports.check(log))
  _ = outsider.post_call(Server.imports.record(log, none, Seen.of([])))
  _ = outsider.post_call(Server.past_imports.one("1"))
  _ = outsider.post_call(undoing("1"))
}

// What a role may use follows `except`, so that a route that's added later is refused too.
const only_for_directors = """
  /_calls/sample/* /_calls/editions/*
  except /_calls/editions/book /_calls/editions/today /_calls/editions/decisions
  """

const only_for_staff: List<Text> = [
  "/_calls/drafts/*",
  "/_calls/editions/decisions",
  "/_calls/editions/publish",
  "/_calls/editions/withdraw",
  "/_calls/gate/*",
  "/_calls/impact/*",
  "/_calls/imports/*",
  "/_calls/lines/add",
  "/_calls/lines/rename",
  "/_calls/past_imports/*",
  "/_calls/people/*",
  "/_calls/sample/*",
]

fn play_with_an_empty_yard(scene: fn()) {
  play(() => {
    _ = empty_rising_yard()
    scene()
  })
}

// This is called for each of two lines, on one server. If the test can't make an export work, it
// prints a line to add here, and a release waits for that.
fn set_up_users(name: Str) -> Customer {
  (line, number) = if name == access_test.names[0] { ("MER", box_a) } else { ("KES", box_e) }

  (user, signed_out) = (invited(name, line: line).0, invited("old-{name}", line: line).0)
  expect signed_out.post("/_calls/sign_out", "").status() == 204
  (director, clerk) = (signed_in("director"), invited("clerk-{name}", :staff).0)
  (leaver, leaver_id) = invited("left-{name}", :staff)

  _ = record_stay(clerk, line, number, :reefer, "2027-02-01", "2027-02-10")
  reference = record_stay(clerk, line, number, :reefer, "2027-02-20")
  details = Details { kind: :reefer, arrived: on("2027-02-20") }
  correction = Edit.of(details, Details { ..details, kind: :dry_20 })
  _ = clerk.send(Server.gate.correct(reference, correction, "As {name} pointed out"))
  _ = user.send(Server.estimates.for_stay(reference, none))

  visit: List<Text> = ["{number},IN,2027-01-10,{line},RF", "{number},OUT,2027-01-20,{line},RF"]
  clerk.send(undoing(import_rows(clerk, visit)))
  _ = import_rows(clerk, visit)
  _ = clerk.send(Server.drafts.add(edition("Longer", "2027-04-01", :switch_with_free_days, 5, 15)))
  publish_and_withdraw(director)

  Customer {
    people: [user],
    staff: [copy director, copy clerk],  // They may see every line's data.
    staff_only: only_for_staff,
    refused: [(signed_out, "/_calls/account/me"), (clerk, only_for_directors)],
    leavers: [(leaver, director.new_call(Server.people.set_disabled(leaver_id, true)))],
  }
}

fn publish_and_withdraw(director: TestClient) {
  next = edition("Next", "2027-04-01", :switch, 2, 15)
  _ = director.send(publishing(director, director.send(Server.drafts.add(next))))
  _ = director.send(Server.editions.withdraw(Seen.of(next)))
}
