import calls { Edit, Seen }
import server/access_test { Customer }
import server/scenarios { TestClient, anonymous }
import server/two_worlds
import ../share/price_book { edition, on }
import ./account { signed_in }
import ./containers { fill_the_yard }
import ./drafts
import ./editions { publishing }
import ./estimates
import ./gate { open_the_yard, record_stay }
import ./impact { Proposal }
import ./main { play }
import ./people { invited }
import ./stay { Details }

// This fails if a user can see or change what's another line's, or use what's only for staff. It
// finds each export by itself. What the app is meant to share is listed here.
test "each route keeps the lines apart" with scenarios {
  set_time_limit(10m)
  access_test.run(play_with_an_open_yard, set_up_users, [
    :shared("/_calls/account/join"),
    :shared("/_calls/reset/*"),
    :shared("/_calls/editions/book"),
  ])
}

// Each of the next tests plays a scene twice, changing only a secret, and fails if any route then
// sends an outsider something different.
test "a shipping line can't tell that there's a draft" with scenarios {
  set_time_limit(5m)
  two_worlds.run(play, worlds => {
    (director, (ann, _)) = (fill_the_yard(), invited("ann"))
    next = edition("Next", "2027-03-02", :switch, 2, 15)
    adding = Server.drafts.add(next)
    reply = worlds.secretly(owner: director, outsiders: [ann], () => director.post_call(adding))

    // The test can't make up the arguments for these calls, so Ann tries them here.
    id = adding.result_in(reply.body) else never
    _ = ann.post_call(adding)
    _ = ann.post_call(Server.drafts.change(id, Edit.of(next, next)))
    _ = ann.post_call(Server.drafts.delete(id, Seen.of(next)))
    proposal = Proposal { number: 2, edition: next, days: 7, lines: [] }
    _ = ann.post_call(Server.editions.publish(id, Seen.of(proposal)))
    _ = ann.post_call(Server.editions.withdraw(Seen.of(next)))
    _ = ann.post_call(Server.impact.on_stay(id, 7, "MER-0001"))
  })
}

test "a shipping line can't tell that another's container has arrived" with scenarios {
  set_time_limit(5m)
  two_worlds.run(play, worlds => {
    (director, (ann, _)) = (fill_the_yard(), invited("ann"))
    arrival = Server.gate.arrive("MSCU6639870", "KES", :reefer, on("2027-02-01"))
    _ = worlds.secretly(
      owner: director,
      outsiders: [ann, anonymous()],
      () => director.post_call(arrival),
    )

    // A reference that counted every line's stays would give it away.
    _ = record_stay(director, "MER", "TCLU1234568", :dry_20, "2027-03-01")
  })
}

test "only staff can tell what a member's email address is" with scenarios {
  set_time_limit(5m)
  two_worlds.run(play, worlds => {
    (director, (bo, _)) = (signed_in("director"), invited("bo"))
    _ = worlds.secretly_either(
      owner: director,
      outsiders: [bo, anonymous()],
      () => director.post_call(Server.people.invite("Ann", "ann@example.com", :customer, "MER")),
      () => director.post_call(Server.people.invite("Ann", "amy@example.com", :customer, "MER")),
    )
  })
}

// What a role may use follows `except`, so that a route that's added later is refused too.
const only_for_directors = """
  /_calls/sample/* /_calls/editions/*
  except /_calls/editions/book /_calls/editions/today /_calls/editions/decisions
  """

const only_for_staff: List<Text> = [
  "/_calls/drafts/*",
  "/_calls/editions/decisions",
  "/_calls/editions/publish",
  "/_calls/editions/withdraw",
  "/_calls/gate/*",
  "/_calls/impact/*",
  "/_calls/lines/add",
  "/_calls/lines/rename",
  "/_calls/people/*",
  "/_calls/sample/*",
]

fn play_with_an_open_yard(scene: fn()) {
  play(() => {
    _ = open_the_yard()
    scene()
  })
}

// This is called for each of two lines, on one server. If the test can't make an export work, it
// prints a line to add here, and a release waits for that.
fn set_up_users(name: Str) -> Customer {
  (line, number) = if name == access_test.names[0] {
    ("MER", "CSQU3054383")
  } else {
    ("KES", "TOLU4734787")
  }

  (user, signed_out) = (invited(name, line: line).0, invited("old-{name}", line: line).0)
  expect signed_out.post("/_calls/sign_out", "").status() == 204
  (director, clerk) = (signed_in("director"), invited("clerk-{name}", :staff).0)
  (leaver, leaver_id) = invited("left-{name}", :staff)

  _ = record_stay(clerk, line, number, :reefer, "2027-02-01", "2027-02-10")
  reference = record_stay(clerk, line, number, :reefer, "2027-02-20")
  details = Details { kind: :reefer, arrived: on("2027-02-20") }
  correction = Edit.of(details, Details { ..details, kind: :dry_20 })
  _ = clerk.send(Server.gate.correct(reference, correction, "As {name} pointed out"))
  _ = user.send(Server.estimates.for_stay(reference, none))
  publish_and_withdraw(director)

  Customer {
    people: [user],
    staff: [copy director, copy clerk],  // They may see every line's data.
    staff_only: only_for_staff,
    refused: [(signed_out, "/_calls/account/me"), (clerk, only_for_directors)],
    leavers: [(leaver, director.new_call(Server.people.set_disabled(leaver_id, true)))],
  }
}

fn publish_and_withdraw(director: TestClient) {
  next = edition("Next", "2027-04-01", :switch, 2, 15)
  _ = director.send(publishing(director, director.send(Server.drafts.add(next))))
  _ = director.send(Server.editions.withdraw(Seen.of(next)))
}
