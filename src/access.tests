import server/access_test { Customer }
import server/scenarios { anonymous }
import server/two_worlds
import ./account { joined, signed_in }
import ./main { play }
import ./people { invited }

// This fails if a user can see or change what's another's, or use what's only for staff. It finds
// each export by itself. If the app is meant to share
// something, list that here.
test "each route keeps users apart" with scenarios {
  set_time_limit(5m)
  access_test.run(play, set_up_users, [
    :shared("/_calls/account/join"),
    :shared("/_calls/reset/*"),
    :shared("/_calls/editions/book"),
  ])
}

// The test above lets a `:shared` route send anything. This one plays a scene twice, changing only
// a secret, and fails if any route then sends an outsider something different. Copy it for each
// thing that your app hides, such as a private title or a bid.
test "only staff can tell what a member's email address is" with scenarios {
  set_time_limit(5m)
  two_worlds.run(play, worlds => {
    (director, (bo, _)) = (signed_in("director"), invited("bo"))
    _ = worlds.secretly_either(
      owner: director,
      outsiders: [bo, anonymous()],
      () => director.post_call(Server.people.invite("Ann", "ann@example.com", :customer, "MER")),
      () => director.post_call(Server.people.invite("Ann", "amy@example.com", :customer, "MER")),
    )
  })
}

// What staff may use follows `except`, so that a route that's added later is refused too.
const only_for_directors = """
  /_calls/sample/* /_calls/editions/*
  except /_calls/editions/book /_calls/editions/today /_calls/editions/decisions
  """

// This is called for each of two users, on one server. If the test can't make an export work, it
// prints a line to add here, and a release waits for that.
fn set_up_users(name: Str) -> Customer {
  line = if name == access_test.names[0] { "MER" } else { "KES" }
  (user, signed_out, director) =
    (invited(name, line: line).0, invited("old-{name}", line: line).0, signed_in("director"))
  expect signed_out.post("/_calls/sign_out", "").status() == 204
  ((clerk, _), (leaver, leaver_id)) =
    (invited("clerk-{name}", :staff), invited("left-{name}", :staff))
  Customer {
    people: [user],
    staff: [copy director, copy clerk],  // They may see every user's data.
    staff_only: [
      "/_calls/people/*", "/_calls/lines/add", "/_calls/lines/rename", "/_calls/gate/*",
      "/_calls/sample/*", "/_calls/impact/*", "/_calls/drafts/*", "/_calls/editions/publish",
      "/_calls/editions/withdraw", "/_calls/editions/decisions",
    ],
    refused: [(signed_out, "/_calls/account/me"), (clerk, only_for_directors)],
    leavers: [(leaver, director.new_call(Server.people.set_disabled(leaver_id, true)))],
  }
}
