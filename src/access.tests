import server/access_test { Customer }
import server/scenarios { anonymous }
import server/two_worlds
import ./account { signed_in }
import ./main { play }
import ./people { invited }
import ./setup { open_school }

// This fails if a user can see or change what's another's, or use what's only for a secretary. It
// finds each export by itself. What the app is meant to share is listed here.
test "each route keeps users apart" with scenarios {
  set_time_limit(5m)
  access_test.run(play_in_open_school, set_up_users, [
    :shared("/_calls/reset/*"), :shared("/_calls/clashes/report"), :shared("/_calls/closures/year"),
    :shared("/_calls/rotation/board"), :shared("/_calls/rotation/outlook"),
    :shared("/_calls/week/around"),
  ])
}

// The test above lets a `:shared` route send anything. This one plays a scene twice, changing only
// a secret, and fails if any route then sends an outsider something different.
test "only a secretary can tell what someone's email address is" with scenarios {
  set_time_limit(5m)
  two_worlds.run(play, worlds => {
    (office, (bo, _)) = (signed_in("office"), invited("bo"))
    _ = worlds.secretly_either(
      owner: office,
      outsiders: [bo, anonymous()],
      () => office.post_call(Server.people.invite("Ann", "ann@example.com", :teacher)),
      () => office.post_call(Server.people.invite("Ann", "amy@example.com", :teacher)),
    )
  })
}

fn play_in_open_school(scene: fn()) {
  play(() => {
    _ = open_school()
    scene()
  })
}

// This is called for each of two teachers, on one server.
fn set_up_users(name: Str) -> Customer {
  ((teacher, _), (signed_out, _)) = (invited(name), invited("old-{name}"))
  expect signed_out.post("/_calls/sign_out", "").status() == 204
  (office, (leaver, leaver_id)) = (signed_in("office"), invited("left-{name}", :secretary))
  Customer {
    people: [teacher],
    staff: [copy office],
    staff_only: [
      "/_calls/people/*", "/_calls/setup/*", "/_calls/preview/*", "/_calls/closures/close",
      "/_calls/closures/reopen",
    ],
    refused: [(signed_out, "/_calls/account/me")],
    leavers: [(leaver, office.new_call(Server.people.set_disabled(leaver_id, true)))],
  }
}
