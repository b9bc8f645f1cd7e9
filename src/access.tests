import server/access_test { Customer }
import server/scenarios { anonymous }
import server/two_worlds
import ./account { joined, signed_in }
import ./main { play }
import ./people { invited }
import ./site_crew { Hand, hire, job }

// This fails if a user can see or change what's another's, or use what's only for the foreman. It
// finds each export by itself. What the crew is meant to share is listed here.
test "each route keeps users apart" with scenarios {
  set_time_limit(5m)
  access_test.run(play, set_up_users, [
    :shared("/_calls/account/join"),
    :shared("/_calls/reset/*"),
    :shared("/_calls/roster/*"),
    :shared("/_calls/calendar/*"),
    :shared_table("sheets"),  // One row has everyone's bookings for a half day.
  ])
}

// This is called for each of two users, on one server.
fn set_up_users(name: Str) -> Customer {
  (user, signed_out, foreman) = (hire(name, :mechanic), joined("old-{name}"), signed_in("foreman"))
  expect signed_out.post("/_calls/sign_out", "").status() == 204
  (leaver, leaver_id) = invited("left-{name}")
  use_the_roster(user)
  Customer {
    people: [copy user.client],
    staff: [copy foreman],
    staff_only: [
      "/_calls/people/*", "/_calls/places/set_overhead", "/_calls/sample/*", "/_calls/site_setup/*",
    ],
    refused: [(signed_out, "/_calls/account/me")],
    leavers: [(leaver, foreman.new_call(Server.people.set_left(leaver_id, true)))],
  }
}

// Makes the calls that only work with a place that's been seen, which no test could guess.
fn use_the_roster(mechanic: Hand) {
  mechanic.book(job("Rails", :a, 2, 6))
  signed_in("foreman").send(mechanic.marking())
  mechanic.withdraw()
}

// Each test below plays a scene twice, changing only a secret, and fails if any route then sends an
// outsider something different.

test "only the foreman can tell what someone's email address is" with scenarios {
  set_time_limit(5m)
  two_worlds.run(play, worlds => {
    (foreman, bo) = (signed_in("foreman"), hire("bo", :mechanic))
    _ = worlds.secretly_either(
      owner: foreman,
      outsiders: [copy bo.client, anonymous()],
      () => foreman.post_call(Server.people.invite("Ann", "ann@example.com", :welder)),
      () => foreman.post_call(Server.people.invite("Ann", "amy@example.com", :welder)),
    )
    use_the_roster(bo)
  })
}
