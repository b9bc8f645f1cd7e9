import calls { Seen }
import server/access_test { Customer }
import server/scenarios { TestClient, anonymous }
import server/two_worlds
import ../share/shifts { march }
import ../share/trades { Trade }
import ./escorts
import ./handovers
import ./main { play }
import ./moving_up { Offer, Offered }
import ./notices
import ./people
import ./places { Place }
import ./runs
import ./site_crew { Hand, hire, invited, job, joined, signed_in }

// This fails if a user can see or change what's another's, or use what's only for the foreman. It
// finds each export by itself. What the crew is meant to share is listed here.
test "each route keeps users apart" with scenarios {
  set_time_limit(5m)
  access_test.run(play, set_up_users, [
    :shared("/_calls/account/join"),
    :shared("/_calls/reset/*"),
    :shared("/_calls/roster/*"),
    :shared("/_calls/calendar/*"),
    :shared_input("POST /_calls/escorts/accompany", "person_id"),  // Any mechanic may sign up.
    :shared_input("POST /_calls/runs/accompany", "person_id"),
    :shared_table("sheets"),  // One row has everyone's bookings for a half day.
  ])
}

// What a newcomer may use comes after `except`, so that a route that's added later is refused too.
const only_for_the_crew = """
  /_calls/* except /_calls/account/* /_calls/reset/* /_calls/notices/* /_calls/session /_calls/sign_out
  """

// This is called for each of two users, on one server.
fn set_up_users(name: Str) -> Customer {
  (user, signed_out, foreman) = (hire(name, :mechanic), joined("old-{name}"), signed_in("foreman"))
  expect signed_out.post("/_calls/sign_out", "").status() == 204
  (leaver, leaver_id) = invited("left-{name}")
  (newcomer, guest) = (joined("new-{name}"), hire("guest-{name}", :electrician))
  use_the_roster(user, guest)
  use_a_run(user, guest)

  // This sends them a notice. It has to be later than the guest's run, since the test copies a
  // place from the top of the roster, which both users share. If that were one user's own,
  // withdrawing it would work for them and not for the other, and the route would go untested.
  foreman.send(user.booking(job("{name}'s doors", :a, 1, 1), march(9)))
  use_the_foremans_steps(foreman, guest, hire("stand-in-{name}", :welder))
  leaving = Server.people.set_left(leaver_id, Seen.of(some(Trade.electrician)), true)
  Customer {
    people: [copy user.client],
    staff: [copy foreman],
    staff_only: [
      "/_calls/people/*", "/_calls/places/set_overhead", "/_calls/places/clear_kept_mark",
      "/_calls/handovers/*", "/_calls/moving_up/*", "/_calls/sample/*", "/_calls/site_setup/*",
      "/_calls/runs/set_overhead", "/_calls/runs/offer", "/_calls/runs/accept",
      "/_calls/runs/hand_over",
    ],
    refused: [(signed_out, "/_calls/account/me"), (newcomer, only_for_the_crew)],
    leavers: [(leaver, foreman.new_call(leaving))],
  }
}

// Makes the calls that only work with a place that's been seen, which no test could guess.
fn use_the_roster(mechanic: Hand, guest: Hand) {
  guest.book(job("Lights", :a, 2, 6))
  mechanic.client.send(guest.escorting())
  mechanic.client.send(Server.escorts.stop(guest.place()))
  guest.withdraw()
  mechanic.client.send(mechanic.moving(job("Rails", :b, 2, 6)))
  mechanic.client.send(Server.places.withdraw(mechanic.place(), [guest.id, mechanic.id]))
}

fn use_a_run(mechanic: Hand, guest: Hand) {
  picked = [march(3), march(3, :afternoon)]
  guest.book_all(job("Lights", :a, 2, 6), picked)
  mechanic.client.send(Server.runs.accompany(guest.places(picked)))
  mechanic.client.send(Server.runs.stop(guest.places(picked)))
  mechanic.client.send(Server.runs.change(mechanic.places(picked), job("Rails", :b, 2, 6)))
  mechanic.client.send(Server.runs.withdraw(mechanic.places(picked)))
}

fn use_the_foremans_steps(foreman: TestClient, holder: Hand, stand_in: Hand) {
  picked = [march(4), march(4, :afternoon)]
  holder.book_all(job("Lights", :a, 2, 6), picked)
  shown =
    holder.places(picked).map(place => Offered { place, is_confirmed: false, escort_id: none })
  foreman.send(Server.runs.accept(shown.map(to_mark => Offer { to_mark, moves: [] })))
  foreman.send(Server.runs.set_overhead(holder.places(picked), false))
  foreman.send(Server.runs.hand_over(holder.places(picked), stand_in.id))
}

// Each test below plays a scene twice, changing only a secret, and fails if any route then sends an
// outsider something different.

test "only the foreman can tell what someone's email address is" with scenarios {
  set_time_limit(5m)
  two_worlds.run(play, worlds => {
    (foreman, bo) = (signed_in("foreman"), hire("bo", :mechanic))
    _ = worlds.secretly_either(
      owner: foreman,
      outsiders: [copy bo.client, anonymous()],
      () => foreman.post_call(Server.people.invite("Ann", "ann@example.com", :welder)),
      () => foreman.post_call(Server.people.invite("Ann", "amy@example.com", :welder)),
    )
    cy = hire("cy", :welder)
    use_the_roster(bo, cy)
    use_a_run(bo, cy)
    shown = cy.coming().map(entry => entry.place)
    to_mark = Offered { place: shown[0], is_confirmed: false, escort_id: none }
    _ = bo.client.post_call(Server.runs.set_overhead(shown, true))
    _ = bo.client.post_call(Server.runs.accept([Offer { to_mark, moves: [] }]))
    _ = bo.client.post_call(Server.moving_up.accept(Offer { to_mark, moves: [] }))
    _ = bo.client.post_call(Server.runs.hand_over(shown, bo.id))
    _ = bo.client.post_call(Server.handovers.hand_over(Seen.of(shown[0]), bo.id))
    cy.client.send(Server.runs.withdraw(shown))
  })
}

test "someone who hasn't been let in can't tell that anyone is in a shaft" with scenarios {
  set_time_limit(5m)
  two_worlds.run(play, worlds => {
    (mia, newcomer) = (hire("mia", :mechanic), joined("mal"))
    _ = worlds.secretly(
      owner: mia.client,
      outsiders: [copy newcomer, anonymous()],
      () => mia.client.post_call(mia.booking(job("Rails", :a, 2, 6))),
    )

    // Nor does it help to guess the place exactly.
    guess = Place {
      shift: march(1),
      person_id: mia.id,
      job: job("Rails", :a, 2, 6),
      is_overhead: false,
    }

    _ = newcomer.post_call(Server.escorts.accompany(Seen.of(guess)))
    _ = newcomer.post_call(Server.escorts.stop(Seen.of(guess)))
    _ = newcomer.post_call(Server.places.withdraw(Seen.of(guess)))
    in_a_run = [Place { ..guess, run: 0 }]
    _ = newcomer.post_call(Server.runs.accompany(in_a_run))
    _ = newcomer.post_call(Server.runs.stop(in_a_run))
    _ = newcomer.post_call(Server.runs.change(in_a_run, guess.job))
    _ = newcomer.post_call(Server.runs.withdraw(in_a_run))
  })
}

test "nobody else can tell whether someone still has a notice" with scenarios {
  set_time_limit(5m)
  two_worlds.run(play, worlds => {
    (mia, bo) = (hire("mia", :mechanic), hire("bo", :mechanic))
    signed_in("foreman").send(mia.booking(job("Rails", :c, 2, 6)))
    notice = copy mia.notices()[0]
    _ = worlds.secretly(
      owner: mia.client,
      outsiders: [copy bo.client, anonymous()],
      () => mia.client.post_call(Server.notices.dismiss(Seen.of(notice))),
    )
    _ = bo.client.post_call(Server.notices.dismiss(Seen.of(notice)))
    cy = hire("cy", :welder)
    use_the_roster(bo, cy)
    use_a_run(bo, cy)
  })
}
