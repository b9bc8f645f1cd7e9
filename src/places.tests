import tasks
import server/scenarios { anonymous, kill, start, wait }
import ../share/shifts { march }
import ./main { play }
import ./roster
import ./site_crew { hire, id_of, job, joined, the_foreman }

with scenarios

test "a mechanic is confirmed at once, and anyone else is pencilled in" {
  play(() => {
    (mia, other) = (hire("Mia", :mechanic), hire("Abe", each(:apprentice, :welder)))
    mia.book(job("Rails", :a, 2, 6))
    other.book(job("Helping", :a, 3, 4))
    expect mia.entry().is_confirmed and not other.entry().is_confirmed
  })
}

test "nobody has two places in one half day" {
  play(() => {
    mia = hire("Mia", :mechanic)
    mia.book(job("Rails", :a, 2, 6))
    expect mia.refusal(mia.booking(job("Doors", :b, 1, 1)))
      == "Mia already has “Rails” that half day, in Shaft A, floors 2–6."
    mia.book(job("Doors", :b, 1, 1), march(1, :afternoon))
  })
}

test "of three people who reach for the last place at once, exactly one gets it" {
  play(() => {
    crew = ["Mia", "Max", "Mo", "Meg", "Mel"].map(name => hire(name, :mechanic))
    for early in crew[..2] { early.book(job("Rails", :d, 1, 2)) }
    simulate(only: [], () => {
      replies = tasks.map_index(
        3,
        i => crew[i + 2].client.post_call(crew[i + 2].booking(job("Doors", :d, 5, 5))),
      )
      expect replies.count(reply => reply.status() == 200) == 1
      expect replies.count(reply => reply.contains("Shaft D is full. It takes 3, and has Mia")) == 2
    })

    expect crew[0].entries().size == 3
  })
}

test "a pencilled place counts, the last is kept for a mechanic, and withdrawing frees one" {
  play(() => {
    (eli, wes, dee) = (hire("Eli", :electrician), hire("Wes", :welder), hire("Dee", :drywaller))
    eli.book(job("Lights", :d, 1, 2))
    wes.book(job("Brackets", :d, 3, 4))
    boarding = dee.booking(job("Boards", :d, 5, 6))
    expect dee.refusal(boarding)
      == "The last place in Shaft D is kept for a mechanic, since it has none."
    hire("Mia", :mechanic).book(job("Rails", :d, 1, 8))
    expect dee.refusal(boarding)
      == "Shaft D is full. It takes 3, and has Eli (“Lights”), Wes (“Brackets”), Mia (“Rails”)."
    dee.book(job("Boards", :a, 5, 6))
    moving = dee.moving(job("Boards", :d, 5, 6))
    expect dee.refusal(moving).starts_with("Shaft D is full.")
    eli.withdraw()
    dee.client.send(moving)
  })
}

test "only the foreman can make, change or remove someone else's booking" {
  play(() => {
    (foreman, mia, eli) = (the_foreman(), hire("Mia", :mechanic), hire("Eli", :electrician))
    refusal = "Only the foreman can change someone else's booking."
    expect mia.refusal(eli.booking(job("Lights", :a, 1, 2))) == refusal
    foreman.client.send(eli.booking(job("Lights", :a, 1, 2)))
    expect mia.refusal(Server.places.withdraw(eli.place())) == refusal
    expect mia.refusal(eli.moving(job("Lights", :b, 1, 2))) == refusal
    foreman.client.send(Server.places.withdraw(eli.place()))
    expect eli.entries().is_empty()
  })
}

test "someone who hasn't been let in can't see the roster or claim a place" {
  play(() => {
    stranger = joined("mal")
    booking = Server.places.book(march(1), id_of(stranger), job("Snooping", :a, 1, 1))
    expect stranger.send(booking) fails e and e.kind is :forbidden
    expect stranger.send(Server.roster.half_day(none)) fails e and e.kind is :forbidden
    expect anonymous().send(Server.roster.half_day(none)) fails e and e.kind is :signed_out
  })
}

test "a half day can't be changed once it has ended, or claimed too early" {
  play(() => {
    (mia, max) = (hire("Mia", :mechanic), hire("Max", :mechanic))
    rails = job("Rails", :a, 2, 6)
    mia.book(rails)
    wait(3h)
    ended = "That half day has ended, so it can't be changed."
    expect max.refusal(max.booking(rails)) == ended
    expect the_foreman().refusal(Server.places.withdraw(mia.place())) == ended
    expect max.refusal(max.booking(rails, march(30))) == "Places open four weeks ahead."
  })
}

test "a screen that's out of date can't withdraw or change a newer booking" {
  play(() => {
    mia = hire("Mia", :mechanic)
    mia.book(job("Rails", :a, 2, 6))
    stale = each(Server.places.withdraw(mia.place()), mia.moving(job("Rails", :a, 3, 7)))
    mia.withdraw()
    expect mia.refusal(stale) == "That place has been withdrawn."
    mia.book(job("Doors", :b, 1, 1))
    expect mia.refusal(stale).contains("changed since you saw it")
  })
}

test "a claim survives a crash, and isn't refused when it's sent again" {
  play(() => {
    mia = hire("Mia", :mechanic)
    same_call = mia.client.with_header("idempotency-key", "first-claim")
    same_call.send(mia.booking(job("Rails", :a, 2, 6)))
    kill()
    start([])
    same_call.send(mia.booking(job("Rails", :a, 2, 6)))
    expect mia.entries().size == 1
  })
}
