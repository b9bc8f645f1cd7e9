import calls { Seen }
import tasks
import server/scenarios { kill, start, wait }
import ../share/shifts { march, mornings, the_week }
import ./main { play }
import ./places
import ./site_crew { Hand, hire, is_one_run, job, the_foreman }
import ./stock_rosters { welder_for, welding }

with scenarios

// The run of each of their coming places.
fn runs_of(hand: Hand) -> List<Int?> { hand.coming().map(entry => entry.place.run) }

test "places that are claimed together are a run, and no others" {
  play(() => {
    wes = hire("Wes", :welder)
    wes.book_all(welding, the_week)
    wes.book_all(welding, [march(6), march(20, :afternoon)])
    wes.book_all(welding, [march(7)])
    wes.book(welding, march(8))
    expect is_one_run(wes, the_week) and is_one_run(wes, [march(6), march(20, :afternoon)])
    expect runs_of(wes)[11..13] == [none, none]
    expect wes.coming().all(entry => entry.place.job == welding and not entry.is_confirmed)
  })
}

test "a refused claim lists each half day with the job in the way, and saves nothing" {
  play(() => {
    (foreman, max, eli) = (the_foreman(), hire("Max", :mechanic), hire("Eli", :electrician))
    max.book(job("Hoisting", :a, 9, 9), march(2))
    foreman.client.send(max.marking(march(2)))
    eli.book(job("Lights", :b, 1, 2), march(4, :afternoon))
    wiring = job("Wiring", :a, 2, 3)
    expect each(eli, foreman).refusals(Server.runs.book(the_week.reversed(), eli.id, wiring)) == [
      "Tue 2 Mar, AM: Those floors are closed by overhead work: Max's “Hoisting” (Shaft A, floor 9).",
      "Thu 4 Mar, PM: Eli already has “Lights” that half day, in Shaft B, floors 1–2.",
    ]
    expect eli.notices().is_empty()

    rest = the_week.filter(shift => shift != march(2) and shift != march(4, :afternoon))
    eli.book_all(wiring, rest)
    expect is_one_run(eli, rest) and eli.coming().size == 9
  })
}

test "a claim has to pick half days that are open, each once, for someone it may book" {
  play(() => {
    (wes, eli) = (hire("Wes", :welder), hire("Eli", :electrician))
    expect wes.refusal(Server.runs.book([], wes.id, welding)) == "Pick at least one half day."
    expect wes.refusal(Server.runs.book([march(1), march(2), march(1)], wes.id, welding))
      == "Pick each half day just once."
    expect eli.client.send(Server.runs.book(mornings, wes.id, welding)) fails e
      and e.kind is :forbidden
    wait(3h)
    expect wes.refusals(Server.runs.book([march(1), march(29), march(30)], wes.id, welding)) == [
      "Mon 1 Mar, AM: That half day has ended, so it can't be changed.",
      "Tue 30 Mar, AM: Places open four weeks ahead.",
    ]
  })
}

test "of two runs that reach for one last place, one gets every half day and the other none" {
  play(() => {
    for name in ["Mia", "Meg"] { hire(name, :mechanic).book(job("Rails", :d, 1, 2), march(3)) }
    rivals = [(hire("Max", :mechanic), mornings[..3]), (hire("Eli", :electrician), mornings[2..])]
    simulate(only: [], () => {
      replies = tasks.map_index(2, i => {
        (hand, picked) = rivals[i]
        hand.client.post_call(Server.runs.book(picked, hand.id, job("Doors", :d, 5, 5)))
      })

      counts = rivals.map(rival => rival.0.coming().size)
      expect (replies[0].status(), replies[1].status(), counts[0], counts[1]) is (200, 400, 3, 0)
        | (400, 200, 0, 3)
    })
  })
}

test "a run survives a crash, is claimed once, and isn't joined by the next" {
  play(() => {
    wes = hire("Wes", :welder)
    same_call = wes.client.with_header("idempotency-key", "first-run")
    same_call.send(Server.runs.book(mornings, wes.id, welding))
    kill()
    start([])
    same_call.send(Server.runs.book(mornings, wes.id, welding))
    wes.book_all(welding, [march(8), march(9)])
    expect is_one_run(wes, mornings) and is_one_run(wes, [march(8), march(9)])
  })
}

fn confirmed_days(hand: Hand) -> List<Int> {
  hand.coming().filter(entry => entry.is_confirmed).map(entry => entry.place.shift.day.day)
}

test "a change gives each picked half day the same job, and they stay in their run" {
  play(() => {
    (wes, beams) = (welder_for(mornings), job("Beams", :b, 1, 2))
    wes.client.send(wes.moving(job("Grinding", :c, 7, 7)))
    each(wes, the_foreman()).client
      .send(Server.runs.change(wes.places([march(1), march(4)]), beams))
    expect wes.coming().map(entry => entry.place.job) == [beams, welding, welding, beams, welding]
    expect is_one_run(wes, mornings)
  })
}

test "a sign-up's escort duties are a run, which the mechanic can withdraw" {
  play(() => {
    (wes, max, mia) = (welder_for(mornings), hire("Max", :mechanic), hire("Mia", :mechanic))
    max.client.send(wes.escorting())
    mia.book(job("Doors", :b, 1, 1), march(3))
    mia.book(job("Rails", :a, 0, 9), march(5))
    expect mia.refusals(Server.runs.accompany(wes.places(mornings[1..]))) == [
      "Wed 3 Mar, AM: Your own “Doors” (Shaft B, floor 1) is in the way. Change it to include Shaft A, floors 4–5.",
    ]

    mia.client.send(Server.runs.accompany(wes.places([march(2), march(4), march(5)])))
    expect confirmed_days(wes) == [1, 2, 4, 5]
    duties = [march(2), march(4)]
    expect is_one_run(mia, duties) and runs_of(max) == [none]
    expect mia.places(duties).all(place => place.job == job("Escort duty", :a, 4, 5))

    mia.withdraw_all(duties)
    expect confirmed_days(wes) == [1, 5] and is_one_run(wes, mornings)
  })
}

test "one escort duty isn't a run, and a mechanic stops only where they're accompanying" {
  play(() => {
    (wes, mia) = (welder_for(mornings), hire("Mia", :mechanic))
    for shift in mornings[..2] { mia.book(job("Rails", :a, 0, 9), shift) }
    mia.client.send(Server.runs.accompany(wes.places(mornings[..3])))
    expect runs_of(mia) == [none, none, none]

    expect mia.refusals(Server.runs.stop(wes.places(mornings[1..4])))
      == ["Thu 4 Mar, AM: You aren't accompanying Wes."]
    mia.client.send(Server.runs.stop(wes.places(mornings[1..3])))
    expect confirmed_days(wes) == [1] and mia.coming().size == 3
  })
}

test "a half day is refused if its place has changed or gone since it was shown" {
  play(() => {
    (wes, mia) = (welder_for(mornings), hire("Mia", :mechanic))
    shown = wes.places(mornings)
    wes.client.send(wes.moving(job("Welding", :a, 4, 6)))
    the_foreman().client.send(Server.places.set_overhead(Seen.of(shown[1]), true))
    wes.client.send(Server.runs.withdraw(shown[2..4]))
    wes.book(welding, march(4))
    (sender, call) = each(
      (wes, Server.runs.change(shown, job("Beams", :b, 1, 2))),
      (wes, Server.runs.withdraw(shown)),
      (mia, Server.runs.accompany(shown)),
    )
    changed = "That didn't go through, because this has changed since you saw it. Please check it and try again."
    expect sender.refusals(call) == [
      "Mon 1 Mar, AM: {changed}",
      "Tue 2 Mar, AM: {changed}",
      "Wed 3 Mar, AM: That place has been withdrawn.",
      "Thu 4 Mar, AM: {changed}",
    ]
  })
}

test "the same people may take a step on a run as on one place, and only on one run" {
  play(() => {
    (wes, other) = (welder_for(mornings), hire("Eli", each(:electrician, :mechanic)))
    shown = wes.places(mornings)
    for (sender, call) in [
      (other, Server.runs.change(shown, job("Beams", :b, 1, 2))),
      (other, Server.runs.withdraw(shown)),
      (wes, Server.runs.accompany(shown)),
      (wes, Server.runs.stop(shown)),
    ] {
      expect sender.client.send(call) fails e and e.kind is :forbidden
    }

    wes.book(welding, march(6))
    expect wes.refusal(Server.runs.withdraw(wes.places([march(5), march(6)])))
      == "Pick half days of one run."
    expect wes.places(mornings) == shown
  })
}

test "a withdrawal that arrives after noon saves nothing, and what has ended stays as it was" {
  play(() => {
    wes = welder_for(the_week)
    shown = wes.places(the_week)
    wait(26h)
    expect wes.coming().map(entry => entry.place) == shown[2..]
    wait(1h)
    expect wes.refusals(Server.runs.withdraw(shown[2..]))
      == ["Tue 2 Mar, AM: That half day has ended, so it can't be changed."]
    wes.client.send(Server.runs.withdraw(shown[3..]))
    expect wes.coming().is_empty() and wes.places(the_week[..3]) == shown[..3]
  })
}
