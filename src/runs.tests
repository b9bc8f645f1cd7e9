import calls { Seen }
import tasks
import server/scenarios { kill, start, wait }
import ../share/shifts { march, mornings, the_week }
import ./main { play }
import ./places
import ./site_crew { Hand, hire, job, the_foreman }
import ./notices

with scenarios

const welding = job("Welding", :a, 4, 5)

// The run of each of their coming places.
fn runs_of(hand: Hand) -> List<Int?> { hand.coming().map(entry => entry.place.run) }

fn is_one_run(hand: Hand, half_days: [Shift]) -> Bool {
  run = hand.entry(half_days[0]).place.run else return false
  hand.coming().filter(it => it.place.run == run).map(it => it.place.shift) == half_days
}

test "places that are claimed together are a run, and no others" {
  play(() => {
    wes = hire("Wes", :welder)
    wes.book_all(welding, the_week)
    wes.book_all(welding, [march(6), march(20, :afternoon)])
    wes.book_all(welding, [march(7)])
    wes.book(welding, march(8))
    expect is_one_run(wes, the_week) and is_one_run(wes, [march(6), march(20, :afternoon)])
    expect runs_of(wes)[11..13] == [none, none]
    expect wes.coming().all(entry => entry.place.job == welding and not entry.is_confirmed)
  })
}

test "a refused claim lists each half day with the job in the way, and saves nothing" {
  play(() => {
    (foreman, max, eli) = (the_foreman(), hire("Max", :mechanic), hire("Eli", :electrician))
    max.book(job("Hoisting", :a, 9, 9), march(2))
    foreman.client.send(Server.places.set_overhead(Seen.of(max.entry(march(2)).place), true))
    eli.book(job("Lights", :b, 1, 2), march(4, :afternoon))
    wiring = job("Wiring", :a, 2, 3)
    expect each(eli, foreman).refusals(Server.runs.book(the_week.reversed(), eli.id, wiring)) == [
      "Tue 2 Mar, AM: Those floors are closed by overhead work: Max's “Hoisting” (Shaft A, floor 9).",
      "Thu 4 Mar, PM: Eli already has “Lights” that half day, in Shaft B, floors 1–2.",
    ]
    expect eli.client.send(Server.notices.mine()).is_empty()

    rest = the_week.filter(shift => shift != march(2) and shift != march(4, :afternoon))
    eli.book_all(wiring, rest)
    expect is_one_run(eli, rest) and eli.coming().size == 9
  })
}

test "a claim has to pick half days that are open, each once, for someone it may book" {
  play(() => {
    (wes, eli) = (hire("Wes", :welder), hire("Eli", :electrician))
    expect wes.refusal(Server.runs.book([], wes.id, welding)) == "Pick at least one half day."
    expect wes.refusal(Server.runs.book([march(1), march(2), march(1)], wes.id, welding))
      == "Pick each half day just once."
    expect eli.client.send(Server.runs.book(mornings, wes.id, welding)) fails e
      and e.kind is :forbidden
    wait(3h)
    expect wes.refusals(Server.runs.book([march(1), march(29), march(30)], wes.id, welding)) == [
      "Mon 1 Mar, AM: That half day has ended, so it can't be changed.",
      "Tue 30 Mar, AM: Places open four weeks ahead.",
    ]
  })
}

test "of two runs that reach for one last place, one gets every half day and the other none" {
  play(() => {
    for name in ["Mia", "Meg"] { hire(name, :mechanic).book(job("Rails", :d, 1, 2), march(3)) }
    rivals = [(hire("Max", :mechanic), mornings[..3]), (hire("Eli", :electrician), mornings[2..])]
    simulate(only: [], () => {
      replies = tasks.map_index(2, i => {
        (hand, picked) = rivals[i]
        hand.client.post_call(Server.runs.book(picked, hand.id, job("Doors", :d, 5, 5)))
      })

      counts = rivals.map(rival => rival.0.coming().size)
      expect (replies[0].status(), replies[1].status(), counts[0], counts[1]) is (200, 400, 3, 0)
        | (400, 200, 0, 3)
    })
  })
}

test "a run survives a crash, is claimed once, and isn't joined by the next" {
  play(() => {
    wes = hire("Wes", :welder)
    same_call = wes.client.with_header("idempotency-key", "first-run")
    same_call.send(Server.runs.book(mornings, wes.id, welding))
    kill()
    start([])
    same_call.send(Server.runs.book(mornings, wes.id, welding))
    wes.book_all(welding, [march(8), march(9)])
    expect is_one_run(wes, mornings) and is_one_run(wes, [march(8), march(9)])
  })
}
