import tasks
import server/scenarios { wait }
import ../share/trades { Trade }
import ./escorts
import ./main { play }
import ./site_crew { Hand, hire, job, the_foreman }
import ./stock_rosters { booked }

with scenarios

// Mia has "Hoisting" on floors 7 to 9, and Max has "Tag line" on 7 to 11.
fn mia_and_max() -> (Hand, Hand) {
  (
    booked("Mia", :mechanic, job("Hoisting", :a, 7, 9)),
    booked("Max", :mechanic, job("Tag line", :a, 7, 11)),
  )
}

fn fetch_offer(holder: Hand) -> Offer? {
  the_foreman().client.send(Server.moving_up.offer(holder.entry().place))
}

fn sure_offer_for(holder: Hand) -> Offer { fetch_offer(holder) else panic("there's no offer") }

fn listed(shown: Offer) -> List<Text> { shown.moves.map(it => "{it.name}, {it.new_floors}") }

test "one step moves up those who are confirmed and marks the job, and pencil stays put" {
  play(() => {
    (foreman, (mia, max)) = (the_foreman(), mia_and_max())
    dot = booked("Dot", :drywaller, job("Boarding", :a, 7, 8))
    expect foreman.refusal(mia.marking()).starts_with("Max's “Tag line”")
    shown = sure_offer_for(mia)
    expect listed(shown) == ["Max, floors 9–11"]

    foreman.client.send(Server.moving_up.accept(shown))
    expect mia.entry().place.is_overhead and mia.entry().place.job == job("Hoisting", :a, 7, 9)
    expect max.entry().place.job == job("Tag line", :a, 9, 11)
    expect max.news()
      == ["The foreman changed your place to “Tag line” (Shaft A, floors 9–11). Confirmed."]
    expect dot.entry().place.job == job("Boarding", :a, 7, 8) and not dot.entry().is_confirmed
    expect dot.news()
      == ["Your place can't be confirmed beneath Mia's “Hoisting” (Shaft A, floors 7–9)."]
  })
}

test "an offer saves nothing once the job or a place in it has changed, and says why" {
  play(() => {
    (foreman, (mia, max), meg) = (the_foreman(), mia_and_max(), hire("Meg", :mechanic))
    accepting = Server.moving_up.accept(sure_offer_for(mia))
    (meanwhile, why) = each(
      (max.moving(job("Tag line", :a, 5, 11)), "Max's “Tag line” has changed"),
      (max.moving(job("Tag line", :a, 9, 11)), "Max's “Tag line” has changed"),
      (Server.places.withdraw(max.place()), "Max's “Tag line” has been withdrawn"),
      (mia.moving(job("Hoisting", :a, 7, 10)), "Mia's “Hoisting” has changed"),
      (Server.places.withdraw(mia.place()), "Mia's “Hoisting” has been withdrawn"),
      (
        meg.booking(job("Doors", :a, 8, 9)),
        "Meg's “Doors” (Shaft A, floors 8–9) has been confirmed beneath",
      ),
      (
        meg.booking(job("Doors", :a, 0, 1)),
        "Meg's “Doors” (Shaft A, pit to floor 1) has been confirmed beneath",
      ),
    )
    foreman.client.send(meanwhile)
    expect foreman.refusal(accepting) == "Nothing was saved: {why} since the offer."
  })
}

test "gaining or losing a mechanic counts as a change" {
  play(() => {
    (foreman, (mia, max)) = (the_foreman(), mia_and_max())
    abe = booked("Abe", :apprentice, job("Helping", :a, 8, 9))
    without_abe = sure_offer_for(mia)
    mia.client.send(abe.escorting())
    expect foreman.refusal(Server.moving_up.accept(without_abe)).contains("Abe's “Helping”")

    with_abe = sure_offer_for(mia)
    mia.client.send(Server.escorts.stop(abe.place()))
    if each(false, true) { max.client.send(abe.escorting()) }
    expect foreman.refusal(Server.moving_up.accept(with_abe))
      .contains("Abe's “Helping” has changed")
  })
}

test "an offer stands through a change that it doesn't depend on" {
  play(() => {
    (mia, max) = mia_and_max()
    shown = sure_offer_for(mia)
    (trade, work) = each(
      (Trade.mechanic, job("Doors", :a, 9, 9)),
      (Trade.mechanic, job("Doors", :b, 7, 9)),
      (Trade.welder, job("Brackets", :a, 7, 9)),
    )
    other = booked("Lee", trade, work)
    the_foreman().client.send(Server.moving_up.accept(shown))
    expect max.entry().place.job.lowest == 9 and other.entry().place.job == work
  })
}

test "those who move up keep their escorts and guests, until clearing the mark parts them" {
  play(() => {
    (foreman, mia) = (the_foreman().client, hire("Mia", :mechanic))
    wes = booked("Wes", :welder, job("Welding", :a, 4, 5))
    abe = booked("Abe", :apprentice, job("Fire watch", :a, 4, 5))
    mia.client.send(wes.escorting())
    mia.client.send(abe.escorting())
    shown = sure_offer_for(wes)
    expect listed(shown).sorted() == ["Abe, floor 5", "Mia, floor 5"]

    foreman.send(Server.moving_up.accept(shown))
    expect wes.entry().place.job == job("Welding", :a, 4, 5)
    expect mia.entry().place.job == job("Escort duty", :a, 5, 5)
    expect abe.entry().place.job == job("Fire watch", :a, 5, 5)
    expect mia.entries().all(it => it.is_confirmed)
      and mia.entry().guests.map(it => it.name) == ["Wes", "Abe"]

    foreman.send(Server.places.set_overhead(wes.place(), false))
    expect wes.entry().status == "Back in pencil, because Mia's floors no longer include these."
    expect abe.entry().is_confirmed
  })
}

test "there's no offer if someone lacks the highest floor, and the refusal names their job" {
  play(() => {
    (foreman, mia) = (the_foreman(), booked("Mia", :mechanic, job("Hoisting", :a, 7, 9)))
    _ = booked("Meg", :mechanic, job("Tag line", :a, 7, 9))
    earlier = sure_offer_for(mia)
    max = booked("Max", :mechanic, job("Buffers", :a, 0, 1))
    refusal = "Max's “Buffers” (Shaft A, pit to floor 1) would be beneath overhead work: Mia's “Hoisting” (Shaft A, floors 7–9)."
    expect foreman.refusal(mia.marking()) == refusal
    expect fetch_offer(mia) is none

    // Nor does it help to make one up.
    from = Offered { place: max.entry().place, is_confirmed: true, escort_id: none }
    moves = earlier.moves + [Move { from, name: "Max", new_floors: "floor 9" }]
    expect foreman.refusal(Server.moving_up.accept(Offer { ..earlier, moves })) == refusal
  })
}

test "only the foreman gets an offer or accepts one, and not once the half day has ended" {
  play(() => {
    (mia, _) = mia_and_max()
    accepting = Server.moving_up.accept(sure_offer_for(mia))
    expect mia.client.send(Server.moving_up.offer(mia.entry().place)) fails e
      and e.kind is :forbidden
    expect mia.client.send(accepting) fails e and e.kind is :forbidden
    wait(3h)
    expect the_foreman().refusal(accepting) == "That half day has ended, so it can't be changed."
  })
}

test "if accepting and a claim beneath arrive together, just one is saved, and all of it" {
  play(() => {
    (foreman, (mia, max), meg) = (the_foreman(), mia_and_max(), hire("Meg", :mechanic))
    attempts = [
      (foreman, Server.moving_up.accept(sure_offer_for(mia))),
      (copy meg, meg.booking(job("Doors", :a, 8, 9))),
    ]
    simulate(only: [], () => {
      replies = tasks.map_index(2, i => attempts[i].0.client.post_call(attempts[i].1))
      outcome = (mia.entry().place.is_overhead, max.entry().place.job.lowest, mia.entries().size)
      expect (replies[0].status(), replies[1].status(), outcome) is (200, 400, (true, 9, 2))
        | (400, 200, (false, 7, 3))
    })
  })
}
