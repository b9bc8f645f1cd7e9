// Marking a run as overhead work, and the offer to move people up.
import calls { ExportCall }
import server/scenarios { wait }
import ../share/shifts { Shift, march, mornings, the_week }
import ./main { play }
import ./moving_up { Offer }
import ./runs
import ./site_crew { Hand, is_one_run, job, moves_in, the_foreman }
import ./stock_rosters { hoisting_week, marked_week, welder_for, welding }

with scenarios

fn marking(holder: Hand, picked: [Shift], is_overhead: Bool = true) -> ExportCall<()> {
  Server.runs.set_overhead(holder.places(picked), is_overhead)
}

fn offer_for(holder: Hand, picked: [Shift]) -> List<Offer>? {
  the_foreman().client.send(Server.runs.offer(holder.places(picked)))
}

const all_but_thursday: List<Shift> = [march(1), march(2), march(3), march(5)]

test "only the foreman marks a run or clears its marks, in just the picked half days" {
  play(() => {
    (foreman, wes) = (the_foreman().client, welder_for(mornings))
    foreman.send(marking(wes, mornings[1..]))
    foreman.send(marking(wes, [march(3), march(5)], is_overhead: false))
    expect wes.client.send(marking(wes, mornings, is_overhead: each(false, true))) fails e
      and e.kind is :forbidden
    expect wes.marked() == [march(2), march(4)] and offer_for(wes, mornings) is none
  })
}

test "one offer moves a welder's mechanic up, and marks his whole week" {
  play(() => {
    (wes, mia) = marked_week()
    expect is_one_run(wes, the_week) and is_one_run(mia, the_week)
    expect wes.coming()
      .all(it => it.place.is_overhead and it.place.job == welding and it.is_confirmed)
    expect mia.coming().all(it => it.place.job == job("Escort duty", :a, 5, 5) and it.is_confirmed)
  })
}

test "a refused mark lists just what moving up wouldn't cure, and the rest get an offer" {
  play(() => {
    (foreman, (mia, max, _)) = (the_foreman(), hoisting_week())
    expect foreman.refusals(marking(mia, mornings)) == [
      "Thu 4 Mar, AM: Meg's “Buffers” (Shaft A, pit to floor 1) would be beneath overhead work: Mia's “Hoisting” (Shaft A, floors 7–9).",
    ]
    expect offer_for(mia, mornings) is none

    shown = offer_for(mia, all_but_thursday) else panic("there's no offer")
    expect moves_in(shown) == ["Tue 2 Mar, AM: Max, floors 9–11"]
    expect mia.client.send(Server.runs.accept(shown)) fails e and e.kind is :forbidden
    foreman.client.send(Server.runs.accept(shown))
    expect mia.marked() == all_but_thursday and max.entry(march(2)).place.job.lowest == 9
  })
}

test "an offer is out of date even if the change is where nobody was to move" {
  play(() => {
    (foreman, (mia, _, meg)) = (the_foreman(), hoisting_week())
    shown = offer_for(mia, all_but_thursday) else panic("there's no offer")
    meg.book(job("Doors", :a, 8, 9), march(5))
    expect foreman.refusals(Server.runs.accept(shown)) == [
      "Fri 5 Mar, AM: Nothing was saved: Meg's “Doors” (Shaft A, floors 8–9) has been confirmed beneath since the offer.",
    ]
  })
}

test "moving up doesn't cure a half day that has ended" {
  play(() => {
    (foreman, (mia, _, _)) = (the_foreman(), hoisting_week())
    shown = offer_for(mia, all_but_thursday) else panic("there's no offer")
    wait(3h)
    expect foreman.refusals(each(marking(mia, all_but_thursday), Server.runs.accept(shown)))
      == ["Mon 1 Mar, AM: That half day has ended, so it can't be changed."]
    expect offer_for(mia, all_but_thursday) is none
  })
}

test "a changed place stays in its run, and one that's claimed again is in none" {
  play(() => {
    (wes, _) = marked_week()
    wider = job("Welding", :a, 2, 5)
    wes.client.send(wes.moving(wider, march(3)))
    wednesday = wes.entry(march(3))
    expect wednesday.place.job == wider and wednesday.place.is_overhead and wednesday.is_confirmed
    expect is_one_run(wes, the_week)

    expect wes.refusals(Server.runs.change(wes.places(the_week), job("Welding", :a, 6, 7)))
      == the_week.map(
        shift => "{shift.short_text()}: Mia's “Escort duty” (Shaft A, floor 5) would be beneath overhead work: Wes's “Welding” (Shaft A, floors 6–7)."
      )

    wes.client.send(Server.runs.withdraw(wes.places(the_week[8..])))
    wes.book(welding, march(5))
    friday = wes.entry(march(5))
    expect friday.place.is_overhead and not friday.is_confirmed and friday.place.run is none
    expect is_one_run(wes, the_week[..8])
  })
}
