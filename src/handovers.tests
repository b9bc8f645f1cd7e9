// Handing one place over to a stand-in.
import calls { Seen }
import tasks
import server/scenarios { kill, start, wait }
import ../share/tower { Headcount, Job }
import ../share/trades { Trade }
import ./main { play }
import ./people
import ./site_crew { Hand, hire, id_of, job, joined, setting, the_foreman }
import ./stock_rosters { booked_overhead, hoisting, marked_mia, mia_accompanying_wes }

with scenarios

test "the job and its mark go to the stand-in, and the old holder keeps neither" {
  play(() => {
    (mia, max, eli) = (marked_mia(), hire("Max", :mechanic), hire("Eli", :electrician))
    the_foreman().client.send(mia.handing_to(max))
    taken = max.entry()
    expect taken.place.job == hoisting and taken.place.is_overhead and taken.is_confirmed
    expect taken.place.run is none and mia.coming().is_empty()
    expect eli.refusal(eli.booking(job("Wiring", :a, 2, 3)))
      == "Those floors are closed by overhead work: Max's “Hoisting” (Shaft A, floors 7–9)."
    mia.book(job("Doors", :b, 1, 1))
    expect not mia.entry().place.is_overhead
  })
}

test "a place in a full shaft can be handed over, and a mechanic who takes it is confirmed" {
  play(() => {
    (eli, max) = (hire("Eli", :electrician), hire("Max", :mechanic))
    for name in ["Mia", "Meg"] { hire(name, :mechanic).book(job("Rails", :d, 1, 6)) }
    eli.book(job("Wiring", :d, 2, 3))
    the_foreman().client.send(eli.handing_to(max))
    expect max.entry().is_confirmed and max.entry().place.job == job("Wiring", :d, 2, 3)
    expect max.entries().map(it => it.name).sorted() == ["Max", "Meg", "Mia"]
  })
}

test "the last place is still kept for a mechanic" {
  play(() => {
    mia = hire("Mia", :mechanic)
    mia.book(job("Rails", :d, 1, 6))
    for name in ["Wes", "Will"] { hire(name, :welder).book(job("Welding", :d, 4, 5)) }
    expect the_foreman().refusal(mia.handing_to(hire("Eli", :electrician)))
      == "The last place in Shaft D is kept for a mechanic, since it has none."
  })
}

test "a pencilled place on closed floors can't be handed over" {
  play(() => {
    (foreman, eli, mia) = (the_foreman(), hire("Eli", :electrician), hire("Mia", :mechanic))
    eli.book(job("Wiring", :a, 2, 3))
    mia.book(job("Hoisting", :a, 9, 9))
    foreman.client.send(mia.marking())
    expect foreman.refusal(eli.handing_to(hire("Wes", each(:welder, :mechanic))))
      == "Those floors are closed by overhead work: Mia's “Hoisting” (Shaft A, floor 9)."
    expect eli.entry().place.job.title == "Wiring"
  })
}

// He has withdrawn a marked job in Shaft B.
fn max_with_kept_mark() -> Hand {
  max = booked_overhead("Max", :mechanic, job("Hoisting", :b, 9, 9))
  max.withdraw()
  max
}

test "a mark that the stand-in has kept still applies" {
  play(() => {
    (foreman, max) = (the_foreman(), max_with_kept_mark())
    (mia, meg) = (hire("Mia", :mechanic), hire("Meg", :mechanic))
    mia.book(job("Doors", :a, 6, 6))
    meg.book(job("Buffers", :a, 0, 0))
    expect foreman.refusal(mia.handing_to(max))
      == "Meg's “Buffers” (Shaft A, the pit) would be beneath overhead work: Max's “Doors” (Shaft A, floor 6)."
    meg.withdraw()
    foreman.client.send(mia.handing_to(max))
    expect max.entry().place.job.title == "Doors" and max.entry().place.is_overhead
  })
}

test "only the foreman can, to someone else on site, and only the place that he saw" {
  play(() => {
    (foreman, mia, max) = (the_foreman(), hire("Mia", :mechanic), hire("Max", :mechanic))
    mia.book(job("Rails", :a, 1, 6))
    for sender in [mia, max] {
      expect sender.client.send(mia.handing_to(max)) fails e and e.kind is :forbidden
      expect sender.refusal(mia.handing_to(max)) == "You don't have permission to do that."
    }

    expect foreman.refusal(mia.handing_to(mia))
      == "That's already Mia's place, so choose someone else."
    leaver = hire("Lee", :mechanic)
    foreman.client.send(Server.people.set_left(leaver.id, Seen.of(some(Trade.mechanic)), true))
    for id in [id_of(joined("new")), leaver.id, "nobody"] {
      expect foreman.refusal(Server.handovers.hand_over(mia.place(), id))
        == "That person isn't on site."
    }

    stale = mia.handing_to(max)
    mia.client.send(mia.moving(job("Rails", :a, 1, 7)))
    expect foreman.refusal(stale).contains("this has changed since you saw it")
    expect mia.told().is_empty() and max.told().is_empty()
    wait(3h)
    expect foreman.refusal(mia.handing_to(max))
      == "That half day has ended, so it can't be changed."
  })
}

test "a stand-in isn't signed up for the old holder's guests, who go back to pencil" {
  play(() => {
    (mia, wes) = (hire("Mia", :mechanic), hire("Wes", :welder))
    max = hire("Max", each(:mechanic, :apprentice))
    wes.book(job("Welding", :a, 4, 5))
    mia.client.send(wes.escorting())
    the_foreman().client.send(mia.handing_to(max))
    expect wes.entry().status == "Back in pencil, because Mia's place was handed over to Max."
    expect wes.entry().place.job == job("Welding", :a, 4, 5) and max.entry().guests.is_empty()
  })
}

test "the old holder's mechanic isn't signed up for the stand-in, and keeps their own place" {
  play(() => {
    (mia, wes, will) = (hire("Mia", :mechanic), hire("Wes", :welder), hire("Will", :welder))
    wes.book(job("Welding", :a, 4, 5))
    mia.client.send(wes.escorting())
    duty = mia.entry().place
    the_foreman().client.send(wes.handing_to(will))
    expect will.entry().status == "Pencilled in until a mechanic signs up."
    expect mia.entry().place == duty and mia.entry().guests.is_empty()
  })
}

test "nobody gets in beneath a handover, or into its place, and the stand-in never gets two" {
  play(() => {
    (mia, max, meg) = (marked_mia(), hire("Max", :mechanic), hire("Meg", :mechanic))
    (headcount, wanted): (Headcount, Job) =
      each((1, job("Rails", :a, 9, 9)), (4, job("Buffers", :a, 0, 0)))
    _ = the_foreman().client.send(setting(:a, 4, headcount))
    racers = [
      (the_foreman(), mia.handing_to(max)),
      (meg, meg.booking(wanted)),
      (max, max.booking(job("Doors", :b, 1, 1))),
    ]
    simulate(only: [], () => {
      replies = tasks.map_index(3, i => racers[i].0.client.post_call(racers[i].1))
      statuses = replies.map(reply => reply.status())
      places = meg.entries().map(it => (it.name, it.place.job.title, it.place.is_overhead))
      expect (statuses == [200, 400, 400] and places == [("Max", "Hoisting", true)])
        or (statuses == [400, 400, 200]
          and places == [("Mia", "Hoisting", true), ("Max", "Doors", false)])
    })
  })
}

test "the old holder and the stand-in each get a notice that names the other" {
  play(() => {
    (foreman, mia, max) = (the_foreman(), marked_mia(), hire("Max", :mechanic))
    foreman.client.send(mia.handing_to(max))
    expect mia.told() == ["The foreman handed your “Hoisting” over to Max."]
    expect max.told() == [
      "The foreman handed Mia's “Hoisting” over to you. Confirmed. Your place: Shaft A, floors 7–9.",
    ]
    expect foreman.told().is_empty()
  })
}

test "the foreman gets no notice of a place that he takes over or hands on" {
  play(() => {
    (foreman, mia, wes) = (the_foreman(), marked_mia(), hire("Wes", :welder))
    foreman.client.send(mia.handing_to(foreman))
    expect mia.told() == ["The foreman handed your “Hoisting” over to Foreman."]
    expect foreman.told().is_empty()
    foreman.client.send(foreman.handing_to(wes))
    expect foreman.told().is_empty() and wes.told().size == 1
  })
}

test "someone in pencil beneath is only told if their floors weren't closed before" {
  play(() => {
    (foreman, max) = (the_foreman(), max_with_kept_mark())
    (mia, meg, eli) = (hire("Mia", :mechanic), hire("Meg", :mechanic), hire("Eli", :electrician))
    eli.book(job("Wiring", :a, 2, 3))
    mia.book(hoisting)
    foreman.client.send(mia.handing_to(max))
    expect eli.told() is [closed]
      and closed.starts_with("Your place can't be confirmed beneath Max's “Hoisting”")
    eli.dismiss(eli.notices()[0])
    foreman.client.send(max.handing_to(meg))
    expect eli.told().is_empty()
  })
}

test "whoever loses a mechanic or a guest by a handover is told" {
  play(() => {
    (foreman, mia, max) = (the_foreman().client, hire("Mia", :mechanic), hire("Max", :mechanic))
    (wes, will) = (hire("Wes", :welder), hire("Will", :welder))
    wes.book(job("Welding", :a, 4, 5))
    mia.client.send(wes.escorting())
    foreman.send(wes.handing_to(will))
    expect mia.told() == [
      "You're no longer accompanying Wes, whose place was handed over to Will. Your place: Shaft A, floors 4–5. Confirmed.",
    ]
    mia.client.send(will.escorting())
    foreman.send(mia.handing_to(max))
    expect will.told() == [
      "Back in pencil, because Mia's place was handed over to Max. Your place: Shaft A, floors 4–5.",
    ]
  })
}

test "the guests are told who has their mechanic's place, and the stand-in is told of them" {
  play(() => {
    (mia, max) = (hire("Mia", :mechanic), hire("Max", :mechanic))
    (wes, eli) = (hire("Wes", :welder), hire("Eli", :electrician))
    mia.book(job("Rails", :a, 1, 6))
    guests = [(wes, job("Welding", :a, 2, 3)), (eli, job("Wiring", :a, 4, 5))]
    for (guest, work) in guests {
      guest.book(work)
      mia.client.send(guest.escorting())
    }

    the_foreman().client.send(mia.handing_to(max))
    if each(false, true) {
      kill()
      start([])
    }

    why = "Back in pencil, because Mia's place was handed over to Max."
    for (guest, work) in guests {
      expect guest.entry().place.job == work and not guest.entry().is_confirmed
      expect guest.entry().status == why
        and guest.told() == ["{why} Your place: {work.place_text()}."]
    }

    expect max.entry().guests.is_empty()
      and max.told() == [
        "The foreman handed Mia's “Rails” over to you. Confirmed. Mia was accompanying Eli and Wes, but you aren't until you sign up. Your place: Shaft A, floors 1–6.",
      ]
    max.client.send(wes.escorting())
    expect wes.entry().status == "Confirmed, with Max accompanying."
  })
}

test "only a mechanic is told of guests, and only of those that the old holder still had" {
  play(() => {
    (foreman, will) = (the_foreman().client, hire("Will", :welder))
    (mia, wes) = mia_accompanying_wes()
    foreman.send(mia.handing_to(will))
    expect will.told() == [
      "The foreman handed Mia's “Rails” over to you. Pencilled in until a mechanic signs up. Your place: Shaft A, floors 1–6.",
    ]

    wes.dismiss(wes.notices()[0])
    foreman.send(will.handing_to(mia))
    expect mia.told() == [
      "The foreman handed Will's “Rails” over to you. Confirmed. Your place: Shaft A, floors 1–6.",
    ]
    expect wes.told().is_empty()
    expect wes.entry().status == "Back in pencil, because Mia's place was handed over to Will."
  })
}

test "a guest whose floors the stand-in's kept mark closes is told of both in one notice" {
  play(() => {
    (max, (mia, wes)) = (max_with_kept_mark(), mia_accompanying_wes())
    the_foreman().client.send(mia.handing_to(max))
    expect max.entry().place.is_overhead
    expect wes.told() == [
      "Back in pencil, because Mia's place was handed over to Max. Your place: Shaft A, floors 2–3. Your place can't be confirmed beneath Max's “Rails” (Shaft A, floors 1–6).",
    ]
    expect max.told() is [only] and only.contains("Mia was accompanying Wes, but you aren't")
    expect max.refusal(wes.escorting())
      == "Wes's “Welding” (Shaft A, floors 2–3) would be beneath overhead work: Max's “Rails” (Shaft A, floors 1–6)."
  })
}
