import tasks
import server/scenarios
import ../share/trades { Trade }
import ./main { play }
import ./people
import ./places
import ./site_crew { hire, job, the_foreman }
import ./stock_rosters { booked_overhead, pencilled_wes, welding }

with scenarios

test "a mechanic who signs up gets a place beside the person, who is then confirmed" {
  play(() => {
    (wes, mia) = (pencilled_wes(), hire("Mia", :mechanic))
    mia.client.send(wes.escorting())
    expect wes.entry().is_confirmed
    expect mia.entry().place.job == job("Escort duty", :a, 4, 6)
  })
}

test "a mechanic on the same floors confirms nobody until they sign up" {
  play(() => {
    (wes, mia) = (pencilled_wes(), hire("Mia", :mechanic))
    mia.book(job("Rails", :a, 2, 8))
    expect not wes.entry().is_confirmed
    mia.client.send(wes.escorting())
    expect wes.entry().is_confirmed and mia.entry().place.job == job("Rails", :a, 2, 8)
  })
}

test "a mechanic's floors have to include all of the other person's" {
  play(() => {
    (wes, mia) = (pencilled_wes(), hire("Mia", :mechanic))
    mia.book(each(job("Rails", :a, 5, 8), job("Rails", :a, 2, 5), job("Rails", :b, 2, 8)))
    expect mia.refusal(wes.escorting()).starts_with("Your own “Rails” (Shaft")
  })
}

test "only a mechanic can accompany someone, and only their own can stop" {
  play(() => {
    (wes, mia) = (pencilled_wes(), hire("Mia", :mechanic))
    for other in [copy wes, hire("Abe", :apprentice)] {
      expect other.refusal(wes.escorting()) == "Only an elevator mechanic can accompany someone."
    }

    mia.client.send(wes.escorting())
    expect hire("Max", :mechanic).refusal(Server.escorts.stop(wes.place()))
      == "You aren't accompanying Wes."
  })
}

test "a mechanic accompanies two people at most" {
  play(() => {
    (wes, mia) = (pencilled_wes(), hire("Mia", :mechanic))
    (abe, eli) = (hire("Abe", :apprentice), hire("Eli", :electrician))
    abe.book(job("Helping", :a, 4, 5))
    eli.book(job("Lights", :a, 6, 6))
    mia.client.send(wes.escorting())
    mia.client.send(abe.escorting())
    expect mia.refusal(eli.escorting())
      == "You're already accompanying Wes and Abe, and 2 is the limit."
  })
}

test "a mechanic needs a free place to sign up" {
  play(() => {
    (wes, mia) = (pencilled_wes(), hire("Mia", :mechanic))
    for name in ["Max", "Mo", "Meg"] { hire(name, :mechanic).book(job("Doors", :a, 9, 9)) }
    expect mia.refusal(wes.escorting()).starts_with("Shaft A is full.")
  })
}

test "of two mechanics who sign up at once, one is told about the other" {
  play(() => {
    (wes, mia) = (pencilled_wes(), hire("Mia", :mechanic))
    (mechanics, call) = ([mia, hire("Max", :mechanic)], wes.escorting())
    simulate(only: [], () => {
      replies = tasks.map_index(2, i => mechanics[i].client.post_call(call))
      expect replies.count(reply => reply.contains("is already accompanying Wes.")) == 1
    })

    expect wes.entries().size == 2
  })
}

test "when a mechanic withdraws or stops, the other person is back in pencil, and sees why" {
  play(() => {
    (wes, mia) = (pencilled_wes(), hire("Mia", :mechanic))
    mia.client.send(wes.escorting())
    mia.withdraw()
    expect not wes.entry().is_confirmed
    expect wes.entry().status == "Back in pencil, because Mia withdrew."

    mia.client.send(wes.escorting())
    mia.client.send(Server.escorts.stop(wes.place()))
    expect wes.entry().status == "Back in pencil, because Mia stopped accompanying."
    expect mia.entry().is_confirmed
  })
}

test "a pencilled place stays beneath new overhead work, but can't be confirmed there" {
  play(() => {
    (wes, mia, max) = (pencilled_wes(), hire("Mia", :mechanic), hire("Max", :mechanic))
    max.book(job("Hoisting", :a, 0, 10))
    the_foreman().client.send(max.marking())
    above = "Max's “Hoisting” (Shaft A, pit to floor 10)"
    expect wes.entry().work_above == above
    for mechanic in [mia, max] { expect mechanic.refusal(wes.escorting()).contains(above) }
  })
}

test "a mechanic accompanies overhead work from its highest floor, and can stop and stay there" {
  play(() => {
    (wes, mia) = (booked_overhead("Wes", :welder, welding), hire("Mia", :mechanic))
    mia.client.send(wes.escorting())
    duty = job("Escort duty", :a, 5, 5)
    expect mia.entry().place.job == duty and wes.entry().is_confirmed
    expect wes.refusal(wes.moving(job("Welding", :a, 6, 7)))
      == "Mia's “Escort duty” (Shaft A, floor 5) would be beneath overhead work: Wes's “Welding” (Shaft A, floors 6–7)."
    wes.client.send(wes.moving(job("Welding", :a, 2, 5)))
    expect wes.entry().is_confirmed

    mia.client.send(Server.escorts.stop(wes.place()))
    expect mia.entry().place.job == duty and not wes.entry().is_confirmed
  })
}

test "a mechanic who has a place is told where it has to start to accompany overhead work" {
  play(() => {
    (wes, mia) = (booked_overhead("Wes", :welder, welding), hire("Mia", :mechanic))
    expect mia.refusal(mia.booking(job("Rails", :a, 4, 5))).contains("Wes's “Welding”")
    mia.book(job("Rails", :a, 6, 9))
    expect mia.refusal(wes.escorting())
      == "Your own “Rails” (Shaft A, floors 6–9) is in the way. Change it to start at Shaft A, floor 5."
    mia.client.send(mia.moving(job("Rails", :a, 5, 9)))
    mia.client.send(wes.escorting())
    expect wes.entry().is_confirmed
  })
}

test "clearing a mark puts its holder in pencil unless their mechanic has all their floors" {
  play(() => {
    (wes, mia) = (booked_overhead("Wes", :welder, welding), hire("Mia", :mechanic))
    mia.client.send(wes.escorting())
    is_covered = each(false, true)
    if is_covered { wes.client.send(wes.moving(job("Welding", :a, 5, 5))) }
    the_foreman().client.send(Server.places.set_overhead(wes.place(), false))
    expect wes.entry().is_confirmed == is_covered

    cleared = "The foreman no longer counts your “Welding” as overhead work."
    why = if is_covered {
      ""
    } else {
      " Back in pencil, because Mia's floors no longer include these."
    }

    expect wes.news() == ["{cleared}{why}"]
  })
}

test "an apprentice helps with a mechanic's overhead job from its highest floor, and no lower" {
  play(() => {
    (mia, abe) = (hire("Mia", :mechanic), hire("Abe", :apprentice))
    mia.book(job("Hoisting", :a, 8, 10))
    the_foreman().client.send(mia.marking())
    beneath = each(job("Helping", :a, 8, 9), job("Helping", :a, 8, 10))
    expect abe.refusal(abe.booking(beneath)).contains("Mia's “Hoisting”")
    abe.book(job("Helping", :a, 10, 10))
    mia.client.send(abe.escorting())
    expect abe.entry().is_confirmed
    expect abe.refusal(abe.moving(beneath)).contains("Mia's “Hoisting”")
  })
}

test "moving keeps someone confirmed only while their mechanic's floors include theirs" {
  play(() => {
    (wes, mia) = (pencilled_wes(), hire("Mia", :mechanic))
    mia.client.send(wes.escorting())
    mia.client.send(mia.moving(job("Rails", :a, 3, 7)))
    wes.client.send(wes.moving(job("Brackets", :a, 3, 7)))
    expect wes.entry().is_confirmed

    parting = each(mia.moving(job("Rails", :a, 4, 7)), wes.moving(job("Brackets", :b, 3, 7)))
    the_foreman().client.send(parting)
    expect wes.entry().status == "Back in pencil, because Mia's floors no longer include these."
  })
}

test "nobody goes on relying on someone who has left, or is no longer a mechanic" {
  play(() => {
    (wes, mia) = (pencilled_wes(), hire("Mia", :mechanic))
    mia.client.send(wes.escorting())
    the_foreman().client.send(
      each(
        Server.people.set_left(mia.id, Seen.of(some(Trade.mechanic)), true),
        Server.people.set_trade(mia.id, Seen.of(some(Trade.mechanic)), :apprentice),
      )
    )
    expect wes.entries().size == 1 and not wes.entry().is_confirmed
  })
}

test "nobody is left relying on a mechanic who signs up just as they stop being one" {
  play(() => {
    (foreman, wes, mia) = (the_foreman(), pencilled_wes(), hire("Mia", :mechanic))
    demotion = Server.people.set_trade(mia.id, Seen.of(some(Trade.mechanic)), :apprentice)
    attempts = [(foreman, demotion), (mia, wes.escorting())]
    simulate(only: [], () => {
      replies = tasks.map_index(2, i => attempts[i].0.client.post_call(attempts[i].1))
      expect replies[0].status() == 200 and wes.entries().size == 1
      expect (replies[1].status(), wes.entry().status[..]) is (
        200,
        "Back in pencil, because Mia withdrew.",
      ) | (403, "Pencilled in until a mechanic signs up.")
    })
  })
}

test "a new mechanic whose place is still in pencil is told what will let them accompany" {
  play(() => {
    (wes, abe) = (pencilled_wes(), hire("Abe", :apprentice))
    abe.book(job("Helping", :a, 4, 6))
    promotion = Server.people.set_trade(abe.id, Seen.of(some(Trade.apprentice)), :mechanic)
    the_foreman().client.send(promotion)
    expect abe.refusal(wes.escorting())
      == "You claimed your own place before you were a mechanic. Withdraw it first."
    abe.withdraw()
    abe.client.send(wes.escorting())
  })
}
