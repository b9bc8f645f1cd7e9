import tasks
import server/scenarios
import ../share/shifts { march }
import ./main { play }
import ./places
import ./site_crew { hire, job, the_foreman }
import ./stock_rosters { marked_mia }

with scenarios

const on_8_to_10 = job("Hoisting", :a, 8, 10)

test "overhead work closes every floor below its highest, and the refusal names it" {
  play(() => {
    (_, late) = (marked_mia(on_8_to_10), hire("Lee", each(:mechanic, :welder)))
    (lowest, highest) = each((0, 0), (9, 9), (9, 14))
    expect late.refusal(late.booking(job("Doors", :a, lowest, highest)))
      == "Those floors are closed by overhead work: Mia's “Hoisting” (Shaft A, floors 8–10)."
  })
}

test "it leaves open its highest floor and those above, other shafts, and other half days" {
  play(() => {
    (_, max) = (marked_mia(on_8_to_10), hire("Max", :mechanic))
    max.book(job("Doors", :a, 0, 3), march(1, :afternoon))
    max.book(each(job("Doors", :a, 10, 14), job("Doors", :b, 0, 3)))
    expect max.entry().is_confirmed
  })
}

test "a job can't be marked overhead above a confirmed place that came first" {
  play(() => {
    (max, mia) = (hire("Max", :mechanic), hire("Mia", :mechanic))
    max.book(job("Buffers", :a, 0, 0))
    mia.book(on_8_to_10)
    expect the_foreman().refusal(mia.marking())
      == "Max's “Buffers” (Shaft A, the pit) would be beneath overhead work: Mia's “Hoisting” (Shaft A, floors 8–10)."
  })
}

test "if a mark and a claim beneath it arrive together, just one is saved" {
  play(() => {
    (foreman, max, mia) = (the_foreman(), hire("Max", :mechanic), hire("Mia", :mechanic))
    mia.book(on_8_to_10)
    attempts = [(copy foreman, mia.marking()), (copy max, max.booking(job("Buffers", :a, 0, 0)))]
    simulate(only: [], () => {
      replies = tasks.map_index(2, i => attempts[i].0.client.post_call(attempts[i].1))
      expect replies.count(reply => reply.status() == 200) == 1
    })
  })
}

test "only the foreman sets or clears the mark, and clearing it opens the floors" {
  play(() => {
    (mia, max) = (marked_mia(on_8_to_10), hire("Max", :mechanic))
    clearing = Server.places.set_overhead(mia.place(), false)
    expect mia.client.send(clearing) fails e and e.kind is :forbidden
    the_foreman().client.send(clearing)
    max.book(job("Buffers", :a, 0, 0))
    expect max.client.send(max.marking()) fails e and e.kind is :forbidden
  })
}

test "overhead work can't be moved above someone, nor someone beneath it" {
  play(() => {
    (mia, max) = (marked_mia(on_8_to_10), hire("Max", :mechanic))
    max.book(job("Doors", :a, 10, 11))
    expect mia.refusal(mia.moving(job("Hoisting", :a, 8, 11))).starts_with("Max's “Doors”")
    expect max.refusal(max.moving(job("Doors", :a, 9, 11))).contains("Mia's “Hoisting”")
  })
}

test "a mark follows its holder when they move, or withdraw and claim again" {
  play(() => {
    (mia, max, lifting) = (marked_mia(on_8_to_10), hire("Max", :mechanic), job("Lifting", :b, 3, 4))
    mia.client.send(mia.moving(lifting))
    expect mia.entry().place.is_overhead
    mia.withdraw()
    mia.book(lifting)
    expect max.refusal(max.booking(job("Buffers", :b, 0, 0)))
      == "Those floors are closed by overhead work: Mia's “Lifting” (Shaft B, floors 3–4)."
  })
}

test "withdrawn overhead work can't come back above someone who has moved in meanwhile" {
  play(() => {
    (mia, max) = (marked_mia(on_8_to_10), hire("Max", :mechanic))
    mia.withdraw()
    max.book(job("Buffers", :a, 0, 0))
    expect mia.refusal(mia.booking(on_8_to_10))
      == "Max's “Buffers” (Shaft A, the pit) would be beneath overhead work: Mia's “Hoisting” (Shaft A, floors 8–10)."
  })
}

const boarding = job("Boarding the pit", :a, 0, 14)

test "a drywaller can't claim the floors beneath hoisting, but can work from its highest" {
  play(() => {
    (mia, dot) = (hire("Mia", :mechanic), hire("Dot", :drywaller))
    mia.book(job("Hoisting", :a, 0, 14))
    the_foreman().client.send(mia.marking())
    expect dot.refusal(dot.booking(boarding))
      == "Those floors are closed by overhead work: Mia's “Hoisting” (Shaft A, pit to floor 14)."
    dot.book(job("Boarding", :a, 14, 14))
    mia.client.send(dot.escorting())
    expect dot.entry().is_confirmed
  })
}

test "hoisting can't be marked above a drywaller whom its own mechanic accompanies" {
  play(() => {
    (mia, dot) = (hire("Mia", :mechanic), hire("Dot", :drywaller))
    mia.book(job("Hoisting", :a, 0, 14))
    dot.book(boarding)
    mia.client.send(dot.escorting())
    expect the_foreman().refusal(mia.marking())
      == "Dot's “Boarding the pit” (Shaft A, pit to floor 14) would be beneath overhead work: Mia's “Hoisting” (Shaft A, pit to floor 14)."
  })
}
