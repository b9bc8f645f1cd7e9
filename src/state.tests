// These tests break each rule on purpose. The mutations never do, so nothing else would notice if
// a rule were weakened or removed.

import ./sheet { Booking, Standing }
import ./site_crew { job }

// Mia and Max are mechanics, and Eli is an electrician, who is pencilled in for shift 2.
fn sample_state() -> State {
  var sample = State {}
  for id in ["mia", "max"] {
    sample.crew.put(id, Worker { name: "Someone", trade: :mechanic })
  }

  sample.crew.put("eli", Worker { name: "Eli", trade: :electrician })
  force(edit sample, "eli", :pencilled(:no_escort_yet), shift: 2)
  sample
}

// Returns the name of the first rule that stops `user_id` from making this edit, if any does.
fn broken_by(user_id: Str, make_edit: fn(edit State)) -> Text? {
  role: Role = if user_id == "foreman" { :foreman } else { :member }
  before = sample_state()
  var after = copy before, tx = saved_state.fake_tx(user_id, Moment.epoch(), role.rank())
  make_edit(edit after)
  saved_state.run_rules(before, after, edit tx)
  tx.broken_rule.map(rule => "{rule.text()}")
}

test "only the foreman gives out trades" {
  rule = "only the foreman gives out trades"
  promoted = Worker { name: "Eli", trade: :mechanic }
  renamed = Worker { name: "Elias", trade: :electrician }
  expect broken_by("foreman", db => db.crew.put("eli", promoted)) is none
  expect broken_by("eli", db => db.crew.put("eli", renamed)) is none
  expect broken_by("eli", db => db.crew.put("eli", promoted)) == rule
  expect broken_by("new", db => db.crew.put("new", promoted)) == rule
  expect broken_by("mia", db => db.crew.put("eli", renamed)) == rule
}

// Saves a booking in Shaft D with none of a mutation's checks. Shift 0 is the one under way.
fn force(edit db: State, id: Str, standing: Standing, shift: Int = 0, is_overhead: Bool = false) {
  var forced = db.sheets.get(shift) else Sheet {}
  forced.bookings[id] = Booking { job: job("Rails", :d, 2, 5), standing, is_overhead }
  db.sheets.put(shift, forced)
}

test "a shaft takes nobody beyond its headcount" {
  count = each(3, 4)
  broken = broken_by("foreman", db => {
    for number in 0..count {
      force(edit db, "visitor {number}", :pencilled(:no_escort_yet), shift: 1)
    }
  })

  expect if count == 3 {
    broken is none
  } else {
    broken == "a shaft takes nobody beyond its headcount"
  }
}

test "a half day that has ended can't be changed" {
  expect broken_by("foreman", db => force(edit db, "mia", :mechanic, shift: -1))
    == "a half day that has ended can't be changed"
}

test "nobody is confirmed beneath overhead work" {
  broken = broken_by("foreman", db => {
    force(edit db, "mia", :mechanic, is_overhead: true)
    force(edit db, "max", :mechanic)
  })

  expect broken == "nobody is confirmed beneath overhead work"
}

test "whoever is accompanied has their mechanic with them" {
  expect broken_by("foreman", db => force(edit db, "eli", :accompanied("max")))
    == "whoever is accompanied has their mechanic with them"
}

test "a mechanic accompanies two people at most" {
  broken = broken_by("foreman", db => {
    db.headcounts[:d] = 6
    force(edit db, "mia", :mechanic)
    for id in ["eli", "wes", "abe"] { force(edit db, id, :accompanied("mia")) }
  })

  expect broken == "a mechanic accompanies two people at most"
}

test "only the foreman can change someone else's booking" {
  rule = "only the foreman can change someone else's booking"
  expect broken_by("mia", db => force(edit db, "max", :mechanic)) == rule
  expect broken_by("mia", db => db.sheets.remove(2)) == rule
  expect broken_by("mia", db => move_eli(edit db)) == rule
  expect broken_by(each("eli", "foreman"), db => move_eli(edit db)) is none
}

fn move_eli(edit db: State) {
  _ = db.sheets.update(2, saved => saved.change_job("eli", job("Rails", :a, 2, 5)))
}

test "only the foreman marks overhead work" {
  expect broken_by("mia", db => force(edit db, "mia", :mechanic, is_overhead: true))
    == "only the foreman marks overhead work"
}

test "only a mechanic is confirmed alone" {
  expect broken_by("mia", db => force(edit db, "mia", :mechanic)) is none
  expect broken_by(each("eli", "foreman"), db => force(edit db, "eli", :mechanic))
    == "only a mechanic is confirmed alone"
}

test "only the foreman sets headcounts and the clock" {
  rule = "only the foreman sets headcounts and the clock"
  expect broken_by("mia", db => { db.headcounts[:a] = 6 }) == rule
  expect broken_by("mia", db => { db.time_zone = "Asia/Tokyo" }) == rule
}
