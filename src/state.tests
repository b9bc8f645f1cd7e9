// These tests break each rule on purpose. The mutations never do, so nothing else would notice if
// a rule were weakened or removed.

import ../share/tower { Job }
import ./sheet { Booking, PencilReason, Standing }
import ./site_crew { job }

// Mia and Max are mechanics, and Wes, Abe and Eli aren't. Eli is pencilled in for shift 2.
fn sample_state() -> State {
  var sample = State {}
  sample.crew.put("mia", Worker { name: "Mia", trade: :mechanic })
  sample.crew.put("max", Worker { name: "Max", trade: :mechanic })
  for id in ["wes", "abe"] {
    sample.crew.put(id, Worker { name: "Someone", trade: :welder })
  }

  sample.crew.put("eli", Worker { name: "Eli", trade: :electrician })
  force(edit sample, "eli", :pencilled(:no_escort_yet), shift: 2)
  sample
}

// Returns the name of the first rule that stops `user_id` from making this edit, if any does.
fn broken_by(user_id: Str, make_edit: fn(edit State)) -> Text? {
  broken_from(sample_state(), user_id, make_edit)
}

fn broken_from(before: State, user_id: Str, make_edit: fn(edit State)) -> Text? {
  role: Role = if user_id == "foreman" { :foreman } else { :member }
  var after = copy before, tx = saved_state.fake_tx(user_id, Moment.epoch(), role.rank())
  make_edit(edit after)
  saved_state.run_rules(before, after, edit tx)
  tx.broken_rule.map(rule => "{rule.text()}")
}

test "only the foreman gives out trades" {
  rule = "only the foreman gives out trades"
  promoted = Worker { name: "Eli", trade: :mechanic }
  renamed = Worker { name: "Elias", trade: :electrician }
  expect broken_by("foreman", db => db.crew.put("eli", promoted)) is none
  expect broken_by("eli", db => db.crew.put("eli", renamed)) is none
  expect broken_by("eli", db => db.crew.put("eli", promoted)) == rule
  expect broken_by("new", db => db.crew.put("new", promoted)) == rule
  expect broken_by("mia", db => db.crew.put("eli", renamed)) == rule
  expect broken_by(each("mia", "max"), db => db.crew.remove("max")) == rule

  var before = sample_state()
  before.crew.put("lee", Worker { ..renamed, has_left: true })
  expect broken_from(before, "lee", db => db.crew.put("lee", renamed)) == rule
}

const rails = job("Rails", :d, 2, 5)

// Saves a booking with none of a mutation's checks. Shift 0 is the one under way.
fn force(
  edit db: State,
  id: Str,
  standing: Standing,
  shift: Int = 0,
  is_overhead: Bool = false,
  work: Job = rails,
) {
  var forced = db.sheets.get(shift) else Sheet {}
  forced.bookings[id] = Booking { job: work, standing, is_overhead }
  db.sheets.put(shift, forced)
}

// Removes a booking from shift 0, and does nothing for those who relied on it.
fn force_out(edit db: State, id: Str) {
  _ = db.sheets.update(0, saved => { _ = saved.bookings.swap_remove(id) })
}

// In shift 0, Mia is accompanying Eli.
fn escorted_state() -> State {
  var escorted = sample_state()
  force(edit escorted, "mia", :mechanic)
  force(edit escorted, "eli", :accompanied("mia"))
  escorted
}

test "a shaft takes nobody beyond its headcount" {
  count = each(3, 4)
  broken = broken_by("foreman", db => {
    force(edit db, "max", :mechanic, shift: 1)
    for id in ["eli", "wes", "abe"][..count - 1] {
      force(edit db, id, :pencilled(:no_escort_yet), shift: 1)
    }
  })

  expect if count == 3 {
    broken is none
  } else {
    broken == "a shaft takes nobody beyond its headcount"
  }
}

test "the headcount is the one that the foreman set, for that shaft alone" {
  rule = "a shaft takes nobody beyond its headcount"
  var before = escorted_state()
  before.headcounts[:d] = 2
  before.headcounts[:c] = 1
  elsewhere = job("Doors", :c, 1, 1)
  expect broken_from(before, "max", db => force(edit db, "max", :mechanic)) == rule
  expect broken_from(before, "max", db => force(edit db, "max", :mechanic, work: elsewhere)) is none

  force(edit before, "max", :mechanic, work: elsewhere)
  expect broken_from(before, "max", db => force(edit db, "max", :mechanic)) == rule
}

test "no headcount falls below what a coming half day needs" {
  rule = "no headcount falls below what a coming half day needs"
  var before = sample_state()
  before.headcounts[:d] = 6
  shift = each(-1, 0, 1, 1000)
  for id in ["mia", "max"] { force(edit before, id, :mechanic, shift: shift) }
  for id in ["eli", "wes"] {
    force(edit before, id, :pencilled(:no_escort_yet), shift: shift)
  }

  expect broken_from(before, "foreman", db => { db.headcounts[:d] = 4 }) is none
  expect broken_from(before, "foreman", db => { db.headcounts[:c] = 0 }) is none

  lowered = broken_from(before, "foreman", db => { db.headcounts[:d] = 3 })
  reset = broken_from(before, "foreman", db => db.headcounts.clear())
  for broken in [lowered, reset] {
    expect if shift < 0 { broken is none } else { broken == rule }
  }
}

// At the epoch it's 16:00 on the day before in Los Angeles, so shift -1 hasn't ended there.
fn set_clock_back(edit db: State) { db.time_zone = "America/Los_Angeles" }

test "a half day that the clock reopens has to fit the headcounts" {
  var before = sample_state()
  for id in ["mia", "max"] { force(edit before, id, :mechanic, shift: -1) }
  expect broken_from(before, "foreman", set_clock_back) is none
  before.headcounts[:d] = 1
  expect broken_from(before, "foreman", set_clock_back)
    == "no headcount falls below what a coming half day needs"
}

test "no booking, headcount or clock takes the last place in a shaft that has no mechanic" {
  (booking_rule, setup_rule) = (
    "a shaft's last place is kept for a mechanic",
    "no headcount falls below what a coming half day needs",
  )
  var before = sample_state()
  force(edit before, "wes", :pencilled(:no_escort_yet), shift: 2)
  expect broken_from(before, "mia", db => force(edit db, "mia", :mechanic, shift: 2)) is none
  expect broken_from(
    before,
    "abe",
    db => force(edit db, "abe", :pencilled(:no_escort_yet), shift: 2),
  ) == booking_rule
  expect broken_from(before, "foreman", db => { db.headcounts[:d] = 2 }) == setup_rule

  // A shaft that an earlier release left like that stops nothing else.
  before.headcounts[:d] = 2
  expect broken_from(before, "foreman", db => { db.headcounts[:c] = 0 }) is none
  expect broken_from(
    before,
    "mia",
    db => force(edit db, "mia", :mechanic, shift: 2, work: job("Doors", :c, 1, 1)),
  ) is none

  for id in ["eli", "wes"] {
    force(edit before, id, :pencilled(:no_escort_yet), shift: -1)
  }

  expect broken_from(before, "foreman", set_clock_back) == setup_rule
}

test "a half day that has ended can't be changed" {
  expect broken_by("foreman", db => force(edit db, "mia", :mechanic, shift: -1))
    == "a half day that has ended can't be changed"
}

test "nobody is confirmed beneath overhead work" {
  broken = broken_by("foreman", db => {
    force(edit db, "mia", :mechanic, is_overhead: true)
    force(edit db, "max", :mechanic)
  })

  expect broken == "nobody is confirmed beneath overhead work"
}

test "it makes no difference whether the overhead work or the place beneath it came first" {
  (work, is_beneath) = each(
    (job("Doors", :d, 0, 0), true),
    (job("Doors", :d, 4, 8), true),
    (job("Doors", :d, 5, 8), false),
    (job("Doors", :c, 0, 0), false),
  )
  var before = sample_state()
  if each(true, false) {
    force(edit before, "mia", :mechanic, is_overhead: true)
  } else {
    force(edit before, "max", :mechanic, work: work)
  }

  broken = broken_from(before, "foreman", db => {
    force(edit db, "mia", :mechanic, is_overhead: true)
    force(edit db, "max", :mechanic, work: work)
  })

  expect if is_beneath {
    broken == "nobody is confirmed beneath overhead work"
  } else {
    broken is none
  }
}

test "not even a mechanic and their own guest, on the same floors, are beneath one another" {
  (id, standing) = each(("mia", Standing.mechanic), ("eli", Standing.accompanied("mia")))
  broken =
    broken_from(escorted_state(), "foreman", db => force(edit db, id, standing, is_overhead: true))
  expect broken == "nobody is confirmed beneath overhead work"
}

test "whoever is accompanied has their mechanic with them" {
  rule = "whoever is accompanied has their mechanic with them"
  expect broken_by("foreman", db => force(edit db, "eli", :accompanied("max"))) == rule
  expect broken_by("foreman", db => force(edit db, "eli", :accompanied("eli"))) == rule

  before = escorted_state()
  expect broken_from(before, "foreman", db => force(edit db, "wes", :accompanied("mia"))) is none
  expect broken_from(before, "foreman", db => force(edit db, "wes", :accompanied("eli"))) == rule
}

test "a mechanic in another shaft, or on too few floors, isn't with them" {
  (id, standing, work) = each(
    ("mia", Standing.mechanic, job("Rails", :c, 2, 5)),
    ("mia", Standing.mechanic, job("Rails", :d, 3, 5)),
    ("mia", Standing.mechanic, job("Rails", :d, 2, 4)),
    ("eli", Standing.accompanied("mia"), job("Rails", :c, 2, 5)),
    ("eli", Standing.accompanied("mia"), job("Rails", :d, 1, 5)),
    ("eli", Standing.accompanied("mia"), job("Rails", :d, 2, 6)),
  )
  expect broken_from(escorted_state(), id, db => force(edit db, id, standing, work: work))
    == "whoever is accompanied has their mechanic with them"
}

test "a mechanic is with overhead work if they have its highest floor, until the mark is cleared" {
  rule = "whoever is accompanied has their mechanic with them"
  var before = escorted_state()
  force(edit before, "eli", :accompanied("mia"), is_overhead: true)
  force(edit before, "mia", :mechanic, work: job("Rails", :d, 5, 5))
  (wider, apart) = (job("Rails", :d, 5, 8), each(job("Rails", :d, 6, 8), job("Rails", :c, 5, 5)))
  expect broken_from(before, "mia", db => force(edit db, "mia", :mechanic, work: wider)) is none
  expect broken_from(before, "mia", db => force(edit db, "mia", :mechanic, work: apart)) == rule
  expect broken_from(before, "foreman", db => force(edit db, "eli", :accompanied("mia"))) == rule
}

test "when a mechanic's place goes, their guest keeps the same place, in pencil" {
  rule = "when a mechanic's place goes, their guests go back to pencil"
  before = escorted_state()
  expect broken_from(before, "foreman", db => force_out(edit db, "mia")) == rule
  expect broken_from(before, "foreman", db => db.sheets.remove(0)) == rule

  moved = broken_from(before, "foreman", db => {
    force_out(edit db, "mia")
    force(edit db, "eli", :pencilled(:escort_withdrew("mia")), work: job("Rails", :d, 2, 4))
  })

  expect moved == rule
}

type Parting = withdraws | hands_over | moves | stops

// Mia parts from Eli, who is put back in pencil with this reason.
fn part(edit db: State, how: Parting, reason: PencilReason) {
  match how {
    :withdraws => force_out(edit db, "mia")
    :hands_over => {
      force_out(edit db, "mia")
      force(edit db, "max", :mechanic)
    }
    :moves => force(edit db, "mia", :mechanic, work: job("Rails", :d, 3, 5))
    :stops => {}
  }

  force(edit db, "eli", :pencilled(reason))
  if how is :withdraws { db.notices.put(("eli", 0), notice("eli", "Mia withdrew")) }
  if how is :hands_over {
    db.notices.put(("eli", 0), notice("eli", "Mia's place was handed over to Max"))
  }
}

fn notice(owner: Str, why: Str, sent: Moment = Moment.epoch()) -> Private<Notice> {
  Private(owner, Notice { text: "Back in pencil, because {why}.", sent, step: 0 })
}

test "the guest gets a new notice for that half day, which they can read and names their mechanic" {
  (key, wrong) = each(
    (("eli", 0), notice("eli", "Max withdrew")),
    (("eli", 0), notice("eli", "Mia's place was handed over to Max")),
    (("eli", 0), notice("wes", "Mia withdrew")),
    (("eli", 0), notice("eli", "Mia withdrew", sent: Moment.epoch() - 1h)),
    (("eli", 1), notice("eli", "Mia withdrew")),
    (("wes", 0), notice("wes", "Mia withdrew")),
  )
  broken = broken_from(escorted_state(), each("mia", "foreman"), db => {
    part(edit db, :withdraws, :escort_withdrew("mia"))
    db.notices.remove(("eli", 0))
    db.notices.put((key.0, key.1), wrong)
  })

  expect broken == "when a mechanic's place goes, their guests are told"
}

test "after a handover, that notice names the stand-in too" {
  broken = broken_from(escorted_state(), "foreman", db => {
    part(edit db, :hands_over, :escort_handed_over("mia", "max"))
    db.notices.put(
      ("eli", 0),
      notice("eli", each("Mia withdrew", "Mia's place was handed over to Eli")),
    )
  })

  expect broken == "when a mechanic's place goes, their guests are told"
}

fn reason_for(how: Parting, mechanic_id: Str) -> PencilReason {
  match how {
    :withdraws => :escort_withdrew(mechanic_id)
    :hands_over => :escort_handed_over(mechanic_id, "max")
    :moves => :moved_apart(mechanic_id)
    :stops => :escort_stopped(mechanic_id)
  }
}

test "only the true reason for the pencil is saved" {
  how = each(Parting.all)
  reason = each(
    [
      PencilReason.no_escort_yet,
      :escort_handed_over("mia", "eli"),
      :escort_handed_over("mia", "wes"),
    ] + Parting.all.flat_map(it => [reason_for(it, "mia"), reason_for(it, "max")])
  )
  sender = if how is :hands_over { "foreman" } else { each("mia", "foreman") }
  broken = broken_from(escorted_state(), sender, db => part(edit db, how, reason))
  if reason == reason_for(how, "mia") {
    expect broken is none
  } else if how is :withdraws | :hands_over {
    expect broken == "when a mechanic's place goes, their guests go back to pencil"
  } else {
    expect broken == "a place that goes back to pencil has the true reason"
  }
}

test "a reason can't be rewritten later, or given to a mechanic's own place" {
  rule = "a place that goes back to pencil has the true reason"
  blamed: Standing = :pencilled(:escort_withdrew("max"))
  var before = sample_state()
  force(edit before, "mia", :mechanic)
  expect broken_from(before, "foreman", db => force(edit db, "eli", blamed, shift: 2)) == rule
  expect broken_from(before, "foreman", db => force(edit db, "mia", blamed)) == rule
}

test "a mechanic accompanies two people at most" {
  var before = escorted_state()
  before.headcounts[:d] = 6
  force(edit before, "max", :mechanic)
  force(edit before, "wes", :accompanied("mia"))
  expect broken_from(before, "foreman", db => force(edit db, "abe", :accompanied("max"))) is none
  expect broken_from(before, "foreman", db => force(edit db, "abe", :accompanied("mia")))
    == "a mechanic accompanies two people at most"

  all_at_once = broken_by("foreman", db => {
    db.headcounts[:d] = 6
    force(edit db, "mia", :mechanic)
    for id in ["eli", "wes", "abe"] { force(edit db, id, :accompanied("mia")) }
  })

  expect all_at_once == "a mechanic accompanies two people at most"
}

test "only the foreman can change someone else's booking" {
  rule = "only the foreman can change someone else's booking"
  expect broken_by("mia", db => force(edit db, "max", :mechanic)) == rule
  expect broken_by("mia", db => db.sheets.remove(2)) == rule
  expect broken_by("mia", db => move_eli(edit db)) == rule
  expect broken_by(each("eli", "foreman"), db => move_eli(edit db)) is none
  expect broken_by("mia", db => put_eli_in_a_run(edit db)) == rule
}

fn put_eli_in_a_run(edit db: State) {
  _ = db.sheets.update(2, saved => {
    for _, edit booking in saved.bookings { booking.run = 7 }
  })
}

test "a mechanic can sign up only themselves, and can't take over from another" {
  rule = "only the foreman can change someone else's booking"
  var before = escorted_state()
  force(edit before, "max", :mechanic)
  expect broken_from(before, "max", db => force(edit db, "eli", :accompanied("max"))) == rule
  expect broken_from(before, "max", db => force(edit db, "eli", :pencilled(:escort_stopped("mia"))))
    == rule

  force(edit before, "eli", :pencilled(:no_escort_yet))
  expect broken_from(before, "max", db => force(edit db, "eli", :accompanied("max"))) is none
  expect broken_from(before, "max", db => force(edit db, "eli", :accompanied("mia"))) == rule
}

test "nobody can confirm themselves by naming a mechanic who hasn't signed up" {
  rule = "a mechanic only accompanies those they signed up for"
  var before = escorted_state()
  force(edit before, "max", :mechanic, work: job("Rails", :d, 0, 8))
  before.headcounts[:d] = 6
  expect broken_from(before, "wes", db => force(edit db, "wes", :accompanied("mia"))) == rule
  expect broken_from(before, "eli", db => force(edit db, "eli", :accompanied("max"))) == rule

  narrower = job("Rails", :d, 3, 4)
  expect broken_from(
    before,
    "eli",
    db => force(edit db, "eli", :accompanied("mia"), work: narrower),
  ) is none

  force(edit before, "eli", :pencilled(:escort_stopped("mia")))
  expect broken_from(before, "eli", db => force(edit db, "eli", :accompanied("mia"))) == rule
  expect broken_from(before, "mia", db => force(edit db, "eli", :accompanied("mia"))) is none
}

fn move_eli(edit db: State) {
  _ = db.sheets.update(2, saved => saved.change_job("eli", job("Rails", :a, 2, 5)))
}

test "only the foreman marks overhead work" {
  expect broken_by("mia", db => force(edit db, "mia", :mechanic, is_overhead: true))
    == "only the foreman marks overhead work"
}

test "only the foreman clears a mark, though its holder can move the job or withdraw it" {
  rule = "only the foreman marks overhead work"
  var before = sample_state()
  force(edit before, "mia", :mechanic, is_overhead: true)
  expect broken_from(before, "foreman", db => force(edit db, "mia", :mechanic)) is none
  expect broken_from(before, "mia", db => force(edit db, "mia", :mechanic)) == rule
  expect broken_from(before, "max", db => force(edit db, "mia", :mechanic))
    == "only the foreman can change someone else's booking"

  work = job("Doors", :a, 1, 1)
  expect broken_from(before, "mia", db => force(edit db, "mia", :mechanic, work: work)) == rule
  expect broken_from(
    before,
    "mia",
    db => force(edit db, "mia", :mechanic, is_overhead: true, work: work),
  ) is none
  expect broken_from(before, "mia", db => force_out(edit db, "mia")) == rule

  withdrawn = broken_from(before, "mia", db => {
    force_out(edit db, "mia")
    keep_mark(edit db, "mia")
  })

  expect withdrawn is none
}

fn keep_mark(edit db: State, id: Str) {
  var forced = db.sheets.get(0) else Sheet {}
  forced.kept_marks.add(id)
  db.sheets.put(0, forced)
}

test "a mark that's kept after a withdrawal is the foreman's too" {
  rule = "only the foreman marks overhead work"
  expect broken_by(each("mia", "max"), db => keep_mark(edit db, "mia")) == rule

  var before = sample_state()
  keep_mark(edit before, "mia")
  expect broken_from(before, "foreman", db => db.sheets.remove(0)) is none
  expect broken_from(before, each("mia", "max"), db => db.sheets.remove(0)) == rule
  expect broken_from(before, "mia", db => force(edit db, "mia", :mechanic)) == rule
  expect broken_from(before, "mia", db => force(edit db, "mia", :mechanic, is_overhead: true))
    is none
}

test "only a mechanic is confirmed alone" {
  expect broken_by("mia", db => force(edit db, "mia", :mechanic)) is none
  expect broken_by(each("eli", "foreman"), db => force(edit db, "eli", :mechanic))
    == "only a mechanic is confirmed alone"
}

fn take_off_site(edit db: State, id: Str) {
  _ = db.crew.update(id, worker => { worker.has_left = true })
}

fn demote_mia(edit db: State) {
  _ = db.crew.update("mia", worker => { worker.trade = :apprentice })
}

test "nobody who has left, or hasn't been let in, is given a place" {
  var before = sample_state()
  take_off_site(edit before, "mia")
  before.crew.put("new", Worker { name: "Newcomer" })
  id = each("mia", "new", "stranger")
  expect broken_from(before, "foreman", db => force(edit db, id, :mechanic))
    == "only a mechanic is confirmed alone"
  expect broken_from(before, "foreman", db => force(edit db, id, :pencilled(:no_escort_yet)))
    == "only someone on site is given a place"
}

test "nobody keeps a coming place that they may no longer hold" {
  rule = "nobody keeps a coming place that they may no longer hold"
  expect broken_by("foreman", db => take_off_site(edit db, "eli")) == rule

  var before = sample_state()
  force(edit before, "mia", :mechanic, shift: each(0, 1000))
  expect broken_from(before, "foreman", db => take_off_site(edit db, "max")) is none
  expect broken_from(before, "foreman", db => take_off_site(edit db, "mia")) == rule
  expect broken_from(before, "foreman", db => db.crew.remove("mia")) == rule
  expect broken_from(before, "foreman", demote_mia) == rule
}

test "they keep a place that has ended, as long as the clock doesn't reopen it" {
  var before = sample_state()
  force(edit before, "mia", :mechanic, shift: -1)
  expect broken_from(before, "foreman", demote_mia) is none
  if each(true, false) { demote_mia(edit before) } else { take_off_site(edit before, "mia") }
  expect broken_from(before, "foreman", set_clock_back)
    == "nobody keeps a coming place that they may no longer hold"
}

test "only the foreman sets headcounts and the clock" {
  rule = "only the foreman sets headcounts and the clock"
  expect broken_by("mia", db => { db.headcounts[:a] = 6 }) == rule
  expect broken_by("mia", db => { db.time_zone = "Asia/Tokyo" }) == rule
}
