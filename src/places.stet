// Claiming a place in a shaft, changing it, and giving it up. Each `after_` function returns the
// half day's sheet as its step would leave it, and saves nothing.
import calls { Seen }
import server/backend { Staff, Tx }
import ../share/shifts { Shift }
import ../share/tower { Job, Shaft }
import ./access
import ./hazards
import ./safety
import ./saving
import ./sheet { Booking, Sheet }
import ./state { State }
import ./wording

// A booking as someone saw it. Their screen may be out of date, so the page passes this back in
// place of an id, and the mutation refuses if any of it has changed since.
pub data Place { shift: Shift, person_id: Text, job: Job, is_overhead: Bool, run: Int? = none }

pub fn Place.new(shift: Shift, person_id: Str, booking: Booking) -> Place {
  Place { shift, person_id, job: booking.job, is_overhead: booking.is_overhead, run: booking.run }
}

export mutation book(edit db: State, edit tx: Tx, shift: Shift, person_id: Text, job: Job) {
  saving.save(edit db, tx, shift, after_claim(db, tx, shift, person_id, job))
}

pub fn after_claim(
  db: State,
  tx: Tx,
  shift: Shift,
  person_id: Str,
  job: Job,
  run: Int? = none,
) -> Sheet {
  claim if succeeds { saving.is_fit_to_offer(db, tx, shift, result) }

  access.check_may_change(db, tx, person_id)
  var proposed = saving.open_sheet(db, tx.now, shift)
  add_claim(db, edit proposed, person_id, job, run)
  proof saving.meets_each_rule(db, tx, shift, proposed)
  proposed
}

// Gives this person the place, unless they couldn't claim it.
pub fn add_claim(db: State, edit proposed: Sheet, person_id: Str, job: Job, run: Int?) {
  claim if succeeds {
    not (old proposed).bookings.has(person_id)
      and proposed.bookings.get(person_id) is some(added)
      and added.job == job
      and added.run == run
      and added.is_overhead == (old proposed).kept_marks.has(person_id)
      and added.standing is not :accompanied(_)
  }

  claim every id: Text {
    id == person_id
      or (proposed.bookings.get(id) == (old proposed).bookings.get(id)
        and proposed.kept_marks.has(id) == (old proposed).kept_marks.has(id))
  }

  if proposed.bookings.get(person_id) is some(held) {
    fail calls.invalid(
      "{db.name_of(person_id)} already has “{held.job.title}” that half day, in {held.job.place_text()}."
    )
  }

  trade = db.trade_of(person_id) else fail calls.invalid("That person isn't on site.")
  proposed.add(person_id, trade, job, run)
  check_floors_open(db, proposed, person_id)
  check_room_for_mechanic(db, proposed, job.shaft)
}

export mutation change(
  edit db: State,
  edit tx: Tx,
  shift: Shift,
  person_id: Text,
  seen: Seen<Job?>,
  job: Job,
) {
  saving.save(edit db, tx, shift, after_change(db, tx, shift, person_id, seen, job))
}

pub fn after_change(
  db: State,
  tx: Tx,
  shift: Shift,
  person_id: Str,
  seen: Seen<Job?>,
  job: Job,
) -> Sheet {
  claim if succeeds { saving.is_fit_to_offer(db, tx, shift, result) }
  claim if succeeds {
    result.bookings.get(person_id) is some(now)
      and now.job == job
      and now.run == db.sheet(shift).bookings.get(person_id)?.run
  }

  access.check_may_change(db, tx, person_id)
  var proposed = saving.open_sheet(db, tx.now, shift)
  old_job = find_booking(proposed, person_id).job
  seen.check_unchanged(some(old_job))
  proposed.change_job(person_id, job)
  if not job.has_same_floors(old_job) { check_floors_open(db, proposed, person_id) }
  if job.shaft != old_job.shaft { check_room_for_mechanic(db, proposed, job.shaft) }
  proof saving.meets_each_rule(db, tx, shift, proposed)
  proposed
}

fn check_floors_open(db: State, proposed: Sheet, person_id: Str) {
  if hazards.work_above(proposed, person_id, find_booking(proposed, person_id)) is some(above) {
    fail calls.invalid(
      "Those floors are closed by overhead work: {wording.job_of(db, proposed, above)}."
    )
  }
}

// A shaft that's overfull is left for `saving.save` to refuse.
fn check_room_for_mechanic(db: State, proposed: Sheet, shaft: Shaft) {
  if proposed.room_in(shaft, db.headcount(shaft)) is :kept_place_taken {
    fail calls.invalid("The last place in {shaft.label} is kept for a mechanic, since it has none.")
  }
}

// `warned_of` has the ids of those whom the page's warning named.
export mutation withdraw(
  edit db: State,
  edit tx: Tx,
  seen: Seen<Place>,
  warned_of: List<Text> = [],
) {
  spec shift = seen.value.shift
  claim if succeeds {
    safety.pencils_in_only(warned_of, (old db).sheet(shift), db.sheet(shift))
  }

  saving.save(edit db, tx, seen.value.shift, after_withdrawal(db, tx, seen, warned_of))
}

pub fn after_withdrawal(db: State, tx: Tx, seen: Seen<Place>, warned_of: [Text]) -> Sheet {
  claim if succeeds { saving.is_fit_to_offer(db, tx, seen.value.shift, result) }
  claim if succeeds { not result.bookings.has(seen.value.person_id) }
  claim if succeeds {
    safety.pencils_in_only(warned_of, db.sheet(seen.value.shift), result)
  }

  Place { shift, person_id, .. } = seen.value
  access.check_may_change(db, tx, person_id)
  var proposed = saving.open_sheet(db, tx.now, shift)
  _ = as_seen(proposed, seen)
  check_warned_of_guests(db, proposed, person_id, warned_of)
  proposed.withdraw(person_id)
  proof saving.meets_each_rule(db, tx, shift, proposed)
  proposed
}

// A mechanic can sign up at any moment, so only the server can tell that a warning was complete.
pub fn check_warned_of_guests(db: State, saved: Sheet, mechanic_id: Str, warned_of: [Text]) {
  claim succeeds
    == every id, guest in saved.bookings { not guest.relies_on(mechanic_id) or warned_of.has(id) }

  for id, guest in saved.bookings {
    if guest.relies_on(mechanic_id) and not warned_of.has(id) {
      fail calls.invalid(wording.late_sign_up(db, mechanic_id, id))
    }
  }
}

// Marks a job as one that could drop something, or clears that mark.
export mutation set_overhead(
  _: Staff,
  edit db: State,
  edit tx: Tx,
  seen: Seen<Place>,
  is_overhead: Bool,
) {
  saving.save(edit db, tx, seen.value.shift, after_marking(db, tx, seen, is_overhead))
}

pub fn after_marking(db: State, tx: Tx, seen: Seen<Place>, is_overhead: Bool) -> Sheet {
  claim if succeeds { saving.is_fit_to_offer(db, tx, seen.value.shift, result) }

  Place { shift, person_id, .. } = seen.value
  access.check_is_foreman(tx)
  var proposed = saving.open_sheet(db, tx.now, shift)
  _ = as_seen(proposed, seen)
  if is_overhead { check_none_stuck(db, proposed, person_id) }
  proposed.mark(person_id, is_overhead)
  proof saving.meets_each_rule(db, tx, shift, proposed)
  proposed
}

// Saving would refuse the mark too, but might name someone whom the foreman could just move up.
pub fn check_none_stuck(db: State, saved: Sheet, holder_id: Str) {
  stuck = hazards.stuck_beneath(saved, holder_id, find_booking(saved, holder_id).job) else return
  fail calls.invalid(wording.clash(db, saved, stuck, holder_id))
}

// Clears the mark that someone has kept since their overhead work was withdrawn.
export mutation clear_kept_mark(
  _: Staff,
  edit db: State,
  edit tx: Tx,
  shift: Shift,
  person_id: Text,
) {
  var proposed = saving.open_sheet(db, tx.now, shift)
  if proposed.bookings.has(person_id) {
    fail calls.invalid("{db.name_of(person_id)} has a place again, so look at that job first.")
  }

  proposed.kept_marks.swap_remove(person_id)
  saving.save(edit db, tx, shift, proposed)
}

// Returns the booking that someone was looking at, if it's still as they saw it.
pub fn as_seen(saved: Sheet, seen: Seen<Place>) -> Booking {
  Place { shift, person_id, .. } = seen.value
  booking = find_booking(saved, person_id)
  seen.check_unchanged(Place(shift, person_id, booking))
  booking
}

fn find_booking(saved: Sheet, person_id: Str) -> Booking {
  saved.bookings.get(person_id) else fail calls.invalid("That place has been withdrawn.")
}
