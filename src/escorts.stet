// A mechanic signs up to accompany someone, which confirms that person's place.
import calls { Seen }
import server/backend { Tx }
import ../share/trades { escort_limit }
import ./access
import ./places { Place }
import ./saving
import ./sheet { Booking, Sheet }
import ./state { State }
import ./wording

export mutation accompany(edit db: State, edit tx: Tx, seen: Seen<Place>) {
  saving.save(edit db, tx, seen.value.shift, after_sign_up(db, tx, seen))
}

pub fn after_sign_up(db: State, tx: Tx, seen: Seen<Place>, run: Int? = none) -> Sheet {
  claim if succeeds { saving.is_fit_to_offer(db, tx, seen.value.shift, result) }

  Place { shift, person_id, .. } = seen.value
  access.check_is_mechanic(db, tx)
  var proposed = saving.open_sheet(db, tx.now, shift)
  guest = places.as_seen(proposed, seen)
  check_needs_escort(db, person_id, guest)
  if proposed.bookings.get(tx.user_id) is some(own) { check_can_reach(own, guest) }
  if proposed.escort_count(tx.user_id) >= escort_limit {
    fail calls.invalid(wording.full_hands(db, proposed, tx.user_id))
  }

  proposed.accompany(person_id, tx.user_id, run)
  proof saving.meets_each_rule(db, tx, shift, proposed)
  proposed
}

fn check_needs_escort(db: State, guest_id: Str, guest: Booking) {
  name = db.name_of(guest_id)
  match guest.standing {
    :pencilled(_) => {}
    :mechanic => fail calls.invalid("{name} is a mechanic, and needs nobody with them.")
    :accompanied(by) => fail calls.invalid("{db.name_of(by)} is already accompanying {name}.")
  }
}

fn check_can_reach(own: Booking, guest: Booking) {
  claim succeeds == (own.standing is :mechanic and own.job.covers(guest.escort_span()))

  if own.standing is not :mechanic {
    fail calls.invalid("You claimed your own place before you were a mechanic. Withdraw it first.")
  }

  needed = guest.escort_span()
  if own.job.covers(needed) { return }

  // The floors beneath an overhead job are closed, so a mechanic can't reach up from those.
  verb = if guest.is_overhead { "start at" } else { "include" }
  cure = "Change it to {verb} {needed.place_text()}"
  fail calls.invalid("Your own “{own.job.title}” ({own.job.place_text()}) is in the way. {cure}.")
}

// The mechanic keeps their own place, and the other person goes back to pencil.
export mutation stop(edit db: State, edit tx: Tx, seen: Seen<Place>) {
  saving.save(edit db, tx, seen.value.shift, after_stopping(db, tx, seen))
}

pub fn after_stopping(db: State, tx: Tx, seen: Seen<Place>) -> Sheet {
  claim if succeeds { saving.is_fit_to_offer(db, tx, seen.value.shift, result) }

  Place { shift, person_id, .. } = seen.value
  access.check_is_mechanic(db, tx)
  var proposed = saving.open_sheet(db, tx.now, shift)
  guest = places.as_seen(proposed, seen)
  if not guest.relies_on(tx.user_id) {
    fail calls.forbidden("You aren't accompanying {db.name_of(person_id)}.")
  }

  proposed.stop_accompanying(person_id, tx.user_id)
  proof saving.meets_each_rule(db, tx, shift, proposed)
  proposed
}
