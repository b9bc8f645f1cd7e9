// The foreman gives someone's place to a stand-in. It's one change, so the place and the floors
// beneath it are never free for anyone else to take.
import calls { Seen }
import server/backend { Staff, Tx }
import ./access
import ./places { Place }
import ./roles
import ./safety
import ./saving
import ./sheet { Sheet }
import ./state { State }

export mutation hand_over(
  _: Staff,
  edit db: State,
  edit tx: Tx,
  seen: Seen<Place>,
  stand_in_id: Text,
) {
  spec shift = seen.value.shift
  claim db.sheets.differs_only_at((old db).sheets, shift.number())
  claim if succeeds { roles.is_foreman(tx.role) }
  claim if succeeds {
    is_done_as_shown(seen.value, stand_in_id, none, (old db).sheet(shift), db.sheet(shift))
  }

  saving.save(edit db, tx, seen.value.shift, after_handover(db, tx, seen, stand_in_id))
}

// Only a mechanic can sign themselves up, so accompanying ends as it does with a withdrawal.
pub fn after_handover(
  db: State,
  tx: Tx,
  seen: Seen<Place>,
  stand_in_id: Str,
  run: Int? = none,
) -> Sheet {
  claim if succeeds { saving.is_fit_to_offer(db, tx, seen.value.shift, result) }
  claim if succeeds { roles.is_foreman(tx.role) }
  claim if succeeds {
    is_done_as_shown(seen.value, stand_in_id, run, db.sheet(seen.value.shift), result)
  }

  Place { shift, person_id, .. } = seen.value
  access.check_is_foreman(tx)
  var proposed = saving.open_sheet(db, tx.now, shift)
  held = places.as_seen(proposed, seen)
  if stand_in_id == person_id {
    fail calls.invalid("That's already {db.name_of(person_id)}'s place, so choose someone else.")
  }

  proposed.withdraw(person_id)
  proposed.pass_kept_mark(person_id, stand_in_id)
  places.add_claim(db, edit proposed, stand_in_id, held.job, run)
  proof saving.meets_each_rule(db, tx, shift, proposed)
  proposed
}

// The job that the foreman saw is the stand-in's.
pub spec fn is_done_as_shown(
  shown: Place,
  stand_in_id: Str,
  run: Int?,
  was: Sheet,
  now: Sheet,
) -> Bool {
  was.bookings.get(shown.person_id)?.job == shown.job
    and safety.is_handed_over(was, now, shown.person_id, stand_in_id, run)
    and safety.disturbs_only_guests(was, now, shown.person_id, stand_in_id)
    and safety.opens_no_floor(was, now)
}
