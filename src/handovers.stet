// The foreman gives someone's place to a stand-in. It's one change, so the place and the floors
// beneath it are never free for anyone else to take.
import calls { Seen }
import server/backend { Staff, Tx }
import ./access
import ./places { Place }
import ./roles
import ./safety
import ./saving
import ./sheet { Sheet }
import ./state { State }
import ./wording

export mutation hand_over(
  _: Staff,
  edit db: State,
  edit tx: Tx,
  seen: Seen<Place>,
  stand_in_id: Text,
  warned_of: List<Text> = [],
) {
  spec shift = seen.value.shift
  claim db.sheets.differs_only_at((old db).sheets, shift.number())
  claim if succeeds { roles.is_foreman(tx.role) }
  claim if succeeds {
    is_done_as_shown(seen.value, stand_in_id, none, (old db).sheet(shift), db.sheet(shift))
      and parts_only(warned_of, seen.value.person_id, (old db).sheet(shift), db.sheet(shift))
  }

  saving.save(edit db, tx, seen.value.shift, after_handover(db, tx, seen, stand_in_id, warned_of))
}

// Only a mechanic can sign themselves up, so accompanying doesn't carry over.
pub fn after_handover(
  db: State,
  tx: Tx,
  seen: Seen<Place>,
  stand_in_id: Str,
  warned_of: [Text],
  run: Int? = none,
) -> Sheet {
  claim if succeeds { saving.is_fit_to_offer(db, tx, seen.value.shift, result) }
  claim if succeeds { roles.is_foreman(tx.role) }
  claim if succeeds {
    is_done_as_shown(seen.value, stand_in_id, run, db.sheet(seen.value.shift), result)
  }

  claim if succeeds {
    parts_only(warned_of, seen.value.person_id, db.sheet(seen.value.shift), result)
  }

  Place { shift, person_id, .. } = seen.value
  access.check_is_foreman(tx)
  var proposed = saving.open_sheet(db, tx.now, shift)
  held = places.as_seen(proposed, seen)
  if stand_in_id == person_id {
    fail calls.invalid("That's already {db.name_of(person_id)}'s place, so choose someone else.")
  }

  places.check_warned_of_guests(db, proposed, person_id, warned_of)
  if held.standing is :accompanied(by) and not warned_of.has(by) {
    fail calls.invalid(wording.late_sign_up(db, by, person_id))
  }

  proposed.vacate(person_id, :escort_handed_over(person_id, stand_in_id))
  proposed.pass_kept_mark(person_id, stand_in_id)
  places.add_claim(db, edit proposed, stand_in_id, held.job, run)
  prove safety.is_handed_over(db.sheet(shift), proposed, person_id, stand_in_id, run)
  prove safety.disturbs_only_guests(db.sheet(shift), proposed, person_id, stand_in_id)
  proof saving.meets_each_rule(db, tx, shift, proposed)
  proposed
}

// The job that the foreman saw is the stand-in's.
pub spec fn is_done_as_shown(
  shown: Place,
  stand_in_id: Str,
  run: Int?,
  was: Sheet,
  now: Sheet,
) -> Bool {
  was.bookings.get(shown.person_id)?.job == shown.job
    and safety.is_handed_over(was, now, shown.person_id, stand_in_id, run)
    and safety.disturbs_only_guests(was, now, shown.person_id, stand_in_id)
    and safety.opens_no_floor(was, now)
}

// These people include each guest who goes back to pencil, and any mechanic that the holder had.
pub spec fn parts_only(ids: [Text], holder_id: Str, was: Sheet, now: Sheet) -> Bool {
  safety.pencils_in_only(ids, was, now)
    and if was.bookings.get(holder_id)?.standing is some(:accompanied(by)) { ids.has(by) }
}
