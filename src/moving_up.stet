// A mark usually comes after the gang has booked. So if they can all work from the job's highest
// floor, the foreman is offered one step that moves them up and marks the job.
import calls
import server/backend { Now, Staff, Tx }
import ../share/shifts { Shift }
import ./access
import ./hazards
import ./places { Place }
import ./safety
import ./saving
import ./sheet { Booking, Sheet }
import ./state { State }
import ./wording

// A place as it was when the offer was made.
pub data Offered { place: Place, is_confirmed: Bool, escort_id: Text? }

fn Offered.new(shift: Shift, person_id: Str, booking: Booking) -> Offered {
  Offered {
    place: Place(shift, person_id, booking),
    is_confirmed: booking.is_confirmed(),
    escort_id: if booking.standing is :accompanied(by) { by } else { none },
  }
}

pub data Move { from: Offered, name: Text, new_floors: Text }

pub data Offer { to_mark: Offered, moves: List<Move> }

fn Offer.names(self, id: Str) -> Bool { @moves.any(move => move.from.place.person_id == id) }

// Returns none if nobody is in the way, if moving up wouldn't clear it, or if the job has changed.
export query offer(_: Staff, db: State, now: Now, place: Place) -> Offer? {
  found = try offer_for(db, now, place)
  if found.moves.is_empty() { none } else { found }
}

// If nobody is in the way, this gives an offer with no moves.
pub fn offer_for(db: State, now: Moment, place: Place) -> Offer? {
  Place { shift, person_id, job, .. } = place
  saved = saving.open_sheet(db, now, shift)
  booking = try saved.bookings.get(person_id)
  if Place(shift, person_id, booking) != place { return none }
  if hazards.stuck_beneath(saved, person_id, job) is not none { return none }

  moves = hazards.confirmed_beneath(saved, person_id, job).map((id, low) => Move {
    from: Offered(shift, id, low),
    name: db.name_of(id),
    new_floors: low.job.starting_at(job.highest).floors_text(),
  })

  Offer { to_mark: Offered(shift, person_id, booking), moves }
}

// The page passes back the offer that the foreman was shown.
export mutation accept(_: Staff, edit db: State, edit tx: Tx, shown: Offer) {
  spec number = shown.to_mark.place.shift.number()
  claim db.sheets.differs_only_at((old db).sheets, number)
  claim if succeeds {
    is_done_as_shown(
      shown,
      (old db).sheets.row(number) else Sheet {},
      db.sheets.row(number) else Sheet {},
    )
  }

  saving.save(edit db, tx, shown.to_mark.place.shift, after_accepting(db, tx, shown))
}

pub fn after_accepting(db: State, tx: Tx, shown: Offer) -> Sheet {
  claim if succeeds {
    saving.is_fit_to_offer(db, tx, shown.to_mark.place.shift, result)
  }

  claim if succeeds {
    is_done_as_shown(shown, db.sheet(shown.to_mark.place.shift), result)
  }

  Place { shift, person_id, .. } = shown.to_mark.place
  access.check_is_foreman(tx)
  var proposed = saving.open_sheet(db, tx.now, shift)
  check_still_stands(db, proposed, shown)
  places.check_none_stuck(db, proposed, person_id)
  proposed.move_up_and_mark(person_id)
  proof saving.meets_each_rule(db, tx, shift, proposed)
  proposed
}

fn check_still_stands(db: State, saved: Sheet, shown: Offer) {
  spec seen = shown.to_mark.place
  claim if succeeds {
    saved.bookings.get(seen.person_id)?.job == seen.job and every id, low in saved.bookings {
      if id != seen.person_id and low.is_confirmed() and low.job.reaches_beneath(seen.job) {
        was_shown(shown, id, low)
      }
    }
  }

  Place { person_id, job, .. } = shown.to_mark.place
  check_unchanged(db, saved, shown.to_mark)
  for move in shown.moves { check_unchanged(db, saved, move.from) }
  for id, _ in hazards.confirmed_beneath(saved, person_id, job) {
    if not shown.names(id) {
      newcomer = wording.job_of(db, saved, id)
      fail calls.invalid(
        "Nothing was saved: {newcomer} has been confirmed beneath since the offer."
      )
    }
  }
}

fn check_unchanged(db: State, saved: Sheet, offered: Offered) {
  Place { shift, person_id, job, .. } = offered.place
  current = saved.bookings.get(person_id).map(booking => Offered(shift, person_id, booking))
  if current == offered { return }
  what = if current is none { "has been withdrawn" } else { "has changed" }
  fail calls.invalid(
    "Nothing was saved: {db.name_of(person_id)}'s “{job.title}” {what} since the offer."
  )
}

// The job that the foreman saw is marked. Everyone else is left alone, or else was confirmed on
// the floors that he was shown for them, and now starts at the job's highest.
pub spec fn is_done_as_shown(shown: Offer, was: Sheet, now: Sheet) -> Bool {
  Place { person_id, job, .. } = shown.to_mark.place
  is_marked = was.bookings.get(person_id) is some(held)
    and held.job == job
    and now.bookings.get(person_id) == Booking { ..held, is_overhead: true }
  adds_nobody = every id, _ in now.bookings { was.bookings.has(id) }
  is_marked and adds_nobody and every id, held in was.bookings {
    now.bookings.get(id) is some(kept)
      and (id == person_id
        or kept == held
        or (was_shown(shown, id, held)
          and held.is_confirmed()
          and safety.is_moved_up(held, kept, job.highest)))
  }
}

spec fn was_shown(shown: Offer, id: Str, held: Booking) -> Bool {
  any move in shown.moves {
    move.from.place.person_id == id and move.from.place.job == held.job
  }
}
