// A run is two or more places that one person got in one step. Each mutation here but the first
// takes some of a run's places, as they were shown.
import calls
import server/backend { Now, Staff, Tx }
import ../share/shifts { Shift }
import ../share/tower { Job }
import ./access
import ./handovers
import ./moving_up { Offer }
import ./places { Place }
import ./roles
import ./safety
import ./saving
import ./sheet { Booking }
import ./state { State }
import ./steps { Step }

export mutation book(edit db: State, edit tx: Tx, picked: List<Shift>, person_id: Text, job: Job) {
  claim saving.changes_only(old db, db, picked)
  claim if succeeds {
    every shift in picked {
      place_of(db, shift, person_id) is some(held)
        and held.job == job
        and held.run == if picked.size == 1 { none } else { some((old db).step_number) }
    }
  }

  access.check_may_change(db, tx, person_id)
  run = new_run(db, picked.size)
  steps.take_all(edit db, tx, picked.map(shift => Step.book(shift, person_id, job, run)))
}

export mutation change(edit db: State, edit tx: Tx, picked: List<Place>, job: Job) {
  claim saving.changes_only(old db, db, picked.map(place => place.shift))
  claim if succeeds {
    every place in picked {
      place_of(db, place.shift, place.person_id) is some(held)
        and held.job == job
        and held.run == place.run
    }
  }

  check_one_run(picked)
  for place in picked { access.check_may_change(db, tx, place.person_id) }
  steps.take_all(edit db, tx, picked.map(place => Step.change(place, job)))
}

export mutation withdraw(
  edit db: State,
  edit tx: Tx,
  picked: List<Place>,
  warned_of: List<Text> = [],
) {
  claim saving.changes_only(old db, db, picked.map(place => place.shift))
  claim if succeeds {
    every place in picked { place_of(db, place.shift, place.person_id) is none }
  }

  claim if succeeds {
    every place in picked {
      safety.pencils_in_only(warned_of, (old db).sheet(place.shift), db.sheet(place.shift))
    }
  }

  check_one_run(picked)
  for place in picked { access.check_may_change(db, tx, place.person_id) }
  steps.take_all(edit db, tx, picked.map(place => Step.withdraw(place, warned_of)))
}

export mutation hand_over(
  _: Staff,
  edit db: State,
  edit tx: Tx,
  picked: List<Place>,
  stand_in_id: Text,
  warned_of: List<Text> = [],
) {
  claim saving.changes_only(old db, db, picked.map(place => place.shift))
  claim if fails { identical(db, old db) } else { roles.is_foreman(tx.role) }
  claim if succeeds {
    every place in picked {
      handovers.is_done_as_shown(
        place,
        stand_in_id,
        if picked.size == 1 { none } else { some((old db).step_number) },
        (old db).sheet(place.shift),
        db.sheet(place.shift),
      )
    }
  }

  claim if succeeds {
    every place in picked {
      handovers.parts_only(
        warned_of,
        place.person_id,
        (old db).sheet(place.shift),
        db.sheet(place.shift),
      )
    }
  }

  check_one_run(picked)
  run = new_run(db, picked.size)
  steps.take_all(
    edit db,
    tx,
    picked.map(place => Step.hand_over(place, stand_in_id, warned_of, run)),
  )
}

export mutation accompany(edit db: State, edit tx: Tx, picked: List<Place>) {
  claim saving.changes_only(old db, db, picked.map(place => place.shift))
  claim if succeeds {
    every place in picked {
      place_of(db, place.shift, place.person_id)?.standing == :accompanied(tx.user_id)
    }
  }

  access.check_is_mechanic(db, tx)
  check_one_run(picked)
  duties = picked.count(place => not db.sheet(place.shift).bookings.has(tx.user_id))
  run = new_run(db, duties)
  steps.take_all(edit db, tx, picked.map(place => Step.accompany(place, run)))
}

export mutation stop(edit db: State, edit tx: Tx, picked: List<Place>) {
  claim saving.changes_only(old db, db, picked.map(place => place.shift))
  claim if succeeds {
    every place in picked {
      place_of(db, place.shift, place.person_id)?.standing
        == :pencilled(:escort_stopped(tx.user_id))
    }
  }

  access.check_is_mechanic(db, tx)
  check_one_run(picked)
  steps.take_all(edit db, tx, picked.map(place => Step.stop(place)))
}

export mutation set_overhead(
  _: Staff,
  edit db: State,
  edit tx: Tx,
  picked: List<Place>,
  is_overhead: Bool,
) {
  claim saving.changes_only(old db, db, picked.map(place => place.shift))
  claim if succeeds {
    every place in picked {
      place_of(db, place.shift, place.person_id)?.is_overhead == is_overhead
    }
  }

  check_one_run(picked)
  steps.take_all(edit db, tx, picked.map(place => Step.set_overhead(place, is_overhead)))
}

// The offer has a part for every picked half day, even one where nobody is to move. Returns none if
// nobody is to move in any, or if moving up wouldn't let them all be marked.
export query offer(_: Staff, db: State, now: Now, picked: List<Place>) -> List<Offer>? {
  var parts = List<Offer>()
  for place in picked {
    if db.timing(place.shift, now) is not :open { return none }
    parts.push(try moving_up.offer_for(db, now, place))
  }

  if parts.all(part => part.moves.is_empty()) { none } else { parts }
}

export mutation accept(_: Staff, edit db: State, edit tx: Tx, shown: List<Offer>) {
  claim saving.changes_only(old db, db, shown.map(part => part.to_mark.place.shift))
  claim if succeeds {
    every part in shown {
      moving_up.is_done_as_shown(
        part,
        (old db).sheet(part.to_mark.place.shift),
        db.sheet(part.to_mark.place.shift),
      )
    }
  }

  check_one_run(shown.map(part => part.to_mark.place))
  steps.take_all(edit db, tx, shown.map(part => Step.accept(part)))
}

fn check_one_run(picked: [Place]) {
  if picked.any(place => place.run is none or place.run != picked[0].run) {
    fail calls.invalid("Pick half days of one run.")
  }
}

fn new_run(db: State, place_count: Int) -> Int? {
  if place_count >= 2 { db.step_number } else { none }
}

spec fn place_of(db: State, shift: Shift, person_id: Str) -> Booking? {
  (try db.sheets.row(shift.number())).bookings.get(person_id)
}
