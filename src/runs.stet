// A run is two or more places that one person got in one step. Each mutation here but the first
// takes some of a run's places, as they were shown.
import calls
import server/backend { Tx }
import ../share/shifts { Shift }
import ../share/tower { Job }
import ./access
import ./places { Place }
import ./state { State }
import ./steps { Step }

export mutation book(edit db: State, edit tx: Tx, picked: List<Shift>, person_id: Text, job: Job) {
  access.check_may_change(db, tx, person_id)
  run = new_run(db, picked.size)
  steps.take_all(edit db, tx, picked.map(shift => Step.book(shift, person_id, job, run)))
}

export mutation change(edit db: State, edit tx: Tx, picked: List<Place>, job: Job) {
  check_one_run(picked)
  for place in picked { access.check_may_change(db, tx, place.person_id) }
  steps.take_all(edit db, tx, picked.map(place => Step.change(place, job)))
}

export mutation withdraw(edit db: State, edit tx: Tx, picked: List<Place>) {
  check_one_run(picked)
  for place in picked { access.check_may_change(db, tx, place.person_id) }
  steps.take_all(edit db, tx, picked.map(place => Step.withdraw(place)))
}

export mutation accompany(edit db: State, edit tx: Tx, picked: List<Place>) {
  access.check_is_mechanic(db, tx)
  check_one_run(picked)
  duties = picked.count(place => not db.sheet(place.shift).bookings.has(tx.user_id))
  run = new_run(db, duties)
  steps.take_all(edit db, tx, picked.map(place => Step.accompany(place, run)))
}

export mutation stop(edit db: State, edit tx: Tx, picked: List<Place>) {
  access.check_is_mechanic(db, tx)
  check_one_run(picked)
  steps.take_all(edit db, tx, picked.map(place => Step.stop(place)))
}

fn check_one_run(picked: [Place]) {
  if picked.any(place => place.run is none or place.run != picked[0].run) {
    fail calls.invalid("Pick half days of one run.")
  }
}

fn new_run(db: State, place_count: Int) -> Int? {
  if place_count >= 2 { db.step_number } else { none }
}
