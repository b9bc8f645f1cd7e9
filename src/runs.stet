// A run is two or more places that one person got in one step. Each mutation here but the first
// takes some of a run's places, as they were shown.
import calls
import server/backend { Now, Staff, Tx }
import ../share/shifts { Shift }
import ../share/tower { Job }
import ./access
import ./moving_up { Offer }
import ./places { Place }
import ./state { State }
import ./steps { Step }

export mutation book(edit db: State, edit tx: Tx, picked: List<Shift>, person_id: Text, job: Job) {
  access.check_may_change(db, tx, person_id)
  run = new_run(db, picked.size)
  steps.take_all(edit db, tx, picked.map(shift => Step.book(shift, person_id, job, run)))
}

export mutation change(edit db: State, edit tx: Tx, picked: List<Place>, job: Job) {
  check_one_run(picked)
  for place in picked { access.check_may_change(db, tx, place.person_id) }
  steps.take_all(edit db, tx, picked.map(place => Step.change(place, job)))
}

export mutation withdraw(edit db: State, edit tx: Tx, picked: List<Place>) {
  check_one_run(picked)
  for place in picked { access.check_may_change(db, tx, place.person_id) }
  steps.take_all(edit db, tx, picked.map(place => Step.withdraw(place)))
}

export mutation accompany(edit db: State, edit tx: Tx, picked: List<Place>) {
  access.check_is_mechanic(db, tx)
  check_one_run(picked)
  duties = picked.count(place => not db.sheet(place.shift).bookings.has(tx.user_id))
  run = new_run(db, duties)
  steps.take_all(edit db, tx, picked.map(place => Step.accompany(place, run)))
}

export mutation stop(edit db: State, edit tx: Tx, picked: List<Place>) {
  access.check_is_mechanic(db, tx)
  check_one_run(picked)
  steps.take_all(edit db, tx, picked.map(place => Step.stop(place)))
}

export mutation set_overhead(
  _: Staff,
  edit db: State,
  edit tx: Tx,
  picked: List<Place>,
  is_overhead: Bool,
) {
  check_one_run(picked)
  steps.take_all(edit db, tx, picked.map(place => Step.set_overhead(place, is_overhead)))
}

// The offer has a part for every picked half day, even one where nobody is to move. Returns none if
// nobody is to move in any, or if moving up wouldn't let them all be marked.
export query offer(_: Staff, db: State, now: Now, picked: List<Place>) -> List<Offer>? {
  var parts = List<Offer>()
  for place in picked {
    if db.timing(place.shift, now) is not :open { return none }
    parts.push(try moving_up.offer_for(db, now, place))
  }

  if parts.all(part => part.moves.is_empty()) { none } else { parts }
}

export mutation accept(_: Staff, edit db: State, edit tx: Tx, shown: List<Offer>) {
  check_one_run(shown.map(part => part.to_mark.place))
  steps.take_all(edit db, tx, shown.map(part => Step.accept(part)))
}

fn check_one_run(picked: [Place]) {
  if picked.any(place => place.run is none or place.run != picked[0].run) {
    fail calls.invalid("Pick half days of one run.")
  }
}

fn new_run(db: State, place_count: Int) -> Int? {
  if place_count >= 2 { db.step_number } else { none }
}
