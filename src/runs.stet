// A run is two or more places that one person got in one step.
import server/backend { Tx }
import ../share/shifts { Shift }
import ../share/tower { Job }
import ./access
import ./state { State }
import ./steps { Step }

export mutation book(edit db: State, edit tx: Tx, picked: List<Shift>, person_id: Text, job: Job) {
  access.check_may_change(db, tx, person_id)
  run = new_run(db, picked.size)
  steps.take_all(edit db, tx, picked.map(shift => Step.book(shift, person_id, job, run)))
}

fn new_run(db: State, place_count: Int) -> Int? {
  if place_count >= 2 { db.step_number } else { none }
}
