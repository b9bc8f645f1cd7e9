// Takes a step in several half days at once, or in none of them.
import calls { Seen }
import server/backend { Tx }
import ../share/refusals { Refusal }
import ../share/shifts { Shift }
import ../share/tower { Job }
import ./escorts
import ./moving_up { Offer }
import ./places { Place }
import ./saving
import ./sheet { Sheet }
import ./state { State }

// What's to be done in one half day. A `run` is for the place that the step creates.
pub type Step =
  | book(shift: Shift, person_id: Text, job: Job, run: Int?)
  | change(place: Place, job: Job)
  | withdraw(place: Place)
  | accompany(place: Place, run: Int?)
  | stop(place: Place)
  | set_overhead(place: Place, is_overhead: Bool)
  | accept(shown: Offer)

fn Step.shift(self) -> Shift {
  match self {
    :book(shift, _, _, _) => shift
    :change(place, _) | :withdraw(place) | :accompany(place, _) | :stop(place) => place.shift
    :set_overhead(place, _) => place.shift
    :accept(shown) => shown.to_mark.place.shift
  }
}

// These are the functions that the mutations for a single place use.
fn Step.proposal(self, db: State, tx: Tx) -> Sheet {
  match self {
    :book(shift, person_id, job, run) => places.after_claim(db, tx, shift, person_id, job, run: run)
    :change(place, job) => {
      _ = places.as_seen(saving.open_sheet(db, tx.now, place.shift), Seen.of(place))
      places.after_change(db, tx, place.shift, place.person_id, Seen.of(some(place.job)), job)
    }
    :withdraw(place) => places.after_withdrawal(db, tx, Seen.of(place))
    :accompany(place, run) => escorts.after_sign_up(db, tx, Seen.of(place), run: run)
    :stop(place) => escorts.after_stopping(db, tx, Seen.of(place))
    :set_overhead(place, is_overhead) => places.after_marking(db, tx, Seen.of(place), is_overhead)
    :accept(shown) => moving_up.after_accepting(db, tx, shown)
  }
}

fn Step.refusal(self, db: State, tx: Tx) -> Refusal? {
  saving.check_can_save(db, @shift(), @proposal(db, tx)) catch refused {
    // A mark only gets as far as this refusal if everyone who's beneath it can move up.
    is_cured_by_moving_up = self is :set_overhead(_, _) and refused.code == "beneath"
    return Refusal { shift: @shift(), reason: refused.message, is_cured_by_moving_up }
  }

  none
}

pub fn take_all(edit db: State, tx: Tx, picked: [Step]) {
  check_each_once(picked)
  check_none_refused(picked.filter_map(step => step.refusal(db, tx)))
  proposals = picked.map(step => step.proposal(db, tx))
  for i, step in picked { saving.save(edit db, tx, step.shift(), proposals[i]) }
}

// The code tells the page to ask for an offer, as it does for one place.
fn check_none_refused(refused: [Refusal]) {
  incurable = refused.filter(it => not it.is_cured_by_moving_up)
  if not incurable.is_empty() { fail refusals.as_error(incurable) }
  if not refused.is_empty() { fail refusals.as_error(refused).with_code("beneath") }
}

fn check_each_once(picked: [Step]) {
  if picked.is_empty() { fail calls.invalid("Pick at least one half day.") }
  var numbers = Set<Int>()
  for step in picked {
    if numbers.has(step.shift().number()) { fail calls.invalid("Pick each half day just once.") }
    numbers.add(step.shift().number())
  }
}
