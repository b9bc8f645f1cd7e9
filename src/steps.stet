// Takes a step in several half days at once, or in none of them.
import calls { Seen }
import server/backend { Tx }
import ../share/refusals { Refusal }
import ../share/shifts { Shift }
import ../share/tower { Job }
import ./escorts
import ./handovers
import ./moving_up { Offer }
import ./places { Place }
import ./safety
import ./saving
import ./sheet { Sheet }
import ./state { State }

// What's to be done in one half day. A `run` is for the place that the step creates.
pub type Step =
  | book(shift: Shift, person_id: Text, job: Job, run: Int?)
  | change(place: Place, job: Job)
  | withdraw(place: Place, warned_of: List<Text>)
  | hand_over(place: Place, stand_in_id: Text, warned_of: List<Text>, run: Int?)
  | accompany(place: Place, run: Int?)
  | stop(place: Place)
  | set_overhead(place: Place, is_overhead: Bool)
  | accept(shown: Offer)

fn Step.shift(self) -> Shift {
  match self {
    :book(shift, _, _, _) => shift
    :change(place, _) | :withdraw(place, _) | :accompany(place, _) | :stop(place) => place.shift
    :hand_over(place, _, _, _) | :set_overhead(place, _) => place.shift
    :accept(shown) => shown.to_mark.place.shift
  }
}

// These are the functions that the mutations for a single place use.
fn Step.proposal(self, db: State, tx: Tx) -> Sheet {
  claim if succeeds { saving.is_fit_to_offer(db, tx, @shift(), result) }

  match self {
    :book(shift, person_id, job, run) => places.after_claim(db, tx, shift, person_id, job, run: run)
    :change(place, job) => {
      _ = places.as_seen(saving.open_sheet(db, tx.now, place.shift), Seen.of(place))
      places.after_change(db, tx, place.shift, place.person_id, Seen.of(some(place.job)), job)
    }
    :withdraw(place, warned_of) => places.after_withdrawal(db, tx, Seen.of(place), warned_of)
    :hand_over(place, stand_in_id, warned_of, run) =>
      handovers.after_handover(db, tx, Seen.of(place), stand_in_id, warned_of, run: run)
    :accompany(place, run) => escorts.after_sign_up(db, tx, Seen.of(place), run: run)
    :stop(place) => escorts.after_stopping(db, tx, Seen.of(place))
    :set_overhead(place, is_overhead) => places.after_marking(db, tx, Seen.of(place), is_overhead)
    :accept(shown) => moving_up.after_accepting(db, tx, shown)
  }
}

fn Step.refusal(self, db: State, tx: Tx) -> Refusal? {
  claim (result is none) == works_alone(db, tx, self)

  saving.check_can_save(db, @shift(), @proposal(db, tx)) catch refused {
    // A mark only gets as far as this refusal if everyone who's beneath it can move up.
    is_cured_by_moving_up = self is :set_overhead(_, _) and refused.code == "beneath"
    return Refusal { shift: @shift(), reason: refused.message, is_cured_by_moving_up }
  }

  none
}

pub fn take_all(edit db: State, tx: Tx, picked: [Step]) {
  spec shifts = picked.map(step => step.shift())

  // It's only refused if some half day would be refused alone, and then nothing changes.
  claim succeeds
    == (not picked.is_empty()
      and saving.are_distinct(shifts)
      and every step in picked { works_alone(old db, tx, step) })
  claim if fails { identical(db, old db) }

  // Each picked half day is left as that step alone would leave it, and no other changes.
  claim if succeeds {
    every step in picked {
      step.proposal(old db, tx) returns alone
        and saving.is_saved(old db, db, tx, step.shift(), alone)
    }
  }

  claim saving.changes_only(old db, db, shifts) and saving.has_same_setup(old db, db)

  // This is what State's rules need to know.
  claim if succeeds {
    every number: Int { passes_rules(old db, db, tx, number) }
  }

  half_days = picked.map(step => step.shift())
  check_each_once(half_days)
  check_none_refused(picked.filter_map(step => step.refusal(db, tx)))
  saving.save_all(edit db, tx, half_days, proposals_for(db, tx, picked))
}

fn proposals_for(db: State, tx: Tx, picked: [Step]) -> List<Sheet> {
  proved require every step in picked { step.proposal(db, tx) succeeds }
  claim succeeds and result.size == picked.size and every i in 0..picked.size {
    picked[i].proposal(db, tx) returns alone and identical(result[i], alone)
  }

  picked.map(step => step.proposal(db, tx))
}

// The code tells the page to ask for an offer, as it does for one place.
fn check_none_refused(refused: [Refusal]) {
  claim succeeds == refused.is_empty()

  incurable = refused.filter(it => not it.is_cured_by_moving_up)
  if not incurable.is_empty() { fail refusals.as_error(incurable) }
  if not refused.is_empty() { fail refusals.as_error(refused).with_code("beneath") }
}

fn check_each_once(shifts: [Shift]) {
  claim succeeds == (not shifts.is_empty() and saving.are_distinct(shifts))

  if shifts.is_empty() { fail calls.invalid("Pick at least one half day.") }
  var numbers = Set<Int>()
  for done, shift in shifts {
    invariant saving.are_distinct(shifts[..done])
    invariant every number: Int {
      numbers.has(number) == any i in 0..done { shifts[i].number() == number }
    }

    if numbers.has(shift.number()) { fail calls.invalid("Pick each half day just once.") }
    numbers.add(shift.number())
  }
}

// ## For proofs

spec fn works_alone(db: State, tx: Tx, step: Step) -> Bool {
  step.proposal(db, tx) returns proposed and saving.can_save(db, step.shift(), proposed)
}

spec fn passes_rules(before: State, after: State, tx: Tx, number: Int) -> Bool {
  was = before.sheets.row(number) else Sheet {}
  identical(after.sheets.row(number), before.sheets.row(number))
    or (number >= before.current_shift(tx.now).number()
      and after.sheets.row(number) is some(now)
      and safety.has_nobody_beneath(now)
      and safety.overfills_no_shaft(before, was, now)
      and saving.is_fair_change(before, tx, was, now)
      and (not safety.has_escorts_present(was)
        or safety.tells_guests(after, number, was, now, tx.user_id, tx.now, before.step_number)))
}
