// A mutation edits a copy of a half day's sheet, and offers it to `save`, which keeps all of it or
// none. So a refusal leaves every place alone, and it doesn't matter which booking came first.
import calls
import server/backend { Tx }
import ../share/shifts { Shift }
import ../share/tower { Shaft }
import ./hazards
import ./news
import ./notices
import ./roles
import ./safety
import ./sheet { Booking, Sheet }
import ./state { State }
import ./wording

// Returns the sheet to edit, unless it's too late or too early for that.
pub fn open_sheet(db: State, now: Moment, shift: Shift) -> Sheet {
  claim if succeeds { shift.number() >= db.current_shift(now).number() }

  // No place is frozen before its half day has ended.
  claim if shift.number() >= db.current_shift(now).number()
      and db.sheets.row(shift.number()) is not none {
    succeeds
  }

  match db.timing(shift, now) {
    :open => db.sheet(shift)
    :ended => fail calls.invalid("That half day has ended, so it can't be changed.")
    :too_far => fail calls.invalid("Places open four weeks ahead.")
  }
}

pub fn save(edit db: State, tx: Tx, shift: Shift, take proposed: Sheet) {
  claim has_same_setup(old db, db)
  claim db.sheets.differs_only_at((old db).sheets, shift.number())
  claim every key: (Text, Int) {
    key.1 == shift.number() or identical(db.notices.row(key), (old db).notices.row(key))
  }

  // A sheet is saved as it was offered, unless someone's beneath overhead work or a shaft is full.
  spec was = (old db).sheets.row(shift.number()) else Sheet {}
  claim succeeds
    == (safety.has_nobody_beneath(old proposed)
      and safety.overfills_no_shaft(old db, was, old proposed))
  claim if succeeds {
    db.sheets.row(shift.number()) is some(kept) and identical(kept, old proposed)
  }

  claim if succeeds and sends_guests_back(was, old proposed) {
    safety.tells_guests(db, shift.number(), was, old proposed, tx.user_id, tx.now, db.step_number)
  }

  check_can_save(db, shift, proposed)
  updates = notices.compose(db, tx, db.sheet(shift), proposed)
  notices.post(edit db.notices, shift, updates)
  db.sheets.put(shift.number(), proposed)
}

// Saves a sheet for each of these half days.
pub fn save_all(edit db: State, tx: Tx, shifts: [Shift], proposals: [Sheet]) {
  proved require proposals.size == shifts.size and are_distinct(shifts)
  proved require every i in 0..shifts.size { can_save(db, shifts[i], proposals[i]) }
  claim succeeds and has_same_setup(old db, db)
  claim changes_only(old db, db, shifts)
  claim every i in 0..shifts.size { is_saved(old db, db, tx, shifts[i], proposals[i]) }

  for done, shift in shifts {
    invariant has_same_setup(old db, db)
    invariant changes_only(old db, db, shifts[..done])
    invariant every i in 0..done { is_saved(old db, db, tx, shifts[i], proposals[i]) }

    save(edit db, tx, shift, proposals[done])
  }
}

pub fn check_can_save(db: State, shift: Shift, proposed: Sheet) {
  claim succeeds == can_save(db, shift, proposed)

  check_nobody_beneath(db, proposed)
  check_headcounts(db, db.sheet(shift), proposed)
}

fn check_nobody_beneath(db: State, proposed: Sheet) {
  claim succeeds == safety.has_nobody_beneath(proposed)

  hazard = hazards.find(proposed) else return
  fail calls.invalid(wording.clash(db, proposed, hazard.beneath, hazard.above)).with_code("beneath")
}

fn check_headcounts(db: State, saved: Sheet, proposed: Sheet) {
  claim succeeds == safety.overfills_no_shaft(db, saved, proposed)

  for shaft in Shaft.all {
    if proposed.count_in(shaft) > max(saved.count_in(shaft), db.headcount(shaft)) {
      fail calls.invalid(wording.full_shaft(db, saved, shaft))
    }
  }
}

// For people who have left the site, or are no longer mechanics.
pub fn withdraw_coming_places(edit db: State, tx: Tx, leaver_ids: [Text]) {
  claim has_same_setup(old db, db)
  claim if succeeds {
    saved_with_checks(old db, db, (old db).current_shift(tx.now).number())
  }

  claim if succeeds { only_withdraws(old db, db, leaver_ids) }
  claim if succeeds { has_told_guests(old db, db, tx.user_id, tx.now) }
  claim if succeeds {
    every number: Int {
      number < (old db).current_shift(tx.now).number()
        or has_none_of(db.sheets.row(number) else Sheet {}, leaver_ids)
    }
  }

  coming = db.coming_shifts(tx.now)
  for done, shift in coming {
    invariant saved_with_checks(old db, db, (old db).current_shift(tx.now).number())
    invariant only_withdraws(old db, db, leaver_ids)
    invariant has_told_guests(old db, db, tx.user_id, tx.now)
    invariant every earlier in coming[..done] {
      has_none_of(db.sheets.row(earlier.number()) else Sheet {}, leaver_ids)
    }

    saved = db.sheet(shift)
    if leaver_ids.any(id => saved.bookings.has(id)) {
      save(edit db, tx, shift, without(saved, leaver_ids))
    }
  }
}

fn without(saved: Sheet, leaver_ids: [Text]) -> Sheet {
  claim is_no_worse(saved, result)
  claim is_without(saved, result, leaver_ids)

  var proposed = copy saved
  for done, id in leaver_ids {
    invariant is_without(saved, proposed, leaver_ids[..done])
    invariant is_no_worse(saved, proposed)

    proposed.withdraw(id)
  }

  proposed
}

// ## For proofs
// These say what State's rules need to know about saving one sheet, or several in a loop.

// A sheet that passes every rule but the two that `save` tests.
pub spec fn is_fit_to_offer(db: State, tx: Tx, shift: Shift, now: Sheet) -> Bool {
  shift.number() >= db.current_shift(tx.now).number()
    and is_fair_change(db, tx, db.sheets.row(shift.number()) else Sheet {}, now)
}

pub spec fn is_fair_change(db: State, tx: Tx, was: Sheet, now: Sheet) -> Bool {
  is_allowed = roles.is_foreman(tx.role)
    or (safety.leaves_others_alone(was, now, tx.user_id)
      and safety.has_willing_escorts(was, now, tx.user_id)
      and safety.leaves_marks_alone(was, now))
  keeps_escorts = not safety.has_escorts_present(was)
    or (safety.has_escorts_present(now)
      and safety.pencils_in_guests(db, was, now)
      and safety.gives_true_reasons(was, now)
      and sends_guests_back(was, now))
  is_allowed
    and keeps_escorts
    and safety.confirms_only_mechanics(db, was, now)
    and safety.adds_only_crew(db, was, now)
    and (safety.has_escorts_within_limit(now) or not safety.has_sound_escorts(was))
}

// The prover finds these one at a time, and not all together.
pub proof fn meets_each_rule(db: State, tx: Tx, shift: Shift, now: Sheet) {
  spec was = db.sheets.row(shift.number()) else Sheet {}

  require roles.is_foreman(tx.role) or safety.leaves_others_alone(was, now, tx.user_id)
  require roles.is_foreman(tx.role) or safety.leaves_marks_alone(was, now)
  require safety.has_willing_escorts(was, now, tx.user_id)
  require if safety.has_escorts_present(was) { safety.has_escorts_present(now) }
  require if safety.has_escorts_present(was) { safety.pencils_in_guests(db, was, now) }
  require if safety.has_escorts_present(was) { safety.gives_true_reasons(was, now) }
  require if safety.has_escorts_present(was) { sends_guests_back(was, now) }
  require if safety.has_sound_escorts(was) { safety.has_escorts_within_limit(now) }
  require safety.confirms_only_mechanics(db, was, now)
  require safety.adds_only_crew(db, was, now)

  claim is_fair_change(db, tx, was, now)
}

pub spec fn can_save(db: State, shift: Shift, proposed: Sheet) -> Bool {
  safety.has_nobody_beneath(proposed)
    and safety.overfills_no_shaft(db, db.sheets.row(shift.number()) else Sheet {}, proposed)
}

pub spec fn are_distinct(shifts: [Shift]) -> Bool {
  every i in 0..shifts.size {
    every j in 0..i { shifts[j].number() != shifts[i].number() }
  }
}

// Every other half day has the same sheet and the same notices.
pub spec fn changes_only(before: State, after: State, shifts: [Shift]) -> Bool {
  same_sheets = every number: Int {
    identical(after.sheets.row(number), before.sheets.row(number))
      or any shift in shifts { shift.number() == number }
  }

  same_sheets and every key: (Text, Int) {
    identical(after.notices.row(key), before.notices.row(key))
      or any shift in shifts { shift.number() == key.1 }
  }
}

pub spec fn is_saved(before: State, after: State, tx: Tx, shift: Shift, proposed: Sheet) -> Bool {
  was = before.sheets.row(shift.number()) else Sheet {}
  after.sheets.row(shift.number()) is some(kept)
    and identical(kept, proposed)
    and (not sends_guests_back(was, proposed)
      or safety.tells_guests(
        after,
        shift.number(),
        was,
        proposed,
        tx.user_id,
        tx.now,
        before.step_number,
      ))
}

pub spec fn saved_with_checks(before: State, after: State, first_open: Int) -> Bool {
  every number: Int {
    identical(after.sheets.row(number), before.sheets.row(number))
      or (number >= first_open
        and after.sheets.row(number) is some(saved)
        and safety.has_nobody_beneath(saved)
        and safety.overfills_no_shaft(before, before.sheets.row(number) else Sheet {}, saved))
  }
}

pub spec fn has_same_setup(before: State, after: State) -> Bool {
  identical(after.crew, before.crew)
    and identical(after.headcounts, before.headcounts)
    and identical(after.time_zone, before.time_zone)
    and after.step_number == before.step_number
}

spec fn sends_guests_back(was: Sheet, now: Sheet) -> Bool {
  every id, _ in now.bookings {
    if safety.lost_escort(was, now, id) is some(by) { news.sent_back_by(was, now, id) == by }
  }
}

spec fn only_withdraws(before: State, after: State, leaver_ids: [Text]) -> Bool {
  every number: Int {
    identical(after.sheets.row(number), before.sheets.row(number))
      or (before.sheets.row(number) is some(was)
        and after.sheets.row(number) is some(now)
        and is_without(was, now, leaver_ids)
        and is_no_worse(was, now))
  }
}

spec fn has_told_guests(before: State, after: State, actor_id: Str, sent: Moment) -> Bool {
  every number: Int {
    if before.sheets.row(number) is some(was)
        and after.sheets.row(number) is some(now)
        and safety.has_escorts_present(was) {
      safety.tells_guests(after, number, was, now, actor_id, sent, before.step_number)
    }
  }
}

spec fn is_no_worse(was: Sheet, now: Sheet) -> Bool {
  (safety.has_escorts_present(now) or not safety.has_escorts_present(was))
    and (safety.has_escorts_within_limit(now) or not safety.has_sound_escorts(was))
    and every id, booking in now.bookings {
      was.bookings.get(id) is some(held)
        and (booking.standing is not :mechanic or held.standing is :mechanic)
    }
}

spec fn has_none_of(judged: Sheet, ids: [Text]) -> Bool {
  every id in ids { not judged.bookings.has(id) }
}

spec fn is_without(was: Sheet, now: Sheet, leaver_ids: [Text]) -> Bool {
  every id: Text {
    if not leaver_ids.has(id) and was.bookings.get(id) is some(held) {
      if held.standing is :accompanied(by) and leaver_ids.has(by) {
        now.bookings.get(id) == Booking { ..held, standing: :pencilled(:escort_withdrew(by)) }
      } else {
        now.bookings.get(id) == held
      }
    } else {
      not now.bookings.has(id)
    }
  }
}
