// The foreman can fill an empty roster with an invented crew, to see how it works.
import calls
import server/backend { Staff, Tx }
import server/store
import ../share/shifts { Shift }
import ../share/tower { Shaft }
import ./safety
import ./sample_plans { Extra }
import ./saving
import ./sheet { Sheet }
import ./state { State, Worker }

const shift_count = 10

export query is_loaded(_: Staff, db: State) -> Bool {
  Extra.all.any(extra => db.trade_of(extra.id()) is not none)
}

export mutation load(_: Staff, edit db: State, edit tx: Tx) {
  if db.coming_shifts(tx.now).any(shift => db.sheet(shift).bookings.size > 0) {
    fail calls.invalid("People have claimed places already, and the sample needs an empty roster.")
  }

  if Shaft.all.first_where(shaft => db.headcount(shaft) < shaft.usual_headcount) is some(tight) {
    fail calls.invalid(
      "The sample needs a headcount of at least {tight.usual_headcount} in {tight.label}."
    )
  }

  for extra in Extra.all {
    db.crew.put(extra.id(), Worker { name: extra.full_name, trade: extra.trade })
  }

  fill_shifts(edit db, tx)
}

fn fill_shifts(edit db: State, tx: Tx) {
  claim every key: Int {
    key >= (old db).current_shift(tx.now).number()
      or identical(db.sheets.row(key), (old db).sheets.row(key))
  }

  first = db.current_shift(tx.now).number()
  for number in first..first + shift_count {
    invariant saving.saved_with_checks(old db, db, first)
    invariant every key: Int {
      identical(db.sheets.row(key), (old db).sheets.row(key))
        or (db.sheets.row(key) is some(filled) and is_staffed(old db, filled))
    }

    shift = Shift.from_number(number) else return
    bookings = sample_plans.plan_for(number - first, db.step_number).bookings
    plan = Sheet { ..db.sheet(shift), bookings }
    if not is_staffed(db, plan) { panic("the sample breaks a rule") }
    saving.save(edit db, tx, shift, plan)
  }
}

fn is_staffed(db: State, plan: Sheet) -> Bool {
  safety.has_sound_escorts(plan)
    and every id, booking in plan.bookings { safety.may_hold(db, id, booking) }
}

// Their names stay, for the half days that have ended.
export mutation clear(_: Staff, edit db: State, edit tx: Tx) {
  ids = Extra.all.map(extra => extra.id())
  mark_as_left(edit db.crew, ids)
  saving.withdraw_coming_places(edit db, tx, ids)

  // State's rules need these two facts.
  prove every id in ids { not safety.is_on_site(db, id) }
  prove every number: Int {
    if number >= db.current_shift(tx.now).number() and db.sheets.row(number) is some(coming) {
      safety.has_fit_holders(old db, db, coming, false)
    }
  }
}

fn mark_as_left(edit crew: store.Table<Text, Worker>, ids: [Text]) {
  claim every id in ids { crew.row(id)?.has_left != false }
  claim every id: Text { ids.has(id) or identical(crew.row(id), (old crew).row(id)) }

  for id in ids {
    _ = crew.update(id, worker => { worker.has_left = true })
  }
}
