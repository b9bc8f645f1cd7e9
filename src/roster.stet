// What the crew sees of the roster.
import server/backend { Now, User }
import ../share/shifts { Shift, Timing }
import ../share/tower { Floor, Shaft }
import ../share/trades { Trade }
import ./access { Pass, Permissions }
import ./hazards
import ./places { Place }
import ./sheet { Booking, Sheet }
import ./state { State }
import ./wording

pub data Colleague { key id: Text, name: Text }

// A place, with the rest of what's shown for it.
pub data Entry {
  place: Place,
  name: Text,
  trade: Trade,
  is_confirmed: Bool,
  is_mine: Bool,
  status: Text,
  escort: Colleague?,
  guests: List<Colleague>,  // those whom they're accompanying
  work_above: Text?,        // the overhead job that keeps them from being confirmed
  may: Permissions,
}

pub data ShaftRoster {
  shaft: Shaft,
  headcount: Int,
  entries: List<Entry>,  // from the top down
  open_places: Int,
  open_from: Floor,  // Overhead work has closed the floors below this one.
  is_kept_for_mechanic: Bool,
}

pub data Roster {
  shift: Shift,
  timing: Timing,
  shafts: List<ShaftRoster>,
  my_id: Text,
  is_mechanic: Bool,
  bookable: List<Colleague>,    // those whom the viewer may claim a place for
  kept_marks: List<Colleague>,  // those with no place, whose next will be overhead work
  may_mark: Bool,
}

// With no shift, this gives the one that's under way or next.
export query half_day(user: User, db: State, now: Now, chosen: Shift?) -> Roster {
  pass = access.pass(db, user)
  shift = chosen else db.current_shift(now)
  timing = db.timing(shift, now)
  (saved, entries) = (access.sheet_of(db, pass, shift), entries_of(db, pass, shift, timing))
  shafts = Shaft.all.map(shaft => {
    inside = entries.filter(entry => entry.place.job.shaft == shaft)
    overhead = inside.filter(entry => entry.place.is_overhead)
    open_places = if timing is :open { max(0, db.headcount(shaft) - inside.size) } else { 0 }
    ShaftRoster {
      shaft,
      headcount: db.headcount(shaft),
      open_places,
      open_from: overhead.map(entry => entry.place.job.highest).max() else 0,
      is_kept_for_mechanic: timing is :open
        and saved.room_in(shaft, db.headcount(shaft)) is :only_kept_place_left,
      entries: inside,
    }
  })

  bookable = access.bookable_ids(db, pass).map(id => Colleague { id, name: db.name_of(id) })
  kept_ids = saved.kept_marks.keys().filter(id => timing is :open and awaits_mark(db, saved, id))

  Roster {
    shift,
    timing,
    shafts,
    my_id: pass.id,
    is_mechanic: pass.trade is :mechanic,
    bookable: bookable.sorted_by(person => person.name[..]),
    kept_marks: kept_ids.map(id => Colleague { id, name: db.name_of(id) }),
    may_mark: access.may_mark(pass),
  }
}

// Gives every place in the half days that haven't ended, soonest first.
export query coming(user: User, db: State, now: Now) -> List<Entry> {
  pass = access.pass(db, user)
  db.coming_shifts(now).flat_map(shift => entries_of(db, pass, shift, :open))
}

// Gives a run's places in the half days that haven't ended, soonest first.
export query run(user: User, db: State, now: Now, person_id: Text, number: Int) -> List<Entry> {
  pass = access.pass(db, user)
  db.coming_shifts(now).filter_map(shift => {
    saved = access.sheet_of(db, pass, shift)
    booking = try saved.bookings.get(person_id)
    if booking.run != number { return none }
    entry_of(db, pass, shift, :open, saved, person_id, booking)
  })
}

// Gives the coming half days in which this person's next place will be overhead work, in order.
export query kept_marks(user: User, db: State, now: Now, person_id: Text) -> List<Shift> {
  pass = access.pass(db, user)
  db.coming_shifts(now)
    .filter(shift => awaits_mark(db, access.sheet_of(db, pass, shift), person_id))
}

fn awaits_mark(db: State, saved: Sheet, id: Str) -> Bool {
  saved.kept_marks.has(id) and db.trade_of(id) is not none and not saved.bookings.has(id)
}

fn entries_of(db: State, pass: Pass, shift: Shift, timing: Timing) -> List<Entry> {
  saved = access.sheet_of(db, pass, shift)
  entries =
    saved.bookings.map((id, booking) => entry_of(db, pass, shift, timing, saved, id, booking))
  entries.sorted_by(entry => (-entry.place.job.highest, -entry.place.job.lowest, Int(entry.trade)))
}

fn entry_of(
  db: State,
  pass: Pass,
  shift: Shift,
  timing: Timing,
  saved: Sheet,
  id: Str,
  booking: Booking,
) -> Entry {
  Entry {
    place: Place(shift, id, booking),
    name: db.name_of(id),
    trade: db.crew.get(id)?.trade else panic("nobody is booked without a trade, or loses theirs"),
    is_confirmed: booking.is_confirmed(),
    is_mine: id == pass.id,
    status: wording.status(db, booking.standing),
    escort: if booking.standing is :accompanied(by) {
      Colleague { id: by, name: db.name_of(by) }
    } else {
      none
    },
    guests: saved.guests_of(id).map(guest => Colleague { id: guest, name: db.name_of(guest) }),
    work_above: hazards.work_above(saved, id, booking)
      .map(above => wording.job_of(db, saved, above)),
    may: if timing is :open { access.permissions(pass, id, booking) } else { Permissions {} },
  }
}
