// What the crew sees of the roster.
import server/backend { Now, User }
import ../share/shifts { Shift, Timing }
import ../share/tower { Shaft }
import ../share/trades { Trade }
import ./access
import ./hazards
import ./places { Place }
import ./state { State }
import ./wording

// A place, with the rest of what's shown for it.
pub data Entry {
  place: Place,
  name: Text,
  trade: Trade,
  is_confirmed: Bool,
  is_mine: Bool,
  status: Text,
  escort_id: Text?,
  guests: List<Text>,  // the names of those whom they're accompanying
  work_above: Text?,   // the overhead job that keeps them from being confirmed
}

// The entries go from the top of the shaft down.
pub data ShaftRoster { shaft: Shaft, headcount: Int, entries: List<Entry> }

pub data Roster { shift: Shift, timing: Timing, shafts: List<ShaftRoster> }

// With no shift, this gives the one that's under way or next.
export query half_day(user: User, db: State, now: Now, chosen: Shift?) -> Roster {
  pass = access.pass(db, user)
  current = db.current_shift(now)
  shift = chosen else current
  entries = entries_of(db, pass, shift)
  shafts = Shaft.all.map(shaft => ShaftRoster {
    shaft,
    headcount: db.headcount(shaft),
    entries: entries.filter(entry => entry.place.job.shaft == shaft),
  })

  Roster { shift, timing: shift.timing(current), shafts }
}

fn entries_of(db: State, pass: access.Pass, shift: Shift) -> List<Entry> {
  saved = access.sheet_of(db, pass, shift)
  var entries = List<Entry>()
  for id, booking in saved.bookings {
    entries.push(Entry {
      place: Place(shift, id, booking),
      name: db.name_of(id),
      trade: db.crew.get(id)?.trade else panic("nobody is booked without a trade, or loses theirs"),
      is_confirmed: booking.is_confirmed(),
      is_mine: id == pass.id,
      status: wording.status(db, booking.standing),
      escort_id: if booking.standing is :accompanied(by) { by } else { none },
      guests: saved.guests_of(id).map(guest => db.name_of(guest)),
      work_above: hazards.work_closing(saved, id, booking)
        .map(above => wording.job_of(db, saved, above)),
    })
  }

  entries.sorted_by(entry => (-entry.place.job.highest, -entry.place.job.lowest, Int(entry.trade)))
}
