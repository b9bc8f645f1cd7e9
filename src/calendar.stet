// A week at a glance, for choosing a half day.
import time { Date }
import server/backend { Now, User }
import ../share/shifts { Shift, Timing }
import ./access
import ./state { State }

pub data Glance {
  shift: Shift,
  timing: Timing,
  people: Int,
  pencilled: Int,
  has_overhead: Bool,
  is_mine: Bool,
}

// Gives each half day from Monday to Sunday. With no day, that's in the current week.
export query week(user: User, db: State, now: Now, day: Date?) -> List<Glance> {
  pass = access.pass(db, user)
  first = Shift { day: (day else db.current_shift(now).day).monday(), half: :morning }
  var glances = List<Glance>()
  for number in first.number()..first.number() + 14 {
    shift = Shift.from_number(number) else break
    bookings = access.sheet_of(db, pass, shift).bookings
    glances.push(Glance {
      shift,
      timing: db.timing(shift, now),
      people: bookings.size,
      pencilled: bookings.count((_, booking) => not booking.is_confirmed()),
      has_overhead: bookings.any((_, booking) => booking.is_overhead),
      is_mine: bookings.has(pass.id),
    })
  }

  glances
}
