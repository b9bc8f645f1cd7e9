// A mutation edits a copy of a half day's sheet, and offers it to `save`, which keeps all of it or
// none. So a refusal leaves every place alone, and it doesn't matter which booking came first.
import calls
import ../share/shifts { Shift }
import ../share/tower { Shaft }
import ./sheet { Sheet }
import ./state { State }

// Returns the sheet to edit, unless it's too late or too early for that.
pub fn open_sheet(db: State, now: Moment, shift: Shift) -> Sheet {
  match shift.timing(db.current_shift(now)) {
    :open => db.sheet(shift)
    :ended => fail calls.invalid("That half day has ended, so it can't be changed.")
    :too_far => fail calls.invalid("Places open four weeks ahead.")
  }
}

pub fn save(edit db: State, shift: Shift, take proposed: Sheet) {
  saved = db.sheet(shift)
  for shaft in Shaft.all {
    if proposed.count_in(shaft) > max(saved.count_in(shaft), db.headcount(shaft)) {
      fail calls.invalid(full_text(db, saved, shaft))
    }
  }

  db.sheets.put(shift.number(), proposed)
}

fn full_text(db: State, saved: Sheet, shaft: Shaft) -> Text {
  headcount = db.headcount(shaft)
  if headcount == 0 { return "The foreman has shut {shaft.label}." }
  var holders = List<Text>()
  for id, booking in saved.bookings {
    if booking.job.shaft == shaft { holders.push("{db.name_of(id)} (“{booking.job.title}”)") }
  }

  "{shaft.label} is full. It takes {headcount}, and has {holders.join(", ")}."
}
