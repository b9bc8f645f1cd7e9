// How refusals and notices refer to what's on the roster.
import ../share/tower { Shaft }
import ./sheet { Sheet }
import ./state { State }

// As in: Mia's “Rails” (Shaft A, floors 2–6).
pub fn job_of(db: State, among: Sheet, id: Str) -> Text {
  job = among.bookings.get(id)?.job else panic("only a booked job is named")
  "{db.name_of(id)}'s “{job.title}” ({job.place_text()})"
}

pub fn full_shaft(db: State, saved: Sheet, shaft: Shaft) -> Text {
  headcount = db.headcount(shaft)
  if headcount == 0 { return "The foreman has shut {shaft.label}." }
  var holders = List<Text>()
  for id, booking in saved.bookings {
    if booking.job.shaft == shaft { holders.push("{db.name_of(id)} (“{booking.job.title}”)") }
  }

  "{shaft.label} is full. It takes {headcount}, and has {holders.join(", ")}."
}
