// How refusals and notices refer to what's on the roster.
import ../share/tower { Job, Shaft }
import ../share/trades { escort_limit }
import ./sheet { Sheet, Standing }
import ./state { State }

// As in: “Rails” (Shaft A, floors 2–6).
pub fn described(job: Job) -> Text { "“{job.title}” ({job.place_text()})" }

// As in: Mia's “Rails” (Shaft A, floors 2–6).
pub fn job_of(db: State, among: Sheet, id: Str) -> Text {
  job = among.bookings.get(id)?.job else panic("only a booked job is named")
  "{db.name_of(id)}'s {described(job)}"
}

pub fn clash(db: State, among: Sheet, low_id: Str, high_id: Str) -> Text {
  "{job_of(db, among, low_id)} would be beneath overhead work: {job_of(db, among, high_id)}."
}

pub fn full_shaft(db: State, saved: Sheet, shaft: Shaft) -> Text {
  headcount = db.headcount(shaft)
  if headcount == 0 { return "The foreman has shut {shaft.label}." }
  "{shaft.label} is full. It takes {headcount}, and has {holders(db, saved, shaft)}."
}

pub fn holders(db: State, saved: Sheet, shaft: Shaft) -> Text {
  var named = List<Text>()
  for id, booking in saved.bookings {
    if booking.job.shaft == shaft { named.push("{db.name_of(id)} (“{booking.job.title}”)") }
  }

  named.join(", ")
}

pub fn full_hands(db: State, among: Sheet, mechanic_id: Str) -> Text {
  guests = among.guests_of(mechanic_id).map(id => db.name_of(id)).join(" and ")
  "You're already accompanying {guests}, and {escort_limit} is the limit."
}

pub fn late_sign_up(db: State, mechanic_id: Str, guest_id: Str) -> Text {
  "Not saved, since {db.name_of(mechanic_id)} is now accompanying {db.name_of(guest_id)}. Read the warning, and confirm again."
}

pub fn status(db: State, standing: Standing) -> Text {
  match standing {
    :mechanic => "Confirmed."
    :accompanied(id) => "Confirmed, with {db.name_of(id)} accompanying."
    :pencilled(:no_escort_yet) => "Pencilled in until a mechanic signs up."
    :pencilled(:escort_withdrew(id)) => "Back in pencil, because {db.name_of(id)} withdrew."
    :pencilled(:escort_handed_over(id, stand_in_id)) => "Back in pencil, because {db.name_of(id)}'s place was handed over to {db.name_of(stand_in_id)}."
    :pencilled(:escort_stopped(id)) =>
      "Back in pencil, because {db.name_of(id)} stopped accompanying."
    :pencilled(:moved_apart(id)) =>
      "Back in pencil, because {db.name_of(id)}'s floors no longer include these."
  }
}
