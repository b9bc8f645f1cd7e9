// Works out whom a change affects, and what to tell them.
import ./hazards
import ./safety
import ./sheet { Sheet }
import ./state { State }
import ./wording

// Returns none if nothing has happened to this person's place. Nobody is sent news of their own
// change, so this puts down to the foreman whatever only a foreman can do to someone else.
pub fn for_person(db: State, was: Sheet, now: Sheet, id: Str) -> Text? {
  claim if sent_back_by(was, now, id) is some(by) and now.bookings.get(id) is some(guest) {
    result == safety.loss_text(db.crew, by, guest)
  }

  handover = handover_in(was, now)
  booking = now.bookings.get(id) else {
    job = try was.bookings.get(id)?.job
    if handover is some(handed) {
      return "The foreman handed your “{job.title}” over to {db.name_of(handed.stand_in_id)}."
    }

    return "The foreman withdrew your “{job.title}” ({job.place_text()})."
  }

  (job, status) = (booking.job, wording.status(db, booking.standing))
  earlier = was.bookings.get(id) else {
    handed =
      handover else return "The foreman booked you for “{job.title}” ({job.place_text()}). {status}"
    return "The foreman handed {db.name_of(handed.holder_id)}'s “{job.title}” over to you. {status}"
  }

  if job != earlier.job {
    return "The foreman changed your place to “{job.title}” ({job.place_text()}). {status}"
  }

  if booking.is_overhead != earlier.is_overhead {
    verb = if booking.is_overhead { "has marked" } else { "no longer counts" }
    marking = "The foreman {verb} your “{job.title}” as overhead work."
    return if booking.standing == earlier.standing { marking } else { "{marking} {status}" }
  }

  if booking.standing != earlier.standing { return status }

  if hazards.work_above(now, id, booking) is some(above) {
    was_above = hazards.work_above(was, id, earlier)

    // It's no news that the floors are still closed, under another name.
    if was_above == above or (was_above is not none and handover is not none) { return none }
    return closed_by(db, now, above)
  }

  if hazards.work_above(was, id, earlier) is not none {
    return "Your floors are open again. {status}"
  }

  if now.guests_of(id).first_where(guest => not was.guests_of(id).has(guest)) is some(joined) {
    return "You're now accompanying {db.name_of(joined)}."
  }

  gone = try was.guests_of(id).first_where(guest => not now.guests_of(id).has(guest))
  why = if handover is some(handed) {
    "whose place was handed over to {db.name_of(handed.stand_in_id)}"
  } else if now.bookings.get(gone)?.job == was.bookings.get(gone)?.job {
    "who needs a mechanic on all their floors now that their mark is cleared"
  } else {
    "whose place was moved or withdrawn"
  }

  "You're no longer accompanying {db.name_of(gone)}, {why}."
}

// Tells a stand-in who is a mechanic whom the old holder was accompanying.
pub fn postscript(db: State, was: Sheet, now: Sheet, id: Str) -> Text? {
  if was.bookings.has(id) or now.bookings.get(id)?.standing != :mechanic { return none }
  handed = try handover_in(was, now)
  guests = was.guests_of(handed.holder_id).map(guest => db.name_of(guest)).sorted()
  if guests.is_empty() { return none }
  "{db.name_of(handed.holder_id)} was accompanying {guests.join(" and ")}, but you aren't until you sign up."
}

data Handover { holder_id: Text, stand_in_id: Text }

// No other step takes one person off a half day and puts another on.
fn handover_in(was: Sheet, now: Sheet) -> Handover? {
  Handover {
    holder_id: try was.bookings.keys().first_where(id => not now.bookings.has(id)),
    stand_in_id: try now.bookings.keys().first_where(id => not was.bookings.has(id)),
  }
}

// Gives the sentences that say where this person is and how they stand.
pub fn whereabouts(db: State, among: Sheet, id: Str) -> List<Text> {
  booking = among.bookings.get(id) else return []
  var sentences: List<Text> = [
    "Your place: {booking.job.place_text()}.",
    wording.status(db, booking.standing),
  ]
  if hazards.work_above(among, id, booking) is some(above) {
    sentences.push(closed_by(db, among, above))
  }

  sentences
}

fn closed_by(db: State, among: Sheet, above: Str) -> Text {
  "Your place can't be confirmed beneath {wording.job_of(db, among, above)}."
}

// Gives the mechanic whose withdrawal or handover has just put this person's place back in pencil.
pub spec fn sent_back_by(was: Sheet, now: Sheet, id: Str) -> Text? {
  (held, kept) = (try was.bookings.get(id), try now.bookings.get(id))
  if held.is_confirmed()
      and kept.job == held.job
      and kept.is_overhead == held.is_overhead
      and kept.standing is :pencilled(:escort_withdrew(by) | :escort_handed_over(by, _)) {
    by
  } else {
    none
  }
}
