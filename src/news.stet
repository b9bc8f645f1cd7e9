// Works out what a change has done to each person's place, and then puts that into words.
import ../share/tower { Job }
import ./hazards
import ./sheet { Booking, Sheet, Standing }
import ./state { State }
import ./wording { described, status }

// A Booking or a Standing here is the person's own, as the change leaves it.
pub type News =
  | booked(Booking)
  | withdrawn(Job)
  | new_job(Booking)
  | new_mark(Booking, has_new_standing: Bool)
  | new_standing(Standing)
  | floors_closed(above_id: Text)
  | floors_still_closed(above_id: Text)  // beneath someone else than before
  | floors_opened(Standing)
  | guest_left(guest_id: Text)
  | guest_unmarked(guest_id: Text)
  | handed_on(Job, stand_in_id: Text)
  | took_over(Booking, holder_id: Text, guest_ids: List<Text>)
  | guest_replaced(guest_id: Text, stand_in_id: Text)

// One change can do several things to someone, and they're told of just one. Their own place comes
// first, then the work above it, and then their guests.
pub fn for_person(was: Sheet, now: Sheet, id: Str) -> News? {
  claim if sent_back_by(was, now, id) is not none and now.bookings.get(id) is some(guest) {
    result == :new_standing(guest.standing)
  }

  found = try (of_place(was, now, id) else of_floors(was, now, id) else of_guests(was, now, id))
  if handover_in(was, now) is some(handover) { handover.retell(found) } else { found }
}

// A new job comes before a new mark, and both before a new standing, which they also give.
fn of_place(was: Sheet, now: Sheet, id: Str) -> News? {
  match (was.bookings.get(id), now.bookings.get(id)) {
    (none, some(place)) => :booked(place)
    (some(earlier), none) => :withdrawn(earlier.job)
    (some(earlier), some(place)) if place.job != earlier.job => :new_job(place)
    (some(earlier), some(place)) if place.is_overhead != earlier.is_overhead =>
      :new_mark(place, place.standing != earlier.standing)
    (some(earlier), some(place)) if place.standing != earlier.standing =>
      :new_standing(place.standing)
    else => none
  }
}

fn of_floors(was: Sheet, now: Sheet, id: Str) -> News? {
  (earlier, place) = (try was.bookings.get(id), try now.bookings.get(id))
  match (hazards.work_above(was, id, earlier), hazards.work_above(now, id, place)) {
    (none, some(above_id)) => :floors_closed(above_id)
    (some(was_above_id), some(above_id)) if above_id != was_above_id =>
      :floors_still_closed(above_id)
    (some(_), none) => :floors_opened(place.standing)
    else => none
  }
}

// A new guest is no news, since only the mechanic can sign themselves up.
fn of_guests(was: Sheet, now: Sheet, id: Str) -> News? {
  gone = try guest_only_in(was, now, id)
  has_same_job = now.bookings.get(gone)?.job == was.bookings.get(gone)?.job
  if has_same_job { :guest_unmarked(gone) } else { :guest_left(gone) }
}

// Whether the change has done anything to this person's place, or to whom they accompany.
pub fn concerns(was: Sheet, now: Sheet, id: Str) -> Bool {
  for_person(was, now, id) is not none or guest_only_in(now, was, id) is not none
}

fn guest_only_in(one: Sheet, other: Sheet, mechanic_id: Str) -> Text? {
  one.guests_of(mechanic_id).first_where(guest => not other.guests_of(mechanic_id).has(guest))
}

// `guest_ids` are of those whom the old holder was accompanying.
data Handover { holder_id: Text, stand_in_id: Text, guest_ids: List<Text> }

// No other step takes one person off a half day and puts another on.
fn handover_in(was: Sheet, now: Sheet) -> Handover? {
  holder_id = try was.bookings.keys().first_where(id => not now.bookings.has(id))
  stand_in_id = try now.bookings.keys().first_where(id => not was.bookings.has(id))
  Handover { holder_id, stand_in_id, guest_ids: was.guests_of(holder_id) }
}

// Otherwise it would read as one person's withdrawal and another's booking.
fn Handover.retell(self, found: News) -> News? {
  match found {
    :withdrawn(job) => :handed_on(job, @stand_in_id)
    :booked(place) => :took_over(place, @holder_id, @guest_ids)
    :guest_left(guest_id) => :guest_replaced(guest_id, @stand_in_id)
    :floors_still_closed(_) => none  // It's the same work, under another name.
    else => found
  }
}

// ## The words

// Nobody is sent news of their own change, so this puts down to the foreman whatever only a foreman
// can do to someone else.
pub fn News.text(self, db: State, now: Sheet) -> Text {
  match self {
    :booked(place) =>
      "The foreman booked you for {described(place.job)}. {status(db, place.standing)}"
    :withdrawn(job) => "The foreman withdrew your {described(job)}."
    :new_job(place) =>
      "The foreman changed your place to {described(place.job)}. {status(db, place.standing)}"
    :new_mark(place, has_new_standing) => {
      verb = if place.is_overhead { "has marked" } else { "no longer counts" }
      marking = "The foreman {verb} your “{place.job.title}” as overhead work."
      if has_new_standing { "{marking} {status(db, place.standing)}" } else { marking }
    }
    :new_standing(standing) => status(db, standing)
    :floors_closed(above_id) | :floors_still_closed(above_id) => closed_by(db, now, above_id)
    :floors_opened(standing) => "Your floors are open again. {status(db, standing)}"
    :guest_left(guest_id) => parted_from(db, guest_id, "whose place was moved or withdrawn")
    :guest_unmarked(guest_id) => parted_from(
      db,
      guest_id,
      "who needs a mechanic on all their floors now that their mark is cleared",
    )
    :handed_on(job, stand_in_id) =>
      "The foreman handed your “{job.title}” over to {db.name_of(stand_in_id)}."
    :took_over(place, holder_id, _) => "The foreman handed {db.name_of(holder_id)}'s “{place.job.title}” over to you. {status(db, place.standing)}"
    :guest_replaced(guest_id, stand_in_id) =>
      parted_from(db, guest_id, "whose place was handed over to {db.name_of(stand_in_id)}")
  }
}

// Tells a stand-in who is a mechanic whom the old holder was accompanying.
pub fn News.postscript(self, db: State) -> Text? {
  :took_over(place, holder_id, guest_ids) = self else return none
  if place.standing is not :mechanic or guest_ids.is_empty() { return none }
  guests = guest_ids.map(id => db.name_of(id)).sorted().join(" and ")
  "{db.name_of(holder_id)} was accompanying {guests}, but you aren't until you sign up."
}

fn parted_from(db: State, guest_id: Str, why: Str) -> Text {
  "You're no longer accompanying {db.name_of(guest_id)}, {why}."
}

// Gives the sentences that say where this person is and how they stand.
pub fn whereabouts(db: State, among: Sheet, id: Str) -> List<Text> {
  booking = among.bookings.get(id) else return []
  var sentences: List<Text> = [
    "Your place: {booking.job.place_text()}.",
    status(db, booking.standing),
  ]
  if hazards.work_above(among, id, booking) is some(above) {
    sentences.push(closed_by(db, among, above))
  }

  sentences
}

fn closed_by(db: State, among: Sheet, above: Str) -> Text {
  "Your place can't be confirmed beneath {wording.job_of(db, among, above)}."
}

// ## For proofs

// Gives the mechanic whose withdrawal or handover has just put this person's place back in pencil.
pub spec fn sent_back_by(was: Sheet, now: Sheet, id: Str) -> Text? {
  (held, kept) = (try was.bookings.get(id), try now.bookings.get(id))
  if held.is_confirmed()
      and kept.job == held.job
      and kept.is_overhead == held.is_overhead
      and kept.standing is :pencilled(:escort_withdrew(by) | :escort_handed_over(by, _)) {
    by
  } else {
    none
  }
}
