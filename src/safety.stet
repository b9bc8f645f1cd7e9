// What has to be true of every sheet, and of every change to one. These are written from the
// brief, field by field. They share no helpers with the code that they judge, so one slip can't
// change both.
import server/private_rows { Private }
import server/store
import ../share/tower { Shaft }
import ./sheet { Booking, PencilReason, Sheet }
import ./state { Notice, State, Worker }

pub fn has_nobody_beneath(judged: Sheet) -> Bool {
  every low_id, low in judged.bookings {
    every high_id, high in judged.bookings {
      low.standing is :pencilled(_) or not is_exposed(low_id, low, high_id, high)
    }
  }
}

// Whether something that's dropped from `high` could hit anyone but its own holder.
pub fn is_exposed(low_id: Str, low: Booking, high_id: Str, high: Booking) -> Bool {
  low_id != high_id
    and high.is_overhead
    and high.job.shaft == low.job.shaft
    and high.job.highest > low.job.lowest
}

// The place now starts at this floor, and is otherwise as it was.
pub fn is_moved_up(was: Booking, now: Booking, floor: Int) -> Bool {
  was.job.lowest < floor
    and now.job.lowest == floor
    and now.job.highest == was.job.highest
    and now.job.shaft == was.job.shaft
    and now.job.title == was.job.title
    and now.standing == was.standing
    and now.is_overhead == was.is_overhead
    and now.run == was.run
}

pub fn has_escorts_present(judged: Sheet) -> Bool {
  every _, guest in judged.bookings {
    if guest.standing is :accompanied(escort_id) {
      judged.bookings.get(escort_id) is some(escort)
        and escort.standing is :mechanic
        and is_beside(escort, guest)
    } else {
      true
    }
  }
}

// A mechanic has all of their guest's floors, or just the highest if that's overhead work.
fn is_beside(escort: Booking, guest: Booking) -> Bool {
  lowest_needed = if guest.is_overhead { guest.job.highest } else { guest.job.lowest }
  escort.job.shaft == guest.job.shaft
    and escort.job.lowest <= lowest_needed
    and escort.job.highest >= guest.job.highest
}

pub fn has_escorts_within_limit(judged: Sheet) -> Bool {
  every id, _ in judged.bookings { guests_with(judged, id) <= 2 }
}

pub fn guests_with(judged: Sheet, escort_id: Str) -> Int {
  judged.bookings.values().count(guest => guest.standing is :accompanied(by) and by == escort_id)
}

pub fn has_sound_escorts(judged: Sheet) -> Bool {
  has_escorts_present(judged) and has_escorts_within_limit(judged)
}

// All that one person can do to another's booking is to start or stop accompanying it.
pub fn leaves_others_alone(was: Sheet, now: Sheet, actor_id: Str) -> Bool {
  adds_nobody = every id, _ in now.bookings { id == actor_id or was.bookings.has(id) }
  adds_nobody and every id, held in was.bookings {
    id == actor_id or (now.bookings.get(id) is some(kept) and is_left_alone(held, kept, actor_id))
  }
}

fn is_left_alone(was: Booking, now: Booking, actor_id: Str) -> Bool {
  is_same_place = was.job == now.job and was.is_overhead == now.is_overhead and was.run == now.run
  is_same_place and match (was.standing, now.standing) {
    (:pencilled(_), :accompanied(by)) | (:accompanied(by), :pencilled(_)) => by == actor_id
    else => was.standing == now.standing
  }
}

// Nobody becomes someone's escort except by their own act.
pub fn has_willing_escorts(was: Sheet, now: Sheet, actor_id: Str) -> Bool {
  every id, guest in now.bookings {
    if guest.standing is :accompanied(by) {
      by == actor_id or was.bookings.get(id)?.standing == guest.standing
    } else {
      true
    }
  }
}

// When a mechanic's place goes, those who relied on it keep theirs, unless they've left too.
pub fn pencils_in_guests(site: State, was: Sheet, now: Sheet) -> Bool {
  every id, held in was.bookings {
    if held.standing is :accompanied(by) and not now.bookings.has(by) and is_on_site(site, id) {
      now.bookings.get(id)?.standing is some(:pencilled(reason))
        and now.bookings.get(id) == Booking { ..held, standing: :pencilled(reason) }
        and explains_loss(was, now, by, reason)
    } else {
      true
    }
  }
}

// A mechanic whose place has gone only withdrew if nobody has come instead. Otherwise the reason
// names whoever has come, and has their job.
fn explains_loss(was: Sheet, now: Sheet, escort_id: Str, reason: PencilReason) -> Bool {
  match reason {
    :escort_withdrew(id) => id == escort_id
      and every other, _ in now.bookings { was.bookings.has(other) }
    :escort_handed_over(id, stand_in_id) => id == escort_id
      and not was.bookings.has(stand_in_id)
      and now.bookings.get(stand_in_id) is some(taken)
      and was.bookings.get(escort_id)?.job == taken.job
    else => false
  }
}

// They're also sent a notice, unless they made the change themselves. Comparing whole rows means
// that this needs no leave to look inside anyone's.
pub fn tells_guests(
  site: State,
  number: Int,
  was: Sheet,
  now: Sheet,
  actor_id: Str,
  sent: Moment,
  step: Int,
) -> Bool {
  every id, guest in now.bookings {
    if id != actor_id and lost_escort(was, now, id) is some(by) {
      site.notices.get((id, number))
        == Private(id, Notice { text: loss_text(site.crew, by, guest), sent, step })
    } else {
      true
    }
  }
}

// Returns the mechanic that this person relied on, if that mechanic's place has gone.
pub fn lost_escort(was: Sheet, now: Sheet, id: Str) -> Text? {
  held = try was.bookings.get(id)
  if held.standing is :accompanied(by) and not now.bookings.has(by) { by } else { none }
}

pub fn loss_text(crew: store.Table<Text, Worker>, escort_id: Str, guest: Booking) -> Text {
  name = crew.get(escort_id)?.name else "Someone"
  if guest.standing is :pencilled(:escort_handed_over(_, stand_in_id)) {
    "Back in pencil, because {name}'s place was handed over to {crew.get(stand_in_id)?.name else "Someone"}."
  } else {
    "Back in pencil, because {name} withdrew."
  }
}

// A place that goes back to pencil names the mechanic that it had, and what really happened. It
// keeps that reason for as long as it's in pencil.
pub fn gives_true_reasons(was: Sheet, now: Sheet) -> Bool {
  every id, guest in now.bookings {
    if guest.standing is :pencilled(reason) and was.bookings.get(id) is some(held) {
      match held.standing {
        :mechanic => false
        :pencilled(earlier) => reason == earlier
        :accompanied(by) => match now.bookings.get(by) {
          some(escort) => reason == reason_for_parting(escort, guest, by)
          none => explains_loss(was, now, by, reason)
        }
      }
    } else {
      true
    }
  }
}

fn reason_for_parting(escort: Booking, guest: Booking, escort_id: Str) -> PencilReason {
  if is_beside(escort, guest) { :escort_stopped(escort_id) } else { :moved_apart(escort_id) }
}

// Nobody gains or loses a mark, even if they have no place before the change or after it.
pub fn leaves_marks_alone(was: Sheet, now: Sheet) -> Bool {
  has_marks_of(was, now) and has_marks_of(now, was)
}

fn has_marks_of(judged: Sheet, other: Sheet) -> Bool {
  has_placed = every id, booking in other.bookings {
    not booking.is_overhead or is_marked(judged, id)
  }

  has_placed and other.kept_marks.all(id => other.bookings.has(id) or is_marked(judged, id))
}

fn is_marked(judged: Sheet, id: Str) -> Bool {
  judged.bookings.get(id)?.is_overhead else judged.kept_marks.has(id)
}

// The stand-in, who had no place, has the holder's job in this run. It's marked just if it was, or
// if they had kept a mark. The holder is left with neither a place nor a mark.
pub spec fn is_handed_over(
  was: Sheet,
  now: Sheet,
  holder_id: Str,
  stand_in_id: Str,
  run: Int?,
) -> Bool {
  was.bookings.get(holder_id) is some(held)
    and not was.bookings.has(stand_in_id)
    and now.bookings.get(stand_in_id) is some(taken)
    and taken.job == held.job
    and taken.is_overhead == (held.is_overhead or was.kept_marks.has(stand_in_id))
    and taken.run == run
    and not now.bookings.has(holder_id)
    and not now.kept_marks.has(holder_id)
}

// Everyone else has the place and the mark that they had, though the holder's guests are in pencil.
// No mechanic has been signed up for anyone.
pub spec fn disturbs_only_guests(was: Sheet, now: Sheet, holder_id: Str, stand_in_id: Str) -> Bool {
  now.bookings.get(stand_in_id)?.standing is not some(:accompanied(_)) and every id: Text {
    if id != holder_id and id != stand_in_id {
      now.kept_marks.has(id) == was.kept_marks.has(id)
        and if was.bookings.get(id) is some(held) and held.standing == :accompanied(holder_id) {
          now.bookings.get(id)
            == Booking { ..held, standing: :pencilled(:escort_handed_over(holder_id, stand_in_id)) }
        } else {
          now.bookings.get(id) == was.bookings.get(id)
        }
    }
  }
}

// Nobody else who was confirmed is now in pencil.
pub spec fn pencils_in_only(ids: [Text], was: Sheet, now: Sheet) -> Bool {
  every id, kept in now.bookings {
    if kept.standing is :pencilled(_) and was.bookings.get(id) is some(held) {
      held.standing is :pencilled(_) or ids.has(id)
    }
  }
}

// Every floor that was beneath overhead work still is.
pub spec fn opens_no_floor(was: Sheet, now: Sheet) -> Bool {
  every shaft: Shaft {
    every floor: Int {
      not is_closed(was, shaft, floor) or is_closed(now, shaft, floor)
    }
  }
}

spec fn is_closed(judged: Sheet, shaft: Shaft, floor: Int) -> Bool {
  any _, high in judged.bookings {
    high.is_overhead and high.job.shaft == shaft and high.job.highest > floor
  }
}

pub fn people_in(judged: Sheet, shaft: Shaft) -> Int {
  judged.bookings.values().count(held => held.job.shaft == shaft)
}

pub fn room_in(site: State, shaft: Shaft) -> Int {
  if site.headcounts.get(shaft) is some(chosen) { chosen } else { shaft.usual_headcount }
}

pub fn overfills_no_shaft(site: State, was: Sheet, now: Sheet) -> Bool {
  Shaft.all.all(shaft => {
    people_in(now, shaft) <= room_in(site, shaft) or people_in(now, shaft) <= people_in(was, shaft)
  })
}

// People in pencil can never be confirmed unless their shaft has a mechanic, or room for one.
pub fn is_stranded(judged: Sheet, shaft: Shaft, room: Int) -> Bool {
  people_in(judged, shaft) >= max(room, 1) and every _, held in judged.bookings {
    held.job.shaft != shaft or held.standing is not :mechanic
  }
}

pub fn has_room_in(judged: Sheet, shaft: Shaft, room: Int) -> Bool {
  people_in(judged, shaft) <= room and not is_stranded(judged, shaft, room)
}

// A shaft that was already stranded, or over its headcount, is let off.
pub fn strands_no_shaft(site: State, was: Sheet, now: Sheet) -> Bool {
  Shaft.all.all(shaft => {
    not is_stranded(now, shaft, room_in(site, shaft))
      or not has_room_in(was, shaft, room_in(site, shaft))
  })
}

// A lower headcount has to fit every coming half day, with a place for a mechanic where there's
// none. And if the clock goes back, the half days that it reopens have to fit the headcounts.
pub fn leaves_room(before: State, after: State, now: Moment) -> Bool {
  claim result == every number: Int {
    if number >= after.current_shift(now).number() and after.sheets.row(number) is some(coming) {
      has_room_for(before, after, coming, number < before.current_shift(now).number())
    }
  }

  (was_first, first) = (before.current_shift(now).number(), after.current_shift(now).number())
  for number in after.sheets.all().from(first).keys() {
    coming = after.sheets.get(number) else continue
    if not has_room_for(before, after, coming, number < was_first) { return false }
  }

  true
}

pub fn has_room_for(before: State, after: State, coming: Sheet, is_reopened: Bool) -> Bool {
  Shaft.all.all(shaft => {
    has_room_in(coming, shaft, room_in(after, shaft))
      or (not is_reopened and room_in(after, shaft) >= room_in(before, shaft))
  })
}

pub fn is_on_site(site: State, id: Str) -> Bool {
  site.crew.get(id) is some(worker) and worker.trade is not none and not worker.has_left
}

pub fn may_hold(site: State, id: Str, held: Booking) -> Bool {
  is_on_site(site, id) and (held.standing is not :mechanic or site.crew.get(id)?.trade == :mechanic)
}

pub fn confirms_only_mechanics(site: State, was: Sheet, now: Sheet) -> Bool {
  every id, booking in now.bookings {
    booking.standing is not :mechanic
      or (was.bookings.get(id) is some(held) and held.standing is :mechanic)
      or may_hold(site, id, booking)
  }
}

pub fn adds_only_crew(site: State, was: Sheet, now: Sheet) -> Bool {
  every id, _ in now.bookings { was.bookings.has(id) or is_on_site(site, id) }
}

// Someone who leaves, or stops being a mechanic, can't be left with a coming place that they may no
// longer hold. Nor can the clock go back and reopen one.
pub fn leaves_holders_fit(before: State, after: State, now: Moment) -> Bool {
  claim result == every number: Int {
    if number >= after.current_shift(now).number() and after.sheets.row(number) is some(coming) {
      has_fit_holders(before, after, coming, number < before.current_shift(now).number())
    }
  }

  (was_first, first) = (before.current_shift(now).number(), after.current_shift(now).number())
  for number in after.sheets.all().from(first).keys() {
    coming = after.sheets.get(number) else continue
    if not has_fit_holders(before, after, coming, number < was_first) { return false }
  }

  true
}

pub fn has_fit_holders(before: State, after: State, coming: Sheet, is_reopened: Bool) -> Bool {
  every id, held in coming.bookings {
    may_hold(after, id, held) or (not is_reopened and not may_hold(before, id, held))
  }
}

pub spec fn fits_the_site(site: State, judged: Sheet) -> Bool {
  has_room = every shaft: Shaft { has_room_in(judged, shaft, room_in(site, shaft)) }
  has_room and every id, held in judged.bookings { may_hold(site, id, held) }
}

// Each rule lets off a fault that was there already. This shows that no new one slips between them:
// a coming half day is never left over a headcount, with no place for a mechanic, or with someone
// who may not be there.
pub proof fn coming_sheets_keep_fitting(
  before: State,
  after: State,
  was: Sheet,
  now: Sheet,
  is_reopened: Bool,
) {
  require is_reopened or fits_the_site(before, was)
  require overfills_no_shaft(after, was, now) and has_room_for(before, after, now, is_reopened)
  require strands_no_shaft(after, was, now)
  require confirms_only_mechanics(after, was, now) and adds_only_crew(after, was, now)
  require has_fit_holders(before, after, now, is_reopened)
  claim fits_the_site(after, now)
}
