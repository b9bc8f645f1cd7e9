// One half day's bookings.
import server/store
import ../share/tower { Headcount, Job, Shaft }
import ../share/trades { Trade, escort_limit }
import ./old_sheets { SheetV1 }
import ./safety

// Why someone has no mechanic with them. Each `id` is of the mechanic that they had.
pub type PencilReason =
  | no_escort_yet
  | escort_withdrew(id: Text)
  | escort_stopped(id: Text)
  | moved_apart(id: Text)
  | escort_handed_over(id: Text, stand_in_id: Text)

pub type Standing = mechanic | accompanied(by: Text) | pencilled(PencilReason)

// A run is known by the number of the step that made it.
pub data Booking { job: Job, standing: Standing, is_overhead: Bool = false, run: Int? = none }

pub fn Booking.is_confirmed(self) -> Bool { @standing is not :pencilled(_) }

pub fn Booking.relies_on(self, mechanic_id: Str) -> Bool {
  @standing is :accompanied(escort_id) and escort_id == mechanic_id
}

// What a mechanic's floors have to include to accompany this place. All but the highest floor of
// overhead work is closed to them.
pub fn Booking.escort_span(self) -> Job {
  if @is_overhead { @job.starting_at(@job.highest) } else { @job }
}

pub data Sheet {
  // These are kept by their holder's id, so nobody can be in two places at once. Their order
  // decides which job a notice names, so a removal mustn't change it, as `swap_remove` would.
  bookings: Map<Text, Booking> = Map(),

  // The ids of those whose overhead work was withdrawn. Their next place takes up the mark, or
  // withdrawing would be a way to clear it.
  kept_marks: Set<Text> = Set(),
}

pub Sheet is store.Row {
  version = 2
  fn upgrade(take old: SheetV1) -> Sheet { old_sheets.upgrade(old) }
}

pub fn Sheet.count_in(self, shaft: Shaft) -> Int {
  @bookings.values().count(booking => booking.job.shaft == shaft)
}

pub fn Sheet.has_mechanic_in(self, shaft: Shaft) -> Bool {
  @bookings.any((_, booking) => booking.job.shaft == shaft and booking.standing is :mechanic)
}

// A shaft with no mechanic keeps its last place for one. Otherwise it could fill with people in
// pencil, and none of them could ever be confirmed.
pub type Room = fits | only_kept_place_left | kept_place_taken | overfull

pub fn Sheet.room_in(self, shaft: Shaft, headcount: Headcount) -> Room {
  claim (result is :fits | :only_kept_place_left) == safety.has_room_in(self, shaft, headcount)

  count = @count_in(shaft)
  if count > headcount { return :overfull }
  if @has_mechanic_in(shaft) { return :fits }
  match headcount - count {
    0 if count > 0 => :kept_place_taken  // A shaft that's shut keeps no place.
    1 => :only_kept_place_left
    else => :fits
  }
}

pub fn Sheet.escort_count(self, mechanic_id: Str) -> Int {
  @bookings.values().count(booking => booking.relies_on(mechanic_id))
}

// The ids of those whom this mechanic is accompanying.
pub fn Sheet.guests_of(self, mechanic_id: Str) -> List<Text> {
  @bookings.filter((_, booking) => booking.relies_on(mechanic_id)).keys()
}

pub fn Sheet.add(edit self, id: Str, trade: Trade, job: Job, run: Int?) {
  require not @bookings.has(id)
  claim if safety.has_escorts_present(old self) { safety.has_escorts_present(self) }
  claim if safety.has_sound_escorts(old self) { safety.has_escorts_within_limit(self) }
  claim safety.leaves_others_alone(old self, self, id)

  standing: Standing = if trade is :mechanic { :mechanic } else { :pencilled(:no_escort_yet) }
  is_overhead = @kept_marks.swap_remove(id)
  @bookings[id] = Booking { job, standing, is_overhead, run }
}

// A mechanic who has no place that half day is given one beside the guest, in this run.
pub fn Sheet.accompany(edit self, guest_id: Str, mechanic_id: Str, run: Int?) {
  require @escort_count(mechanic_id) < escort_limit
  require @bookings.get(guest_id) is some(waiting) and not waiting.is_confirmed()
  require @bookings.get(guest_id) is some(waiting) and match @bookings.get(mechanic_id) {
    some(own) => own.standing is :mechanic and own.job.covers(waiting.escort_span())
    none => true
  }

  claim if safety.has_escorts_present(old self) { safety.has_escorts_present(self) }
  claim if safety.has_sound_escorts(old self) { safety.has_escorts_within_limit(self) }
  claim safety.leaves_others_alone(old self, self, mechanic_id)

  guest = @bookings.get(guest_id) else never
  if not @bookings.has(mechanic_id) {
    is_overhead = @kept_marks.swap_remove(mechanic_id)
    @bookings[mechanic_id] = Booking {
      job: Job { ..guest.escort_span(), title: "Escort duty" },
      standing: :mechanic,
      is_overhead,
      run,
    }
  }

  // The mechanic's own place adds to nobody's guests.
  prove every id: Text {
    safety.guests_with(self, id) == safety.guests_with(old self, id)
  }

  prove safety.guests_with(self, mechanic_id) < escort_limit
  @bookings[guest_id] = Booking { ..guest, standing: :accompanied(mechanic_id) }
}

pub fn Sheet.stop_accompanying(edit self, guest_id: Str, mechanic_id: Str) {
  claim if safety.has_escorts_present(old self) { safety.has_escorts_present(self) }
  claim if safety.has_sound_escorts(old self) { safety.has_escorts_within_limit(self) }
  claim safety.leaves_others_alone(old self, self, mechanic_id)

  if @bookings.get(guest_id) is some(guest) and guest.relies_on(mechanic_id) {
    @bookings[guest_id] = Booking { ..guest, standing: :pencilled(:escort_stopped(mechanic_id)) }
  }
}

// Without a mark, a guest needs their mechanic on all of their floors, and may go back to pencil.
pub fn Sheet.mark(edit self, id: Str, is_overhead: Bool) {
  require @bookings.has(id)
  claim if safety.has_escorts_present(old self) { safety.has_escorts_present(self) }
  claim if safety.has_sound_escorts(old self) { safety.has_escorts_within_limit(self) }

  held = @bookings.get(id) else never
  @bookings[id] = @pencilled_if_apart(Booking { ..held, is_overhead })
}

fn Sheet.pencilled_if_apart(self, guest: Booking) -> Booking {
  :accompanied(escort_id) = guest.standing else return guest
  if @bookings.get(escort_id)?.job.covers(guest.escort_span()) == true { return guest }
  Booking { ..guest, standing: :pencilled(:moved_apart(escort_id)) }
}

// Everyone who is confirmed beneath the job has to have its highest floor, and then starts there.
pub fn Sheet.move_up_and_mark(edit self, holder_id: Str) {
  require @bookings.get(holder_id) is some(high) and every _, low in @bookings {
    not low.is_confirmed()
      or not low.job.reaches_beneath(high.job)
      or low.job.highest >= high.job.highest
  }

  spec marked = Booking { ..((old @bookings).get(holder_id) else never), is_overhead: true }
  claim every id, _ in @bookings { (old @bookings).has(id) }
  claim every id, was in old @bookings {
    @bookings.get(id) is some(now)
      and if id == holder_id {
        now == marked
      } else if was.is_confirmed() and safety.is_exposed(id, was, holder_id, marked) {
        safety.is_moved_up(was, now, marked.job.highest)
      } else {
        now == was
      }
  }

  claim if safety.has_nobody_beneath(old self) { safety.has_nobody_beneath(self) }
  claim if safety.has_escorts_present(old self) { safety.has_escorts_present(self) }
  claim if safety.has_sound_escorts(old self) { safety.has_escorts_within_limit(self) }

  overhead = copy (@bookings.get(holder_id) else never).job
  for id, edit booking in @bookings {
    if id == holder_id {
      booking.is_overhead = true
    } else if booking.is_confirmed() and booking.job.reaches_beneath(overhead) {
      booking.job = booking.job.starting_at(overhead.highest)
    }
  }
}

pub fn Sheet.withdraw(edit self, leaver_id: Str) { @vacate(leaver_id, :escort_withdrew(leaver_id)) }

pub fn Sheet.vacate(edit self, leaver_id: Str, reason: PencilReason) {
  // Those who relied on the leaver go back to pencil, with the reason, and nothing else changes.
  claim every id: Text {
    if id != leaver_id and (old @bookings).get(id) is some(was) {
      @bookings.get(id)
        == if was.standing == :accompanied(leaver_id) {
          Booking { ..was, standing: :pencilled(reason) }
        } else {
          was
        }
    } else {
      not @bookings.has(id)
    }
  }

  claim if safety.has_escorts_present(old self) { safety.has_escorts_present(self) }
  claim if safety.has_sound_escorts(old self) { safety.has_escorts_within_limit(self) }
  claim if (old @bookings).has(leaver_id) { safety.leaves_marks_alone(old self, self) }
  claim every id: Text {
    @kept_marks.has(id)
      == if id == leaver_id and (old @bookings).get(id) is some(left) {
        left.is_overhead
      } else {
        (old @kept_marks).has(id)
      }
  }

  if @bookings.get(leaver_id) is some(left) {
    if left.is_overhead { @kept_marks.add(leaver_id) } else { @kept_marks.swap_remove(leaver_id) }
  }

  @bookings.retain((id, _) => id != leaver_id)
  for _, edit booking in @bookings {
    if booking.relies_on(leaver_id) { booking.standing = :pencilled(reason) }
  }
}

// The stand-in still has any mark that they've kept themselves.
pub fn Sheet.pass_kept_mark(edit self, leaver_id: Str, stand_in_id: Str) {
  if @kept_marks.swap_remove(leaver_id) { @kept_marks.add(stand_in_id) }
}

// If this parts a mechanic from someone they're accompanying, that person goes back to pencil.
pub fn Sheet.change_job(edit self, mover_id: Str, job: Job) {
  claim if safety.has_escorts_present(old self) { safety.has_escorts_present(self) }
  claim if safety.has_sound_escorts(old self) { safety.has_escorts_within_limit(self) }
  claim safety.leaves_others_alone(old self, self, mover_id)
  claim safety.leaves_marks_alone(old self, self)
  claim if safety.has_escorts_present(old self) { safety.gives_true_reasons(old self, self) }
  claim every id, booking in @bookings {
    booking.standing is :pencilled(_) or (old @bookings).get(id)?.standing == booking.standing
  }

  claim if (old @bookings).get(mover_id) is some(was) {
    @bookings.get(mover_id) is some(now) and now.job == job and now.run == was.run
  }

  mover = @bookings.get(mover_id) else return
  @bookings[mover_id] = @pencilled_if_apart(Booking { ..mover, job })
  for _, edit booking in @bookings {
    if booking.relies_on(mover_id) and not job.covers(booking.escort_span()) {
      booking.standing = :pencilled(:moved_apart(mover_id))
    }
  }
}
