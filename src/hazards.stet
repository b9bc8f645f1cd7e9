// Finds who would be working above whom.
import ../share/tower { Job }
import ./safety
import ./sheet { Booking, Sheet }

// A confirmed place, and the overhead work that's above it, by their holders' ids.
pub data Hazard { above: Text, beneath: Text }

pub fn find(proposed: Sheet) -> Hazard? {
  // A sheet is refused exactly when someone on it would be confirmed beneath overhead work.
  claim (result is none) == safety.has_nobody_beneath(proposed)

  // The two jobs that a refusal names really are in each other's way.
  claim if result is some(found) {
    proposed.bookings.get(found.beneath) is some(low)
      and proposed.bookings.get(found.above) is some(high)
      and low.is_confirmed()
      and safety.is_exposed(found.beneath, low, found.above, high)
  }

  for id, booking in proposed.bookings {
    invariant every low_id, low in proposed.bookings {
      every high_id, high in proposed.bookings {
        _rest.has(low_id)
          or not low.is_confirmed()
          or not safety.is_exposed(low_id, low, high_id, high)
      }
    }

    if booking.is_confirmed() and work_above(proposed, id, booking) is some(above) {
      return Hazard { above, beneath: id }
    }
  }

  none
}

// Returns the holder of some overhead work that closes any of this booking's floors.
pub fn work_above(among: Sheet, id: Str, booking: Booking) -> Text? {
  claim match result {
    some(high_id) =>
      among.bookings.get(high_id) is some(high) and safety.is_exposed(id, booking, high_id, high)
    none => every high_id, high in among.bookings {
      not safety.is_exposed(id, booking, high_id, high)
    }
  }

  for other_id, other in among.bookings {
    if other_id == id or not other.is_overhead { continue }
    if booking.job.reaches_beneath(other.job) { return other_id }
  }

  none
}

// The places that are in the way of marking this person's job.
pub fn confirmed_beneath(among: Sheet, holder_id: Str, job: Job) -> Map<Text, Booking> {
  among.bookings.filter((id, low) => {
    id != holder_id and low.is_confirmed() and low.job.reaches_beneath(job)
  })
}

// Returns one of those who can't be moved up, since they lack the job's highest floor.
pub fn stuck_beneath(among: Sheet, holder_id: Str, job: Job) -> Text? {
  for id, low in confirmed_beneath(among, holder_id, job) {
    if low.job.highest < job.highest { return id }
  }

  none
}

// Nobody is kept in a shaft by this rule, since leaving never puts anyone beneath overhead work.
pub fn withdrawing_is_safe(edit saved: Sheet, leaver_id: Str) -> Bool {
  claim result

  if find(saved) is not none { return true }
  saved.withdraw(leaver_id)
  find(saved) is none
}
