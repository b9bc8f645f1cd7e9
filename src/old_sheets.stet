// Reads the sheets that were saved while a mechanic and their guest could share all the floors of
// an overhead job.
import server/store
import ./safety
import ./sheet { Booking, Sheet }

pub data SheetV1 { bookings: Map<Text, Booking> = Map(), kept_marks: Set<Text> = Set() }

pub SheetV1 is store.Row

// Moves up whoever is beneath in each such pair.
pub fn upgrade(saved: SheetV1) -> Sheet {
  spec was = Sheet { bookings: saved.bookings, kept_marks: saved.kept_marks }

  // A start refuses a sheet that breaks either of these.
  claim if was_allowed(was) {
    safety.has_nobody_beneath(result) and safety.has_escorts_present(result)
  }

  // Nothing changes but the lowest floor of someone who was confirmed beneath overhead work.
  claim result.kept_marks == saved.kept_marks
  claim every id, _ in result.bookings { saved.bookings.has(id) }
  claim every id, held in saved.bookings {
    result.bookings.get(id) is some(kept)
      and (kept == held
        or (held.is_confirmed()
          and safety.is_moved_up(held, kept, held.job.highest)
          and any high_id, high in saved.bookings { safety.is_exposed(id, held, high_id, high) }))
  }

  var bookings = copy saved.bookings
  for id, edit booking in bookings {
    if booking.is_confirmed() and shares_overhead_floors(saved, id, booking) {
      booking.job = booking.job.starting_at(booking.job.highest)
    }
  }

  Sheet { bookings, kept_marks: saved.kept_marks }
}

fn shares_overhead_floors(saved: SheetV1, id: Str, booking: Booking) -> Bool {
  claim result == any other_id, other in saved.bookings {
    other_id != id and other.is_overhead and other.job.has_same_floors(booking.job)
  }

  saved.bookings.any((other_id, other) => {
    other_id != id and other.is_overhead and other.job.has_same_floors(booking.job)
  })
}

// The rules that such a sheet was saved under.
spec fn was_allowed(was: Sheet) -> Bool {
  every id, held in was.bookings {
    is_clear = every high_id, high in was.bookings {
      not held.is_confirmed()
        or not safety.is_exposed(id, held, high_id, high)
        or ((held.relies_on(high_id) or high.relies_on(id)) and held.job.has_same_floors(high.job))
    }

    is_clear
      and if held.standing is :accompanied(by) {
        was.bookings.get(by) is some(escort)
          and escort.standing is :mechanic
          and escort.job.covers(held.job)
      } else {
        true
      }
  }
}
