// What the foreman sets for the whole site: each shaft's headcount, and the clock.
import calls { Edit }
import tzdata
import server/backend { Now, Staff, Tx }
import ../share/shifts { Shift }
import ../share/tower { Headcount, Shaft }
import ./safety
import ./state { State }
import ./wording

pub data ShaftLimit { key shaft: Shaft, headcount: Headcount }
pub data Setup { limits: List<ShaftLimit>, time_zone: Text, local_time: Text }

export query current(_: Staff, db: State, now: Now) -> Setup {
  Setup {
    limits: Shaft.all.map(shaft => ShaftLimit { shaft, headcount: db.headcount(shaft) }),
    time_zone: db.time_zone,
    local_time: tzdata.load(db.time_zone)?.format("%H:%M on %A", now) else "",
  }
}

export query time_zones(_: Staff) -> List<Text> { tzdata.names() }

// Nobody loses their place to a lower headcount. The foreman has to choose who moves first.
export mutation set_headcount(
  _: Staff,
  edit db: State,
  edit tx: Tx,
  shaft: Shaft,
  change: Edit<Headcount>,
) -> Headcount {
  headcount = change.over(db.headcount(shaft))
  if headcount < db.headcount(shaft) { check_room(db, tx.now, shaft, headcount) }
  db.headcounts[shaft] = headcount
  headcount
}

fn check_room(db: State, now: Moment, shaft: Shaft, headcount: Headcount) {
  claim succeeds == every number: Int {
    if number >= db.current_shift(now).number() and db.sheets.row(number) is some(coming) {
      safety.has_room_in(coming, shaft, headcount)
    }
  }

  shifts = db.coming_shifts(now)
  for done, shift in shifts {
    invariant every earlier in shifts[..done] {
      if db.sheets.row(earlier.number()) is some(coming) {
        safety.has_room_in(coming, shaft, headcount)
      }
    }

    booked = db.sheet(shift)
    if booked.room_in(shaft, headcount) is :kept_place_taken | :overfull {
      holders = wording.holders(db, booked, shaft)
      kept = if booked.has_mechanic_in(shaft) {
        ""
      } else {
        " A place is kept for a mechanic too, since it has none."
      }

      fail calls.invalid(
        "On {shift.text()}, {shaft.label} already has {holders}.{kept} Move or withdraw someone first."
      )
    }
  }
}

export mutation set_time_zone(_: Staff, edit db: State, edit tx: Tx, change: Edit<Text>) -> Text {
  name = change.over(db.time_zone)
  if tzdata.load(name) is none {
    fail calls.invalid("Choose a zone from the list, such as America/Chicago.")
  }

  was_first = db.current_shift(tx.now).number()
  db.time_zone = name
  check_can_reopen(db, tx.now, was_first)
  name
}

// Setting the clock back can reopen half days, and the site may have changed since they ended.
fn check_can_reopen(db: State, now: Moment, was_first: Int) {
  claim succeeds == every number: Int {
    if db.current_shift(now).number() <= number < was_first
        and db.sheets.row(number) is some(ended) {
      safety.fits_the_site(db, ended)
    }
  }

  coming = db.coming_shifts(now)
  for done, shift in coming {
    invariant every earlier in coming[..done] {
      if earlier.number() < was_first and db.sheets.row(earlier.number()) is some(ended) {
        safety.fits_the_site(db, ended)
      }
    }

    if shift.number() < was_first { check_still_fits(db, shift) }
  }
}

fn check_still_fits(db: State, shift: Shift) {
  claim succeeds == safety.fits_the_site(db, db.sheet(shift))

  for id, booking in db.sheet(shift).bookings {
    trade = db.trade_of(id)
    if trade is none or (booking.standing is :mechanic and trade != :mechanic) {
      fail calls.invalid(
        "That clock would reopen {shift.text()}, when {db.name_of(id)} had a place that they can no longer hold. Set it once that half day has ended there too."
      )
    }
  }

  for shaft in Shaft.all {
    fault = match db.sheet(shift).room_in(shaft, db.headcount(shaft)) {
      :overfull => "had more people than it now takes"
      :kept_place_taken => "would have no place for a mechanic"
      :fits | :only_kept_place_left => continue
    }

    fail calls.invalid(
      "That clock would reopen {shift.text()}, when {shaft.label} {fault}. Raise its headcount first."
    )
  }
}
