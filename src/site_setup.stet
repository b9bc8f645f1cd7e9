// What the foreman sets for the whole site: each shaft's headcount, and the clock.
import calls { Edit }
import tzdata
import server/backend { Now, Staff, Tx }
import ../share/tower { Headcount, Shaft }
import ./state { State }
import ./wording

pub data ShaftLimit { key shaft: Shaft, headcount: Headcount }
pub data Setup { limits: List<ShaftLimit>, time_zone: Text, local_time: Text }

export query current(_: Staff, db: State, now: Now) -> Setup {
  Setup {
    limits: Shaft.all.map(shaft => ShaftLimit { shaft, headcount: db.headcount(shaft) }),
    time_zone: db.time_zone,
    local_time: tzdata.load(db.time_zone)?.format("%H:%M on %A", now) else "",
  }
}

export query time_zones(_: Staff) -> List<Text> { tzdata.names() }

// Nobody loses their place to a lower headcount. The foreman has to choose who moves first.
export mutation set_headcount(
  _: Staff,
  edit db: State,
  edit tx: Tx,
  shaft: Shaft,
  change: Edit<Headcount>,
) -> Headcount {
  headcount = change.over(db.headcount(shaft))
  for shift in db.coming_shifts(tx.now) {
    booked = db.sheet(shift)
    if booked.count_in(shaft) > headcount {
      holders = wording.holders(db, booked, shaft)
      fail calls.invalid(
        "On {shift.text()}, {shaft.label} already has {holders}. Move or withdraw someone first."
      )
    }
  }

  db.headcounts[shaft] = headcount
  headcount
}

export mutation set_time_zone(_: Staff, edit db: State, change: Edit<Text>) -> Text {
  name = change.over(db.time_zone)
  if tzdata.load(name) is none {
    fail calls.invalid("Choose a zone from the list, such as America/Chicago.")
  }

  db.time_zone = name
  name
}
