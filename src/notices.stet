// Tells people what others have done to their places. Only the latest news of each half day is
// saved, and what came from one step is shown together.
import calls { Seen }
import server/backend { Now, Tx, User }
import server/private_rows { Private }
import ../share/shifts { Shift }
import ./access
import ./news
import ./sheet { Booking, Sheet }
import ./state { Notices, State }
import ./safety

// What one step has told someone. `text` and `whereabouts` are true of all of its half days, and
// `details` has the rest. Whereabouts aren't saved, but read from the roster, so no later news can
// leave them out.
pub data Notice {
  shifts: List<Shift>,
  text: Text,
  whereabouts: Text?,
  details: List<Detail>,
  sent: Moment,
}

pub data Detail { shifts: List<Shift>, text: Text }

// One half day's part of a notice, in sentences.
data Part { shift: Shift, latest: List<Text>, whereabouts: List<Text>, sent: Moment, step: Int? }

fn Part.sentences(self) -> List<Text> { @latest + @whereabouts }

// Gives those for the half days that haven't ended, soonest first.
export query mine(user: User, db: State, now: Now) -> List<Notice> {
  var by_step = List<List<Part>>()
  for part in db.coming_shifts(now).filter_map(shift => find(db, user, shift)) {
    match by_step.find_where(parts => part.step is not none and parts[0].step == part.step) {
      some(i) => by_step[i].push(part)
      none => by_step.push([part])
    }
  }

  by_step.filter_map(parts => combine(parts))
}

export mutation dismiss(user: User, edit db: State, seen: Seen<Notice>) {
  saved = combine(seen.value.shifts.filter_map(shift => find(db, user, shift))) else return
  seen.check_unchanged(saved)
  for shift in saved.shifts { db.notices.remove((user.id, shift.number())) }
}

fn find(db: State, user: User, shift: Shift) -> Part? {
  stored = try db.notices.get((user.id, shift.number()))
  state.Notice { text, sent, step, postscript } = try access.own(user, stored)
  var latest: List<Text> = [text], whereabouts = List<Text>()
  for sentence in news.whereabouts(db, db.sheet(shift), user.id) {
    // If the news ends with this, it isn't said again, and half days can share the rest without it.
    if text.strip_suffix(" {sentence}") is some(opening) {
      latest = [opening, sentence]
    } else if text != sentence {
      whereabouts.push(sentence)
    }
  }

  if postscript is some(sentence) { latest.push(sentence) }
  Part { shift, latest, whereabouts, sent, step }
}

fn combine(parts: [Part]) -> Notice? {
  first = try parts.first()
  shared = first.sentences().filter(sentence => parts.all(part => part.sentences().has(sentence)))
  var differences = Map<Text, List<Shift>>()
  for part in parts {
    rest = part.sentences().filter(sentence => not shared.has(sentence))
    if not rest.is_empty() {
      differences.get_or_insert(rest.join(" "), []).push(part.shift)
    }
  }

  whereabouts = first.whereabouts.filter(sentence => shared.has(sentence))
  Notice {
    shifts: parts.map(part => part.shift),
    text: first.latest.filter(sentence => shared.has(sentence)).join(" "),
    whereabouts: if whereabouts.is_empty() { none } else { whereabouts.join(" ") },
    details: differences.map((text, shifts) => Detail { shifts, text }),
    sent: try parts.map(part => part.sent).max(),
  }
}

// Says what becomes of the notice of each person whom a change concerns, by their id. Whoever made
// it knows their own news, so theirs is none, since any that they had is out of date.
pub fn compose(db: State, tx: Tx, saved: Sheet, proposed: Sheet) -> Map<Text, state.Notice?> {
  claim every id, guest in proposed.bookings {
    if id != tx.user_id and news.sent_back_by(saved, proposed, id) is some(by) {
      result.get(id) == some(some(loss_notice(db, tx, by, guest)))
    }
  }

  var updates = Map<Text, state.Notice?>()
  ids = Set.of(saved.bookings.keys() + proposed.bookings.keys())
  for id in ids {
    invariant every done, guest in proposed.bookings {
      if not _rest.has(done)
          and done != tx.user_id
          and news.sent_back_by(saved, proposed, done) is some(by) {
        updates.get(done) == some(some(loss_notice(db, tx, by, guest)))
      }
    }

    if id == tx.user_id {
      if news.concerns(saved, proposed, id) { updates[id] = none }
    } else if news.for_person(saved, proposed, id) is some(found) {
      updates[id] = state.Notice {
        text: found.text(db, proposed),
        postscript: found.postscript(db),
        sent: tx.now,
        step: db.step_number,
      }
    }
  }

  updates
}

pub fn post(edit posted: Notices, shift: Shift, updates: Map<Text, state.Notice?>) {
  claim every id, update in updates {
    if update is some(notice) { posted.row((id, shift.number())) == Private(id, notice) }
  }

  // Only news for the same person and half day takes a notice away.
  claim every key: (Text, Int) {
    (key.1 == shift.number() and updates.has(key.0))
      or identical(posted.row(key), (old posted).row(key))
  }

  for id, update in updates {
    match update {
      some(notice) => posted.put((id, shift.number()), Private(id, notice))
      none => _ = posted.remove((id, shift.number()))
    }
  }
}

spec fn loss_notice(db: State, tx: Tx, escort_id: Str, guest: Booking) -> state.Notice {
  state.Notice {
    text: safety.loss_text(db.crew, escort_id, guest),
    sent: tx.now,
    step: db.step_number,
  }
}
