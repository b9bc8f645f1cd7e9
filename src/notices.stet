// Tells people what others have done to their places. Only the latest news of each half day is
// saved, and what came from one step is shown together.
import calls { Seen }
import server/backend { Now, Tx, User }
import server/private_rows { Private }
import ../share/shifts { Shift }
import ./access
import ./news
import ./safety
import ./sheet { Booking, Sheet }
import ./state { Notice, Notices, State }

// The notices that one step sent someone, as the page shows them. `text` and `whereabouts` are true
// of all of its half days, and `details` has the rest. Whereabouts aren't saved, but read from the
// roster, so no later news can leave them out.
pub data ShownNotice {
  shifts: List<Shift>,
  text: Text,
  whereabouts: Text?,
  details: List<Detail>,
  sent: Moment,
}

pub data Detail { shifts: List<Shift>, text: Text }

// Gives those for the half days that haven't ended, soonest first.
export query mine(user: User, db: State, now: Now) -> List<ShownNotice> {
  var by_step = List<List<(Shift, Notice)>>()
  for (shift, notice) in saved_for(db, user, db.coming_shifts(now)) {
    match by_step.find_where(sent => notice.step is not none and sent[0].1.step == notice.step) {
      some(i) => by_step[i].push((shift, notice))
      none => by_step.push([(shift, notice)])
    }
  }

  by_step.filter_map(sent => show(db, user, sent))
}

export mutation dismiss(user: User, edit db: State, seen: Seen<ShownNotice>) {
  current = show(db, user, saved_for(db, user, seen.value.shifts)) else return
  seen.check_unchanged(current)
  for shift in current.shifts { db.notices.remove((user.id, shift.number())) }
}

fn saved_for(db: State, user: User, shifts: [Shift]) -> List<(Shift, Notice)> {
  shifts.filter_map(shift => {
    stored = try db.notices.get((user.id, shift.number()))
    (shift, try access.own(user, stored))
  })
}

// Says once what the half days share, and then how they differ.
fn show(db: State, user: User, saved: [(Shift, Notice)]) -> ShownNotice? {
  said = saved.map(
    ((shift, notice)) => Sentences(notice, news.whereabouts(db, db.sheet(shift), user.id))
  )
  first = try said.first()
  shared = first.all().filter(sentence => said.all(it => it.all().has(sentence)))
  var differences = Map<Text, List<Shift>>()
  for i, (shift, _) in saved {
    rest = said[i].all().filter(sentence => not shared.has(sentence))
    if not rest.is_empty() { differences.get_or_insert(rest.join(" "), []).push(shift) }
  }

  whereabouts = first.whereabouts.filter(sentence => shared.has(sentence))
  ShownNotice {
    shifts: saved.map(((shift, _)) => shift),
    text: first.latest.filter(sentence => shared.has(sentence)).join(" "),
    whereabouts: if whereabouts.is_empty() { none } else { whereabouts.join(" ") },
    details: differences.map((text, shifts) => Detail { shifts, text }),
    sent: try saved.map(((_, notice)) => notice.sent).max(),
  }
}

// One half day's words, cut up so that they can be compared with another's.
data Sentences { latest: List<Text>, whereabouts: List<Text> }

fn Sentences.new(notice: Notice, whereabouts: [Text]) -> Sentences {
  var said = Sentences { latest: [notice.text], whereabouts: [] }
  for sentence in whereabouts {
    // If the news ends with this, it isn't said again, and half days can share the rest without it.
    if notice.text.strip_suffix(" {sentence}") is some(opening) {
      said.latest = [opening, sentence]
    } else if notice.text != sentence {
      said.whereabouts.push(sentence)
    }
  }

  if notice.postscript is some(sentence) { said.latest.push(sentence) }
  said
}

fn Sentences.all(self) -> List<Text> { @latest + @whereabouts }

// ## Sending

// Says what becomes of the notice of each person whom a change concerns, by their id. Whoever made
// it knows their own news, so theirs is none, since any that they had is out of date.
pub fn compose(db: State, tx: Tx, saved: Sheet, proposed: Sheet) -> Map<Text, Notice?> {
  claim every id, guest in proposed.bookings {
    if id != tx.user_id and news.sent_back_by(saved, proposed, id) is some(by) {
      result.get(id) == some(some(loss_notice(db, tx, by, guest)))
    }
  }

  var updates = Map<Text, Notice?>()
  ids = Set.of(saved.bookings.keys() + proposed.bookings.keys())
  for id in ids {
    invariant every done, guest in proposed.bookings {
      if not _rest.has(done)
          and done != tx.user_id
          and news.sent_back_by(saved, proposed, done) is some(by) {
        updates.get(done) == some(some(loss_notice(db, tx, by, guest)))
      }
    }

    if id == tx.user_id {
      if news.concerns(saved, proposed, id) { updates[id] = none }
    } else if news.for_person(saved, proposed, id) is some(found) {
      updates[id] = Notice {
        text: found.text(db, proposed),
        postscript: found.postscript(db),
        sent: tx.now,
        step: db.step_number,
      }
    }
  }

  updates
}

pub fn post(edit posted: Notices, shift: Shift, updates: Map<Text, Notice?>) {
  claim every id, update in updates {
    if update is some(notice) { posted.row((id, shift.number())) == Private(id, notice) }
  }

  // Only news for the same person and half day takes a notice away.
  claim every key: (Text, Int) {
    (key.1 == shift.number() and updates.has(key.0))
      or identical(posted.row(key), (old posted).row(key))
  }

  for id, update in updates {
    match update {
      some(notice) => posted.put((id, shift.number()), Private(id, notice))
      none => _ = posted.remove((id, shift.number()))
    }
  }
}

// ## For proofs

spec fn loss_notice(db: State, tx: Tx, escort_id: Str, guest: Booking) -> Notice {
  Notice { text: safety.loss_text(db.crew, escort_id, guest), sent: tx.now, step: db.step_number }
}
