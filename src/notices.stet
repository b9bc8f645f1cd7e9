// Tells people what others have done to their places. Each has at most one notice for a half day,
// which is the latest.
import calls { Seen }
import server/backend { Now, Tx, User }
import server/private_rows { Private }
import ../share/shifts { Shift }
import ./access
import ./news
import ./sheet { Sheet }
import ./state { Notices, State }
import ./safety

// `whereabouts` isn't saved, but read from the roster, so no later news can leave it out.
pub data Notice { shift: Shift, text: Text, whereabouts: Text?, sent: Moment }

// Gives those for the half days that haven't ended, soonest first.
export query mine(user: User, db: State, now: Now) -> List<Notice> {
  db.coming_shifts(now).filter_map(shift => find(db, user, shift))
}

export mutation dismiss(user: User, edit db: State, seen: Seen<Notice>) {
  shift = seen.value.shift
  saved = find(db, user, shift) else return
  seen.check_unchanged(saved)
  db.notices.remove((user.id, shift.number()))
}

fn find(db: State, user: User, shift: Shift) -> Notice? {
  stored = try db.notices.get((user.id, shift.number()))
  saved = try access.own(user, stored)
  whereabouts = news.whereabouts(db, db.sheet(shift), user.id, saved.text)
  Notice { shift, text: saved.text, whereabouts, sent: saved.sent }
}

// Returns what each person should be told if this sheet is saved, by their id.
pub fn compose(db: State, saved: Sheet, proposed: Sheet) -> Map<Text, Text> {
  claim every id, _ in proposed.bookings {
    if news.sent_back_by(saved, proposed, id) is some(by) {
      result.get(id) == safety.withdrawal_text(db.crew.row(by))
    }
  }

  var texts = Map<Text, Text>()
  ids = Set.of(saved.bookings.keys() + proposed.bookings.keys())
  for id in ids {
    invariant every done, _ in proposed.bookings {
      if not _rest.has(done) and news.sent_back_by(saved, proposed, done) is some(by) {
        texts.get(done) == safety.withdrawal_text(db.crew.row(by))
      }
    }

    if news.for_person(db, saved, proposed, id) is some(text) { texts[id] = text }
  }

  texts
}

pub fn post(edit posted: Notices, tx: Tx, shift: Shift, texts: Map<Text, Text>) {
  claim every id, text in texts {
    id == tx.user_id
      or posted.row((id, shift.number())) == Private(id, state.Notice { text, sent: tx.now })
  }

  // Only news for the same person and half day takes a notice away.
  claim every key: (Text, Int) {
    (key.1 == shift.number() and texts.has(key.0))
      or identical(posted.row(key), (old posted).row(key))
  }

  for id, text in texts {
    posted.put((id, shift.number()), Private(id, state.Notice { text, sent: tx.now }))
  }

  // Whoever made the change knows their own news, which makes any earlier notice out of date.
  if texts.has(tx.user_id) { posted.remove((tx.user_id, shift.number())) }
}
