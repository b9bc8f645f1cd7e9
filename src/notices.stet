// Tells people what others have done to their places. Each has at most one notice for a half day,
// which is the latest.
import calls { Seen }
import server/backend { Now, Tx, User }
import server/private_rows { Private }
import ../share/shifts { Shift }
import ./access
import ./news
import ./sheet { Sheet }
import ./state { Notices, State }

pub data Notice { shift: Shift, text: Text, sent: Moment }

// Gives those for the half days that haven't ended, soonest first.
export query mine(user: User, db: State, now: Now) -> List<Notice> {
  db.coming_shifts(now).filter_map(shift => find(db, user, shift))
}

export mutation dismiss(user: User, edit db: State, seen: Seen<Notice>) {
  shift = seen.value.shift
  saved = find(db, user, shift) else return
  seen.check_unchanged(saved)
  db.notices.remove((user.id, shift.number()))
}

fn find(db: State, user: User, shift: Shift) -> Notice? {
  stored = try db.notices.get((user.id, shift.number()))
  saved = try access.own(user, stored)
  Notice { shift, text: saved.text, sent: saved.sent }
}

// Returns what each person should be told if this sheet is saved, by their id.
pub fn compose(db: State, saved: Sheet, proposed: Sheet) -> Map<Text, Text> {
  var texts = Map<Text, Text>()
  for id in Set.of(saved.bookings.keys() + proposed.bookings.keys()) {
    if news.for_person(db, saved, proposed, id) is some(text) { texts[id] = text }
  }

  texts
}

pub fn post(edit posted: Notices, tx: Tx, shift: Shift, texts: Map<Text, Text>) {
  for id, text in texts {
    posted.put((id, shift.number()), Private(id, state.Notice { text, sent: tx.now }))
  }

  // Whoever made the change knows about it, and any earlier notice of theirs is out of date.
  posted.remove((tx.user_id, shift.number()))
}
