// Proves that what a query replies doesn't depend on what its caller may not see. Each function
// asks, changes the secret, and asks again. Nothing calls them.
import calls { CallError }
import error
import time { Date }
import server/backend { Now, User }
import server/store
import ../share/shifts { Shift }
import ./calendar
import ./notices
import ./roster
import ./sheet { Sheet }
import ./state { Notice, State }

type Outcome<T> = replied(T) | refused(CallError) | failed(error.Error)

fn outcome<T>(ask: fn() -> T fails CallError | error.Error) -> Outcome<T> {
  reply = ask() catch failure {
    return match failure {
      CallError(refusal) => :refused(refusal)
      error.Error(cause) => :failed(cause)
    }
  }

  :replied(reply)
}

// Someone who isn't on site gets the same replies whatever is on the roster.
pub fn outsiders_cant_tell_the_roster(
  edit db: State,
  user: User,
  now: Now,
  shift: Shift?,
  day: Date?,
  run: (Text, Int),
  take other_sheets: store.Table<Int, Sheet>,
) -> ProofOnly<Bool> fails nothing {
  claim result

  if db.crew.get(user.id) is some(worker) and worker.trade is not none and not worker.has_left {
    return proof_only(true)
  }

  before = roster_replies(db, user, now, shift, day, run)
  db.sheets = other_sheets
  after = roster_replies(db, user, now, shift, day, run)
  proof_only(identical(before, after))
}

data RosterReplies {
  half_day: Outcome<roster.Roster>,
  coming: Outcome<List<roster.Entry>>,
  run: Outcome<List<roster.Entry>>,
  kept_marks: Outcome<List<Shift>>,
  week: Outcome<List<calendar.Glance>>,
}

fn roster_replies(
  db: State,
  user: User,
  now: Now,
  shift: Shift?,
  day: Date?,
  run: (Text, Int),
) -> RosterReplies {
  RosterReplies {
    half_day: outcome(() => roster.half_day(user, db, now, shift)),
    coming: outcome(() => roster.coming(user, db, now)),
    run: outcome(() => roster.run(user, db, now, run.0, run.1)),
    kept_marks: outcome(() => roster.kept_marks(user, db, now, run.0)),
    week: outcome(() => calendar.week(user, db, now, day)),
  }
}
