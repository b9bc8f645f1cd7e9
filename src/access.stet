// Who may see and do what. Queries and mutations get their rows from these functions, and don't
// test the user themselves. What only a foreman may do is in the exports that take `Staff`.
import calls
import server/backend { Tx, User }
import server/private_rows { Private }
import ../share/shifts { Shift }
import ../share/trades { Trade }
import ./roles
import ./sheet { Booking, Sheet }
import ./state { State, Worker }

// A caller who has been let on site. Only this module can make one, so an export can't skip the
// check, or ask as someone else.
pub check Pass { pub readonly id: Text, pub readonly trade: Trade, pub readonly is_foreman: Bool }

const not_let_in = "The foreman hasn't let you in yet."

pub fn pass(db: State, user: User) -> Pass {
  trade = db.trade_of(user.id) else fail calls.forbidden(not_let_in).with_code("at_the_gate")
  Pass { id: user.id, trade, is_foreman: roles.is_foreman(user.role) }
}

// Anyone with an account may see their own row of the crew list.
pub fn own_worker(db: State, user_id: Str) -> Worker {
  db.crew.get(user_id) else fail calls.not_found()
}

// What's waiting for the foreman. Anyone else is told of nothing.
pub data Chores { newcomers: Int = 0, is_new_site: Bool = false }

pub fn chores(db: State, user: User) -> Chores {
  if not roles.is_foreman(user.role) { return Chores {} }
  Chores {
    newcomers: db.crew.all().values().count(worker => worker.trade is none and not worker.has_left),
    is_new_site: db.sheets.size() == 0,
  }
}

// Everyone on site may see the whole roster.
pub fn sheet_of(db: State, _pass: Pass, shift: Shift) -> Sheet { db.sheet(shift) }

// What to offer someone for one place. The mutations check again, with the functions below.
pub data Permissions {
  change: Bool = false,
  mark: Bool = false,
  hand_over: Bool = false,
  accompany: Bool = false,
  stop_accompanying: Bool = false,
}

pub fn permissions(viewer: Pass, holder_id: Str, booking: Booking) -> Permissions {
  is_own = viewer.id == holder_id
  Permissions {
    change: is_own or viewer.is_foreman,
    mark: may_mark(viewer),
    hand_over: viewer.is_foreman,
    accompany: viewer.trade is :mechanic and not is_own and not booking.is_confirmed(),
    stop_accompanying: booking.relies_on(viewer.id),
  }
}

pub fn may_mark(viewer: Pass) -> Bool { viewer.is_foreman }

pub fn bookable_ids(db: State, viewer: Pass) -> List<Text> {
  if not viewer.is_foreman { return [viewer.id] }
  db.crew.all().keys().filter(id => db.trade_of(id) is not none)
}

pub fn check_may_change(db: State, tx: Tx, holder_id: Str) {
  if db.trade_of(tx.user_id) is none { fail calls.forbidden(not_let_in) }
  if holder_id != tx.user_id and not roles.is_foreman(tx.role) {
    fail calls.forbidden("Only the foreman can change someone else's booking.")
  }
}

// For code that an export without `Staff` could reach.
pub fn check_is_foreman(tx: Tx) {
  if not roles.is_foreman(tx.role) { fail calls.forbidden("Only the foreman can do that.") }
}

pub fn check_is_mechanic(db: State, tx: Tx) {
  if db.trade_of(tx.user_id) != :mechanic {
    fail calls.forbidden("Only an elevator mechanic can accompany someone.")
  }
}

// Returns none if the row is someone else's.
pub fn own<T>(user: User, stored: Private<T>) -> read T? {
  from stored

  claim if result is not none { stored.owner == user.id }

  stored.read(private_rows.read_as(user.id))
}
