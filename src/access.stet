// Who may see and do what. Queries and mutations get their rows from these functions, and don't
// test the user themselves. What only a foreman may do is in the exports that take `Staff`.
import calls
import server/backend { User }
import ../share/trades { Trade }
import ./roles
import ./state { State, Worker }

// A caller who has been let on site. Only this module can make one, so an export can't skip the
// check, or ask as someone else.
pub check Pass { pub readonly id: Text, pub readonly trade: Trade, pub readonly is_foreman: Bool }

pub fn pass(db: State, user: User) -> Pass {
  trade = db.trade_of(user.id) else fail calls.forbidden("The foreman hasn't let you in yet.")
  Pass { id: user.id, trade, is_foreman: roles.is_foreman(user.role) }
}

// Anyone with an account may see their own row of the crew list.
pub fn own_worker(db: State, user_id: Str) -> Worker {
  db.crew.get(user_id) else fail calls.not_found()
}
