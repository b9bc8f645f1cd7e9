// Joining, signing in, and a user's own account.
import calls { Edit }
import server/backend { Password, Session, Tx, User }
import ../share/joining { anyone_may_join }
import ../share/trades { Trade }
import ./access
import ./account_mail
import ./roles
import ./state { database, State, Worker }

pub type UserName = state.UserName

// This is all that someone may see until they've been let in, and so have a trade.
pub data Me { id: Text, name: UserName, trade: Trade?, is_foreman: Bool, chores: access.Chores }

export query me(user: User, db: State) -> Me {
  worker = access.own_worker(db, user.id)
  Me {
    id: user.id,
    name: worker.name,
    trade: worker.trade,
    is_foreman: roles.is_foreman(user.role),
    chores: access.chores(db, user),
  }
}

export mutation rename(edit db: State, edit tx: Tx, change: Edit<UserName>) -> UserName {
  var worker = access.own_worker(db, tx.user_id)
  worker.name = change.over(worker.name)
  db.crew.put(tx.user_id, worker)
  worker.name
}

// The page calls this twice: the first call mails a code, and the second brings it. Without that, a
// stranger could take someone's address, and be given their records by staff who go by it. The
// function that's passed last runs in the transaction that adds the user. It can refuse them or
// save rows.
export mutation join(
  edit session: Session,
  name: UserName,
  email: Text,
  password: Password,
  code: Text?,
) by anyone {
  safe to repeat

  if not anyone_may_join { fail calls.forbidden("You need an invitation to join.") }
  account_mail.check_can_send()
  backend.sign_up_with_code(edit session, email, password, code, database, (draft, _) => {
    draft.state.crew.insert(draft.tx.user_id, Worker { name })
  })
}

export mutation sign_in(edit session: Session, email: Text, password: Password) by anyone {
  safe to repeat

  backend.sign_in(edit session, email, password, database)
}

export mutation change_password(
  edit session: Session,
  user: User,
  old_password: Password,
  new_password: Password,
) {
  backend.change_password(edit session, user, old_password, new_password, database, (_, _) => {})
}
