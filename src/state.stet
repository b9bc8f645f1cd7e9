// What the server saves, and the rules that every change has to follow.
import server/members
import server/saved_state { Tx }
import server/store
import ../share/trades { Trade }
import ./roles { Role }

// A form shows the message that follows each `where`.
pub type UserName = Text
  where not it.is_blank() and it.char_count() <= 60, "Enter a name of up to 60 characters."

// Someone who has joined has no trade until the foreman lets them in.
pub data Worker { name: UserName, trade: Trade? = none, has_left: Bool = false }

pub type State {
  pub crew: store.Table<Text, Worker> = store.Table(),  // by account id
}

pub State is store.Tables

pub const database = saved_state.Database<State>.new()

// Users sign in with an email address that they've shown is theirs. Their session is in a cookie.
pub const store_options: saved_state.Options = saved_state.Options {
  members: members.Options {
    token_transport: :cookie,
    names: :confirmed_emails,
    top_role: Role.foreman.rank(),  // so that a foreman who leaves can be removed by another
  },
}

pub fn State.name_of(self, id: Str) -> Text { @crew.get(id)?.name else "Someone" }

// Returns none for anyone who isn't on site.
pub fn State.trade_of(self, id: Str) -> Trade? {
  worker = try @crew.get(id)
  if worker.has_left { none } else { worker.trade }
}

pub State is saved_state.Stored {
  keeps_members = true
  keeps_jobs = true
  staff_role = Role.foreman.rank()

  // This runs after every change, whichever mutation made it. If a rule is broken, nothing is
  // saved. Each `proved require` also shows that no mutation can break its rule.
  fn rules(before: State, after: State, edit tx: Tx) {
    State { crew } = after
    is_foreman = roles.is_foreman(tx.role)

    only_own_name = crew.all_changes(before.crew, (id, was, now) => {
      id == tx.user_id and now?.trade == was?.trade and now?.has_left == (was?.has_left else false)
    })

    kept_trades = tx.keeps_rule("only the foreman gives out trades", is_foreman or only_own_name)
    proved require kept_trades
  }
}
