// What the foreman does to other people's accounts. Nobody can change their own role or disable
// themselves, so a foreman is always left.
//
// Nothing here sets a password or an address, since whoever can do that can sign in as anyone.
// People choose their own passwords, by a link that's mailed to them.
import calls { Seen }
import logging
import server/backend { After, Staff, Tx }
import server/members
import server/password_reset
import ../share/trades { Trade }
import ./account { UserName }
import ./account_mail
import ./roles { Role }
import ./saving
import ./state { database, State, Worker }

// If the role went to whoever joined first, a stranger could take over a new server. If no foreman
// can sign in, a new ADMIN_EMAIL adds another, who can then disable the old ones.
pub fn add_first_foreman() {
  members.add_admin_from_env_with(
    "ADMIN_EMAIL",
    "ADMIN_PASSWORD",
    database,
    Role.foreman.rank(),
    (draft, foreman) => {
      if not roles.is_foreman(draft.tx.role) { panic("the library makes this change as them") }
      draft.state.crew.insert(foreman.id, Worker { name: "Foreman", trade: :mechanic })
    },
  )
  if database.state().crew.all().values().all(worker => worker.trade is none) {
    logging.warn("there's no foreman to let people in, so set ADMIN_EMAIL and ADMIN_PASSWORD")
  }
}

pub data Person {
  key id: Text,
  name: Text,
  email: Text,
  trade: Trade?,
  is_foreman: Bool,
  is_invited: Bool,
  has_left: Bool,
  is_me: Bool,
}

export query list(staff: Staff) -> List<Person> {
  accounts = database.members()
  database.state().crew.all().to_list().filter_map(((id, worker)) => {
    member = try accounts.get(id)  // The sample's crew have no accounts.
    Person {
      id,
      name: worker.name,
      email: member.name,
      trade: worker.trade,
      is_foreman: roles.is_foreman(member.role),
      is_invited: member.invited,
      has_left: worker.has_left,
      is_me: id == staff.id,
    }
  })
}

// Adds a member, and mails them a link. Until they've used it, inviting them again sends a new one.
// Checking the mail settings needs a port, which a transaction can't use. So this returns `After`,
// and Invitation's `save` is the transaction.
export mutation invite(
  _: Staff,
  name: UserName,
  email: Text,
  trade: Trade,
) -> After<Invitation, ()> {
  account_mail.check_can_send()
  After(Invitation { name, email, trade })
}

data Invitation { name: UserName, email: Text, trade: Trade }

Invitation is backend.Change {
  fn save(self, staff: Staff, edit db: State, edit tx: Tx) {
    member = password_reset.invite(edit tx, @email, members.as_staff(staff), database)
    put_worker(edit db, tx, member.id, Worker {
      name: @name,
      trade: @trade,
      has_left: db.crew.get(member.id)?.has_left else false,
    })
  }
}

// Giving a newcomer a trade is what lets them in.
export mutation set_trade(
  _: Staff,
  edit db: State,
  edit tx: Tx,
  id: Text,
  seen: Seen<Trade?>,
  trade: Trade,
) {
  worker = find_worker(db, id)
  seen.check_unchanged(worker.trade)
  put_worker(edit db, tx, id, Worker { ..worker, trade })
}

// Someone who is no longer a mechanic can't keep the places that they claimed as one.
fn put_worker(edit db: State, tx: Tx, id: Str, worker: Worker) {
  is_demoted = db.trade_of(id) == :mechanic and worker.trade != :mechanic
  db.crew.put(id, worker)
  if is_demoted { saving.withdraw_coming_places(edit db, tx, [id]) }
}

export mutation set_role(staff: Staff, edit db: State, edit tx: Tx, id: Text, role: Role) {
  if find_worker(db, id).trade is none { fail calls.invalid("Let them in first.") }
  members.set_role(edit tx, id, role.rank(), members.as_staff(staff), database)
}

// Someone who has left is signed out and can't sign in.
export mutation set_left(
  staff: Staff,
  edit db: State,
  edit tx: Tx,
  id: Text,
  seen: Seen<Trade?>,
  has_left: Bool,
) {
  worker = find_worker(db, id)
  seen.check_unchanged(worker.trade)
  db.crew.put(id, Worker { ..worker, has_left })
  if has_left {
    members.disable(edit tx, id, members.as_staff(staff), database)
    saving.withdraw_coming_places(edit db, tx, [id])
  } else {
    members.enable(edit tx, id, members.as_staff(staff), database)
  }
}

fn find_worker(db: State, id: Str) -> Worker {
  db.crew.get(id) else fail calls.not_found("That person isn't on the crew list.")
}
