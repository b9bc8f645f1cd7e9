// What the server saves, and the rules that every change has to follow.
import tzdata
import server/members
import server/private_rows { Private }
import server/saved_state { Tx }
import server/store
import ../share/shifts { Shift, Timing }
import ../share/tower { Headcount, Shaft }
import ../share/trades { Trade }
import ./roles { Role }
import ./safety
import ./sheet { Sheet }

// A form shows the message that follows each `where`.
pub type UserName = Text
  where not it.is_blank() and it.char_count() <= 60, "Enter a name of up to 60 characters."

// Someone who has joined has no trade until the foreman lets them in.
pub data Worker { name: UserName, trade: Trade? = none, has_left: Bool = false }

// `step` is the number of the step that sent it. Those from before there were runs have none.
// A `postscript` is kept apart from the text, so that half days which lack it can share the rest.
pub data Notice { text: Text, sent: Moment, step: Int? = none, postscript: Text? = none }

// By the id of the person who is told, and the shift's number.
pub type Notices = store.Table<(Text, Int), Private<Notice>>

pub type State {
  pub crew: store.Table<Text, Worker> = store.Table(),  // by account id
  pub sheets: store.Table<Int, Sheet> = store.Table(),  // by their shift's number
  pub notices: Notices = store.Table(),
  pub headcounts: Map<Shaft, Headcount> = Map(),  // those that the foreman has set
  pub time_zone: Text = "UTC",
  pub readonly step_number: Int = 0,  // No two changes to the roster see the same one.
}

pub State is store.Tables

pub const database = saved_state.Database<State>.new()

// Users sign in with an email address that they've shown is theirs. Their session is in a cookie.
pub const store_options: saved_state.Options = saved_state.Options {
  members: members.Options {
    token_transport: :cookie,
    names: :confirmed_emails,
    top_role: Role.foreman.rank(),  // so that a foreman who leaves can be removed by another
  },
}

pub fn State.name_of(self, id: Str) -> Text { @crew.get(id)?.name else "Someone" }

// Returns none for anyone who isn't on site.
pub fn State.trade_of(self, id: Str) -> Trade? {
  worker = try @crew.get(id)
  if worker.has_left { none } else { worker.trade }
}

pub fn State.sheet(self, shift: Shift) -> Sheet { @sheets.get(shift.number()) else Sheet {} }

pub fn State.headcount(self, shaft: Shaft) -> Headcount {
  @headcounts.get(shaft) else shaft.usual_headcount
}

pub fn State.current_shift(self, now: Moment) -> Shift { shift_at(@time_zone, now) }

// A half day that has had a booking stays open, even if the clock goes back and puts it too far
// ahead.
pub fn State.timing(self, shift: Shift, now: Moment) -> Timing {
  timing = shift.timing(@current_shift(now))
  if timing is :too_far and @sheets.has(shift.number()) { :open } else { timing }
}

// The half days that haven't ended and have ever had a booking, in order.
pub fn State.coming_shifts(self, now: Moment) -> List<Shift> {
  claim every shift in result { shift.number() >= @current_shift(now).number() }
  claim every number: Int {
    if number >= @current_shift(now).number() and @sheets.row(number) is not none {
      any shift in result { shift.number() == number }
    }
  }

  numbers = @sheets.all().from(@current_shift(now).number()).keys()
  numbers.map(number => Shift.from_number(number) else panic("a sheet's key is a shift's number"))
}

fn shift_at(time_zone: Str, now: Moment) -> Shift {
  clock = tzdata.load(time_zone) else panic("only a known zone is saved")
  local = clock.to_local(now)
  Shift.current(local.date, local.time.hour)
}

pub State is saved_state.Stored {
  keeps_members = true
  keeps_jobs = true
  staff_role = Role.foreman.rank()

  fn add_to_change(before: State, edit after: State, edit _tx: Tx) {
    same_roster = after.sheets.all_changes(before.sheets, (_, _, _) => false)
    if not same_roster { after.step_number += 1 }
  }

  // This runs after every change, whichever mutation made it. If a rule is broken, nothing is
  // saved. Each `proved require` also shows that no mutation can break its rule.
  fn rules(before: State, after: State, edit tx: Tx) {
    State { crew, sheets, notices: _, headcounts, time_zone, step_number: _ } = after
    (is_foreman, actor_id) = (roles.is_foreman(tx.role), tx.user_id)
    same_clock = time_zone == before.time_zone
    same_setup = same_clock and headcounts == before.headcounts

    // ## Who may do what

    own_name = crew.all_changes(before.crew, (id, was, now) => {
      id == actor_id and now?.trade == was?.trade and now?.has_left == (was?.has_left else false)
    })

    kept_trades = tx.keeps_rule("only the foreman gives out trades", is_foreman or own_name)
    proved require kept_trades

    kept_setup =
      tx.keeps_rule("only the foreman sets headcounts and the clock", is_foreman or same_setup)
    proved require kept_setup

    own_booking =
      each_sheet(before, after, (_, was, now) => safety.leaves_others_alone(was, now, actor_id))
    kept_bookings =
      tx.keeps_rule("only the foreman can change someone else's booking", is_foreman or own_booking)
    proved require kept_bookings

    // The foreman is let off, since the sample comes with its escorts.
    willing =
      each_sheet(before, after, (_, was, now) => safety.has_willing_escorts(was, now, actor_id))
    kept_sign_ups =
      tx.keeps_rule("a mechanic only accompanies those they signed up for", is_foreman or willing)
    proved require kept_sign_ups

    same_marks = each_sheet(before, after, (_, was, now) => safety.leaves_marks_alone(was, now))
    kept_marks = tx.keeps_rule("only the foreman marks overhead work", is_foreman or same_marks)
    proved require kept_marks

    // ## Who may hold a place

    mechanics =
      each_sheet(before, after, (_, was, now) => safety.confirms_only_mechanics(after, was, now))
    kept_mechanics = tx.keeps_rule("only a mechanic is confirmed alone", mechanics)
    proved require kept_mechanics

    on_site = each_sheet(before, after, (_, was, now) => safety.adds_only_crew(after, was, now))
    kept_gate = tx.keeps_rule("only someone on site is given a place", on_site)
    proved require kept_gate

    // Most changes leave the crew and the clock alone, and so needn't read every coming sheet.
    same_trades = crew.all_changes(before.crew, (_, was, now) => {
      was is none or (now?.trade == was?.trade and now?.has_left == was?.has_left)
    })

    fit = (same_trades and same_clock) or safety.leaves_holders_fit(before, after, tx.now)
    kept_holders = tx.keeps_rule("nobody keeps a coming place that they may no longer hold", fit)
    proved require kept_holders

    // ## Guests who lose their mechanic
    // A mechanic's place goes when it's withdrawn, and when it's handed over.

    in_pencil =
      each_escorted_sheet(before, after, (_, was, now) => safety.pencils_in_guests(after, was, now))
    kept_guests =
      tx.keeps_rule("when a mechanic's place goes, their guests go back to pencil", in_pencil)
    proved require kept_guests

    is_true =
      each_escorted_sheet(before, after, (_, was, now) => safety.gives_true_reasons(was, now))
    kept_reasons = tx.keeps_rule("a place that goes back to pencil has the true reason", is_true)
    proved require kept_reasons

    told = each_escorted_sheet(before, after, (number, was, now) => {
      safety.tells_guests(after, number, was, now, actor_id, tx.now, before.step_number)
    })

    kept_notices = tx.keeps_rule("when a mechanic's place goes, their guests are told", told)
    proved require kept_notices

    // ## Room in a shaft

    within = each_sheet(before, after, (_, was, now) => safety.overfills_no_shaft(after, was, now))
    kept_headcounts = tx.keeps_rule("a shaft takes nobody beyond its headcount", within)
    proved require kept_headcounts

    // This one is checked and tested, but not proved. `saving.save` tests the headcount of every
    // sheet, but only a step that brings someone into a shaft tests for this place. That no other
    // step can take it depends on how each changes a shaft's count, which their claims don't say.
    has_place = each_sheet(before, after, (_, was, now) => safety.strands_no_shaft(after, was, now))
    tx.guard_rule("a shaft's last place is kept for a mechanic", has_place)

    has_room = same_setup or safety.leaves_room(before, after, tx.now)
    kept_room = tx.keeps_rule("no headcount falls below what a coming half day needs", has_room)
    proved require kept_room

    // ## The past

    none_ended = sheets.all_changes(before.sheets, (number, _, _) => {
      number >= before.current_shift(tx.now).number()
    })

    kept_history = tx.keeps_rule("a half day that has ended can't be changed", none_ended)
    proved require kept_history
  }

  // These are proved too, and a release tests them on the rows that it starts with.
  fn invariants(before: State, after: State, edit checks: saved_state.Checks) {
    nobody_beneath = each_sheet(before, after, (_, _, now) => safety.has_nobody_beneath(now))
    kept_clear = checks.keeps_rule("nobody is confirmed beneath overhead work", nobody_beneath)
    proved require kept_clear

    escorts_present =
      each_escorted_sheet(before, after, (_, _, now) => safety.has_escorts_present(now))
    kept_escorts =
      checks.keeps_rule("whoever is accompanied has their mechanic with them", escorts_present)
    proved require kept_escorts

    within_limit = each_escorted_sheet(before, after, (_, was, now) => {
      safety.has_escorts_within_limit(now) or not safety.has_escorts_within_limit(was)
    })

    kept_limit = checks.keeps_rule("a mechanic accompanies two people at most", within_limit)
    proved require kept_limit
  }
}

// Whether the rule holds of each changed sheet. It's given the number, and the old and new sheets.
fn each_sheet(before: State, after: State, rule: fn(Int, Sheet, Sheet) -> Bool) -> Bool {
  after.sheets.all_changes(before.sheets, (number, was, now) => {
    rule(number, was else Sheet {}, now else Sheet {})
  })
}

// The same, but this lets off a sheet on which some guest was already without their mechanic. No
// such sheet is ever saved, since each starts empty, as it also does when a release tests them. The
// let-off is only for the proofs, which start from any stored rows at all.
fn each_escorted_sheet(before: State, after: State, rule: fn(Int, Sheet, Sheet) -> Bool) -> Bool {
  each_sheet(before, after, (number, was, now) => {
    rule(number, was, now) or not safety.has_escorts_present(was)
  })
}
