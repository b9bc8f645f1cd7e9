// What the server saves, and the rules that every change has to follow.
import tzdata
import server/members
import server/private_rows { Private }
import server/saved_state { Tx }
import server/store
import ../share/shifts { Shift, Timing }
import ../share/tower { Headcount, Shaft }
import ../share/trades { Trade }
import ./roles { Role }
import ./safety
import ./sheet { Sheet }

// A form shows the message that follows each `where`.
pub type UserName = Text
  where not it.is_blank() and it.char_count() <= 60, "Enter a name of up to 60 characters."

// Someone who has joined has no trade until the foreman lets them in.
pub data Worker { name: UserName, trade: Trade? = none, has_left: Bool = false }

// `step` is the number of the step that sent it. Those from before there were runs have none.
// A `postscript` is kept apart from the text, so that half days which lack it can share the rest.
pub data Notice { text: Text, sent: Moment, step: Int? = none, postscript: Text? = none }

// By the id of the person who is told, and the shift's number.
pub type Notices = store.Table<(Text, Int), Private<Notice>>

pub type State {
  pub crew: store.Table<Text, Worker> = store.Table(),  // by account id
  pub sheets: store.Table<Int, Sheet> = store.Table(),  // by their shift's number
  pub notices: Notices = store.Table(),
  pub headcounts: Map<Shaft, Headcount> = Map(),  // those that the foreman has set
  pub time_zone: Text = "UTC",
  pub readonly step_number: Int = 0,  // No two changes to the roster see the same one.
}

pub State is store.Tables

pub const database = saved_state.Database<State>.new()

// Users sign in with an email address that they've shown is theirs. Their session is in a cookie.
pub const store_options: saved_state.Options = saved_state.Options {
  members: members.Options {
    token_transport: :cookie,
    names: :confirmed_emails,
    top_role: Role.foreman.rank(),  // so that a foreman who leaves can be removed by another
  },
}

pub fn State.name_of(self, id: Str) -> Text { @crew.get(id)?.name else "Someone" }

// Returns none for anyone who isn't on site.
pub fn State.trade_of(self, id: Str) -> Trade? {
  worker = try @crew.get(id)
  if worker.has_left { none } else { worker.trade }
}

pub fn State.sheet(self, shift: Shift) -> Sheet { @sheets.get(shift.number()) else Sheet {} }

pub fn State.headcount(self, shaft: Shaft) -> Headcount {
  @headcounts.get(shaft) else shaft.usual_headcount
}

pub fn State.current_shift(self, now: Moment) -> Shift { shift_at(@time_zone, now) }

// A half day that has had a booking stays open, even if the clock goes back and puts it too far
// ahead.
pub fn State.timing(self, shift: Shift, now: Moment) -> Timing {
  timing = shift.timing(@current_shift(now))
  if timing is :too_far and @sheets.has(shift.number()) { :open } else { timing }
}

// The half days that haven't ended and have ever had a booking, in order.
pub fn State.coming_shifts(self, now: Moment) -> List<Shift> {
  claim every shift in result { shift.number() >= @current_shift(now).number() }
  claim every number: Int {
    if number >= @current_shift(now).number() and @sheets.row(number) is not none {
      any shift in result { shift.number() == number }
    }
  }

  numbers = @sheets.all().from(@current_shift(now).number()).keys()
  numbers.map(number => Shift.from_number(number) else panic("a sheet's key is a shift's number"))
}

fn shift_at(time_zone: Str, now: Moment) -> Shift {
  clock = tzdata.load(time_zone) else panic("only a known zone is saved")
  local = clock.to_local(now)
  Shift.current(local.date, local.time.hour)
}

pub State is saved_state.Stored {
  keeps_members = true
  keeps_jobs = true
  staff_role = Role.foreman.rank()

  fn add_to_change(before: State, edit after: State, edit _tx: Tx) {
    same_roster = after.sheets.all_changes(before.sheets, (_, _, _) => false)
    if not same_roster { after.step_number += 1 }
  }

  // This runs after every change, whichever mutation made it. If a rule is broken, nothing is
  // saved. Each `proved require` also shows that no mutation can break its rule.
  fn rules(before: State, after: State, edit tx: Tx) {
    State { crew, sheets, notices: _, headcounts, time_zone, step_number: _ } = after
    is_foreman = roles.is_foreman(tx.role)

    only_own_name = crew.all_changes(before.crew, (id, was, now) => {
      id == tx.user_id and now?.trade == was?.trade and now?.has_left == (was?.has_left else false)
    })

    kept_trades = tx.keeps_rule("only the foreman gives out trades", is_foreman or only_own_name)
    proved require kept_trades

    same_setup = headcounts == before.headcounts and time_zone == before.time_zone
    kept_setup =
      tx.keeps_rule("only the foreman sets headcounts and the clock", is_foreman or same_setup)
    proved require kept_setup

    only_own_booking = sheets.all_changes(before.sheets, (_, was, now) => {
      safety.leaves_others_alone(was else Sheet {}, now else Sheet {}, tx.user_id)
    })

    kept_bookings = tx.keeps_rule(
      "only the foreman can change someone else's booking",
      is_foreman or only_own_booking,
    )
    proved require kept_bookings

    // The foreman is let off, since the sample comes with its escorts.
    only_willing = sheets.all_changes(before.sheets, (_, was, now) => {
      safety.has_willing_escorts(was else Sheet {}, now else Sheet {}, tx.user_id)
    })

    kept_sign_ups = tx.keeps_rule(
      "a mechanic only accompanies those they signed up for",
      is_foreman or only_willing,
    )
    proved require kept_sign_ups

    same_marks = sheets.all_changes(before.sheets, (_, was, now) => {
      safety.leaves_marks_alone(was else Sheet {}, now else Sheet {})
    })

    kept_marks = tx.keeps_rule("only the foreman marks overhead work", is_foreman or same_marks)
    proved require kept_marks

    only_mechanics = sheets.all_changes(before.sheets, (_, was, now) => {
      safety.confirms_only_mechanics(after, was else Sheet {}, now else Sheet {})
    })

    kept_mechanics = tx.keeps_rule("only a mechanic is confirmed alone", only_mechanics)
    proved require kept_mechanics

    only_on_site = sheets.all_changes(before.sheets, (_, was, now) => {
      safety.adds_only_crew(after, was else Sheet {}, now else Sheet {})
    })

    kept_gate = tx.keeps_rule("only someone on site is given a place", only_on_site)
    proved require kept_gate

    // Most changes leave the crew and the clock alone, and so needn't read every coming sheet.
    same_trades = crew.all_changes(before.crew, (_, was, now) => {
      was is none or (now?.trade == was?.trade and now?.has_left == was?.has_left)
    })

    kept_holders = tx.keeps_rule(
      "nobody keeps a coming place that they may no longer hold",
      (same_trades and time_zone == before.time_zone)
        or safety.leaves_holders_fit(before, after, tx.now),
    )
    proved require kept_holders

    // `invariants` keeps every saved sheet's escorts present, but a proof starts from any rows.
    back_in_pencil = sheets.all_changes(before.sheets, (_, was, now) => {
      safety.pencils_in_guests(after, was else Sheet {}, now else Sheet {})
        or not safety.has_escorts_present(was else Sheet {})
    })

    kept_guests =
      tx.keeps_rule("when a mechanic withdraws, their guests go back to pencil", back_in_pencil)
    proved require kept_guests

    true_reasons = sheets.all_changes(before.sheets, (_, was, now) => {
      safety.gives_true_reasons(was else Sheet {}, now else Sheet {})
        or not safety.has_escorts_present(was else Sheet {})
    })

    kept_reasons =
      tx.keeps_rule("a place that goes back to pencil has the true reason", true_reasons)
    proved require kept_reasons

    guests_told = sheets.all_changes(before.sheets, (number, was, now) => {
      safety.tells_guests(
        after,
        number,
        was else Sheet {},
        now else Sheet {},
        tx.user_id,
        tx.now,
        before.step_number,
      ) or not safety.has_escorts_present(was else Sheet {})
    })

    kept_notices = tx.keeps_rule("when a mechanic withdraws, their guests are told", guests_told)
    proved require kept_notices

    within_headcount = sheets.all_changes(before.sheets, (_, was, now) => {
      safety.overfills_no_shaft(after, was else Sheet {}, now else Sheet {})
    })

    kept_headcounts = tx.keeps_rule("a shaft takes nobody beyond its headcount", within_headcount)
    proved require kept_headcounts

    has_mechanics_place = sheets.all_changes(before.sheets, (_, was, now) => {
      safety.strands_no_shaft(after, was else Sheet {}, now else Sheet {})
    })

    tx.guard_rule("a shaft's last place is kept for a mechanic", has_mechanics_place)

    kept_room = tx.keeps_rule(
      "no headcount falls below what a coming half day needs",
      same_setup or safety.leaves_room(before, after, tx.now),
    )
    proved require kept_room

    none_ended = sheets.all_changes(before.sheets, (number, _, _) => {
      number >= before.current_shift(tx.now).number()
    })

    kept_history = tx.keeps_rule("a half day that has ended can't be changed", none_ended)
    proved require kept_history
  }

  // These are proved too, and a release tests them on the rows that it starts with.
  fn invariants(before: State, after: State, edit checks: saved_state.Checks) {
    nobody_beneath = after.sheets.all_changes(before.sheets, (_, _, now) => {
      safety.has_nobody_beneath(now else Sheet {})
    })

    kept_clear = checks.keeps_rule("nobody is confirmed beneath overhead work", nobody_beneath)
    proved require kept_clear

    // A proof starts from any stored rows at all, so these say that a sound sheet stays sound. A
    // new sheet starts empty, as does every sheet when a release tests them.
    escorts_present = after.sheets.all_changes(before.sheets, (_, was, now) => {
      safety.has_escorts_present(now else Sheet {})
        or not safety.has_escorts_present(was else Sheet {})
    })

    kept_escorts =
      checks.keeps_rule("whoever is accompanied has their mechanic with them", escorts_present)
    proved require kept_escorts

    within_limit = after.sheets.all_changes(before.sheets, (_, was, now) => {
      safety.has_escorts_within_limit(now else Sheet {})
        or not safety.has_sound_escorts(was else Sheet {})
    })

    kept_limit = checks.keeps_rule("a mechanic accompanies two people at most", within_limit)
    proved require kept_limit
  }
}
