// A plain model of the rules, which model_places.tests and model_runs.tests compare with the
// server. People and half days are numbered, and jobs use three floors. All that it shares with the
// server is how a place is worded.
import ../share/tower { Headcount, Job, Shaft }

pub const crew_size = 6
pub const foreman = crew_size  // who takes no place of their own

pub type Status =
  | alone
  | beside(Int)
  | waiting
  | withdrew(Int)
  | replaced(Int, Int)
  | stopped(Int)
  | parted(Int)

pub data Seat { job: Job, status: Status, is_overhead: Bool = false, run: Int? = none }

pub type Seats = Map<Int, Seat>

pub data Site {
  halves: List<Seats> = [Map(), Map(), Map()],
  first_open: Int = 0,
  headcounts: List<Headcount> = [4, 4, 5, 3],
  is_mechanic: List<Bool> = [true, true, false, false, false, false],
  marked: Set<(Int, Int)> = Set(),  // each half day and person whose work the foreman has marked
  run_count: Int = 0,
}

pub type Step =
  | go(Job)
  | leave
  | hand_over(stand_in: Int)
  | flip_mark
  | move_up_and_mark
  | start_escort
  | stop_escort
  | flip_trade
  | set_headcount(Shaft, Headcount)

// `sender` does something to `who`, or to their place in one half day.
pub data Turn { sender: Int, who: Int, half: Int, step: Step }

// A reason to refuse a turn, as the phrases that the refusal has to contain.
pub type Objection = List<Text>

pub fn Status.text(self) -> Text {
  match self {
    :alone => "Confirmed."
    :beside(by) => "Confirmed, with p{by} accompanying."
    :waiting => "Pencilled in until a mechanic signs up."
    :withdrew(by) => "Back in pencil, because p{by} withdrew."
    :replaced(by, stand_in) =>
      "Back in pencil, because p{by}'s place was handed over to p{stand_in}."
    :stopped(by) => "Back in pencil, because p{by} stopped accompanying."
    :parted(by) => "Back in pencil, because p{by}'s floors no longer include these."
  }
}

// Makes the turn, unless there are objections. The server may give any one of those.
pub fn Site.attempt(edit self, turn: Turn) -> List<Objection> {
  match turn.step {
    :flip_trade => @flip_trade(turn.who)
    :set_headcount(shaft, headcount) => return @set_headcount(shaft, headcount)
    :hand_over(stand_in) => return @hand_over(turn, stand_in)
    else => {
      if @bar_to(turn) is some(reason) { return [[reason]] }
      stuck = those_stuck(turn, @halves[turn.half])
      if not stuck.is_empty() { return stuck }
      after = @seats_after(turn)
      objections = @crowding(turn, after) + dangers(turn, @halves[turn.half], after)
      if not objections.is_empty() { return objections }
      @halves[turn.half] = after
      if turn.step is :flip_mark | :move_up_and_mark
          and not @marked.swap_remove((turn.half, turn.who)) {
        @marked.add((turn.half, turn.who))
      }
    }
  }

  []
}

// The same step in several half days. In a claim, `go` doesn't change a place that's there.
pub data RunTurn { sender: Int, who: Int, halves: List<Int>, step: Step, is_claim: Bool = false }

// Makes the turn in all of its half days, or else returns those that the refusal has to list.
pub fn Site.attempt_all(edit self, turn: RunTurn) -> Map<Int, List<Objection>> {
  RunTurn { sender, who, halves, step, is_claim } = turn
  var trial = copy self, refused = Map<Int, List<Objection>>()
  for half in halves.sorted() {
    alone = Turn { sender, who, half, step }
    objections: List<Objection> = if is_claim
        and @bar_to(alone) is none
        and @halves[half].get(who) is some(held) {
      [["p{who} already has “{held.job.title}”"]]
    } else {
      trial.attempt(alone)
    }

    if not objections.is_empty() { refused[half] = objections }
  }

  incurable = refused.filter((half, _) => step is not :flip_mark or @offer(half, who).is_empty())
  if not incurable.is_empty() { return incurable }
  if not refused.is_empty() { return refused }

  for person in 0..crew_size {
    gained = halves.filter(half => trial.halves[half].has(person) and not @halves[half].has(person))
    if gained.size < 2 { continue }
    trial.run_count += 1
    for half in gained {
      trial.halves[half][person] = Seat {
        ..seat_of(trial.halves[half], person),
        run: trial.run_count,
      }
    }
  }

  self = trial
  Map()
}

// Whom the foreman is offered to move up in order to mark this person's job, and where to.
pub fn Site.offer(self, half: Int, who: Int) -> List<Text> {
  var trial = copy self
  turn = Turn { sender: foreman, who, half, step: :move_up_and_mark }
  _ = trial.attempt(turn)
  moved = trial.halves[half].filter((other, seat) => seat.job != seat_of(@halves[half], other).job)
  moved.map((other, seat) => "p{other}, {seat.job.floors_text()}")
}

// What any notice has to tell this person, as the ways of putting each fact.
pub fn Site.whereabouts(self, half: Int, who: Int) -> List<List<Text>> {
  seats = @halves[half]
  seat = seats.get(who) else return []
  var facts: List<List<Text>> = [
    ["{seat.job.place_text()}.", "({seat.job.place_text()})"],
    [seat.status.text()],
  ]
  above = those_above(seats, who, seat)
  if not above.is_empty() {
    facts.push(above.map(high => "can't be confirmed beneath {job_of(seats, high)}."))
  }

  facts
}

fn Site.flip_trade(edit self, who: Int) {
  if @is_mechanic[who] {
    for half in @first_open..@halves.size { unseat(edit @halves[half], who, :withdrew(who)) }
  }

  @is_mechanic[who] = not @is_mechanic[who]
}

fn Site.set_headcount(edit self, shaft: Shaft, headcount: Headcount) -> List<Objection> {
  for half in @first_open..@halves.size {
    seats = inside(@halves[half], shaft)
    is_one_kept = not seats.is_empty() and seats.all((_, seat) => seat.status is not :alone)
    if seats.size + Int(is_one_kept) <= headcount { continue }
    var phrases = naming_holders("{shaft.label} already has", seats)
    phrases.push(["On Monday morning", "On Monday afternoon", "On Tuesday morning"][half])
    if is_one_kept { phrases.push("A place is kept for a mechanic") }
    return [phrases]
  }

  @headcounts[Int(shaft)] = headcount
  []
}

// The stand-in has to be able to claim the place once it's free, and gets its mark.
fn Site.hand_over(edit self, turn: Turn, stand_in: Int) -> List<Objection> {
  Turn { sender, who, half, .. } = turn
  if sender != foreman { return [["You don't have permission"]] }
  if half < @first_open { return [["That half day has ended"]] }
  if stand_in == who { return [["already p{who}'s place"]] }
  if @halves[half].get(stand_in) is some(held) {
    return [["p{stand_in} already has “{held.job.title}”"]]
  }

  var freed = copy self
  unseat(edit freed.halves[half], who, :replaced(who, stand_in))
  if freed.marked.swap_remove((half, who)) { freed.marked.add((half, stand_in)) }
  work = seat_of(@halves[half], who).job
  objections = freed.attempt(Turn { sender, who: stand_in, half, step: :go(work) })
  if objections.is_empty() { self = freed }
  objections
}

// Whether a handover gives a third person anything to be told: a mechanic or a guest that they've
// lost, or floors that were open and are closed.
pub fn is_disturbed(before: Seats, after: Seats, holder: Int, other: Int) -> Bool {
  seat = before.get(other) else return false
  seat.status == :beside(holder)
    or seat_of(before, holder).status == :beside(other)
    or (those_above(before, other, seat).is_empty()
      and not those_above(after, other, seat).is_empty())
}

// Whether this person has no place before or after, or has one in a shaft where nothing has
// changed.
pub fn is_bystander(before: Seats, after: Seats, who: Int) -> Bool {
  seat = before.get(who) else return not after.has(who)
  inside(before, seat.job.shaft) == inside(after, seat.job.shaft)
}

// What a mechanic who has just taken a place over is told of the old holder's guests.
pub fn word_of_guests(before: Seats, after: Seats, who: Int) -> Text? {
  if before.has(who) or after.get(who)?.status != :alone { return none }
  holder = try before.keys().first_where(other => not after.has(other))
  guests = before.filter((_, seat) => seat.status == :beside(holder)).keys().sorted()
  if guests.is_empty() { return none }
  "p{holder} was accompanying {guests.map(it => "p{it}").join(" and ")}, but you aren't until you sign up."
}

// What stops a turn whoever else is in the shaft.
fn Site.bar_to(self, turn: Turn) -> Text? {
  Turn { sender, who, half, step } = turn
  if step is :start_escort | :stop_escort {
    if not @is_mechanic[sender] { return "Only an elevator mechanic" }
  } else if sender != who and sender != foreman {
    return "Only the foreman"
  }

  if half < @first_open { return "That half day has ended" }
  seats = @halves[half]
  guest = try seats.get(who)
  if step is :stop_escort and guest.status != :beside(sender) {
    return "You aren't accompanying p{who}."
  }

  if step is not :start_escort { return none }
  if guest.status is :alone { return "p{who} is a mechanic" }
  if guest.status is :beside(by) { return "p{by} is already accompanying p{who}." }
  own = try seats.get(sender)
  if own.status is not :alone { return "before you were a mechanic" }
  if not can_escort(own, guest) { return "Your own {described(own.job)} is in the way." }
  if seats.count((_, seat) => seat.status == :beside(sender)) == 2 { return "2 is the limit." }
  none
}

fn Site.seats_after(self, turn: Turn) -> Seats {
  Turn { sender, who, half, step } = turn
  var seats = copy @halves[half]
  match step {
    :go(job) => {
      status: Status = if @is_mechanic[who] { :alone } else { :waiting }
      seats.get_or_insert(who, Seat { job, status }).job = job
    }
    :leave => unseat(edit seats, who, :withdrew(who))
    :flip_mark => {}
    :move_up_and_mark => {
      work = copy seat_of(seats, who).job
      for other, edit seat in seats {
        has_that_floor = seat.job.shaft == work.shaft and floors(seat).has(work.highest)
        if other != who and is_confirmed(seat) and has_that_floor {
          seat.job = Job { ..seat.job, lowest: work.highest }
        }
      }
    }
    :start_escort => {
      guest = seat_of(seats, who)
      seats[who] = Seat { ..guest, status: :beside(sender) }
      if not seats.has(sender) {
        lowest = if guest.is_overhead { guest.job.highest } else { guest.job.lowest }
        duty = Job { ..guest.job, title: "Escort duty", lowest }
        seats[sender] = Seat { job: duty, status: :alone }
      }
    }
    :stop_escort => seats[who] = Seat { ..seat_of(seats, who), status: :stopped(sender) }
    :flip_trade | :set_headcount(_, _) | :hand_over(_) => panic("this step has its own function")
  }

  // However someone came by a place, the foreman's last word says whether it's overhead work.
  for other, edit seat in seats {
    seat.is_overhead =
      @marked.has((half, other)) != (step is :flip_mark | :move_up_and_mark and other == who)
  }

  for other, seat in copy seats {
    if seat.status is :beside(by) and not can_escort(seat_of(seats, by), seat) {
      seats[other] = Seat { ..seat, status: :parted(by) }
    }
  }

  seats
}

fn unseat(edit seats: Seats, who: Int, guests_status: Status) {
  seats.retain((other, _) => other != who)
  for _, edit seat in seats {
    if seat.status == :beside(who) { seat.status = guests_status }
  }
}

fn Site.crowding(self, turn: Turn, after: Seats) -> List<Objection> {
  var objections = List<Objection>()
  for shaft in Shaft.all {
    (were, are) = (inside(@halves[turn.half], shaft), inside(after, shaft))
    headcount = @headcounts[Int(shaft)]
    if are.size > headcount and headcount == 0 {
      objections.push(["The foreman has shut {shaft.label}."])
    } else if are.size > headcount {
      objections.push(naming_holders("{shaft.label} is full. It takes {headcount},", were))
    } else if were.size < headcount
        and are.size == headcount
        and are.all((_, seat) => seat.status is not :alone) {
      objections.push(["The last place in {shaft.label} is kept for a mechanic"])
    }
  }

  objections
}

// If someone confirmed beneath a job lacks its highest floor, marking it has to name one of those.
fn those_stuck(turn: Turn, seats: Seats) -> List<Objection> {
  if turn.step is not :flip_mark | :move_up_and_mark { return [] }
  work = seat_of(seats, turn.who).job
  stuck = inside(seats, work.shaft).filter((_, seat) => {
    is_confirmed(seat) and floors(seat).all(floor => floor < work.highest)
  })

  above = job_of(seats, turn.who)
  stuck.keys().map(low => ["{job_of(seats, low)} would be beneath overhead work: {above}."])
}

fn dangers(turn: Turn, before: Seats, after: Seats) -> List<Objection> {
  var objections = List<Objection>()
  for who, seat in after {
    has_arrived = not (before.get(who) is some(held) and has_same_floors(held, seat))
    for high in those_above(after, who, seat) {
      (beneath, above) = (job_of(after, who), job_of(after, high))
      if turn.step is :go(_) and has_arrived {
        objections.push(["Those floors are closed by overhead work: {above}."])
      } else if is_confirmed(seat) {
        objections.push(["{beneath} would be beneath overhead work: {above}."])
      }
    }
  }

  objections
}

fn those_above(seats: Seats, who: Int, seat: Seat) -> List<Int> {
  overhead = inside(seats, seat.job.shaft).filter((other, above) => {
    is_higher = floors(above).any(high => floors(seat).any(low => low < high))
    other != who and above.is_overhead and is_higher
  })

  overhead.keys()
}

fn is_confirmed(seat: Seat) -> Bool { seat.status is :alone | :beside(_) }

fn seat_of(seats: Seats, who: Int) -> Seat { seats.get(who) else panic("they have no place") }

fn inside(seats: Seats, shaft: Shaft) -> Seats {
  seats.filter((_, seat) => seat.job.shaft == shaft)
}

fn floors(seat: Seat) -> List<Int> {
  [0, 1, 2].filter(floor => seat.job.lowest <= floor <= seat.job.highest)
}

fn includes(wide: Seat, narrow: Seat) -> Bool {
  wide.job.shaft == narrow.job.shaft and floors(narrow).all(floor => floors(wide).has(floor))
}

fn can_escort(escort: Seat, guest: Seat) -> Bool {
  if not guest.is_overhead { return includes(escort, guest) }
  escort.job.shaft == guest.job.shaft and floors(escort).has(guest.job.highest)
}

fn has_same_floors(one: Seat, other: Seat) -> Bool { includes(one, other) and includes(other, one) }

fn described(job: Job) -> Text { "“{job.title}” ({job.place_text()})" }

fn job_of(seats: Seats, who: Int) -> Text { "p{who}'s {described(seat_of(seats, who).job)}" }

fn naming_holders(opening: Str, seats: Seats) -> Objection {
  var phrases: List<Text> = [opening]
  for who, seat in seats { phrases.push("p{who} (“{seat.job.title}”)") }
  phrases
}
