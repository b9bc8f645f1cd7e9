// Six people do things at random in two small shafts. After each step, the server has to agree
// with a plain model of NOTES.md, both on whether the step was allowed and on who is where.
import calls { ExportCall }
import random
import server/scenarios
import ../share/tower { Floor, Job }
import ./escorts
import ./main { play }
import ./places
import ./site_crew { Hand, hire, job, the_foreman }

const crew_size = 6
const mechanic_count = 2  // People are numbered, and the mechanics come first.

data Seat { job: Job, is_overhead: Bool = false, escort: Int? = none }

type Seats = Map<Int, Seat>
type Step = go(Job) | leave | flip_mark | start_escort(by: Int) | stop_escort(by: Int)

fn floors(seat: Seat) -> List<Int> {
  [0, 1, 2].filter(floor => seat.job.lowest <= floor <= seat.job.highest)
}

fn is_confirmed(who: Int, seat: Seat) -> Bool { who < mechanic_count or seat.escort is not none }

fn could_be_hit(seats: Seats, who: Int, seat: Seat) -> Bool {
  seats.any((other, above) => {
    is_one_job = (seat.escort == other or above.escort == who) and floors(seat) == floors(above)
    is_higher = floors(above).any(high => floors(seat).any(low => low < high))
    other != who
      and above.is_overhead
      and above.job.shaft == seat.job.shaft
      and is_higher
      and not is_one_job
  })
}

fn is_sound(seats: Seats) -> Bool {
  seats.all((who, seat) => {
    seats.count((_, other) => other.job.shaft == seat.job.shaft) <= seat.job.shaft.usual_headcount
      and seats.count((_, other) => other.escort == who) <= 2
      and not (is_confirmed(who, seat) and could_be_hit(seats, who, seat))
  })
}

fn is_with_escort(seats: Seats, seat: Seat) -> Bool {
  escort = seats.get(seat.escort else -1) else return false
  escort.job.shaft == seat.job.shaft and floors(seat).all(floor => floors(escort).has(floor))
}

fn may_arrive(before: Seats, after: Seats, who: Int) -> Bool {
  seat = after.get(who) else return false
  inside = after.filter((_, other) => other.job.shaft == seat.job.shaft).keys()
  shuts_out_mechanics = before.get(who)?.job.shaft != seat.job.shaft
    and inside.size == seat.job.shaft.usual_headcount
    and inside.all(other => other >= mechanic_count)
  could_be_confirmed = [0, 1].any(escort => not could_be_hit(after, who, Seat { ..seat, escort }))
  not shuts_out_mechanics and (could_be_confirmed or before.get(who)?.job == seat.job)
}

// Returns none if the step should be refused.
fn predict(before: Seats, who: Int, step: Step) -> Seats? {
  var after = copy before
  held = before.get(who)
  match step {
    :go(wanted) => after[who] = Seat { ..(held else Seat { job: wanted }), job: wanted }
    :leave => _ = after.swap_remove(who)
    :flip_mark => after[who] = Seat { ..(try held), is_overhead: not (try held).is_overhead }
    :start_escort(by) => {
      if is_confirmed(who, try held) { return none }
      guest = Seat { ..(try held), escort: by }
      after[who] = guest
      if not after.has(by) {
        after[by] = Seat { job: Job { ..guest.job, title: "Escort duty" } }
      }

      if not is_with_escort(after, guest) { return none }
    }
    :stop_escort(by) => {
      if held?.escort != by { return none }
      after[who] = Seat { ..(try held), escort: none }
    }
  }

  for other, seat in copy after {
    if not is_with_escort(after, seat) { after[other] = Seat { ..seat, escort: none } }
  }

  if is_sound(after) and (step is not :go(_) or may_arrive(before, after, who)) {
    after
  } else {
    none
  }
}

// Returns who sends the step, and the call.
fn call_for(
  crew: [Hand],
  foreman: Hand,
  seats: Seats,
  who: Int,
  step: Step,
) -> (Hand, ExportCall<()>) {
  hand = crew[who]
  match step {
    :go(wanted) => (hand, if seats.has(who) { hand.moving(wanted) } else { hand.booking(wanted) })
    :leave => (hand, Server.places.withdraw(hand.place()))
    :flip_mark =>
      (foreman, Server.places.set_overhead(hand.place(), seats.get(who)?.is_overhead == false))
    :start_escort(by) => (crew[by], hand.escorting())
    :stop_escort(by) => (crew[by], Server.escorts.stop(hand.place()))
  }
}

fn seats_on_server(crew: [Hand]) -> Seats {
  ids = crew.map(hand => hand.id)
  Map.of(crew[0].entries(), entry => {
    place = entry.place
    escort = ids.find(entry.escort?.id else "")
    (
      ids.find(place.person_id) else -1,
      Seat { job: place.job, is_overhead: place.is_overhead, escort },
    )
  })
}

test "the server agrees with a plain model, step by step" with scenarios {
  set_time_limit(3m)
  seed = each(0..8)
  play(() => {
    foreman = the_foreman()
    crew = List.filled_by(
      crew_size,
      who => hire("p{who}", if who < mechanic_count { :mechanic } else { :welder }),
    )
    var seats: Seats = Map(), dice = random.new(u64(seed))
    for _ in 0..150 {
      (who, one, other) = (dice.below(crew_size), Floor(dice.below(3)), Floor(dice.below(3)))
      wanted =
        job("Work", if dice.below(3) == 0 { :d } else { :a }, min(one, other), max(one, other))
      step: Step = match if seats.has(who) { dice.below(10) } else { 0 } {
        0..=2 => :go(wanted)
        3 => :leave
        4 => :flip_mark
        5 => :stop_escort(dice.below(mechanic_count))
        else => :start_escort(dice.below(mechanic_count))
      }

      (sender, call) = call_for(crew, foreman, seats, who, step)
      predicted = predict(seats, who, step)
      status = sender.client.post_call(call).status()
      expect if predicted is none { status is 400 | 403 } else { status == 200 }
      if predicted is some(next) { seats = next }
      expect seats_on_server(crew) == seats
    }
  })
}
