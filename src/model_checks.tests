// What model_places.tests and model_runs.tests share: taking one of the plain model's turns on the
// server, and checking that the two still agree.
import calls { Seen }
import server/scenarios { TestClient }
import ../share/shifts { Shift, march }
import ../share/tower { Floor }
import ../share/trades { Trade }
import ./escorts
import ./handovers
import ./moving_up { Offer }
import ./notices { ShownNotice }
import ./people
import ./places { Place }
import ./plain_model { Objection, Site, Turn, crew_size, foreman, is_bystander, word_of_guests }
import ./site_crew { Hand, hire, setting, the_foreman }

pub const noon = 220  // The first half day ends before this turn.

pub const half_days: List<Shift> = [march(1), march(1, :afternoon), march(2)]

// The widest is the likeliest, so that a mechanic can often reach several people.
pub const spans: List<(Floor, Floor)> = [
  (0, 0), (1, 1), (2, 2), (0, 1), (1, 2), (0, 2), (0, 2), (0, 2),
]

// Each is at their number in the model, with the foreman last.
pub fn hire_crew(site: Site) -> List<Hand> {
  var crew = List.filled_by(crew_size, who => hire("p{who}", trade_for(site.is_mechanic[who])))
  crew.push(the_foreman())
  crew
}

fn trade_for(is_mechanic: Bool) -> Trade {
  if is_mechanic { :mechanic } else { :welder }
}

// ## Taking a turn

pub fn refusal_of(crew: [Hand], site: Site, turn: Turn) -> Text? {
  send(crew, site, turn) catch refused {
    expect refused.kind is :invalid | :forbidden
    return refused.message
  }

  none
}

fn send(crew: [Hand], site: Site, turn: Turn) {
  (client, id, shift) = (crew[turn.sender].client, crew[turn.who].id, half_days[turn.half])
  held = site.halves[turn.half].get(turn.who).map(seat => Place {
    shift,
    person_id: id,
    job: seat.job,
    is_overhead: seat.is_overhead,
    run: if seat.run is none { none } else { crew[turn.who].entry(shift).place.run },
  })

  match (turn.step, held) {
    (:flip_trade, _) => {
      was_mechanic = site.is_mechanic[turn.who]
      seen = Seen.of(some(trade_for(was_mechanic)))
      client.send(Server.people.set_trade(id, seen, trade_for(not was_mechanic)))
    }
    (:set_headcount(shaft, headcount), _) =>
      _ = client.send(setting(shaft, site.headcounts[Int(shaft)], headcount))
    (:go(wanted), none) => client.send(Server.places.book(shift, id, wanted))
    (:go(wanted), some(place)) =>
      client.send(Server.places.change(shift, id, Seen.of(some(place.job)), wanted))
    (:leave, some(place)) => client.send(
      Server.places.withdraw(Seen.of(place), companions(crew, site, turn.who, [turn.half]))
    )
    (:hand_over(stand_in), some(place)) => client.send(
      Server.handovers.hand_over(
        Seen.of(place),
        crew[stand_in].id,
        companions(crew, site, turn.who, [turn.half]),
      )
    )
    (:flip_mark, some(place)) => {
      if turn.half >= site.first_open { _ = checked_offer(client, site, turn, place) }
      client.send(Server.places.set_overhead(Seen.of(place), not place.is_overhead))
    }
    (:move_up_and_mark, some(place)) => {
      shown = checked_offer(client, site, turn, place) else panic("this step needs an offer")
      client.send(Server.moving_up.accept(shown))
    }
    (:start_escort, some(place)) => client.send(Server.escorts.accompany(Seen.of(place)))
    (:stop_escort, some(place)) => client.send(Server.escorts.stop(Seen.of(place)))
    (_, none) => panic("this step needs a place")
  }
}

// The ids that a warning has to name, by the model.
pub fn companions(crew: [Hand], site: Site, who: Int, halves: [Int]) -> List<Text> {
  halves.flat_map(half => {
    site.halves[half].filter_map((other, seat) => {
      :beside(by) = seat.status else return none
      if by == who { crew[other].id } else if other == who { crew[by].id } else { none }
    })
  })
}

fn checked_offer(client: TestClient, site: Site, turn: Turn, place: Place) -> Offer? {
  offer = client.send(Server.moving_up.offer(place))
  listed = offer.map(it => it.moves.map(move => "{move.name}, {move.new_floors}")) else []
  expect listed.sorted() == site.offer(turn.half, turn.who).sorted()
  offer
}

// ## Checks

pub fn is_one_of(objections: [Objection], message: Str) -> Bool {
  objections.any(phrases => phrases.all(it => message.contains(it)))
}

pub fn expect_same_roster(crew: [Hand], site: Site) {
  var entries = crew[foreman].all_coming()
  for ended in half_days[..site.first_open] { entries += crew[foreman].entries(ended) }
  expect entries.size == site.halves.sum(seats => seats.size)
  var run_numbers = Set<(Int?, Int?)>()  // the model's, and the server's
  for half, seats in site.halves {
    for who, seat in seats {
      entry = entries.first_where(it => it.place.shift == half_days[half] and it.name == "p{who}")
        else panic("the server lacks a place")
      run_numbers.add((seat.run, entry.place.run))
      expect entry.place.job == seat.job
        and entry.place.is_overhead == seat.is_overhead
        and entry.status == seat.status.text()
        and entry.is_confirmed == (seat.status is :alone | :beside(_))
        and entry.escort?.id == if seat.status is :beside(by) { some(crew[by].id) } else { none }
    }
  }

  for one in run_numbers {
    expect (one.0 is none) == (one.1 is none)
    for other in run_numbers { expect (one.0 == other.0) == (one.1 == other.1) }
  }
}

// All that a notice says of one of its half days.
pub fn words_for(notice: ShownNotice, shift: Shift) -> Text {
  details = notice.details.filter(it => it.shifts.has(shift)).map(it => it.text)
  "{notice.text} {notice.whereabouts else ""} {details.join(" ")}"
}

// Whoever is confirmed or put back in pencil by someone else gets a notice that says so. A
// stand-in's goes on to name the old holder's guests.
pub fn expect_notices(crew: [Hand], before: Site, after: Site, sender: Int) {
  for half, seats in after.halves {
    for who, seat in seats {
      if who == sender or before.halves[half].get(who)?.status == seat.status { continue }
      told = crew[who].notices()
      notice =
        told.first_where(it => it.shifts.has(half_days[half])) else panic("they have no notice")
      (words, guests) =
        (words_for(notice, half_days[half]), word_of_guests(before.halves[half], seats, who))
      var ending: List<Text> = [seat.status.text()]
      if guests is some(sentence) { ending.push(sentence) }
      expect words.contains(" was accompanying ") == (guests is not none)
      expect if notice.shifts.size == 1 {
        notice.text.ends_with(ending.join(" "))
      } else {
        ending.all(sentence => words.contains(sentence))
      }
    }
  }
}

// Someone who reads nothing but their latest notice still knows where they are, and how they stand.
pub fn expect_notices_to_suffice(crew: [Hand], site: Site) {
  for who in 0..crew_size {
    for notice in crew[who].notices() {
      for shift in notice.shifts {
        half = half_days.find(shift) else panic("nothing happens in other half days")
        words = words_for(notice, shift)
        expect words.contains("Your place: ") == site.halves[half].has(who)
        expect site.whereabouts(half, who).all(choices => choices.any(it => words.contains(it)))
      }
    }
  }
}

pub fn notices_of(crew: [Hand]) -> List<List<ShownNotice>> {
  crew[..crew_size].map(hand => hand.notices())
}

// A step that changes nothing in someone's shaft leaves their notice for that half day word for
// word as it was. Other half days' news may change how its sentences are grouped.
pub fn expect_bystanders_left_alone(
  was: [List<ShownNotice>],
  now: [List<ShownNotice>],
  before: Site,
  after: Site,
) {
  for half, shift in half_days {
    for who in 0..crew_size {
      if not is_bystander(before.halves[half], after.halves[half], who) { continue }
      expect gist(was[who], shift) == gist(now[who], shift)
    }
  }
}

fn gist(told: [ShownNotice], shift: Shift) -> (Moment, List<Text>)? {
  notice = try told.first_where(it => it.shifts.has(shift))
  (notice.sent, words_for(notice, shift).words().list().map(word => "{word}").sorted())
}
