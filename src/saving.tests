// Six people and the foreman do things at random, in three shafts over three half days. After
// each turn, the server has to agree with the plain model on whether it was allowed, what a refusal
// names, who is where, and why anyone is in pencil.
import calls { Edit, Seen }
import random
import server/scenarios { TestClient, wait }
import ../share/shifts { march }
import ../share/tower { Floor, Headcount }
import ../share/trades { Trade }
import ./escorts
import ./handovers
import ./main { play }
import ./moving_up { Offer }
import ./notices { ShownNotice }
import ./people
import ./places { Place }
import ./plain_model { Site, Step, Turn, crew_size, foreman, is_bystander, word_of_guests }
import ./site_crew { Hand, hire, job, the_foreman }
import ./site_setup

const seed_count = 16
const turn_count = 340
pub const noon = 220  // The first half day ends before this turn.

pub const half_days: List<Shift> = [march(1), march(1, :afternoon), march(2)]

// Shaft C is seldom claimed, so that it can sometimes be shut.
const shafts: List<Shaft> = [:c, :d, :a, :d, :d, :a, :a, :a, :a, :a, :a]

// The widest is the likeliest, so that a mechanic can often reach several people.
pub const spans: List<(Floor, Floor)> = [
  (0, 0), (1, 1), (2, 2), (0, 1), (1, 2), (0, 2), (0, 2), (0, 2),
]

// Most turns are in the first open half day, so that it gets crowded.
fn turns_for(seed: Int) -> List<Turn> {
  var site = Site {}, dice = random.new(u64(seed)), turns = List<Turn>()
  shares_one_mechanic = seed % 4 == 0  // and one shaft, so that their hands get full
  for count in 0..turn_count {
    if count == noon { site.first_open = 1 }
    half = if dice.below(3) == 0 { dice.below(3) } else { site.first_open }
    (who, anyone) = (dice.below(crew_size), dice.below(crew_size))
    (lowest, highest) = spans[dice.below(spans.size)]
    shaft: Shaft = if shares_one_mechanic { :a } else { shafts[dice.below(shafts.size)] }
    headcount = Headcount(max(0, dice.below(8) - 1))
    changer = [who, who, who, foreman, foreman, anyone][dice.below(6)]
    mechanic = if shares_one_mechanic { 0 } else { [0, 0, 1, anyone][dice.below(4)] }
    going: Step = :go(job("Work", shaft, lowest, highest))
    (sender, step): (Int, Step) = match dice.below(45) {
      0 => (foreman, :flip_trade)
      1..=3 if who < 2 and not site.is_mechanic[who] => (foreman, :flip_trade)
      4 | 5 => (foreman, :set_headcount(shafts[dice.below(3)], headcount))
      _ if not site.halves[half].has(who) => (changer, going)
      6..=9 => (changer, :leave)
      10 | 11 if not site.offer(half, who).is_empty() => (foreman, :move_up_and_mark)
      10..=13 => (foreman, :flip_mark)
      14..=20 if site.halves[half].get(who)?.status is some(:beside(by)) => (by, :stop_escort)
      14..=16 | 21 => (mechanic, :stop_escort)
      17..=32 => (mechanic, :start_escort)
      40..=43 => (foreman, :hand_over(anyone))
      44 => (changer, :hand_over(anyone))
      else => (changer, going)
    }

    turn = Turn { sender, who, half, step }
    _ = site.attempt(turn)
    turns.push(turn)
  }

  turns
}

pub fn trade_for(is_mechanic: Bool) -> Trade {
  if is_mechanic { :mechanic } else { :welder }
}

fn send(crew: [Hand], site: Site, turn: Turn) {
  (client, id, shift) = (crew[turn.sender].client, crew[turn.who].id, half_days[turn.half])
  held = site.halves[turn.half].get(turn.who).map(seat => Place {
    shift,
    person_id: id,
    job: seat.job,
    is_overhead: seat.is_overhead,
    run: if seat.run is none { none } else { crew[turn.who].entry(shift).place.run },
  })

  match (turn.step, held) {
    (:flip_trade, _) => {
      was_mechanic = site.is_mechanic[turn.who]
      seen = Seen.of(some(trade_for(was_mechanic)))
      client.send(Server.people.set_trade(id, seen, trade_for(not was_mechanic)))
    }
    (:set_headcount(shaft, headcount), _) => {
      change = Edit<Headcount>.of(site.headcounts[Int(shaft)], headcount)
      _ = client.send(Server.site_setup.set_headcount(shaft, change))
    }
    (:go(wanted), none) => client.send(Server.places.book(shift, id, wanted))
    (:go(wanted), some(place)) =>
      client.send(Server.places.change(shift, id, Seen.of(some(place.job)), wanted))
    (:leave, some(place)) => client.send(
      Server.places.withdraw(Seen.of(place), companions(crew, site, turn.who, [turn.half]))
    )
    (:hand_over(stand_in), some(place)) => client.send(
      Server.handovers.hand_over(
        Seen.of(place),
        crew[stand_in].id,
        companions(crew, site, turn.who, [turn.half]),
      )
    )
    (:flip_mark, some(place)) => {
      if turn.half >= site.first_open { _ = checked_offer(client, site, turn, place) }
      client.send(Server.places.set_overhead(Seen.of(place), not place.is_overhead))
    }
    (:move_up_and_mark, some(place)) => {
      shown = checked_offer(client, site, turn, place) else panic("this step needs an offer")
      client.send(Server.moving_up.accept(shown))
    }
    (:start_escort, some(place)) => client.send(Server.escorts.accompany(Seen.of(place)))
    (:stop_escort, some(place)) => client.send(Server.escorts.stop(Seen.of(place)))
    (_, none) => panic("this step needs a place")
  }
}

// The ids that a warning has to name, by the model.
pub fn companions(crew: [Hand], site: Site, who: Int, halves: [Int]) -> List<Text> {
  halves.flat_map(half => {
    site.halves[half].filter_map((other, seat) => {
      :beside(by) = seat.status else return none
      if by == who { crew[other].id } else if other == who { crew[by].id } else { none }
    })
  })
}

fn checked_offer(client: TestClient, site: Site, turn: Turn, place: Place) -> Offer? {
  offer = client.send(Server.moving_up.offer(place))
  listed = offer.map(it => it.moves.map(move => "{move.name}, {move.new_floors}")) else []
  expect listed.sorted() == site.offer(turn.half, turn.who).sorted()
  offer
}

pub fn refusal_of(crew: [Hand], site: Site, turn: Turn) -> Text? {
  send(crew, site, turn) catch refused {
    expect refused.kind is :invalid | :forbidden
    return refused.message
  }

  none
}

pub fn expect_same_roster(crew: [Hand], site: Site) {
  var entries = crew[foreman].all_coming()
  for ended in half_days[..site.first_open] { entries += crew[foreman].entries(ended) }
  expect entries.size == site.halves.sum(seats => seats.size)
  var run_numbers = Set<(Int?, Int?)>()  // the model's, and the server's
  for half, seats in site.halves {
    for who, seat in seats {
      entry = entries.first_where(it => it.place.shift == half_days[half] and it.name == "p{who}")
        else panic("the server lacks a place")
      run_numbers.add((seat.run, entry.place.run))
      expect entry.place.job == seat.job
        and entry.place.is_overhead == seat.is_overhead
        and entry.status == seat.status.text()
        and entry.is_confirmed == (seat.status is :alone | :beside(_))
        and entry.escort?.id == if seat.status is :beside(by) { some(crew[by].id) } else { none }
    }
  }

  for one in run_numbers {
    expect (one.0 is none) == (one.1 is none)
    for other in run_numbers { expect (one.0 == other.0) == (one.1 == other.1) }
  }
}

// All that a notice says of one of its half days.
pub fn words_for(notice: ShownNotice, shift: Shift) -> Text {
  details = notice.details.filter(it => it.shifts.has(shift)).map(it => it.text)
  "{notice.text} {notice.whereabouts else ""} {details.join(" ")}"
}

// Whoever is confirmed or put back in pencil by someone else gets a notice that says so. A
// stand-in's goes on to name the old holder's guests.
pub fn expect_notices(crew: [Hand], before: Site, after: Site, sender: Int) {
  for half, seats in after.halves {
    for who, seat in seats {
      if who == sender or before.halves[half].get(who)?.status == seat.status { continue }
      told = crew[who].notices()
      notice =
        told.first_where(it => it.shifts.has(half_days[half])) else panic("they have no notice")
      (words, guests) =
        (words_for(notice, half_days[half]), word_of_guests(before.halves[half], seats, who))
      var ending: List<Text> = [seat.status.text()]
      if guests is some(sentence) { ending.push(sentence) }
      expect words.contains(" was accompanying ") == (guests is not none)
      expect if notice.shifts.size == 1 {
        notice.text.ends_with(ending.join(" "))
      } else {
        ending.all(sentence => words.contains(sentence))
      }
    }
  }
}

// Someone who reads nothing but their latest notice still knows where they are, and how they stand.
pub fn expect_notices_to_suffice(crew: [Hand], site: Site) {
  for who in 0..crew_size {
    for notice in crew[who].notices() {
      for shift in notice.shifts {
        half = half_days.find(shift) else panic("nothing happens in other half days")
        words = words_for(notice, shift)
        expect words.contains("Your place: ") == site.halves[half].has(who)
        expect site.whereabouts(half, who).all(choices => choices.any(it => words.contains(it)))
      }
    }
  }
}

pub fn notices_of(crew: [Hand]) -> List<List<ShownNotice>> {
  crew[..crew_size].map(hand => hand.notices())
}

// A step that changes nothing in someone's shaft leaves their notice for that half day word for
// word as it was. Other half days' news may change how its sentences are grouped.
pub fn expect_bystanders_left_alone(
  was: [List<ShownNotice>],
  now: [List<ShownNotice>],
  before: Site,
  after: Site,
) {
  for half, shift in half_days {
    for who in 0..crew_size {
      if not is_bystander(before.halves[half], after.halves[half], who) { continue }
      expect gist(was[who], shift) == gist(now[who], shift)
    }
  }
}

fn gist(told: [ShownNotice], shift: Shift) -> (Moment, List<Text>)? {
  notice = try told.first_where(it => it.shifts.has(shift))
  (notice.sent, words_for(notice, shift).words().list().map(word => "{word}").sorted())
}

// Has another foreman send them a notice for each half day, and leaves the roster empty.
fn give_notices(told: Hand) -> List<ShownNotice> {
  deputy = hire("deputy", :mechanic)
  told.client.send(Server.people.set_role(deputy.id, :foreman))
  for shift in half_days {
    deputy.client.send(told.booking(job("Work", :b, 0, 0), shift))
    deputy.client.send(Server.places.withdraw(told.place(shift)))
  }

  told.notices()
}

test "the server agrees with a plain model, step by step" with scenarios {
  set_time_limit(5m)
  turns = turns_for(each(0..seed_count))
  play(() => {
    var site = Site {}
    var crew = List.filled_by(crew_size, who => hire("p{who}", trade_for(site.is_mechanic[who])))
    crew.push(the_foreman())
    unread = give_notices(crew[foreman])
    for count, turn in turns {
      if count == noon {
        wait(3h)
        site.first_open = 1
      }

      (before, told) = (copy site, notices_of(crew))
      objections = site.attempt(turn)
      match refusal_of(crew, before, turn) {
        some(message) => {
          expect objections.any(phrases => phrases.all(it => message.contains(it)))
        }
        none => { expect objections.is_empty() }
      }

      expect_same_roster(crew, site)
      expect_notices(crew, before, site, turn.sender)
      expect_notices_to_suffice(crew, site)
      expect_bystanders_left_alone(told, notices_of(crew), before, site)

      // The foreman has no place, so no turn is about them, whoever makes it.
      expect crew[foreman].notices() == unread[site.first_open..]
    }
  })
}

fn what_is_handed_over(site: Site, turn: Turn, stand_in: Int) -> List<Text> {
  var trial = copy site
  if not trial.attempt(turn).is_empty() { return [] }
  seats = site.halves[turn.half]
  kinds: List<(Bool, Text)> = [
    (site.marked.has((turn.half, turn.who)), "a mark"),
    (site.marked.has((turn.half, stand_in)), "to a kept mark"),
    (seats.get(turn.who)?.status is some(:beside(_)), "a guest's place"),
    (seats.any((_, seat) => seat.status == :beside(turn.who)), "an escort's place"),
  ]
  kinds.filter(kind => kind.0).map(kind => "handed over {kind.1}")
}

// Otherwise a change to the dice could leave the test above with nothing hard to compare.
test "the random turns reach each refusal, each reason for pencil, moving up and handovers" {
  var reached = Set<Text>()
  for seed in 0..seed_count {
    var site = Site {}
    for count, turn in turns_for(seed) {
      if count == noon { site.first_open = 1 }
      if turn.step is :move_up_and_mark {
        reached.add("{site.offer(turn.half, turn.who).size} moved up")
      }

      if turn.step is :hand_over(stand_in) {
        for words in what_is_handed_over(site, turn, stand_in) { reached.add(words) }
      }

      if site.attempt(turn) is [only] { reached.add(only[0]) }
      for _, seat in site.halves[turn.half] { reached.add(seat.status.text()) }
    }
  }

  wanted: List<Text> = [
    "Only the foreman",
    "Only an elevator mechanic",
    "has ended",
    "aren't accompanying",
    "is a mechanic",
    "is already accompanying",
    "before you were",
    "is in the way",
    "is the limit",
    "has shut",
    "is full",
    "is kept for",
    "already has",
    "are closed",
    "would be beneath",
    "withdrew",
    "was handed over to",
    "stopped",
    "no longer include",
    "1 moved up",
    "2 moved up",
    "have permission",
    "'s place",
    "handed over a mark",
    "handed over to a kept mark",
    "handed over a guest's place",
    "handed over an escort's place",
  ]

  expect wanted.filter(words => not reached.any(text => text.contains(words))) == []
}
