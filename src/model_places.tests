// Six people and the foreman do things at random, in three shafts over three half days. After
// each turn, the server has to agree with the plain model on whether it was allowed, what a refusal
// names, who is where, and why anyone is in pencil.
import random
import server/scenarios { wait }
import ../share/tower { Headcount, Shaft }
import ./main { play }
import ./model_checks {
  expect_bystanders_left_alone, expect_notices, expect_notices_to_suffice, expect_same_roster,
  half_days, hire_crew, is_one_of, noon, notices_of, refusal_of, spans,
}
import ./notices { ShownNotice }
import ./people
import ./places
import ./plain_model { Site, Step, Turn, crew_size, foreman }
import ./site_crew { Hand, hire, job }

const seed_count = 16
const turn_count = 340

// Shaft C is seldom claimed, so that it can sometimes be shut.
const shafts: List<Shaft> = [:c, :d, :a, :d, :d, :a, :a, :a, :a, :a, :a]

// Most turns are in the first open half day, so that it gets crowded.
fn turns_for(seed: Int) -> List<Turn> {
  var site = Site {}, dice = random.new(u64(seed)), turns = List<Turn>()
  shares_one_mechanic = seed % 4 == 0  // and one shaft, so that their hands get full
  for count in 0..turn_count {
    if count == noon { site.first_open = 1 }
    half = if dice.below(3) == 0 { dice.below(3) } else { site.first_open }
    (who, anyone) = (dice.below(crew_size), dice.below(crew_size))
    (lowest, highest) = spans[dice.below(spans.size)]
    shaft: Shaft = if shares_one_mechanic { :a } else { shafts[dice.below(shafts.size)] }
    headcount = Headcount(max(0, dice.below(8) - 1))
    changer = [who, who, who, foreman, foreman, anyone][dice.below(6)]
    mechanic = if shares_one_mechanic { 0 } else { [0, 0, 1, anyone][dice.below(4)] }
    going: Step = :go(job("Work", shaft, lowest, highest))
    (sender, step): (Int, Step) = match dice.below(45) {
      0 => (foreman, :flip_trade)
      1..=3 if who < 2 and not site.is_mechanic[who] => (foreman, :flip_trade)
      4 | 5 => (foreman, :set_headcount(shafts[dice.below(3)], headcount))
      _ if not site.halves[half].has(who) => (changer, going)
      6..=9 => (changer, :leave)
      10 | 11 if not site.offer(half, who).is_empty() => (foreman, :move_up_and_mark)
      10..=13 => (foreman, :flip_mark)
      14..=20 if site.halves[half].get(who)?.status is some(:beside(by)) => (by, :stop_escort)
      14..=16 | 21 => (mechanic, :stop_escort)
      17..=32 => (mechanic, :start_escort)
      40..=43 => (foreman, :hand_over(anyone))
      44 => (changer, :hand_over(anyone))
      else => (changer, going)
    }

    turn = Turn { sender, who, half, step }
    _ = site.attempt(turn)
    turns.push(turn)
  }

  turns
}

// Has another foreman send them a notice for each half day, and leaves the roster empty.
fn give_notices(told: Hand) -> List<ShownNotice> {
  deputy = hire("deputy", :mechanic)
  told.client.send(Server.people.set_role(deputy.id, :foreman))
  for shift in half_days {
    deputy.client.send(told.booking(job("Work", :b, 0, 0), shift))
    deputy.client.send(Server.places.withdraw(told.place(shift)))
  }

  told.notices()
}

test "the server agrees with a plain model, step by step" with scenarios {
  set_time_limit(5m)
  turns = turns_for(each(0..seed_count))
  play(() => {
    var site = Site {}
    crew = hire_crew(site)
    unread = give_notices(crew[foreman])
    for count, turn in turns {
      if count == noon {
        wait(3h)
        site.first_open = 1
      }

      (before, told) = (copy site, notices_of(crew))
      objections = site.attempt(turn)
      match refusal_of(crew, before, turn) {
        some(message) => { expect is_one_of(objections, message) }
        none => { expect objections.is_empty() }
      }

      expect_same_roster(crew, site)
      expect_notices(crew, before, site, turn.sender)
      expect_notices_to_suffice(crew, site)
      expect_bystanders_left_alone(told, notices_of(crew), before, site)

      // The foreman has no place, so no turn is about them, whoever makes it.
      expect crew[foreman].notices() == unread[site.first_open..]
    }
  })
}

fn what_is_handed_over(site: Site, turn: Turn, stand_in: Int) -> List<Text> {
  var trial = copy site
  if not trial.attempt(turn).is_empty() { return [] }
  seats = site.halves[turn.half]
  kinds: List<(Bool, Text)> = [
    (site.marked.has((turn.half, turn.who)), "a mark"),
    (site.marked.has((turn.half, stand_in)), "to a kept mark"),
    (seats.get(turn.who)?.status is some(:beside(_)), "a guest's place"),
    (seats.any((_, seat) => seat.status == :beside(turn.who)), "an escort's place"),
  ]
  kinds.filter(kind => kind.0).map(kind => "handed over {kind.1}")
}

// Otherwise a change to the dice could leave the test above with nothing hard to compare.
test "the random turns reach each refusal, each reason for pencil, moving up and handovers" {
  var reached = Set<Text>()
  for seed in 0..seed_count {
    var site = Site {}
    for count, turn in turns_for(seed) {
      if count == noon { site.first_open = 1 }
      if turn.step is :move_up_and_mark {
        reached.add("{site.offer(turn.half, turn.who).size} moved up")
      }

      if turn.step is :hand_over(stand_in) {
        for words in what_is_handed_over(site, turn, stand_in) { reached.add(words) }
      }

      if site.attempt(turn) is [only] { reached.add(only[0]) }
      for _, seat in site.halves[turn.half] { reached.add(seat.status.text()) }
    }
  }

  wanted: List<Text> = [
    "Only the foreman",
    "Only an elevator mechanic",
    "has ended",
    "aren't accompanying",
    "is a mechanic",
    "is already accompanying",
    "before you were",
    "is in the way",
    "is the limit",
    "has shut",
    "is full",
    "is kept for",
    "already has",
    "are closed",
    "would be beneath",
    "withdrew",
    "was handed over to",
    "stopped",
    "no longer include",
    "1 moved up",
    "2 moved up",
    "have permission",
    "'s place",
    "handed over a mark",
    "handed over to a kept mark",
    "handed over a guest's place",
    "handed over an escort's place",
  ]

  expect wanted.filter(words => not reached.any(text => text.contains(words))) == []
}
