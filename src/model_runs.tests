// As in model_places.tests, but most turns are over several half days. The server also has to agree
// with the plain model on which half days a refusal lists, and on which places are in which run.
import random
import server/scenarios { wait }
import ../share/refusals
import ./main { play }
import ./model_checks {
  companions, expect_bystanders_left_alone, expect_notices, expect_notices_to_suffice,
  expect_same_roster, half_days, hire_crew, is_one_of, noon, notices_of, refusal_of, spans,
  words_for,
}
import ./notices { ShownNotice }
import ./plain_model { Objection, RunTurn, Site, Step, Turn, crew_size, foreman, is_disturbed }
import ./runs
import ./site_crew { Hand, job }

const seed_count = 8
const turn_count = 290

// There's a none where the first half day ends.
fn turns_for(seed: Int) -> List<RunTurn?> {
  var site = Site {}, dice = random.new(u64(seed)), turns = List<RunTurn?>()
  for count in 0..turn_count {
    if count == noon {
      site.first_open = 1
      turns.push(none)
    }

    (who, anyone, start) = (dice.below(crew_size), dice.below(crew_size), dice.below(3))
    (lowest, highest) = spans[dice.below(spans.size)]
    going: Step = :go(job("Work", if dice.below(4) == 0 { :d } else { :a }, lowest, highest))
    changer = [who, who, who, foreman, foreman, anyone][dice.below(6)]
    mechanic = [0, 0, 1, anyone][dice.below(4)]
    var halves =
      List.filled_by(3, i => (start + i) % 3).filter(half => half == start or dice.below(4) > 0)
    held = copy site.halves[start].get(who)
    turn = if held is some(seat) {
      (sender, step): (Int, Step) = match dice.below(13) {
        0..=2 => (changer, :leave)
        3 => (changer, going)
        4 | 5 => (foreman, :flip_mark)
        6 | 7 if seat.status is :beside(by) => (by, :stop_escort)
        10 | 11 => (foreman, :hand_over(anyone))
        12 => (changer, :hand_over(anyone))
        else => (mechanic, :start_escort)
      }

      halves.retain(half => {
        other = site.halves[half].get(who) else return false
        is_alike = step is not :flip_mark or other.is_overhead == seat.is_overhead
        half == start or (seat.run is not none and other.run == seat.run and is_alike)
      })

      RunTurn { sender, who, halves, step }
    } else {
      RunTurn { sender: changer, who, halves, step: going, is_claim: true }
    }

    // A refused mark is followed by an offer, if there is one.
    refused = site.attempt_all(turn)
    turns.push(turn)
    if turn.step is :flip_mark
        and not refused.is_empty()
        and refused.all((half, _) => not site.offer(half, who).is_empty()) {
      accepting = RunTurn { ..turn, step: :move_up_and_mark }
      _ = site.attempt_all(accepting)
      turns.push(accepting)
    }
  }

  turns
}

fn send(crew: [Hand], site: Site, turn: RunTurn) {
  (client, holder) = (crew[turn.sender].client, crew[turn.who])
  picked = turn.halves.map(half => half_days[half])
  if turn.is_claim and turn.step is :go(wanted) {
    return client.send(Server.runs.book(picked, holder.id, wanted))
  }

  (shown, warned_of) = (holder.places(picked), companions(crew, site, turn.who, turn.halves))
  client.send(match turn.step {
    :go(wanted) => Server.runs.change(shown, wanted)
    :leave => Server.runs.withdraw(shown, warned_of)
    :hand_over(stand_in) => Server.runs.hand_over(shown, crew[stand_in].id, warned_of)
    :start_escort => Server.runs.accompany(shown)
    :stop_escort => Server.runs.stop(shown)
    :flip_mark => Server.runs.set_overhead(shown, not shown[0].is_overhead)
    :move_up_and_mark => {
      offer = client.send(Server.runs.offer(shown)) else panic("this step needs an offer")
      expect offer.map(part => part.moves.map(it => "{it.name}, {it.new_floors}").sorted())
        == turn.halves.map(half => site.offer(half, turn.who).sorted())
      Server.runs.accept(offer)
    }
    :flip_trade | :set_headcount(_, _) => panic("this step isn't about half days")
  })
}

fn expect_outcome(crew: [Hand], site: Site, turn: RunTurn, refused: Map<Int, List<Objection>>) {
  RunTurn { sender, who, halves, step, is_claim } = turn
  if not is_claim and site.halves[halves[0]].get(who)?.run is none {
    message = refusal_of(crew, site, Turn { sender, who, half: halves[0], step })
    expect if message is some(words) {
      is_one_of(refused.values()[0], words)
    } else {
      refused.is_empty()
    }

    return
  }

  send(crew, site, turn) catch error {
    if error.kind is :forbidden {
      expect refused.size == halves.size and refused.all((_, why) => is_one_of(why, error.message))
      return
    }

    listed = refusals.listed_in(error)
    expect listed.map(it => it.shift) == refused.keys().map(half => half_days[half])
    for i, why in refused.values() { expect is_one_of(why, listed[i].reason) }
    has_offer =
      step is :flip_mark and refused.all((half, _) => not site.offer(half, who).is_empty())
    expect (error.code == "beneath") == has_offer
    return
  }

  expect refused.is_empty()
}

// All that's new to someone is in one notice, about picked half days alone, and they still have
// every other half day's.
fn expect_one_notice_each(was: [List<ShownNotice>], now: [List<ShownNotice>], turn: RunTurn) {
  picked = turn.halves.map(half => half_days[half])
  for who in 0..crew_size {
    fresh = now[who].filter(notice => was[who].all(earlier => earlier.sent < notice.sent))
    expect fresh.size <= 1 and fresh.all(notice => notice.shifts.all(it => picked.has(it)))
    for shift in was[who].flat_map(notice => notice.shifts) {
      expect picked.has(shift) or now[who].any(notice => notice.shifts.has(shift))
    }
  }
}

// The two are each told of the other, and nobody else hears of it unless it has disturbed them.
fn expect_news_of_handover(
  was: [List<ShownNotice>],
  now: [List<ShownNotice>],
  before: Site,
  after: Site,
  turn: RunTurn,
) {
  :hand_over(stand_in) = turn.step else return
  for who in 0..crew_size {
    fresh = now[who].first_where(notice => was[who].all(earlier => earlier.sent < notice.sent))
    for half in turn.halves {
      shift = half_days[half]
      words = if fresh is some(notice) and notice.shifts.has(shift) {
        some(words_for(notice, shift))
      } else {
        none
      }

      title = (before.halves[half].get(turn.who) else panic("they had a place")).job.title
      if who == turn.who {
        expect words?.contains("handed your “{title}” over to p{stand_in}.") == true
      } else if who == stand_in {
        expect words?.contains("handed p{turn.who}'s “{title}” over to you.") == true
      } else {
        expect (words is not none)
          == is_disturbed(before.halves[half], after.halves[half], turn.who, who)
      }
    }
  }
}

test "steps over several half days agree with the plain model" with scenarios {
  set_time_limit(5m)
  turns = turns_for(each(0..seed_count))
  play(() => {
    var site = Site {}
    crew = hire_crew(site)
    for next in turns {
      turn = next else {
        wait(3h)
        site.first_open = 1
        continue
      }

      (before, unread) = (copy site, notices_of(crew))
      refused = site.attempt_all(turn)
      expect_outcome(crew, before, turn, refused)
      expect_same_roster(crew, site)
      if refused.is_empty() {
        expect_notices(crew, before, site, turn.sender)
        expect_notices_to_suffice(crew, site)
        expect_one_notice_each(unread, notices_of(crew), turn)
        expect_bystanders_left_alone(unread, notices_of(crew), before, site)
        expect_news_of_handover(unread, notices_of(crew), before, site, turn)
      } else {
        expect notices_of(crew) == unread
      }
    }
  })
}

// Otherwise a change to the dice could leave the test above with nothing hard to compare.
test "the random turns take each step in several half days, and have it refused in just some" {
  var reached = Set<(Text, Bool)>()
  for seed in 0..seed_count {
    var site = Site {}
    for turn in turns_for(seed) {
      taken = turn else {
        site.first_open = 1
        continue
      }

      refused = site.attempt_all(taken)
      if taken.halves.size > 1 and refused.size < taken.halves.size {
        reached.add((kind_of(taken), refused.is_empty()))
      }
    }
  }

  kinds: List<Text> = ["claim", "change", "withdraw", "hand over", "accompany", "stop", "mark"]
  expect kinds.filter(kind => not reached.has((kind, true)) or not reached.has((kind, false))) == []
  expect reached.has(("move up", true))
}

fn kind_of(turn: RunTurn) -> Text {
  match turn.step {
    :go(_) => if turn.is_claim { "claim" } else { "change" }
    :leave => "withdraw"
    :hand_over(_) => "hand over"
    :start_escort => "accompany"
    :stop_escort => "stop"
    :flip_mark => "mark"
    else => "move up"
  }
}
