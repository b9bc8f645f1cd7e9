// A mechanic signs up while a dialog to withdraw or hand over is open.
import calls { Edit }
import random { Rng }
import tasks
import test_tabs { BrowserTab, css, role }
import server/scenarios { wait }
import ../share/shifts { Shift, march, mornings }
import ./account { UserName }
import ./main { play }
import ./places
import ./roster { Entry }
import ./runs
import ./site_crew { Hand, hire, job, look_at, the_foreman }

with scenarios

const until_signed_up = "Wes will go back to pencil, until a mechanic signs up again."
const unaccompanied = "Mia will no longer be accompanying this job, so a stand-in who isn't a mechanic starts in pencil."

table Asking    | title: Str | opener: Str      | stand_in: Str? | warning: Str {
  withdraw_one  | "Rails"    | "Withdraw"       | none           | "Wes will go back to pencil."
  withdraw_run  | "Rails"    | "Withdraw run…"  | none           | "Wes will go back to pencil."
  hand_over_one | "Rails"    | "Hand over"      | "Max"          | until_signed_up
  hand_over_run | "Rails"    | "Hand over run…" | "Max"          | until_signed_up
  guests_place  | "Welding"  | "Hand over"      | "Will"         | unaccompanied
  guests_run    | "Welding"  | "Hand over run…" | "Will"         | unaccompanied
}

// Mia has a run of "Rails", and Wes has one of "Welding" within her floors.
fn rails_and_welding() -> (Hand, Hand) {
  (mia, wes) = (hire("Mia", :mechanic), hire("Wes", :welder))
  mia.book_all(job("Rails", :a, 1, 6), mornings)
  wes.book_all(job("Welding", :a, 2, 3), mornings)
  (mia, wes)
}

fn Asking.open(self, viewer: Hand) -> BrowserTab {
  tab = look_at(viewer, @title)
  tab.click(@opener)
  if @stand_in is some(name) { tab.type("Stand-in", name) }
  tab
}

fn confirm(tab: BrowserTab) { tab.click(css("dialog button:is(.primary, .danger)")) }

test "nothing is saved until the foreman has been warned of a late sign-up" with test_tabs {
  set_time_limit(5m)
  (asking, has_heard) = (each(Asking.all), each(false, true))
  play(() => {
    (mia, wes) = rails_and_welding()
    crew = [mia, wes, hire("Max", :mechanic), hire("Will", :welder)]
    tab = asking.open(the_foreman())
    mia.client.send(Server.runs.accompany(wes.places(mornings)))
    (places, notices) = (mia.all_coming(), crew.map(it => it.told()))
    if has_heard { wait(1m) }
    confirm(tab)
    expect mia.all_coming() == places and crew.map(it => it.told()) == notices
    expect tab.texts(css("dialog p.warning")) == [asking.warning]

    confirm(tab)
    expect tab.count(css("dialog")) == 0
    expect mia.coming().count(it => not it.guests.is_empty())
      == if asking.opener.ends_with("run…") { 0 } else { 4 }
  })
}

test "a sign-up in a half day that isn't picked doesn't stop the first press" with test_tabs {
  set_time_limit(5m)
  (asking, has_heard) = (each(Asking.all), each(false, true))
  play(() => {
    (mia, wes) = rails_and_welding()
    _ = (hire("Max", :mechanic), hire("Will", :welder))
    tab = asking.open(the_foreman())
    mia.client.send(Server.runs.accompany(wes.places([march(3)])))
    if has_heard { wait(1m) }
    if asking.opener.ends_with("run…") { tab.click(css(".choices b", text: "Wed 3 Mar, AM")) }
    confirm(tab)
    expect tab.count(css("dialog")) == 0 and wes.entry(march(3)).is_confirmed
    expect mia.entries().all(it => it.name != if asking.title == "Rails" { "Mia" } else { "Wes" })
  })
}

// Up to three times, she starts or stops accompanying one of them, from Monday to Wednesday.
fn change_her_mind(mia: Hand, guests: [Hand], edit dice: Rng) {
  for _ in 0..dice.below(4) {
    (guest, shift) = (guests[dice.below(guests.size)], mornings[dice.below(3)])
    places = guest.places([shift])
    mia.client.send(
      if guest.entry(shift).is_confirmed {
        Server.runs.stop(places)
      } else {
        Server.runs.accompany(places)
      }
    )
  }
}

// The names of those who'd lose their mechanic, or their guest, if this person's places went.
fn left_behind(coming: [Entry], holder: Hand, picked: [Shift]) -> List<Text> {
  coming.filter_map(entry => {
    escort = try entry.escort
    if not picked.has(entry.place.shift) { return none }
    if escort.id == holder.id { return entry.name }
    if entry.place.person_id == holder.id { escort.name } else { none }
  })
}

fn warns_of(tab: BrowserTab, names: [Text]) -> Bool {
  names.all(name => tab.texts(css("dialog p")).any(words => words.contains(name)))
}

test "whenever sign-ups come and go, a press only saves what its dialog had warned of"
    with test_tabs {
  set_time_limit(5m)
  seed = each(0..30)
  play(() => {
    var dice = random.new(u64(seed))
    (asking, (mia, wes)) = (Asking.all[seed % Asking.all.size], rails_and_welding())
    (eli, _, _) = (hire("Eli", :electrician), hire("Max", :mechanic), hire("Will", :welder))
    eli.book_all(job("Wiring", :a, 4, 5), mornings)
    change_her_mind(mia, [wes, eli], edit dice)
    tab = asking.open(
      if asking.stand_in is none and dice.below(2) == 0 { mia } else { the_foreman() }
    )
    var picked: List<Shift> = [march(1)]
    if asking.opener.ends_with("run…") {
      unpicked = mornings[dice.below(5)]
      tab.click(css(".choices b", text: unpicked.short_text()))
      picked = mornings.filter(shift => shift != unpicked)
    }

    holder = if asking.title == "Rails" { mia } else { wes }
    var known = left_behind(mia.all_coming(), holder, picked)
    while tab.count(css("dialog")) > 0 {
      change_her_mind(mia, [wes, eli], edit dice)
      if dice.below(2) == 0 { wait(1m) }
      before = mia.all_coming()
      due = left_behind(before, holder, picked)
      was_warned = warns_of(tab, due)
      confirm(tab)
      if mia.all_coming() != before {
        expect was_warned and tab.count(css("dialog")) == 0
      } else {
        // It's only stopped for a warning that's new, and that's on the screen now.
        expect not (was_warned and due.all(name => known.has(name))) and warns_of(tab, due)
        known = due
      }
    }
  })
}

// These withdraw all of her places, whoever she has signed up for by then.
test "the foreman is warned of a mechanic's guests before he takes her places from the crew list"
    with test_tabs {
  play(() => {
    _ = hire("Mia", :mechanic)
    tab = the_foreman().client.open_tab("/crew")
    tab.click("Change Mia")
    tab.click(role(:menuitemradio, "Welder"))
    expect tab.has_text(css("dialog"), "anyone relying on them goes back to pencil")
    tab.click("Cancel")
    tab.click("Change Mia")
    tab.click("Take off the site")
    expect tab.has_text(css("dialog"), "anyone relying on them goes back to pencil")
  })
}

test "a warning of one guest doesn't stand for another who has the same name" {
  play(() => {
    ((mia, wes), namesake) = (rails_and_welding(), hire("Will", :welder))
    _ = namesake.client.send(Server.account.rename(Edit<UserName>.of("Will", "Wes")))
    namesake.book(job("Brackets", :a, 4, 5), march(2))
    mia.client.send(wes.escorting())
    mia.client.send(Server.runs.accompany(wes.places([march(3)])))
    mia.client.send(namesake.escorting(march(2)))
    expect mia.refusals(Server.runs.withdraw(mia.places(mornings), [wes.id])) == [
      "Tue 2 Mar, AM: Not saved, since Mia is now accompanying Wes. Read the warning, and confirm again.",
    ]
  })
}

test "a sign-up that races a withdrawal or a handover is never undone by it" {
  play(() => {
    ((mia, wes), max) = (rails_and_welding(), hire("Max", :mechanic))
    unwarned = each(Server.places.withdraw(mia.place(), []), mia.handing_to(max))
    racers = [(the_foreman(), unwarned), (mia, wes.escorting())]
    simulate(only: [], () => {
      replies = tasks.map_index(2, i => racers[i].0.client.post_call(racers[i].1))
      outcome = (replies.map(reply => reply.status()), mia.entry().place.job.title)
      expect outcome == ([400, 200], "Rails") or outcome == ([200, 200], "Escort duty")
      expect wes.entry().is_confirmed
    })
  })
}
