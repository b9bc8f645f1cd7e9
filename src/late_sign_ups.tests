// A mechanic signs up while a dialog to withdraw or hand over is open.
import test_tabs { BrowserTab, css }
import server/scenarios { wait }
import ../share/shifts { Shift, march, mornings }
import ./handovers { told }
import ./main { play }
import ./run_panel { look_at }
import ./runs
import ./site_crew { Hand, hire, job, the_foreman }
import ./roster

with scenarios

const until_signed_up = "Wes will go back to pencil, until a mechanic signs up again."
const unaccompanied = "Mia will no longer be accompanying this job, so a stand-in who isn't a mechanic starts in pencil."

table Asking    | title: Str | opener: Str      | stand_in: Str? | warning: Str {
  withdraw_one  | "Rails"    | "Withdraw"       | none           | "Wes will go back to pencil."
  withdraw_run  | "Rails"    | "Withdraw run…"  | none           | "Wes will go back to pencil."
  hand_over_one | "Rails"    | "Hand over"      | "Max"          | until_signed_up
  hand_over_run | "Rails"    | "Hand over run…" | "Max"          | until_signed_up
  guests_place  | "Welding"  | "Hand over"      | "Will"         | unaccompanied
  guests_run    | "Welding"  | "Hand over run…" | "Will"         | unaccompanied
}

// Mia has a run of "Rails", and Wes has one of "Welding" within her floors.
fn rails_and_welding() -> (Hand, Hand) {
  (mia, wes) = (hire("Mia", :mechanic), hire("Wes", :welder))
  mia.book_all(job("Rails", :a, 1, 6), mornings)
  wes.book_all(job("Welding", :a, 2, 3), mornings)
  (mia, wes)
}

fn Asking.open(self, viewer: Hand) -> BrowserTab {
  tab = look_at(viewer, @title)
  tab.click(@opener)
  if @stand_in is some(name) { tab.type("Stand-in", name) }
  tab
}

fn confirm(tab: BrowserTab) { tab.click(css("dialog button:is(.primary, .danger)")) }

test "nothing is saved until the foreman has been warned of a late sign-up" with test_tabs {
  set_time_limit(5m)
  (asking, has_heard) = (each(Asking.all), each(false, true))
  play(() => {
    (mia, wes) = rails_and_welding()
    crew = [mia, wes, hire("Max", :mechanic), hire("Will", :welder)]
    tab = asking.open(the_foreman())
    mia.client.send(Server.runs.accompany(wes.places(mornings)))
    (places, notices) = (mia.client.send(Server.roster.coming()), crew.map(told))
    if has_heard { wait(1m) }
    confirm(tab)
    expect mia.client.send(Server.roster.coming()) == places and crew.map(told) == notices
    expect tab.texts(css("dialog p.warning")) == [asking.warning]

    confirm(tab)
    expect tab.count(css("dialog")) == 0
    expect mia.coming().count(it => not it.guests.is_empty())
      == if asking.opener.ends_with("run…") { 0 } else { 4 }
  })
}

test "a sign-up in a half day that isn't picked doesn't stop the first press" with test_tabs {
  set_time_limit(5m)
  (asking, has_heard) = (each(Asking.all), each(false, true))
  play(() => {
    (mia, wes) = rails_and_welding()
    _ = (hire("Max", :mechanic), hire("Will", :welder))
    tab = asking.open(the_foreman())
    mia.client.send(Server.runs.accompany(wes.places([march(3)])))
    if has_heard { wait(1m) }
    if asking.opener.ends_with("run…") { tab.click(css(".choices b", text: "Wed 3 Mar, AM")) }
    confirm(tab)
    expect tab.count(css("dialog")) == 0 and wes.entry(march(3)).is_confirmed
    expect mia.entries().all(it => it.name != if asking.title == "Rails" { "Mia" } else { "Wes" })
  })
}
