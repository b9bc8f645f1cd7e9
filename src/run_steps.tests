// Taking a step on a run through the page.
import test_tabs { BrowserTab, css }
import server/scenarios { becomes_true, wait }
import ../share/shifts { march, mornings, the_week }
import ./main { play }
import ./run_panel { look_at }
import ./runs { is_one_run, welder_for, welding }
import ./site_crew { Hand, hire, job, the_foreman }

with scenarios

fn buttons(viewer: Hand) -> List<Text> {
  look_at(viewer, "Welding").texts(css(".run-steps button"))
}

fn offered(tab: BrowserTab) -> List<Text> { tab.texts(css(".choices b")) }

fn refused(tab: BrowserTab) -> List<Text> { tab.texts(css(".refusals li")) }

test "each person is offered the steps that they may take, where there's something to do"
    with test_tabs {
  set_time_limit(120s)
  play(() => {
    (foreman, wes, mia) = (the_foreman(), welder_for(mornings), hire("Mia", :mechanic))
    expect buttons(wes) == ["Change run…", "Withdraw run…"]
    expect buttons(hire("Eli", :electrician)).is_empty() and buttons(mia) == ["Accompany run…"]
    expect buttons(foreman) == ["Accompany run…", "Mark run…", "Change run…", "Withdraw run…"]

    foreman.client.send(Server.runs.set_overhead(wes.places(mornings), true))
    mia.client.send(Server.runs.accompany(wes.places(mornings)))
    expect buttons(mia) == ["Stop accompanying run…"]
    expect buttons(foreman) == ["Unmark run…", "Change run…", "Withdraw run…"]
  })
}

test "a mechanic accompanies what she can of the pencilled half days, and withdraws again"
    with test_tabs {
  play(() => {
    (wes, mia) = (welder_for(mornings), hire("Mia", :mechanic))
    hire("Max", :mechanic).client.send(wes.escorting())
    mia.book(job("Doors", :b, 1, 1), march(3))
    mia.book(job("Rails", :a, 0, 9), march(5))
    tab = look_at(mia, "Wes")
    tab.click("Accompany run…")
    expect offered(tab) == mornings[1..].map(shift => shift.short_text())
    expect tab.texts(css(".choices small"))[..2]
      == ["Welding, Shaft A, floors 4–5", "Pencilled in until a mechanic signs up."]
    tab.click("Accompany 4 half days")
    expect refused(tab) is [only]
      and only.starts_with("Wednesday morning, March 3: Your own “Doors”")
    tab.click("Unpick 1 half day")
    tab.click("Accompany 3 half days")
    expect tab.count(css("dialog")) == 0 and is_one_run(mia, [march(2), march(4)])

    tab.click("Tue 2 Mar, AM")
    tab.click("Withdraw run…")
    expect tab.is_visible("Wes will go back to pencil.")
    tab.click("Withdraw 2 half days")
    expect wes.coming().map(entry => entry.is_confirmed) == [true, false, false, false, true]

    tab.click(css(".note .trade-welder"))
    tab.click("Stop accompanying run…")
    expect offered(tab) == ["Fri 5 Mar, AM"]
    tab.click("Stop accompanying 1 half day")
    expect not wes.entry(march(5)).is_confirmed
  })
}

test "the foreman changes, marks and unmarks just the half days that he leaves picked"
    with test_tabs {
  play(() => {
    wes = welder_for(mornings[..3])
    tab = look_at(the_foreman(), "Wes")
    tab.click("Change run…")
    tab.type("Shaft", "B")
    tab.type("Up to", "7")
    tab.type("Job", "Beams")
    tab.click(css(".choices b", text: "Tue 2 Mar, AM"))
    tab.click("Change 2 half days")
    beams = job("Beams", :b, 4, 7)
    expect wes.coming().map(entry => entry.place.job) == [beams, welding, beams]

    tab.click("Mark run…")
    tab.click(css(".choices b", text: "Mon 1 Mar, AM"))
    tab.click("Mark 2 half days")
    tab.click("Unmark run…")
    expect offered(tab) == ["Tue 2 Mar, AM", "Wed 3 Mar, AM"]
    tab.click(css(".choices b", text: "Wed 3 Mar, AM"))
    tab.click("Unmark 1 half day")
    expect wes.coming().map(entry => entry.place.is_overhead) == [false, false, true]
  })
}

test "a withdrawal that arrives after noon lists the morning, and the rest can go" with test_tabs {
  play(() => {
    wes = welder_for(the_week)
    wait(26h)
    tab = wes.client.open_tab("/")
    tab.click("Withdraw run…")
    expect offered(tab) == the_week[2..].map(shift => shift.short_text())
    wait(1h)
    tab.click("Withdraw 8 half days")
    wait(30s)
    expect refused(tab)
      == ["Tuesday morning, March 2: That half day has ended, so it can't be changed."]
    expect wes.coming().size == 7
    tab.click("Unpick 1 half day")
    tab.click("Withdraw 7 half days")
    expect wes.coming().is_empty() and wes.places(the_week[..3]).all(place => place.job == welding)
  })
}

test "an open choice doesn't follow the roster, even if its panel's own place goes" with test_tabs {
  play(() => {
    wes = welder_for(mornings)
    tab = look_at(hire("Mia", :mechanic), "Wes")
    tab.click("Accompany run…")
    wes.withdraw()
    wes.client.send(Server.runs.change(wes.places([march(4)]), job("Welding", :b, 0, 14)))
    if each(false, true) { wait(30s) }
    tab.click("Accompany 5 half days")
    expect refused(tab) is [monday, thursday]
      and monday == "Monday morning, March 1: That place has been withdrawn."
      and thursday.starts_with(
        "Thursday morning, March 4: That didn't go through, because this has changed"
      )
    expect wes.coming().all(entry => not entry.is_confirmed)
  })
}
