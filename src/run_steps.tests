// Taking a step on a run through the page.
import test_tabs { BrowserTab, css }
import server/scenarios { wait }
import ../share/shifts { march, mornings, the_week }
import ./main { play }
import ./runs
import ./site_crew { Hand, hire, is_one_run, job, look_at, the_foreman }
import ./stock_rosters { hoisting_week, welder_for, welding }

with scenarios

fn buttons(viewer: Hand) -> List<Text> {
  look_at(viewer, "Welding").texts(css(".run-steps button"))
}

fn offered(tab: BrowserTab) -> List<Text> { tab.texts(css(".choices b")) }

fn refused(tab: BrowserTab) -> List<Text> { tab.texts(css(".refusals li")) }

test "each person is offered the steps that they may take, where there's something to do"
    with test_tabs {
  set_time_limit(120s)
  play(() => {
    (foreman, wes, mia) = (the_foreman(), welder_for(mornings), hire("Mia", :mechanic))
    expect buttons(wes) == ["Change run…", "Withdraw run…"]
    expect buttons(hire("Eli", :electrician)).is_empty() and buttons(mia) == ["Accompany run…"]
    expect buttons(foreman)
      == ["Accompany run…", "Mark run…", "Hand over run…", "Change run…", "Withdraw run…"]

    foreman.client.send(Server.runs.set_overhead(wes.places(mornings), true))
    mia.client.send(Server.runs.accompany(wes.places(mornings)))
    expect buttons(mia) == ["Stop accompanying run…"]
    expect buttons(foreman) == ["Unmark run…", "Hand over run…", "Change run…", "Withdraw run…"]
  })
}

test "a mechanic accompanies what she can of the pencilled half days, and withdraws again"
    with test_tabs {
  play(() => {
    (wes, mia) = (welder_for(mornings), hire("Mia", :mechanic))
    hire("Max", :mechanic).client.send(wes.escorting())
    mia.book(job("Doors", :b, 1, 1), march(3))
    mia.book(job("Rails", :a, 0, 9), march(5))
    tab = look_at(mia, "Wes")
    tab.click("Accompany run…")
    expect offered(tab) == mornings[1..].map(shift => shift.short_text())
    expect tab.texts(css(".choices small"))[..2]
      == ["Welding, Shaft A, floors 4–5", "Pencilled in until a mechanic signs up."]
    tab.click("Accompany 4 half days")
    expect refused(tab) is [only]
      and only.starts_with("Wednesday morning, March 3: Your own “Doors”")
    tab.click("Unpick 1 half day")
    tab.click("Accompany 3 half days")
    expect tab.count(css("dialog")) == 0 and is_one_run(mia, [march(2), march(4)])

    tab.click("Tue 2 Mar, AM")
    tab.click("Withdraw run…")
    expect tab.is_visible("Wes will go back to pencil.")
    tab.click("Withdraw 2 half days")
    expect wes.coming().map(entry => entry.is_confirmed) == [true, false, false, false, true]

    tab.click(css(".note .trade-welder"))
    tab.click("Stop accompanying run…")
    expect offered(tab) == ["Fri 5 Mar, AM"]
    tab.click("Stop accompanying 1 half day")
    expect not wes.entry(march(5)).is_confirmed
  })
}

test "the foreman changes, marks and unmarks just the half days that he leaves picked"
    with test_tabs {
  play(() => {
    wes = welder_for(mornings[..3])
    tab = look_at(the_foreman(), "Wes")
    tab.click("Change run…")
    tab.type("Shaft", "B")
    tab.type("Up to", "7")
    tab.type("Job", "Beams")
    tab.click(css(".choices b", text: "Tue 2 Mar, AM"))
    tab.click("Change 2 half days")
    beams = job("Beams", :b, 4, 7)
    expect wes.coming().map(entry => entry.place.job) == [beams, welding, beams]

    tab.click("Mark run…")
    tab.click(css(".choices b", text: "Mon 1 Mar, AM"))
    tab.click("Mark 2 half days")
    tab.click("Unmark run…")
    expect offered(tab) == ["Tue 2 Mar, AM", "Wed 3 Mar, AM"]
    tab.click(css(".choices b", text: "Wed 3 Mar, AM"))
    tab.click("Unmark 1 half day")
    expect wes.coming().map(entry => entry.place.is_overhead) == [false, false, true]
  })
}

test "a withdrawal that arrives after noon lists the morning, and the rest can go" with test_tabs {
  play(() => {
    wes = welder_for(the_week)
    wait(26h)
    tab = wes.client.open_tab("/")
    tab.click("Withdraw run…")
    expect offered(tab) == the_week[2..].map(shift => shift.short_text())
    wait(1h)
    tab.click("Withdraw 8 half days")
    wait(30s)
    expect refused(tab)
      == ["Tuesday morning, March 2: That half day has ended, so it can't be changed."]
    expect wes.coming().size == 7
    tab.click("Unpick 1 half day")
    tab.click("Withdraw 7 half days")
    expect wes.coming().is_empty() and wes.places(the_week[..3]).all(place => place.job == welding)
  })
}

test "an open choice keeps each place as it was offered, even if its panel's own goes"
    with test_tabs {
  play(() => {
    wes = welder_for(mornings)
    tab = look_at(hire("Mia", :mechanic), "Wes")
    tab.click("Accompany run…")
    wes.withdraw()
    wes.client.send(Server.runs.change(wes.places([march(4)]), job("Welding", :b, 0, 14)))
    if each(false, true) { wait(30s) }
    tab.click("Accompany 5 half days")
    expect refused(tab) is [monday, thursday]
      and monday == "Monday morning, March 1: That place has been withdrawn."
      and thursday.starts_with(
        "Thursday morning, March 4: That didn't go through, because this has changed"
      )
    expect wes.coming().all(entry => not entry.is_confirmed)
  })
}

test "the foreman gets one offer for a week, which he can turn down or accept" with test_tabs {
  play(() => {
    (wes, mia, max) = (welder_for(the_week), hire("Mia", :mechanic), hire("Max", :mechanic))
    mia.client.send(Server.runs.accompany(wes.places(the_week)))
    max.book(job("Tag line", :a, 0, 9), march(2))
    max.book(job("Doors", :a, 3, 6), march(3, :afternoon))
    tab = look_at(the_foreman(), "Welding")
    tab.click("Mark run…")
    tab.click("Mark 10 half days")
    for words in [
      "Move them up, and mark 10 half days?",
      "Mia would move up to floor 5 on Mon 1 Mar, AM and PM; Tue 2 Mar, AM and PM; Wed 3 Mar, AM and PM; Thu 4 Mar, AM and PM; Fri 5 Mar, AM and PM.",
      "Max would move up to floors 5–9 on Tuesday morning, March 2.",
      "Max would move up to floors 5–6 on Wednesday afternoon, March 3.",
    ] {
      expect tab.has_text(css("dialog.confirm"), words)
    }

    tab.click(css("dialog.confirm button", text: "Cancel"))
    expect refused(tab).is_empty() and not wes.coming().any(entry => entry.place.is_overhead)
    tab.click("Mark 10 half days")
    tab.click("Move up and mark")
    expect tab.count(css("dialog")) == 0 and tab.count(css(".run-list .badge")) == 10
  })
}

test "once what can't be cured is unpicked there's an offer, which holds until it's out of date"
    with test_tabs {
  play(() => {
    (mia, max, meg) = hoisting_week()
    tab = look_at(the_foreman(), "Hoisting")
    tab.click("Mark run…")
    tab.click("Mark 5 half days")
    expect refused(tab) is [only] and only.starts_with("Thursday morning, March 4: Meg's “Buffers”")
    expect not tab.is_visible("Move up and mark")
    tab.click("Unpick 1 half day")
    tab.click("Mark 4 half days")
    expect tab.is_visible("Max would move up to floors 9–11 on Tuesday morning, March 2.")

    if each(false, true) {
      tab.click("Move up and mark")
      expect look_at(hire("Eli", :electrician), "Hoisting").texts(css(".mark-warning"))
        == ["Only part of this run is marked overhead. Not marked: Thursday morning, March 4."]
    } else {
      meg.book(job("Doors", :a, 8, 9), march(5))
      wait(30s)
      tab.click("Move up and mark")
      expect refused(tab) is [late]
        and late.starts_with("Friday morning, March 5: Nothing was saved: Meg's “Doors”")
      expect not mia.coming().any(entry => entry.place.is_overhead)
      expect max.entry(march(2)).place.job == job("Tag line", :a, 7, 11)
    }
  })
}

test "the warning follows the picks, and one that comes back doesn't stop the press"
    with test_tabs {
  play(() => {
    (mia, wes) = (hire("Mia", :mechanic), hire("Wes", :welder))
    mia.book_all(job("Rails", :a, 1, 6), mornings)
    wes.book(job("Welding", :a, 2, 3), march(2))
    mia.client.send(wes.escorting(march(2)))
    tab = mia.client.open_tab("/")
    tab.click("Withdraw run…")
    (warnings, tuesday) = (css("dialog p.warning"), css(".choices b", text: "Tue 2 Mar, AM"))
    expect tab.texts(warnings) == ["Wes will go back to pencil."]
    tab.click(tuesday)
    expect tab.count(warnings) == 0
    tab.click(tuesday)
    expect tab.texts(warnings) == ["Wes will go back to pencil."]
    tab.click("Withdraw 5 half days")
    expect tab.count(css("dialog")) == 0 and mia.coming().is_empty()
  })
}

test "a change keeps the run's title if the new one is only spaces" with test_tabs {
  play(() => {
    wes = welder_for(mornings)
    tab = wes.client.open_tab("/")
    tab.click("Change run…")
    tab.type("Shaft", "B")
    tab.type("Job", "x".repeat(41))
    tab.click("Change 5 half days")
    expect tab.is_visible("Say what the job is, in up to 40 characters.")
    tab.type("Job", "  ")
    tab.click("Change 5 half days")
    expect wes.coming().all(entry => entry.place.job == job("Welding", :b, 4, 5))
  })
}

test "a slow step doesn't close the choice that's opened after it" with test_tabs {
  play(() => {
    wes = welder_for(mornings)
    tab = look_at(the_foreman(), "Wes")
    tab.click("Mark run…")
    tab.set_network(:late_request(5s))
    tab.click("Mark 5 half days")
    tab.click("Cancel")
    tab.click("Withdraw run…")
    wait(30s)
    expect wes.entry().place.is_overhead and tab.is_visible("Withdraw Wes's run")
  })
}
