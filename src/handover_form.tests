// Handing a place or a run over through the page.
import test_tabs { css }
import server/scenarios { wait }
import ../share/shifts { march, mornings }
import ./main { play }
import ./runs
import ./site_crew { hire, is_one_run, job, joined, look_at, the_foreman }
import ./stock_rosters { hoisting, marked_mia, rails_and_doors, welder_for }

with scenarios

test "the foreman chooses among everyone else on site, and is told why one won't do"
    with test_tabs {
  play(() => {
    (mia, max, wes) = (marked_mia(), hire("Max", :mechanic), hire("Wes", :welder))
    _ = joined("new")
    wes.book(job("Brackets", :b, 1, 1))
    tab = look_at(the_foreman(), "Mia")
    tab.click("Hand over")
    expect tab.is_visible("“Hoisting” (Shaft A, floors 7–9), Monday morning, March 1.")
    expect tab.texts(css("dialog option")) == ["Choose someone", "Foreman", "Max", "Wes"]
    expect tab.count(css("dialog .warning")) == 0
    tab.click("Hand it over")
    expect mia.coming().size == 1

    tab.type("Stand-in", "Wes")
    tab.click("Hand it over")
    expect tab.has_text(css("dialog"), "Wes already has “Brackets” that half day")
    tab.type("Stand-in", "Max")
    tab.click("Hand it over")
    expect tab.count(css("dialog")) == 0 and tab.is_visible("Handed over.")
    expect tab.is_visible("Closed below 9") and max.entry().place.job == hoisting
  })
}

test "a place isn't handed over if its floors changed as the foreman looked" with test_tabs {
  play(() => {
    (mia, max) = (marked_mia(), hire("Max", :mechanic))
    tab = look_at(the_foreman(), "Mia")
    tab.click("Hand over")
    tab.type("Stand-in", "Max")
    mia.client.send(mia.moving(job("Hoisting", :a, 7, 12)))
    if each(false, true) { wait(30s) }
    tab.click("Hand it over")
    expect tab.has_text(css("body"), "changed") and max.coming().is_empty()
  })
}

test "the foreman is warned of whose accompanying a handover ends" with test_tabs {
  play(() => {
    (wes, mia) = (welder_for(mornings), hire("Mia", :mechanic))
    mia.client.send(Server.runs.accompany(wes.places(mornings)))
    (trade, warning) = each(
      ("mechanic", "Wes will go back to pencil, until a mechanic signs up again."),
      (
        "welder",
        "Mia will no longer be accompanying this job, so a stand-in who isn't a mechanic starts in pencil.",
      ),
    )
    tab = the_foreman().client.open_tab("/")
    tab.click(css(".note .trade-{trade}"))
    tab.click(each("Hand over", "Hand over run…"))
    expect tab.texts(css("dialog p.warning")) == [warning]
  })
}

test "a run's refusal lists the half day, which one press unpicks" with test_tabs {
  play(() => {
    (mia, max) = rails_and_doors()
    tab = look_at(the_foreman(), "Mia")
    tab.click("Hand over run…")
    tab.type("Stand-in", "Max")
    tab.click("Hand over 5 half days")
    expect tab.texts(css(".refusals li"))
      == ["Tuesday morning, March 2: Max already has “Doors” that half day, in Shaft B, floor 1."]

    // That was no reason to refuse anyone else.
    tab.type("Stand-in", "Foreman")
    expect tab.count(css(".refusals")) == 0

    tab.type("Stand-in", "Max")
    tab.click("Hand over 5 half days")
    tab.click("Unpick 1 half day")
    tab.click("Hand over 4 half days")
    expect tab.count(css("dialog")) == 0 and mia.coming().size == 1
    expect is_one_run(max, [march(1), march(3), march(4), march(5)])
  })
}
