// What each person can do to a place through the page.
import test_tabs { BrowserTab, css }
import server/scenarios { becomes_true, wait }
import ../share/shifts { march }
import ./main { play }
import ./places
import ./site_crew { Hand, hire, job, look_at, the_foreman }
import ./stock_rosters { booked, mia_accompanying_wes, pencilled_wes }

with scenarios

fn buttons(viewer: Hand) -> List<Text> {
  look_at(viewer, "Brackets", march(1)).texts(css(".actions button"))
}

test "each person is offered just what they may do, and nothing once it has ended" with test_tabs {
  set_time_limit(120s)
  play(() => {
    expect buttons(pencilled_wes()) == ["Change", "Withdraw"]
    expect buttons(hire("Abe", :apprentice)).is_empty()
    expect buttons(hire("Mia", :mechanic)) == ["Accompany"]
    expect buttons(the_foreman())
      == ["Accompany", "Mark overhead", "Hand over", "Change", "Withdraw"]
    wait(3h)
    expect buttons(the_foreman()).is_empty()
  })
}

test "a welder watches a mechanic sign up, and then withdraw" with test_tabs {
  play(() => {
    (wes, mia) = (pencilled_wes().client.open_tab("/"), hire("Mia", :mechanic).client.open_tab("/"))
    expect mia.texts(css(".waiting small")) == ["Shaft A, floors 4–6"]
    mia.click("Accompany Wes")
    expect mia.is_visible("Accompanying Wes.") and mia.count(css(".waiting")) == 0
    expect becomes_true(15s, () => wes.is_visible("Confirmed, with Mia accompanying."))
    expect wes.texts(css(".note em")) == ["With Mia"]

    mia.click("Withdraw")
    expect mia.is_visible("Wes will go back to pencil.")
    mia.click("Withdraw it")
    expect becomes_true(15s, () => wes.is_visible("Back in pencil, because Mia withdrew."))
    expect wes.count(css(".cutaway .figure.pencil")) == 1
  })
}

test "Escape leaves a withdrawal, and its panel stays open" with test_tabs {
  play(() => {
    wes = pencilled_wes()
    tab = look_at(wes, "Brackets", march(1))
    tab.click("Withdraw")
    expect tab.is_visible("“Brackets” (Shaft A, floors 4–6), Monday morning, March 1.")
    tab.press("escape")
    expect tab.count(css("dialog")) == 0 and tab.count(css(".panel")) == 1
    expect wes.coming().size == 1
  })
}

test "the foreman is told who is beneath, moves them, and marks the job" with test_tabs {
  play(() => {
    (_, max) = (pencilled_wes(), hire("Max", :mechanic))
    max.book(job("Buffers", :a, 0, 0))
    tab = look_at(the_foreman(), "Brackets", march(1))
    tab.click("Mark overhead")
    expect tab.has_text(css("body"), "Max's “Buffers” (Shaft A, the pit) would be beneath")
    expect not tab.is_visible("Move up and mark")

    tab.click(css(".note .trade-mechanic"))
    tab.click("Change")
    tab.type("Shaft", "B")
    tab.click("Save the change")
    expect max.entry().place.job == job("Buffers", :b, 0, 0)
    tab.click(css(".note .trade-welder"))
    tab.click("Mark overhead")
    expect tab.is_visible("Closed below 6")
    tab.click("Clear overhead mark")
    expect not tab.is_visible("Closed below 6")
  })
}

// Max is on floors 4 to 8 and Meg on 5 and 6, and the foreman has just tried to mark Wes's job.
fn offer_on_screen() -> (BrowserTab, Hand, Hand) {
  (wes, max) = (pencilled_wes(), hire("Max", :mechanic))
  max.book(job("Tag line", :a, 4, 8))
  hire("Meg", :mechanic).book(job("Doors", :a, 5, 6))
  tab = look_at(the_foreman(), "Brackets", march(1))
  tab.click("Mark overhead")
  (tab, wes, max)
}

test "the foreman is shown who would move up and where, and declines or accepts" with test_tabs {
  play(() => {
    (tab, wes, max) = offer_on_screen()
    for words in [
      "Move them up, and mark “Brackets”?",
      "Max's “Tag line” (Shaft A, floors 4–8) would be beneath overhead work",
      "Max would move up to floors 6–8.",
      "Meg would move up to floor 6.",
    ] {
      expect tab.has_text(css("dialog"), words)
    }

    tab.click("Cancel")
    expect max.entry().place.job.lowest == 4 and not wes.entry().place.is_overhead

    tab.click("Mark overhead")
    tab.click("Move up and mark")
    expect tab.is_visible("Closed below 6")
    expect tab.texts(css(".note small")) == ["Mechanic, 6–8", "Mechanic, 6", "Welder, 4–6"]
  })
}

test "an open offer doesn't follow the roster, so accepting it late saves nothing" with test_tabs {
  play(() => {
    ((tab, wes, max), mo) = (offer_on_screen(), hire("Mo", :mechanic))
    (meanwhile, why) = each(
      (max.moving(job("Tag line", :a, 2, 8)), "Max's “Tag line” has changed"),
      (wes.moving(job("Brackets", :a, 3, 6)), "Wes's “Brackets” has changed"),
      (mo.booking(job("Rails", :a, 5, 9)), "Mo's “Rails” (Shaft A, floors 5–9) has been confirmed"),
      (Server.places.withdraw(max.place()), "Max's “Tag line” has been withdrawn"),
    )
    the_foreman().client.send(meanwhile)
    before = max.entries()
    if each(false, true) { wait(30s) }
    tab.click("Move up and mark")
    expect tab.has_text(css("body"), "Nothing was saved: {why}") and max.entries() == before
  })
}

test "an offer for a withdrawn job is refused, or closes if the page has heard" with test_tabs {
  play(() => {
    (tab, wes, max) = offer_on_screen()
    wes.withdraw()
    if each(false, true) {
      tab.click("Move up and mark")
      expect tab.has_text(css("body"), "Nothing was saved: Wes's “Brackets” has been withdrawn")
    }

    wait(30s)
    expect not tab.is_visible("Move up and mark") and max.entry().place.job.lowest == 4
  })
}

test "a mechanic isn't signed up for floors that changed as they looked" with test_tabs {
  play(() => {
    wes = pencilled_wes()
    tab = hire("Mia", :mechanic).client.open_tab("/")
    wes.client.send(wes.moving(job("Brackets", :b, 0, 14)))
    tab.click("Accompany Wes")
    expect tab.has_text(css("body"), "changed since") and not wes.entry().is_confirmed
  })
}

test "a mechanic stops accompanying someone, and keeps their own place" with test_tabs {
  play(() => {
    (wes, mia) = (pencilled_wes(), hire("Mia", :mechanic))
    mia.client.send(wes.escorting())
    tab = look_at(mia, "Brackets", march(1))
    tab.click("Stop accompanying")
    expect tab.is_visible("Back in pencil, because Mia stopped accompanying.")
    expect mia.entries().size == 2
  })
}

test "everyone sees a mark that outlasts its place, and only the foreman clears it" with test_tabs {
  play(() => {
    (foreman, wes) = (the_foreman(), pencilled_wes())
    foreman.client.send(wes.marking())
    wes.withdraw()
    (tab, office) = (wes.client.open_tab("/"), foreman.client.open_tab("/"))
    tab.click("Claim a place")
    expect tab.has_text(css("form"), "It'll be marked too")
    expect tab.has_text(css(".kept-marks"), "Wes") and not tab.is_visible("Clear Wes's mark")
    clearing = Server.places.clear_kept_mark(march(1), wes.id)
    expect wes.client.send(clearing) fails e and e.kind is :forbidden

    office.click("Clear Wes's mark")
    expect office.count(css(".kept-marks")) == 0
    wes.book(job("Brackets", :a, 4, 6))
    expect not wes.entry().place.is_overhead
    expect foreman.refusal(clearing) == "Wes has a place again, so look at that job first."
  })
}

test "a withdrawal names a mechanic's guests, and a guest's own needs no warning" with test_tabs {
  play(() => {
    (mia, wes) = mia_accompanying_wes()
    mia.client.send(booked("Eli", :electrician, job("Wiring", :a, 4, 5)).escorting())
    office = the_foreman().client.open_tab("/")
    office.click(css(".note .trade-mechanic"))
    office.click("Withdraw")
    expect office.texts(css("dialog :is(h2, p)")) == [
      "Withdraw Mia's place?",
      "“Rails” (Shaft A, floors 1–6), Monday morning, March 1.",
      "Wes and Eli will go back to pencil.",
    ]
    office.click("Cancel")
    expect office.count(css("dialog")) == 0 and mia.entries().size == 3

    tab = wes.client.open_tab("/")
    tab.click("Withdraw")
    expect tab.texts(css("dialog :is(h2, p)")) == [
      "Withdraw your place?",
      "“Welding” (Shaft A, floors 2–3), Monday morning, March 1.",
      "Someone else will be able to claim it.",
    ]
    tab.click("Withdraw it")
    expect wes.coming().is_empty()
  })
}

test "a withdrawal is stopped once if the place changed after its panel opened" with test_tabs {
  play(() => {
    wes = pencilled_wes()
    tab = look_at(the_foreman(), "Brackets", march(1))
    wes.client.send(wes.moving(job("Brackets", :a, 4, 9)))
    wait(30s)
    tab.click("Withdraw")
    tab.click("Withdraw it")
    expect wes.coming().size == 1 and tab.has_text(css("dialog"), "changed")
    tab.click("Withdraw it")
    expect wes.coming().is_empty()
  })
}
