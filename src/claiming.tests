// Claiming a place through the page.
import test_tabs { BrowserTab, css }
import server/scenarios { becomes_true, wait }
import ../share/shifts { march, the_week }
import ../share/tower { Job }
import ./main { play }
import ./places
import ./site_crew { Hand, hire, is_one_run, job, the_foreman }

with scenarios

// Opens their page, and fills in a claim for Shaft D without sending it.
fn begin_claim(hand: Hand, lowest: Str, highest: Str) -> BrowserTab {
  tab = hand.client.open_tab("/")
  tab.click(css(".shaft-d .note .open"))
  tab.type("From floor", lowest)
  tab.type("Up to", highest)
  tab.type("Job", "Doors")
  tab
}

test "an electrician claims an open place, and sees that it's in pencil" with test_tabs {
  play(() => {
    eli = hire("Eli", :electrician)
    tab = begin_claim(eli, "Pit", "2")
    expect not tab.is_visible("For")
    tab.click("Claim it")
    expect eli.entry().place.job == job("Doors", :d, 0, 2)
    expect tab.is_visible("Pencilled in until a mechanic signs up.")
    expect tab.texts(css(".note .pencil strong")) == ["You"]
  })
}

test "a refusal names the job in the way, and the form stays as it was" with test_tabs {
  play(() => {
    mia = hire("Mia", :mechanic)
    mia.book(job("Hoisting", :d, 6, 6))
    the_foreman().client.send(mia.marking())
    tab = begin_claim(hire("Max", :mechanic), "5", "7")
    tab.click("Claim it")
    expect tab.is_visible(
      "Those floors are closed by overhead work: Mia's “Hoisting” (Shaft D, floor 6)."
    )
    tab.type("From floor", "6")
    tab.click("Claim it")
    expect tab.is_visible("Confirmed.")
  })
}

test "of two people who both see the last place, the slower is told who has it" with test_tabs {
  play(() => {
    for name in ["Mo", "Meg"] { hire(name, :mechanic).book(job("Rails", :d, 1, 2)) }
    (mia, max) =
      (begin_claim(hire("Mia", :mechanic), "5", "5"), begin_claim(hire("Max", :mechanic), "7", "7"))
    max.set_network(:late_request(2s))
    max.click("Claim it")
    mia.click("Claim it")
    expect mia.is_visible("Confirmed.")
    expect becomes_true(10s, () => max.has_text(css("form"), "Meg (“Rails”), Mia (“Doors”)."))
  })
}

test "a claim is made once, whatever the network does" with test_tabs {
  play(() => {
    mia = hire("Mia", :mechanic)
    tab = begin_claim(mia, "1", "3")
    tab.set_network(each(:lost_request(1), :lost_reply(1), :repeat(5s)))
    tab.click("Claim it")
    wait(45s)
    expect mia.entries().size == 1 and tab.is_visible("Confirmed.")
  })
}

test "picking an open place moves someone who already has one" with test_tabs {
  play(() => {
    mia = hire("Mia", :mechanic)
    mia.book(job("Rails", :a, 2, 6))
    tab = begin_claim(mia, "1", "3")
    expect tab.is_visible("This replaces Shaft A, floors 2–6.")
    tab.click("Save the change")
    expect mia.entries().map(entry => entry.place.job) == [job("Doors", :d, 1, 3)]
  })
}

test "the foreman claims a place for someone else" with test_tabs {
  play(() => {
    wes = hire("Wes", :welder)
    tab = begin_claim(the_foreman(), "1", "3")
    tab.type("For", "Wes")
    tab.click("Claim it")
    expect not wes.entry().is_confirmed
  })
}

test "dragging over a shaft chooses its floors" with test_tabs {
  play(() => {
    tab = the_foreman().client.open_tab("/")
    tab.resize(1440, 920)
    tab.drag(css(".shaft-b .drag-area"), css(".shaft-b .floor-number", text: "11"))
    expect (tab.value("Shaft"), tab.value("From floor"), tab.value("Up to")) == ("b", "7", "11")
  })
}

test "saving a change doesn't bring back a place that has been withdrawn" with test_tabs {
  play(() => {
    (foreman, wes) = (the_foreman(), hire("Wes", :welder))
    wes.book(job("Brackets", :a, 2, 6))
    tab = foreman.client.open_tab("/")
    tab.click(css(".note .trade-welder"))
    tab.click("Change")
    tab.type("Job", "Beams")
    wes.withdraw()
    wait(30s)
    tab.press_in("Job", "enter")
    expect wes.entries().is_empty() and tab.has_text(css("form"), "That place has been withdrawn.")
  })
}

test "whatever happens to a place while its form is open, the next press saves nothing"
    with test_tabs {
  set_time_limit(120s)
  (rails, ropes) = (some(job("Rails", :a, 2, 6)), some(job("Ropes", :b, 1, 1)))
  (at_first, meanwhile) = each<(Job?, Job?)>((none, rails), (rails, ropes), (rails, none))
  play(() => {
    (foreman, mia) = (the_foreman().client, hire("Mia", :mechanic))
    if at_first is some(held) { mia.book(held) }
    tab = begin_claim(mia, "1", "3")
    foreman.send(match (at_first, meanwhile) {
      (none, some(wanted)) => mia.booking(wanted)
      (some(_), some(wanted)) => mia.moving(wanted)
      (_, none) => Server.places.withdraw(mia.place())
    })

    has_caught_up = each(false, true)
    if has_caught_up { wait(30s) }
    tab.press_in("Job", "enter")
    expect mia.entries().first()?.place.job == meanwhile
    if has_caught_up {
      tab.press_in("Job", "enter")
      expect mia.entry().place.job == job("Doors", :d, 1, 3)
    }
  })
}

test "one press picks a week, and another unpicks the half days that are refused" with test_tabs {
  play(() => {
    (max, eli) = (hire("Max", :mechanic), hire("Eli", :electrician))
    max.book(job("Hoisting", :d, 8, 8), march(2))
    the_foreman().client.send(max.marking(march(2)))
    eli.book(job("Lights", :b, 1, 2), march(4, :afternoon))
    tab = begin_claim(eli, "2", "3")
    tab.click("Pick more half days")
    tab.click("Pick Monday to Friday")
    tab.click("Claim 10 half days")
    expect tab.texts(css(".refusals li")) == [
      "Tuesday morning, March 2: Those floors are closed by overhead work: Max's “Hoisting” (Shaft D, floor 8).",
      "Thursday afternoon, March 4: Eli already has “Lights” that half day, in Shaft B, floors 1–2.",
    ]
    expect eli.coming().size == 1

    tab.click("Unpick 2 half days")
    tab.click("Claim 8 half days")
    expect is_one_run(eli, the_week.filter(it => it != march(2) and it != march(4, :afternoon)))
    expect eli.entry().place.job == job("Doors", :d, 2, 3)
      and tab.is_visible("Claimed 8 half days.")
  })
}

test "the foreman picks any of the open half days for someone, across weeks" with test_tabs {
  play(() => {
    wes = hire("Wes", :welder)
    wait(3h)
    tab = begin_claim(the_foreman(), "1", "3")
    tab.click("Pick more half days")
    expect tab.is_disabled("Claim Monday morning, March 1")
    tab.click("Claim Monday afternoon, March 1")
    tab.click("Claim Sunday morning, March 7")
    for _ in 0..4 { tab.click("Later week") }
    expect tab.is_disabled("Claim Tuesday morning, March 30")
    tab.click("Pick Monday to Friday")
    tab.type("For", "Wes")
    expect tab.is_visible("Sun 7 Mar, AM; Mon 29 Mar, AM and PM")
    tab.click("Claim 3 half days")
    expect is_one_run(wes, [march(7), march(29), march(29, :afternoon)])
  })
}

test "a claim's picks outlast the half day that it began in" with test_tabs {
  play(() => {
    wes = hire("Wes", :welder)
    tab = begin_claim(wes, "1", "3")
    tab.click("Pick more half days")
    tab.click("Pick Monday to Friday")
    wait(3h)
    tab.click("Claim 10 half days")
    wait(30s)
    expect tab.texts(css(".refusals li"))
      == ["Monday morning, March 1: That half day has ended, so it can't be changed."]
    tab.click("Unpick 1 half day")
    tab.click("Claim 9 half days")
    expect is_one_run(wes, the_week[1..])
  })
}

test "someone who closes the form before their claim is refused is still told" with test_tabs {
  play(() => {
    wes = hire("Wes", :welder)
    wes.book(job("Brackets", :b, 1, 1), march(3))
    tab = begin_claim(wes, "1", "3")
    tab.click("Pick more half days")
    tab.click("Pick Monday to Friday")
    tab.set_network(:late_request(5s))
    tab.click("Claim 10 half days")
    tab.click("Close")
    expect tab.count(css("form")) == 0
    wait(30s)
    expect tab.has_text(css("body"), "Wes already has “Brackets”")
  })
}

fn shows_wanted_floors(tab: BrowserTab, shaft: Str) -> Bool {
  (column, wanted) = (tab.bounding_box(css(shaft)), tab.bounding_box(css("{shaft} .wanted")))
  (header, form) = (tab.bounding_box(css(".shell > header")), tab.bounding_box(css(".panel")))
  column.x >= 0.0
    and column.x + column.width <= 390.0
    and wanted.y >= header.y + header.height
    and wanted.y + wanted.height <= form.y
}

test "on a phone, the claim form brings its shaft and floors into view" with test_tabs {
  set_time_limit(120s)
  play(() => {
    tab = hire("Mia", :mechanic).client.open_tab("/")
    tab.resize(390, 800)
    tab.click("Claim a place")
    expect tab.value("Shaft") == "c" and shows_wanted_floors(tab, ".shaft-c")
    tab.click("Pick more half days")
    expect shows_wanted_floors(tab, ".shaft-c")
    tab.type("Shaft", "D")
    expect shows_wanted_floors(tab, ".shaft-d")
    tab.type("Shaft", "A")
    tab.type("From floor", "14")
    expect shows_wanted_floors(tab, ".shaft-a")
    tab.type("Up to", "Pit")
    expect shows_wanted_floors(tab, ".shaft-a")
  })
}

test "once half days are being picked it's a claim, even for someone who has a place"
    with test_tabs {
  play(() => {
    (wes, eli) = (hire("Wes", :welder), hire("Eli", :electrician))
    wes.book(job("Welding", :a, 2, 3))
    before = wes.all_coming()
    tab = begin_claim(the_foreman(), "1", "3")
    tab.type("For", "Wes")
    expect tab.texts(css(".panel :is(h2, .primary)")) == ["Change a place", "Save the change"]

    tab.type("For", "Eli")
    tab.click("Pick more half days")
    tab.click("Claim Tuesday morning, March 2")
    tab.type("For", "Wes")
    expect tab.texts(css(".panel h2")) == ["Claim a place"] and tab.value("Job") == "Doors"
    tab.click("Claim 2 half days")
    expect tab.texts(css(".refusals li")) == [
      "Monday morning, March 1: Wes already has “Welding” that half day, in Shaft A, floors 2–3.",
    ]
    expect eli.all_coming().map(it => it.place) == before.map(it => it.place)
  })
}
