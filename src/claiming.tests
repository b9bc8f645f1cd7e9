// Claiming a place through the page.
import test_tabs { BrowserTab, css }
import server/scenarios { becomes_true, wait }
import ../share/tower { Job }
import ./main { play }
import ./places
import ./site_crew { Hand, hire, job, the_foreman }

with scenarios

// Opens their page, and fills in a claim for Shaft D without sending it.
fn begin_claim(hand: Hand, lowest: Str, highest: Str) -> BrowserTab {
  tab = hand.client.open_tab("/")
  tab.click(css(".shaft-d .note .open"))
  tab.type("From floor", lowest)
  tab.type("Up to", highest)
  tab.type("Job", "Doors")
  tab
}

test "an electrician claims an open place, and sees that it's in pencil" with test_tabs {
  play(() => {
    eli = hire("Eli", :electrician)
    tab = begin_claim(eli, "Pit", "2")
    expect not tab.is_visible("For")
    tab.click("Claim it")
    expect eli.entry().place.job == job("Doors", :d, 0, 2)
    expect tab.is_visible("Pencilled in until a mechanic signs up.")
    expect tab.texts(css(".note .pencil strong")) == ["You"]
  })
}

test "a refusal names the job in the way, and the form stays as it was" with test_tabs {
  play(() => {
    mia = hire("Mia", :mechanic)
    mia.book(job("Hoisting", :d, 6, 6))
    the_foreman().client.send(mia.marking())
    tab = begin_claim(hire("Max", :mechanic), "5", "7")
    tab.click("Claim it")
    expect tab.is_visible(
      "Those floors are closed by overhead work: Mia's “Hoisting” (Shaft D, floor 6)."
    )
    tab.type("From floor", "6")
    tab.click("Claim it")
    expect tab.is_visible("Confirmed.")
  })
}

test "of two people who both see the last place, the slower is told who has it" with test_tabs {
  play(() => {
    for name in ["Mo", "Meg"] { hire(name, :mechanic).book(job("Rails", :d, 1, 2)) }
    (mia, max) =
      (begin_claim(hire("Mia", :mechanic), "5", "5"), begin_claim(hire("Max", :mechanic), "7", "7"))
    max.set_network(:late_request(2s))
    max.click("Claim it")
    mia.click("Claim it")
    expect mia.is_visible("Confirmed.")
    expect becomes_true(10s, () => max.has_text(css("form"), "Meg (“Rails”), Mia (“Doors”)."))
  })
}

test "a claim is made once, whatever the network does" with test_tabs {
  play(() => {
    mia = hire("Mia", :mechanic)
    tab = begin_claim(mia, "1", "3")
    tab.set_network(each(:lost_request(1), :lost_reply(1), :repeat(5s)))
    tab.click("Claim it")
    wait(45s)
    expect mia.entries().size == 1 and tab.is_visible("Confirmed.")
  })
}

test "picking an open place moves someone who already has one" with test_tabs {
  play(() => {
    mia = hire("Mia", :mechanic)
    mia.book(job("Rails", :a, 2, 6))
    tab = begin_claim(mia, "1", "3")
    expect tab.is_visible("This replaces Shaft A, floors 2–6.")
    tab.click("Save the change")
    expect mia.entries().map(entry => entry.place.job) == [job("Doors", :d, 1, 3)]
  })
}

test "the foreman claims a place for someone else" with test_tabs {
  play(() => {
    wes = hire("Wes", :welder)
    tab = begin_claim(the_foreman(), "1", "3")
    tab.type("For", "Wes")
    tab.click("Claim it")
    expect not wes.entry().is_confirmed
  })
}

test "dragging over a shaft chooses its floors" with test_tabs {
  play(() => {
    tab = the_foreman().client.open_tab("/")
    tab.resize(1440, 920)
    tab.drag(css(".shaft-b .drag-area"), css(".shaft-b .floor-number", text: "11"))
    expect (tab.value("Shaft"), tab.value("From floor"), tab.value("Up to")) == ("b", "7", "11")
  })
}

test "saving a change doesn't bring back a place that has been withdrawn" with test_tabs {
  play(() => {
    (foreman, wes) = (the_foreman(), hire("Wes", :welder))
    wes.book(job("Brackets", :a, 2, 6))
    tab = foreman.client.open_tab("/")
    tab.click(css(".note .trade-welder"))
    tab.click("Change")
    tab.type("Job", "Beams")
    wes.withdraw()
    wait(30s)
    tab.press_in("Job", "enter")
    expect wes.entries().is_empty() and tab.has_text(css("form"), "That place has been withdrawn.")
  })
}

test "whatever happens to a place while its form is open, the next press saves nothing"
    with test_tabs {
  set_time_limit(120s)
  (rails, ropes) = (some(job("Rails", :a, 2, 6)), some(job("Ropes", :b, 1, 1)))
  (at_first, meanwhile) = each<(Job?, Job?)>((none, rails), (rails, ropes), (rails, none))
  play(() => {
    (foreman, mia) = (the_foreman().client, hire("Mia", :mechanic))
    if at_first is some(held) { mia.book(held) }
    tab = begin_claim(mia, "1", "3")
    foreman.send(match (at_first, meanwhile) {
      (none, some(wanted)) => mia.booking(wanted)
      (some(_), some(wanted)) => mia.moving(wanted)
      (_, none) => Server.places.withdraw(mia.place())
    })

    has_caught_up = each(false, true)
    if has_caught_up { wait(30s) }
    tab.press_in("Job", "enter")
    expect mia.entries().first()?.place.job == meanwhile
    if has_caught_up {
      tab.press_in("Job", "enter")
      expect mia.entry().place.job == job("Doors", :d, 1, 3)
    }
  })
}
