// What the page says of the marks that someone has kept.
import calls { Seen }
import test_tabs { BrowserTab, css }
import server/scenarios
import ../share/shifts { Shift, march, mornings }
import ./main { play }
import ./site_crew { Hand, hire, job, the_foreman }
import ./places

with scenarios

// He has withdrawn a marked job in each of these half days.
fn wes_with_marks(kept: [Shift]) -> Hand {
  wes = hire("Wes", :welder)
  for shift in kept {
    wes.book(job("Welding", :a, 7, 9), shift)
    the_foreman().client.send(Server.places.set_overhead(Seen.of(wes.entry(shift).place), true))
    wes.client.send(Server.places.withdraw(Seen.of(wes.entry(shift).place)))
  }

  wes
}

// Fills in a claim on Monday's screen, with Monday to Wednesday mornings picked.
fn claim_form(viewer: Hand, title: Str, shaft: Str, lowest: Str, highest: Str) -> BrowserTab {
  tab = viewer.client.open_tab("/")
  tab.click("Claim a place")
  tab.type("Shaft", shaft)
  tab.type("From floor", lowest)
  tab.type("Up to", highest)
  tab.type("Job", title)
  tab.click("Pick more half days")
  for shift in mornings[1..3] { tab.click("Claim {shift.text()}") }
  tab
}

fn promises(tab: BrowserTab) -> List<Text> { tab.texts(css("form p.warning")) }

fn marked(holder: Hand) -> List<Shift> {
  holder.coming().filter(it => it.place.is_overhead).map(it => it.place.shift)
}

test "a mark is promised for its own half day alone, and not once that's unpicked" with test_tabs {
  play(() => {
    wes = wes_with_marks([march(1)])
    tab = claim_form(wes, "Welding", "A", "7", "9")
    expect promises(tab) == [
      "This takes the place of overhead work on Monday morning, March 1. It'll be marked too, for that half day alone, unless the foreman clears that.",
    ]
    tab.click("Claim Monday morning, March 1")
    expect promises(tab).is_empty()
    tab.click("Claim 2 half days")
    expect wes.coming().size == 2 and marked(wes).is_empty()
    expect tab.texts(css(".kept-marks small"))
      == ["Their next place in this half day will be marked too."]
  })
}

test "the form names marks that aren't on the screen, for whoever the claim is for" with test_tabs {
  play(() => {
    (wes, _) = (wes_with_marks(mornings[1..3]), hire("Eli", :electrician))
    is_foreman = each(false, true)
    tab = claim_form(if is_foreman { the_foreman() } else { wes }, "Measuring", "C", "6", "6")
    if is_foreman {
      tab.type("For", "Wes")
      expect promises(tab).size == 1
      tab.type("For", "Eli")
      expect promises(tab).is_empty()
      tab.type("For", "Wes")
    }

    expect promises(tab) == [
      "This takes the place of overhead work on Tue 2 Mar, AM; Wed 3 Mar, AM. It'll be marked too, for those half days alone, unless the foreman clears that.",
    ]
    tab.click("Claim 3 half days")
    expect wes.coming().size == 3 and marked(wes) == mornings[1..3]
  })
}
