// What the page says of the marks that someone has kept.
import test_tabs { BrowserTab, css }
import server/scenarios { becomes_true }
import ../share/shifts { Shift, march, mornings }
import ./main { play }
import ./places
import ./site_crew { Hand, hire, job, the_foreman }

with scenarios

// He has withdrawn a marked job in each of these half days.
fn wes_with_marks(kept: [Shift]) -> Hand {
  wes = hire("Wes", :welder)
  for shift in kept {
    wes.book(job("Welding", :a, 7, 9), shift)
    the_foreman().client.send(wes.marking(shift))
    wes.withdraw(shift)
  }

  wes
}

// Fills in a claim on Monday's screen, with Monday to Wednesday mornings picked.
fn claim_form(viewer: Hand, title: Str, shaft: Str, lowest: Str, highest: Str) -> BrowserTab {
  tab = viewer.client.open_tab("/")
  tab.click("Claim a place")
  tab.type("Shaft", shaft)
  tab.type("From floor", lowest)
  tab.type("Up to", highest)
  tab.type("Job", title)
  tab.click("Pick more half days")
  for shift in mornings[1..3] { tab.click("Claim {shift.text()}") }
  tab
}

fn promises(tab: BrowserTab) -> List<Text> { tab.texts(css("form p.warning")) }

test "a mark is promised for its own half day alone, and not once that's unpicked" with test_tabs {
  play(() => {
    wes = wes_with_marks([march(1)])
    tab = claim_form(wes, "Welding", "A", "7", "9")
    expect promises(tab) == [
      "This takes the place of overhead work on Monday morning, March 1. It'll be marked too, for that half day alone, unless the foreman clears that.",
    ]
    tab.click("Claim Monday morning, March 1")
    expect promises(tab).is_empty()
    tab.click("Claim 2 half days")
    expect wes.coming().size == 2 and wes.marked().is_empty()
    expect tab.texts(css(".kept-marks small"))
      == ["Their next place in this half day will be marked too."]
  })
}

test "the form names marks that aren't on the screen, for whoever the claim is for" with test_tabs {
  play(() => {
    (wes, _) = (wes_with_marks(mornings[1..3]), hire("Eli", :electrician))
    is_foreman = each(false, true)
    tab = claim_form(if is_foreman { the_foreman() } else { wes }, "Measuring", "C", "6", "6")
    if is_foreman {
      tab.type("For", "Wes")
      expect promises(tab).size == 1
      tab.type("For", "Eli")
      expect promises(tab).is_empty()
      tab.type("For", "Wes")
    }

    expect promises(tab) == [
      "This takes the place of overhead work on Tue 2 Mar, AM; Wed 3 Mar, AM. It'll be marked too, for those half days alone, unless the foreman clears that.",
    ]
    tab.click("Claim 3 half days")
    expect wes.coming().size == 3 and wes.marked() == mornings[1..3]
  })
}

test "an open form stops promising a mark that the foreman has cleared" with test_tabs {
  play(() => {
    wes = wes_with_marks([march(2)])
    tab = claim_form(wes, "Welding", "A", "7", "9")
    expect promises(tab).size == 1
    the_foreman().client.send(Server.places.clear_kept_mark(march(2), wes.id))
    expect becomes_true(15s, () => promises(tab).is_empty())
  })
}

// Monday to Wednesday mornings, as the bits of a number.
fn some_mornings(bits: Int) -> List<Shift> {
  [0, 1, 2].filter(day => (bits >> day) % 2 == 1).map(day => mornings[day])
}

// Sends the form, and then withdraws its places, which leaves the kept marks as they were.
fn expect_marks_as_promised(tab: BrowserTab, holder: Hand, picked: [Shift]) {
  words = promises(tab).join(" ")
  named = mornings.filter(it => words.contains(it.text()) or words.contains(it.short_text()))
  tab.press_in("Job", "enter")
  expect holder.coming().map(it => it.place.shift) == picked
  expect words.is_empty() == holder.marked().is_empty() and named == holder.marked()
  for shift in picked { holder.withdraw(shift) }
  tab.close()
}

test "whatever is kept and whatever is picked, the form names just what's then saved marked"
    with test_tabs {
  set_time_limit(5m)
  kept = some_mornings(each(0..8))
  play(() => {
    wes = wes_with_marks(kept)
    for bits in 1..8 {
      (tab, picked) = (claim_form(wes, "Beams", "B", "4", "5"), some_mornings(bits))
      for shift in mornings[..3] {
        if not picked.has(shift) { tab.click("Claim {shift.text()}") }
      }

      expect_marks_as_promised(tab, wes, picked)
    }

    unpicked = wes.client.open_tab("/")
    unpicked.click("Claim a place")
    unpicked.type("Job", "Beams")
    expect_marks_as_promised(unpicked, wes, [march(1)])
  })
}
