// A run of four working weeks, on a phone.
import test_tabs { BrowserTab, css }
import server/scenarios
import ../share/shifts { Shift, march }
import ./main { play }
import ./runs
import ./site_crew { Hand, hire, is_one_run, job, the_foreman }

with scenarios

const four_weeks: List<Shift> = [0, 7, 14, 21].flat_map(week => {
  [1, 2, 3, 4, 5].flat_map(day => [march(week + day), march(week + day, :afternoon)])
})

fn mia_on_rails() -> Hand {
  mia = hire("Mia", :mechanic)
  mia.book_all(job("Rails", :a, 1, 6), four_weeks)
  mia
}

fn hand_to_max(mia: Hand) -> Hand {
  max = hire("Max", :mechanic)
  the_foreman().client.send(Server.runs.hand_over(mia.coming().map(it => it.place), max.id))
  max
}

fn phone_of(hand: Hand) -> BrowserTab {
  tab = hand.client.open_tab("/")
  tab.resize(390, 844)
  tab
}

// Whether all of the target is on the screen, and in the part of this box that isn't scrolled away.
fn is_in_view(tab: BrowserTab, target: Str, within: Str) -> Bool {
  (box, frame) = (tab.bounding_box(target), tab.bounding_box(css(within)))
  box.y >= max(frame.y, 0.0) and box.y + box.height <= min(frame.y + frame.height, 844.0)
}

test "the news, the reader's place and their standing are in view, before the dates"
    with test_tabs {
  set_time_limit(120s)
  play(() => {
    tab = phone_of(hand_to_max(mia_on_rails()))
    expect tab.texts(css(".notice a")).size == 40 and tab.has_text(css(".notice"), "40 half days:")
    for words in [
      "The foreman handed Mia's “Rails” over to you. Confirmed.",
      "Your place: Shaft A, floors 1–6.",
    ] {
      expect is_in_view(tab, css(".notice span", text: words), ".notices")
    }

    expect is_in_view(tab, css(".notice button"), ".notices")
  })
}

test "so is each way in which the half days differ" with test_tabs {
  set_time_limit(120s)
  play(() => {
    mia = mia_on_rails()
    mia.client.send(Server.runs.change(mia.places(four_weeks[38..]), job("Doors", :b, 2, 2)))
    tab = phone_of(hand_to_max(mia))
    for words in [
      "The foreman handed Mia's “Rails” over to you. Your place: Shaft A, floors 1–6.",
      "The foreman handed Mia's “Doors” over to you. Your place: Shaft B, floor 2.",
    ] {
      expect is_in_view(tab, css(".detail span", text: words), ".notices")
    }
  })
}

// A click would scroll to its target, so each is first checked to be in view.
test "one day of the 40 is withdrawn in four presses, with no scrolling" with test_tabs {
  set_time_limit(120s)
  play(() => {
    max = hand_to_max(mia_on_rails())
    tab = phone_of(max)
    expect is_in_view(tab, "Withdraw run…", "body")
    tab.click("Withdraw run…")
    expect is_in_view(tab, "Withdraw 40 half days", "dialog")
    for (target, within) in [
      ("Unpick all", "dialog"),
      (css(".choices b", text: "Mon 1 Mar, AM"), ".choices"),
      (css(".choices b", text: "Mon 1 Mar, PM"), ".choices"),
      ("Withdraw 2 half days", "dialog"),
    ] {
      expect is_in_view(tab, target, within)
      tab.click(target)
    }

    expect is_one_run(max, four_weeks[2..]) and max.coming().size == 38
  })
}

test "one press unpicks them all or picks them all, whatever was picked" with test_tabs {
  play(() => {
    tab = mia_on_rails().client.open_tab("/")
    tab.click("Withdraw run…")
    tab.click(css(".choices b", text: "Tue 2 Mar, AM"))
    tab.click("Unpick all")
    expect tab.is_disabled("Withdraw 0 half days") and tab.count(css(".choices :checked")) == 0
    tab.click(css(".choices b", text: "Tue 2 Mar, AM"))
    tab.click("Pick all")
    expect tab.is_enabled("Withdraw 40 half days") and tab.count(css(".choices :checked")) == 40
  })
}

test "a warning and the buttons stay in view when many half days are refused" with test_tabs {
  set_time_limit(120s)
  play(() => {
    (mia, max, wes) = (mia_on_rails(), hire("Max", :mechanic), hire("Wes", :welder))
    wes.book(job("Welding", :a, 4, 5))
    mia.client.send(wes.escorting())
    max.book_all(job("Doors", :b, 1, 1), four_weeks[2..])
    tab = phone_of(the_foreman())
    tab.click(css(".note .person", showing: "Rails"))
    tab.click("Hand over run…")
    tab.type("Stand-in", "Max")
    tab.click("Hand over 40 half days")
    for target in [css("dialog p.warning"), "Unpick 38 half days", "Hand over 40 half days"] {
      expect is_in_view(tab, target, "dialog")
    }

    tab.resize(844, 390)
    expect is_in_view(tab, "Hand over 40 half days", "dialog")
  })
}
