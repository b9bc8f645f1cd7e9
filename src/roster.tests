// These read back what the cutaway shows. The answers were worked out by hand from the sample.
import calls
import test_tabs { css }
import server/scenarios { becomes_true, wait }
import ../share/shifts { march }
import ../share/trades { Trade }
import ./main { play }
import ./people
import ./site_crew { hire, id_of, job, joined, the_foreman }
import ./stock_rosters { sample_tab }

with scenarios

test "the cutaway names everyone from the top down, with what's open and closed" with test_tabs {
  play(() => {
    tab = sample_tab()
    expect tab.is_visible("Monday morning, March 1")
    expect tab.is_visible("8 confirmed, 2 in pencil, and 6 places still open.")
    expect tab.texts(css(".column hgroup p")) == [
      "High-rise · 3 of 4 taken",
      "High-rise · 3 of 4 taken",
      "Service · 3 of 5 taken",
      "Low-rise · 1 of 3 taken",
    ]
    expect tab.texts(css(".shaft-a .note strong"))
      == ["Tom Brannigan", "1 open place", "Priya Nair", "Marta Kowal", "Closed below 9"]
    expect tab.texts(css(".shaft-b .note small"))
      == ["Drywaller, 11–13", "Mechanic, 3–9", "Electrician, 4–6"]
    expect tab.texts(css(".note .open span"))
      == ["floors 9–14", "pit to floor 14", "floors 5–12", "pit to floor 8"]
    expect tab.texts(css(".note .pencil strong")) == ["Rosa Quintero", "Owen Tuilagi"]
  })
}

test "figures, spans and hatching are drawn on the right floors" with test_tabs {
  play(() => {
    tab = sample_tab()
    expect tab.count(css(".cutaway .figure")) == 10
      and tab.count(css(".cutaway .figure.pencil")) == 2
    expect tab.count(css(".open-place")) == 6 and tab.count(css(".falling")) == 2

    // The bottom of the pit is at 584, and each floor is 36 high.
    expect tab.attribute(css(".shaft-a svg.closed"), "y") == "260"
    expect tab.attribute(css(".shaft-a svg.closed"), "height") == "324"
    expect tab.attribute(css(".shaft-b .trade-electrician .span"), "y") == "334"
    expect tab.attribute(css(".shaft-b .trade-electrician .span"), "height") == "106"
    expect tab.attribute(css(".shaft-b .figure.trade-electrician"), "transform")
      == "translate(91 402)"
    expect tab.attribute(css(".shaft-a .figure.trade-apprentice"), "transform")
      == "translate(65 258)"
  })
}

test "an empty roster fills as others claim places" with test_tabs {
  play(() => {
    tab = the_foreman().client.open_tab("/")
    expect tab.is_visible("Nobody booked, and 16 places still open.")
    for name in ["Eli", "Eve"] { hire(name, :electrician).book(job("Lights", :d, 1, 2)) }
    expect becomes_true(
      15s,
      () => tab.is_visible("0 confirmed, 2 in pencil, and 14 places still open."),
    )
    expect tab.texts(css(".note .open em")) == ["Kept for a mechanic"]
  })
}

test "a half day that has ended shows who was there, and no open places" with test_tabs {
  play(() => {
    tab = sample_tab("/account")
    wait(3h)
    tab.visit("/?day=2027-03-01&half=morning")
    expect tab.is_visible("8 confirmed, 2 in pencil. This half day has ended.")
    expect tab.count(css(".open-place")) == 0
  })
}

test "a newcomer sees the roster once the foreman lets them in" with test_tabs {
  play(() => {
    ann = joined("Ann")
    tab = ann.open_tab("/")
    expect tab.is_visible("The foreman hasn't let you in yet.")
    the_foreman().client
      .send(Server.people.set_trade(id_of(ann), calls.Seen<Trade?>.of(none), :welder))
    expect becomes_true(15s, () => tab.is_visible("Shaft A"))
  })
}

test "what's coming up lists your own places, and who needs a mechanic" with test_tabs {
  play(() => {
    (mia, wes) = (hire("Mia", :mechanic), hire("Wes", :welder))
    mia.book(job("Doors", :b, 1, 1), march(4))
    mia.book(job("Rails", :a, 2, 6))
    wes.book(job("Brackets", :c, 0, 3), march(2, :afternoon))
    tab = mia.client.open_tab("/coming")
    expect tab.texts(css("tbody a")) == ["Mon 1 Mar, AM", "Thu 4 Mar, AM"]

    wait(3h)
    tab.reload()
    expect tab.texts(css("[role=tab]")) == ["Mine (1)", "In pencil (1)", "Everyone (2)"]
    tab.click("In pencil (1)")
    expect tab.texts(css("tbody td"))[..5]
      == ["Tue 2 Mar, PM", "Wes", "Welder", "Brackets", "Shaft C, pit to floor 3"]
    tab.click("Tue 2 Mar, PM")
    expect tab.is_visible("Accompany Wes")
  })
}

test "someone in pencil beneath overhead work isn't offered to mechanics" with test_tabs {
  play(() => {
    (mia, wes) = (hire("Mia", :mechanic), hire("Wes", :welder))
    wes.book(job("Brackets", :a, 1, 2))
    mia.book(job("Hoisting", :a, 9, 9))
    the_foreman().client.send(mia.marking())
    tab = the_foreman().client.open_tab("/")
    expect tab.texts(css(".note em")) == ["Overhead work", "On closed floors"]
    tab.click(css(".note .trade-welder"))
    expect tab.is_visible("It can't be confirmed beneath Mia's “Hoisting” (Shaft A, floor 9).")
    expect not tab.is_visible("Accompany Wes")
  })
}

test "the higher of two overhead jobs decides what's closed" with test_tabs {
  play(() => {
    (mia, wes) = (hire("Mia", :mechanic), hire("Wes", :welder))
    wes.book(job("Brackets", :a, 1, 2))
    mia.book(job("Hoisting", :a, 9, 9))
    for hand in [mia, wes] { the_foreman().client.send(hand.marking()) }
    expect the_foreman().client.open_tab("/").is_visible("Closed below 9")
  })
}
