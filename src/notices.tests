import test_tabs { css }
import server/scenarios { becomes_true, wait }
import ../share/shifts { march, mornings, the_week }
import ../share/trades { Trade }
import ./main { play }
import ./people
import ./places
import ./runs
import ./site_crew { Hand, hire, job, the_foreman }
import ./stock_rosters { marked_week, mia_accompanying_wes, welder_for }

with scenarios

test "someone whose mechanic withdraws is told on any screen, until they dismiss it"
    with test_tabs {
  play(() => {
    (mia, wes) = (hire("Mia", :mechanic), hire("Wes", :welder))
    wes.book(job("Brackets", :a, 4, 6))
    mia.client.send(wes.escorting())
    tab = wes.client.open_tab("/account")
    expect tab.texts(css(".notice span"))
      == ["Confirmed, with Mia accompanying.", "Your place: Shaft A, floors 4–6."]
    first = copy wes.notices()[0]

    mia.withdraw()
    expect becomes_true(15s, () => tab.is_visible("Back in pencil, because Mia withdrew."))
    expect wes.dismiss(first) fails e and e.code == "changed_elsewhere"
    tab.reload()
    tab.click("Got it, Monday morning, March 1")
    expect wes.news().is_empty() and mia.news().is_empty()
  })
}

test "people are told what the foreman does to their place, until the half day ends" {
  play(() => {
    (foreman, mia) = (the_foreman().client, hire("Mia", :mechanic))
    foreman.send(mia.booking(job("Rails", :a, 4, 6)))
    expect mia.news() == ["The foreman booked you for “Rails” (Shaft A, floors 4–6). Confirmed."]
    foreman.send(mia.moving(job("Rails", :b, 4, 4)))
    expect mia.news()
      == ["The foreman changed your place to “Rails” (Shaft B, floor 4). Confirmed."]
    foreman.send(mia.marking())
    expect mia.news() == ["The foreman has marked your “Rails” as overhead work."]
    foreman.send(Server.places.withdraw(mia.place()))
    expect mia.news() == ["The foreman withdrew your “Rails” (Shaft B, floor 4)."]
    wait(3h)
    expect mia.news().is_empty()
  })
}

test "someone in pencil is told when their floors close, and when they open" {
  play(() => {
    (mia, wes) = (hire("Mia", :mechanic), hire("Wes", :welder))
    wes.book(job("Brackets", :a, 4, 6))
    mia.book(job("Hoisting", :a, 9, 9))
    the_foreman().client.send(mia.marking())
    expect wes.news()
      == ["Your place can't be confirmed beneath Mia's “Hoisting” (Shaft A, floor 9)."]
    mia.withdraw()
    expect wes.news() == ["Your floors are open again. Pencilled in until a mechanic signs up."]
  })
}

test "a withdrawal in another shaft leaves a notice as it was, and sends none" {
  play(() => {
    (foreman, meg, eli) = (the_foreman().client, hire("Meg", :mechanic), hire("Eli", :electrician))
    (mia, max) = (hire("Mia", :mechanic), hire("Max", :mechanic))
    meg.book(job("Doors", :b, 1, 1))
    eli.book(job("Wiring", :a, 2, 3))
    mia.book(job("Hoisting", :a, 9, 9))
    max.book(job("Rigging", :a, 9, 9))
    for hand in [mia, max] { foreman.send(hand.marking()) }
    foreman.send(eli.moving(job("Sump pump feed", :a, 2, 3)))
    unread = eli.notices()
    expect unread is [only]
      and only.text.starts_with("The foreman changed your place to “Sump pump feed”")
    is_dismissed = each(false, true)
    if is_dismissed { eli.dismiss(unread[0]) }
    meg.withdraw()
    expect eli.notices() == if is_dismissed { [] } else { unread }
  })
}

test "a mechanic is told when the person they were accompanying withdraws" {
  play(() => {
    (mia, wes) = (hire("Mia", :mechanic), hire("Wes", :welder))
    wes.book(job("Brackets", :a, 4, 6))
    mia.client.send(wes.escorting())
    wes.withdraw()
    expect mia.news() == ["You're no longer accompanying Wes, whose place was moved or withdrawn."]
    expect wes.news().is_empty()

    wes.book(job("Brackets", :a, 4, 6))
    mia.client.send(wes.escorting())
    expect mia.news().is_empty()
  })
}

test "a mechanic is told when clearing a mark parts them from their guest" {
  play(() => {
    (foreman, mia, wes) = (the_foreman().client, hire("Mia", :mechanic), hire("Wes", :welder))
    wes.book(job("Welding", :a, 4, 5))
    foreman.send(wes.marking())
    mia.client.send(wes.escorting())
    foreman.send(Server.places.set_overhead(wes.place(), false))
    expect mia.news() == [
      "You're no longer accompanying Wes, who needs a mechanic on all their floors now that their mark is cleared.",
    ]
  })
}

test "a foreman's own notice stays while they deal with other people's places" {
  play(() => {
    (foreman, mia) = (the_foreman(), hire("Mia", :mechanic))
    foreman.client.send(Server.people.set_trade(foreman.id, Seen.of(some(Trade.mechanic)), :welder))
    foreman.book(job("Brackets", :a, 4, 6))
    mia.client.send(foreman.escorting())
    mia.withdraw()
    foreman.client.send(mia.booking(job("Doors", :b, 1, 1)))
    expect foreman.news() == ["Back in pencil, because Mia withdrew."]
    foreman.withdraw()
    expect foreman.news().is_empty()
  })
}

// The words of each notice on their page.
fn on_screen(hand: Hand) -> List<Text> {
  hand.client.open_tab("/account").texts(css(".notice span"))
}

test "the notice of a mark shows where an earlier move has put its reader" with test_tabs {
  play(() => {
    (foreman, max) = (the_foreman().client, hire("Max", :mechanic))
    max.book(job("Doors", :a, 3, 3))
    foreman.send(max.moving(job("Doors", :b, 9, 9)))
    foreman.send(max.marking())
    expect on_screen(max) == [
      "The foreman has marked your “Doors” as overhead work.",
      "Your place: Shaft B, floor 9. Confirmed.",
    ]
  })
}

test "the notice of a mark shows that its reader's mechanic has withdrawn" with test_tabs {
  play(() => {
    (mia, wes) = (hire("Mia", :mechanic), hire("Wes", :welder))
    wes.book(job("Brackets", :a, 4, 4))
    mia.client.send(wes.escorting())
    mia.withdraw()
    the_foreman().client.send(wes.marking())
    expect on_screen(wes) == [
      "The foreman has marked your “Brackets” as overhead work.",
      "Your place: Shaft A, floor 4. Back in pencil, because Mia withdrew.",
    ]
  })
}

test "a week that's accompanied and marked leaves each of the two with one notice" with test_tabs {
  play(() => {
    (wes, mia) = marked_week()
    expect on_screen(wes) == [
      "The foreman has marked your “Welding” as overhead work.",
      "Your place: Shaft A, floors 4–5. Confirmed, with Mia accompanying.",
    ]
    expect on_screen(mia) == [
      "The foreman changed your place to “Escort duty” (Shaft A, floor 5). Confirmed.",
      "Your place: Shaft A, floor 5.",
    ]
    expect mia.client.open_tab("/account").texts(css(".notice a"))
      == the_week.map(it => it.short_text())
  })
}

test "later news replaces only its own half days, and one press dismisses one notice"
    with test_tabs {
  play(() => {
    (wes, mia) = (welder_for(mornings), hire("Mia", :mechanic))
    hire("Max", :mechanic).client.send(wes.escorting())
    mia.book(job("Rails", :a, 0, 9), march(5))
    mia.client.send(Server.runs.accompany(wes.places([march(2), march(4), march(5)])))
    signed_up = copy wes.notices()[1]
    mia.withdraw_all([march(2), march(4)])
    expect wes.dismiss(signed_up) fails e and e.code == "changed_elsewhere"
    (monday, friday) = ("Confirmed, with Max accompanying.", "Confirmed, with Mia accompanying.")
    expect wes.news() == [monday, "Back in pencil, because Mia withdrew.", friday]

    tab = wes.client.open_tab("/account")
    tab.click("Got it, Tue 2 Mar, AM; Thu 4 Mar, AM")
    expect tab.texts(css(".notice a")) == ["Monday morning, March 1", "Friday morning, March 5"]
    expect wes.news() == [monday, friday]
  })
}

test "a notice says once what its half days share, and then how they differ" with test_tabs {
  play(() => {
    (foreman, wes) = (the_foreman().client, welder_for(mornings[..3]))
    hire("Mia", :mechanic).client.send(wes.escorting())
    foreman.send(Server.runs.change(wes.places(mornings[..3]), job("Beams", :a, 5, 5)))
    expect wes.client.open_tab("/account").texts(css(".notice span, .detail small, .notice a")) == [
      "The foreman changed your place to “Beams” (Shaft A, floor 5).",
      "Your place: Shaft A, floor 5.",
      "Confirmed, with Mia accompanying.",
      "Monday morning, March 1",
      "Pencilled in until a mechanic signs up.",
      "Tue 2 Mar, AM; Wed 3 Mar, AM",
      "Mon 1 Mar, AM",
      "Tue 2 Mar, AM",
      "Wed 3 Mar, AM",
    ]
  })
}

test "a mechanic's leaving is one notice, which outlasts its first half day" {
  play(() => {
    (wes, mia) = (welder_for(mornings), hire("Mia", :mechanic))
    mia.client.send(Server.runs.accompany(wes.places(mornings)))
    the_foreman().client.send(Server.people.set_left(mia.id, Seen.of(some(Trade.mechanic)), true))
    shown = wes.notices()
    expect shown.map(it => it.shifts) == [mornings]
    wait(3h)
    expect wes.notices().map(it => it.shifts) == [mornings[1..]]
    wes.dismiss(shown[0])
    expect wes.news().is_empty()
  })
}

test "when the foreman withdraws a mechanic's place, her guest reads that she withdrew" {
  play(() => {
    (mia, wes) = mia_accompanying_wes()
    the_foreman().client.send(Server.places.withdraw(mia.place(), [wes.id]))
    expect mia.news() == ["The foreman withdrew your “Rails” (Shaft A, floors 1–6)."]
    expect wes.news() == ["Back in pencil, because Mia withdrew."]
  })
}

test "someone beneath two marked jobs is only told when the one that their notice names is gone" {
  play(() => {
    (foreman, eli, meg) = (the_foreman().client, hire("Eli", :electrician), hire("Meg", :mechanic))
    (mia, max) = (hire("Mia", :mechanic), hire("Max", :mechanic))
    eli.book(job("Wiring", :a, 2, 3))
    mia.book(job("Hoisting", :a, 9, 9))
    max.book(job("Rigging", :a, 9, 9))
    for hand in [mia, max] { foreman.send(hand.marking()) }
    eli.dismiss(eli.notices()[0])
    (sender, call, is_told) = each(
      (mia.client, Server.places.withdraw(mia.place()), true),
      (max.client, Server.places.withdraw(max.place()), false),
      (foreman, mia.handing_to(meg), false),
    )
    sender.send(call)
    closed: List<Text> = [
      "Your place can't be confirmed beneath Max's “Rigging” (Shaft A, floor 9).",
    ]
    expect eli.news() == if is_told { closed } else { [] }
  })
}

test "a mechanic's sign-up takes her own notice away, unless it's refused" {
  play(() => {
    (mia, wes, eli) = (hire("Mia", :mechanic), hire("Wes", :welder), hire("Eli", :electrician))
    mia.book(job("Rails", :a, 1, 6))
    the_foreman().client.send(mia.moving(job("Ropes", :a, 1, 6)))
    wes.book(job("Welding", :a, 2, 3))
    eli.book(job("Wiring", :b, 2, 3))
    expect mia.refusal(eli.escorting()).starts_with("Your own “Ropes”")
    expect mia.news()
      == ["The foreman changed your place to “Ropes” (Shaft A, floors 1–6). Confirmed."]
    mia.client.send(wes.escorting())
    expect mia.news().is_empty()
  })
}
