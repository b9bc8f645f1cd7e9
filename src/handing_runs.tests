// Handing some of a run's half days over to a stand-in.
import test_tabs { css }
import server/scenarios { kill, start, wait }
import ../share/shifts { march, mornings }
import ./main { play }
import ./runs
import ./site_crew { hire, is_one_run, job, the_foreman }
import ./stock_rosters { rails_and_doors, welder_for, welding }

with scenarios

test "the half days leave the old holder's run, and are a run of the stand-in's" {
  play(() => {
    (foreman, wes, will) = (the_foreman().client, welder_for(mornings), hire("Will", :welder))
    foreman.send(Server.runs.set_overhead(wes.places(mornings), true))
    kept = wes.places(mornings[..2])
    foreman.send(Server.runs.hand_over(wes.places(mornings[2..]), will.id))
    if each(false, true) {
      kill()
      start([])
    }

    expect is_one_run(wes, mornings[..2]) and wes.coming().map(it => it.place) == kept
    expect is_one_run(will, mornings[2..]) and will.entry(march(3)).place.run != kept[0].run
    expect will.coming().all(it => {
      it.place.job == welding and it.place.is_overhead and not it.is_confirmed
    })

    // He still has the notice of Monday's and Tuesday's marks.
    expect wes.told() is [marked, "The foreman handed your “Welding” over to Will."]
      and marked.starts_with("The foreman has marked")
    expect will.told() == [
      "The foreman handed Wes's “Welding” over to you. Pencilled in until a mechanic signs up. Your place: Shaft A, floors 4–5.",
    ]
    for hand in [wes, will] { expect hand.notices().last()?.shifts == mornings[2..] }
  })
}

test "a refusal lists the half day that the stand-in has taken, and the rest can go" {
  play(() => {
    (foreman, (mia, max)) = (the_foreman(), rails_and_doors())
    expect foreman.refusals(Server.runs.hand_over(mia.places(mornings), max.id))
      == ["Tue 2 Mar, AM: Max already has “Doors” that half day, in Shaft B, floor 1."]
    expect mia.told().is_empty() and max.told().is_empty()

    rest = mornings.filter(shift => shift != march(2))
    foreman.client.send(Server.runs.hand_over(mia.places(rest), max.id))
    expect is_one_run(max, rest) and max.entry(march(2)).place.run is none
    expect mia.coming().map(it => it.place.shift) == [march(2)]
  })
}

test "one half day of a run is in no run once it's handed over" {
  play(() => {
    (wes, will) = (welder_for(mornings), hire("Will", :welder))
    the_foreman().client
      .send(each(wes.handing_to(will), Server.runs.hand_over(wes.places([march(1)]), will.id)))
    expect will.entry().place.run is none and is_one_run(wes, mornings[1..])
  })
}

test "each half day keeps its own job and mark, and the notice still names the old holder once" {
  play(() => {
    (foreman, wes, will) = (the_foreman().client, welder_for(mornings[..3]), hire("Will", :welder))
    foreman.send(wes.marking())
    foreman.send(Server.runs.change(wes.places([march(3)]), job("Welding", :b, 1, 2)))
    before = wes.coming().map(it => (it.place.job, it.place.is_overhead))
    foreman.send(Server.runs.hand_over(wes.places(mornings[..3]), will.id))
    expect will.coming().map(it => (it.place.job, it.place.is_overhead)) == before
    expect will.notices() is [only]
      and only.text.starts_with("The foreman handed Wes's “Welding” over to you.")
      and only.details.map(it => it.text)
        == ["Your place: Shaft A, floors 4–5.", "Your place: Shaft B, floors 1–2."]
  })
}

test "only the foreman can, and only half days of one run that are as he saw them" {
  play(() => {
    (foreman, wes, will) = (the_foreman(), welder_for(mornings), hire("Will", :welder))
    shown = wes.places(mornings)
    for sender in [wes, will] {
      expect sender.client.send(Server.runs.hand_over(shown, will.id)) fails e
        and e.kind is :forbidden
    }

    wes.book(welding, march(6))
    expect foreman.refusal(Server.runs.hand_over(wes.places([march(5), march(6)]), will.id))
      == "Pick half days of one run."
    wes.client.send(Server.runs.change(shown[2..3], job("Welding", :a, 4, 6)))
    wait(3h)
    expect foreman.refusals(Server.runs.hand_over(shown, will.id)) is [monday, wednesday]
      and monday == "Mon 1 Mar, AM: That half day has ended, so it can't be changed."
      and wednesday.starts_with("Wed 3 Mar, AM: That didn't go through, because this has changed")
    expect wes.told().is_empty() and will.told().is_empty()
  })
}

test "the stand-in's one notice says when there was a guest, whose half days each have their reason"
    with test_tabs {
  play(() => {
    (mia, max, wes) = (hire("Mia", :mechanic), hire("Max", :mechanic), hire("Wes", :welder))
    mia.book_all(job("Rails", :a, 1, 6), mornings)
    wes.book_all(job("Welding", :a, 2, 3), mornings)
    mia.client.send(Server.runs.accompany(wes.places(mornings[1..3])))
    the_foreman().client.send(Server.runs.hand_over(mia.places(mornings[..2]), max.id, [wes.id]))
    tab = max.client.open_tab("/account")
    expect tab.count(css(".notice")) == 1
    expect tab.texts(css(".notice span, .detail small")) == [
      "The foreman handed Mia's “Rails” over to you. Confirmed.",
      "Your place: Shaft A, floors 1–6.",
      "Mia was accompanying Wes, but you aren't until you sign up.",
      "Tuesday morning, March 2",
    ]

    mia.withdraw_all([march(3)])
    reasons: List<Text> = [
      "Back in pencil, because Mia's place was handed over to Max.",
      "Back in pencil, because Mia withdrew.",
    ]
    expect wes.client.open_tab("/").texts(css(".run-list .warning"))[1..3] == reasons
    expect wes.news() == reasons
  })
}
