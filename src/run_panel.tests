// What a place's panel shows of its run.
import test_tabs { css }
import server/scenarios { becomes_true, wait }
import ../share/shifts { march, mornings }
import ./main { play }
import ./runs
import ./site_crew { hire, job, look_at, the_foreman }
import ./stock_rosters { sample_tab, welder_for }

with scenarios

test "a panel lists its run's coming half days, even once its own has ended" with test_tabs {
  play(() => {
    (wes, mia) = (welder_for(mornings[..3]), hire("Mia", :mechanic))
    wes.book(job("Brackets", :b, 1, 1), march(4))
    mia.client.send(Server.runs.accompany(wes.places([march(3)])))
    wait(3h)
    tab = look_at(mia, "Wes", march(1))
    expect tab.texts(css(".run-list a")) == ["Tue 2 Mar, AM", "Wed 3 Mar, AM"]
    expect tab.texts(css(".run-list small")) == [
      "Welding, Shaft A, floors 4–5",
      "Pencilled in until a mechanic signs up.",
      "Welding, Shaft A, floors 4–5",
      "Confirmed, with Mia accompanying.",
    ]
    expect look_at(mia, "Wes", march(4)).count(css(".run")) == 0
  })
}

test "everyone is warned while only some of a run's coming half days are marked" with test_tabs {
  play(() => {
    (foreman, wes) = (the_foreman().client, welder_for(mornings))
    tab = if each(false, true) {
      wes.client.open_tab("/")
    } else {
      look_at(hire("Eli", :electrician), "Wes")
    }

    expect tab.count(css(".run-list li")) == 5 and tab.count(css(".mark-warning")) == 0

    foreman.send(Server.runs.set_overhead(wes.places([march(2), march(3), march(5)]), true))
    warning = "Only part of this run is marked overhead. Not marked: Mon 1 Mar, AM; Thu 4 Mar, AM."
    expect becomes_true(15s, () => tab.texts(css(".mark-warning")) == [warning])

    foreman.send(Server.runs.set_overhead(wes.places([march(4)]), true))
    wait(3h)
    tab.visit("/?day=2027-03-02&half=morning")
    tab.click(css(".note .trade-welder"))
    expect tab.count(css(".run-list .badge")) == 4 and tab.count(css(".mark-warning")) == 0
  })
}

test "the sample's welder has a run, and nobody else does" with test_tabs {
  play(() => {
    tab = sample_tab()
    tab.click(css(".note .trade-welder"))
    expect tab.texts(css(".run-list a"))
      == ["Mon 1 Mar, AM", "Tue 2 Mar, PM", "Thu 4 Mar, AM", "Fri 5 Mar, PM"]
    expect the_foreman().all_coming().count(it => it.place.run is not none) == 4
  })
}
