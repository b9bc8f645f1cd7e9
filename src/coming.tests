// How Coming up shows runs.
import test_tabs { css }
import server/scenarios
import ../share/shifts { march, mornings, the_week }
import ./main { play }
import ./runs
import ./site_crew { hire, job, the_foreman }
import ./stock_rosters { welder_for }

with scenarios

test "a run has one row, which opens to show its half days" with test_tabs {
  play(() => {
    wes = welder_for(the_week)
    wes.book(job("Brackets", :b, 1, 1), march(6))
    tab = wes.client.open_tab("/coming")
    expect tab.texts(css("[role=tab]")) == ["Mine (2)", "In pencil (2)", "Everyone (2)"]
    expect tab.count(css("tbody tr")) == 2
    expect tab.texts(css("tbody td"))[..6] == [
      "10 half days from Mon 1 Mar, AM",
      "Wes",
      "Welder",
      "Welding",
      "Shaft A, floors 4–5",
      "Pencilled in until a mechanic signs up.",
    ]

    tab.click("10 half days from Mon 1 Mar, AM")
    expect tab.texts(css(".run-list a")) == the_week.map(shift => shift.short_text())
    tab.click("Thu 4 Mar, PM")
    expect tab.texts(css("h1")) == ["Thursday afternoon, March 4"]
  })
}

test "a run's row has all that its half days differ in, and warns of missing marks" with test_tabs {
  play(() => {
    (wes, mia) = (welder_for(mornings), hire("Mia", :mechanic))
    wes.client.send(Server.runs.change(wes.places([march(5)]), job("Beams", :c, 1, 2)))
    the_foreman().client.send(Server.runs.set_overhead(wes.places(mornings[..3]), true))
    mia.client.send(Server.runs.accompany(wes.places(mornings[..4])))
    tab = mia.client.open_tab("/coming")
    tab.click("In pencil (1)")
    expect tab.texts(css("tbody td"))[3..5]
      == ["Welding; Beams", "Shaft A, floors 4–5; Shaft C, floors 1–2"]
    expect tab.is_visible("4 confirmed, 1 in pencil.")
    expect tab.texts(css(".mark-warning"))
      == ["Only part of this run is marked overhead. Not marked: Thu 4 Mar, AM; Fri 5 Mar, AM."]

    tab.click("Everyone (2)")
    tab.click(css("button:not(table *)", showing: "Shaft"))
    tab.click(css("[role=option], [role=menuitemcheckbox], label", showing: "Shaft C"))
    expect tab.texts(css("tbody .opener")) == ["5 half days from Mon 1 Mar, AM"]
  })
}

test "it opens on Everyone for the foreman, and on Mine for anyone else" with test_tabs {
  play(() => {
    wes = welder_for(mornings)
    chosen = css("[role=tab][aria-selected=true]")
    expect wes.client.open_tab("/coming").texts(chosen) == ["Mine (1)"]
    tab = the_foreman().client.open_tab("/coming")
    expect tab.texts(chosen) == ["Everyone (1)"]
    tab.click("Mine (0)")
    tab.reload()
    expect tab.texts(chosen) == ["Mine (0)"]
  })
}
