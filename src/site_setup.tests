import calls { Seen }
import tasks
import test_tabs { css }
import server/scenarios { wait }
import ../share/shifts { march }
import ../share/trades { Trade }
import ./main { play }
import ./people
import ./roster
import ./runs
import ./site_crew { hire, job, setting, the_foreman }

with scenarios

test "a headcount can be lowered as far as what's booked, and no further" with test_tabs {
  play(() => {
    (mia, max) = (hire("Mia", :mechanic), hire("Max", :mechanic))
    mia.book(job("Rails", :b, 2, 6), march(3))
    tab = the_foreman().client.open_tab("/site")
    tab.type("Shaft B's headcount", "0")
    tab.click("Save Shaft B")
    expect tab.has_text(
      css("main"),
      "On Wednesday morning, March 3, Shaft B already has Mia (“Rails”).",
    )

    tab.type("Shaft B's headcount", "1")
    tab.click("Save Shaft B")
    expect max.refusal(max.booking(job("Doors", :b, 1, 1), march(3)))
      == "Shaft B is full. It takes 1, and has Mia (“Rails”)."
  })
}

test "a lower headcount leaves the place that's kept for a mechanic" {
  play(() => {
    (foreman, wes, eli) = (the_foreman().client, hire("Wes", :welder), hire("Eli", :electrician))
    picked = [march(4), march(3)]
    wes.book_all(job("Welding", :d, 2, 3), picked)
    eli.book_all(job("Wiring", :d, 4, 5), picked)
    expect foreman.send(setting(:d, 3, 2)) fails e
      and e.message
        == "On Wednesday morning, March 3, Shaft D already has Wes (“Welding”), Eli (“Wiring”). A place is kept for a mechanic too, since it has none. Move or withdraw someone first."
    expect foreman.send(Server.site_setup.current()).limits.map(it => it.headcount) == [4, 4, 5, 3]

    eli.withdraw_all(picked)
    expect foreman.send(setting(:d, 3, 1)) fails e and e.message.contains("kept for a mechanic")
    expect foreman.send(setting(:d, 3, 2)) == 2
    hire("Mia", :mechanic).client.send(Server.runs.accompany(wes.places([march(3)])))
    expect wes.entry(march(3)).is_confirmed and foreman.send(setting(:b, 4, 0)) == 0
  })
}

test "if a shaft is shut just as someone claims it, only one of the two is saved" {
  play(() => {
    (foreman, mia) = (the_foreman(), hire("Mia", :mechanic))
    simulate(only: [], () => {
      replies = tasks.map_index(2, i => if i == 0 {
        foreman.client.post_call(setting(:d, 3, 0))
      } else {
        mia.client.post_call(mia.booking(job("Rails", :d, 1, 2)))
      })

      expect replies.map(reply => reply.status()).sorted() == [200, 400]
      expect mia.entries().is_empty() == (replies[0].status() == 200)
    })
  })
}

test "only the foreman can shut a shaft" {
  play(() => {
    mia = hire("Mia", :mechanic)
    shutting = setting(:d, 3, 0)
    expect mia.client.send(shutting) fails e and e.kind is :forbidden
    _ = the_foreman().client.send(shutting)
    expect mia.refusal(mia.booking(job("Rails", :d, 1, 2))) == "The foreman has shut Shaft D."
  })
}

test "half days end by the site's clock" with test_tabs {
  play(() => {
    foreman = the_foreman()
    tab = foreman.client.open_tab("/site")
    tab.type("Time zone", "Atlantis")
    tab.click("Set the clock")
    expect tab.is_visible("Choose a zone from the list, such as America/Chicago.")

    tab.type("Time zone", "Asia/Tokyo")
    tab.click("Set the clock")
    expect tab.has_text(css("main"), "It's 18:00 on Monday on site.")
    expect foreman.client.send(Server.roster.half_day(none)).shift == march(2)
  })
}

test "the clock can't reopen a half day that has more people than its headcount" {
  play(() => {
    (foreman, mia) = (the_foreman().client, hire("Mia", :mechanic))
    mia.book(job("Rails", :d, 2, 6))
    wait(3h)
    _ = foreman.send(setting(:d, 3, 0))
    going_back = Server.site_setup.set_time_zone(Edit<Text>.of("UTC", "America/Chicago"))
    expect foreman.send(going_back) fails e
      and e.message
        == "That clock would reopen Monday morning, March 1, when Shaft D had more people than it now takes. Raise its headcount first."

    _ = foreman.send(setting(:d, 0, 1))
    _ = foreman.send(going_back)
    expect foreman.send(Server.roster.half_day(march(1))).timing is :open
  })
}

test "nor one that would have no place for a mechanic" {
  play(() => {
    (foreman, wes) = (the_foreman().client, hire("Wes", :welder))
    wes.book(job("Welding", :d, 2, 3))
    wait(3h)
    _ = foreman.send(setting(:d, 3, 1))
    going_back = Server.site_setup.set_time_zone(Edit<Text>.of("UTC", "America/Chicago"))
    expect foreman.send(going_back) fails e
      and e.message
        == "That clock would reopen Monday morning, March 1, when Shaft D would have no place for a mechanic. Raise its headcount first."

    _ = foreman.send(setting(:d, 1, 2))
    _ = foreman.send(going_back)
  })
}

test "the clock can't reopen a place whose holder has left, or is no longer a mechanic" {
  play(() => {
    (foreman, mia) = (the_foreman().client, hire("Mia", :mechanic))
    mia.book(job("Rails", :d, 2, 6))
    wait(3h)
    foreman.send(
      each(
        Server.people.set_left(mia.id, Seen.of(some(Trade.mechanic)), true),
        Server.people.set_trade(mia.id, Seen.of(some(Trade.mechanic)), :welder),
      )
    )
    going_back = Server.site_setup.set_time_zone(Edit<Text>.of("UTC", "America/Chicago"))
    expect foreman.send(going_back) fails e
      and e.message
        == "That clock would reopen Monday morning, March 1, when Mia had a place that they can no longer hold. Set it once that half day has ended there too."

    wait(6h)
    _ = the_foreman().client.send(going_back)
  })
}

test "a place can still be withdrawn when the clock puts it over four weeks ahead" {
  play(() => {
    (foreman, mia) = (the_foreman().client, hire("Mia", :mechanic))
    _ = foreman.send(Server.site_setup.set_time_zone(Edit<Text>.of("UTC", "Asia/Tokyo")))
    mia.book(job("Rails", :d, 2, 6), march(30))
    _ = foreman.send(Server.site_setup.set_time_zone(Edit<Text>.of("Asia/Tokyo", "UTC")))
    expect mia.entry(march(30)).may.change
    mia.withdraw(march(30))
    expect mia.refusal(mia.booking(job("Rails", :d, 2, 6), march(30, :afternoon)))
      == "Places open four weeks ahead."
  })
}

test "an empty shaft's only place is kept for a mechanic, and a shut shaft keeps none" {
  play(() => {
    (foreman, wes) = (the_foreman().client, hire("Wes", :welder))
    for change in [setting(:a, 4, 0), setting(:b, 4, 1), setting(:c, 5, 2)] {
      _ = foreman.send(change)
    }

    kept = [march(1), march(30)].map(shift => {
      foreman.send(Server.roster.half_day(shift)).shafts.map(it => it.is_kept_for_mechanic)
    })

    expect kept == [[false, true, false, false], [false, false, false, false]]
    expect wes.refusal(wes.booking(job("Welding", :a, 2, 3))) == "The foreman has shut Shaft A."
    expect wes.refusal(wes.booking(job("Welding", :b, 2, 3)))
      == "The last place in Shaft B is kept for a mechanic, since it has none."
  })
}
