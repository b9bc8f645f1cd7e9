import calls { Edit }
import test_tabs
import server/scenarios
import ../share/tower { Headcount, Shaft }
import ./main { play }
import ./site_crew { hire, job, setting, the_foreman }
import ./site_setup

with scenarios

test "the foreman loads the sample, and clearing it leaves real people's places" with test_tabs {
  play(() => {
    (foreman, mia) = (the_foreman(), hire("Mia", :mechanic))
    tab = foreman.client.open_tab("/")
    tab.click("Set its clock and headcounts, or load a sample crew.")
    tab.click("Load the sample")
    mia.book(job("Rails", :d, 4, 6))
    expect mia.entries().size == 11

    tab.visit("/site")
    tab.click("Clear the sample")
    expect mia.entries().map(entry => entry.name) == ["Mia"]
    expect foreman.refusal(Server.sample.load()).contains("the sample needs an empty roster")
  })
}

test "a shaft that the foreman has shut stays shut after a look at the sample" {
  play(() => {
    (foreman, mia) = (the_foreman().client, hire("Mia", :mechanic))
    _ = foreman.send(setting(:d, 3, 0))
    _ = foreman.post_call(Server.sample.load())
    foreman.send(Server.sample.clear())
    expect mia.refusal(mia.booking(job("Rails", :d, 1, 2))) == "The foreman has shut Shaft D."
  })
}

test "the sample loads if each shaft has its usual room, and changes nothing that the foreman set" {
  shaft = each(Shaft.all)
  headcount = each<Headcount>(0, Headcount(shaft.usual_headcount - 1), shaft.usual_headcount, 6)
  play(() => {
    foreman = the_foreman().client
    change = Edit<Headcount>.of(shaft.usual_headcount, headcount)
    _ = foreman.send(Server.site_setup.set_headcount(shaft, change))
    _ = foreman.send(Server.site_setup.set_time_zone(Edit<Text>.of("UTC", "Asia/Tokyo")))
    setup = foreman.send(Server.site_setup.current())

    reply = foreman.post_call(Server.sample.load())
    expect foreman.send(Server.site_setup.current()) == setup
    expect reply.status() == if headcount < shaft.usual_headcount { 400 } else { 200 }
    foreman.send(Server.sample.clear())
    expect foreman.send(Server.site_setup.current()) == setup
  })
}
