import calls { Edit }
import test_tabs
import server/scenarios
import ../share/tower { Headcount }
import ./main { play }
import ./site_crew { hire, job, the_foreman }
import ./site_setup

with scenarios

test "the foreman loads the sample, and clearing it leaves real people's places" with test_tabs {
  play(() => {
    (foreman, mia) = (the_foreman(), hire("Mia", :mechanic))
    tab = foreman.client.open_tab("/")
    tab.click("Set its clock and headcounts, or load a sample crew.")
    tab.click("Load the sample")
    mia.book(job("Rails", :d, 4, 6))
    expect mia.entries().size == 11

    tab.visit("/site")
    tab.click("Clear the sample")
    expect mia.entries().map(entry => entry.name) == ["Mia"]
    expect foreman.refusal(Server.sample.load()).contains("the sample needs an empty roster")
  })
}

test "a shaft that the foreman has shut stays shut after a look at the sample" {
  play(() => {
    (foreman, mia) = (the_foreman().client, hire("Mia", :mechanic))
    _ = foreman.send(Server.site_setup.set_headcount(:d, Edit<Headcount>.of(3, 0)))
    _ = foreman.post_call(Server.sample.load())
    foreman.send(Server.sample.clear())
    expect mia.refusal(mia.booking(job("Rails", :d, 1, 2))) == "The foreman has shut Shaft D."
  })
}
