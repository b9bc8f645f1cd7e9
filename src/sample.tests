import test_tabs
import server/scenarios
import ./main { play }
import ./site_crew { hire, job, the_foreman }

with scenarios

test "the foreman loads the sample, and clearing it leaves real people's places" with test_tabs {
  play(() => {
    (foreman, mia) = (the_foreman(), hire("Mia", :mechanic))
    tab = foreman.client.open_tab("/")
    tab.click("Set its clock and headcounts, or load a sample crew.")
    tab.click("Load the sample")
    mia.book(job("Rails", :d, 4, 6))
    expect mia.entries().size == 11

    tab.visit("/site")
    tab.click("Clear the sample")
    expect mia.entries().map(entry => entry.name) == ["Mia"]
    expect foreman.refusal(Server.sample.load()).contains("the sample needs an empty roster")
  })
}
