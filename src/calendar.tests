import test_tabs { css }
import server/scenarios
import ../share/shifts { march }
import ./main { play }
import ./site_crew { hire, job, the_foreman }

test "the week shows how busy each half day is, and leads to it" with scenarios, test_tabs {
  play(() => {
    (mia, eli) = (hire("Mia", :mechanic), hire("Eli", :electrician))
    mia.book(job("Hoisting", :a, 8, 10))
    the_foreman().client.send(mia.marking())
    eli.book(job("Lights", :b, 1, 2))
    eli.book(job("Lights", :b, 3, 4), march(7, :afternoon))

    tab = mia.client.open_tab("/")
    expect tab.texts(css(".week .half b")) == ["2", "1"]
    expect tab.is_visible(
      "Monday morning, March 1: 2 people including you, 1 in pencil, overhead work"
    )
    tab.click("Sunday afternoon, March 7: 1 person, 1 in pencil")
    expect tab.texts(css(".note small")) == ["Electrician, 3–4"]
    tab.click("Next week")
    expect tab.texts(css("h1")) == ["Sunday afternoon, March 14"]
    expect tab.texts(css(".week .day"))[0] == "Mon 8"
  })
}
