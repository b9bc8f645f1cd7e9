// README.md's example, press by press.
import test_tabs { BrowserTab, css, open_tab }
import server/scenarios { checkpoint, wait }
import ./main { play }
import ./site_crew { mailed_code, sign_in_by_form }

fn join_the_crew(tab: BrowserTab, office: BrowserTab, name: Str, trade: Str) {
  tab.click("Create an account")
  tab.type("Email", "{name.lower_ascii()}@example.com")
  tab.type("Name", name)
  tab.type("Password", "a-password")
  since = checkpoint()
  tab.click("Join")
  tab.type("Code", mailed_code(name, since))
  tab.click("Join")
  wait(15s)
  office.click(css("nav a", showing: "Crew"))
  office.type("{name}'s trade", trade)
  office.click("Let {name} in")
  wait(15s)
}

fn claim_in_shaft_a(tab: BrowserTab, title: Str, lowest: Str, highest: Str) {
  tab.click("Claim a place")
  tab.type("Shaft", "A")
  tab.type("From floor", lowest)
  tab.type("Up to", highest)
  tab.type("Job", title)
  tab.click("Claim it")
}

test "the example in README.md runs as it's shown" with scenarios, test_tabs {
  play(() => {
    (office, tab) = (open_tab("/"), open_tab("/", browser: "private"))
    sign_in_by_form(office, "foreman", "a-password")
    join_the_crew(tab, office, "Wes", "Welder")
    claim_in_shaft_a(tab, "Welding", "4", "5")
    expect tab.is_visible("Pencilled in until a mechanic signs up.")

    office.click("Roster")
    office.click(css(".note .person", showing: "Wes"))
    office.click("Mark overhead")
    expect office.is_visible("Closed below 5")
    office.click(css(".panel button", text: "Accompany"))
    wait(15s)
    expect tab.has_text(css(".panel"), "Confirmed, with Foreman accompanying.")
    expect office.texts(css(".note small")) == ["Mechanic, 5", "Welder, 4–5"]

    tab.click("Sign out")
    join_the_crew(tab, office, "Eli", "Electrician")
    claim_in_shaft_a(tab, "Wiring", "2", "3")
    expect tab.is_visible(
      "Those floors are closed by overhead work: Wes's “Welding” (Shaft A, floors 4–5)."
    )
    tab.type("From floor", "5")
    tab.click("Claim it")
    expect tab.is_visible("Pencilled in until a mechanic signs up.")
  })
}
