// README.md's example, step by step and all through the page. Change the two together.
import test_tabs { BrowserTab, css, open_tab }
import server/scenarios { checkpoint, wait }
import ../account { mailed_code, sign_in_by_form }
import ../main { play }
import ../support/page_steps { cells, fill_in_statement, submit_import }
import ../support/page_texts { figures_on, statements_on, steps_on, verdict_on }

with scenarios, test_tabs

const door_parts = """
  Part number,Supplier,Quantity,Unit cost
  B-1,Bolt,1,25
  A-1,Acme,1,15
  A-2,Acme,1,15
  A-3,Acme,1,10
  E-1,Elm,1,20
  O-1,Oak,1,15
  """

// Returns the code in their link.
fn invite(tab: BrowserTab, name: Str, role: Str) -> Text {
  since = checkpoint()
  tab.click("Invite someone")
  tab.type("Their name", name)
  tab.type("Their email", "{name.lower_ascii()}@example.com")
  tab.type("Their role", role)
  tab.click("Invite")
  mailed_code(name, since)
}

fn accept(tab: BrowserTab, name: Str, code: Str) {
  tab.visit("/reset#{code}")
  tab.type("Password", "a-long-password")
  tab.click("Set password")
  tab.click("Sign in with it")
  sign_in_by_form(tab, name, "a-long-password")
}

test "an empty portal gets to a verdict and its fewest statements, as README.md says" {
  play(() => {
    tab = open_tab("/")
    sign_in_by_form(tab, "admin", "a-password")
    tab.click("People")
    (ana_code, sam_code) = (invite(tab, "Ana", "Analyst"), invite(tab, "Sam", "Team member"))
    tab.click("Teams")
    tab.type("New team's name", "Body")
    tab.click("Add team")
    tab.type("Person for Body", "Sam (sam@example.com)")
    tab.press("tab")
    tab.click("Add to Body")

    accept(tab, "sam", sam_code)
    tab.click("New assembly")
    tab.type("Name", "Door")
    tab.type("Shipping date", "2035-06-15")
    tab.click("Add assembly")
    tab.click("Import")
    tab.paste(cells, door_parts)
    submit_import(tab)
    expect verdict_on(tab)[0] == "Needs a target"

    accept(tab, "ana", ana_code)
    tab.click("Regions")
    tab.click("New region")
    tab.click("USMCA")
    tab.click("Add region")
    tab.click("Assemblies")
    tab.click("Door")
    tab.click("Set target")
    tab.type("Region", "USMCA")
    tab.type("Local share of cost (%)", "75")
    tab.click("Save target")
    tab.click("Actions for O-1")
    tab.click("Record a statement")
    fill_in_statement(tab, "United States", "2035-12-31")

    expect verdict_on(tab)
      == ["Not yet proven", "Another $60.00 has to be proven local. 3 statements could settle it."]
    expect figures_on(tab) == ["15.00%", "100.00%", "75%"]
    expect steps_on(tab) == [
      "B-1",
      "to 40.00% adds $25.00",
      "E-1",
      "to 60.00% adds $20.00",
      "A-1",
      "to 75.00% adds $15.00",
    ]
    expect tab.texts(css(".supplier-steps .what b")) == ["Acme", "Bolt"]

    for number in statements_on(tab) {
      wait(1s)
      tab.click("Record {number}")
      fill_in_statement(tab, "Mexico", "2035-12-31")
    }

    expect verdict_on(tab)[0] == "Passes" and figures_on(tab)[0] == "75.00%"
  })
}
