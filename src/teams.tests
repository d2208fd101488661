import test_tabs { css }
import server/scenarios
import ./account { signed_in }
import ./main { play }

test "an admin adds teams, but not two with one name" with scenarios, test_tabs {
  play(() => {
    tab = signed_in("admin").open_tab("/teams")
    for name in ["Seating", "Chassis", " seating"] {
      tab.type("New team's name", name)
      tab.click("Add team")
    }

    expect tab.texts(css(".team h2")) == ["Chassis", "Seating"]
    expect tab.is_visible("There's already a team with that name.")
  })
}
