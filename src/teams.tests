import test_tabs { css }
import server/scenarios
import ./account { signed_in }
import ./main { play }
import ./people { invited }

test "an admin adds teams, but not two with one name" with scenarios, test_tabs {
  play(() => {
    tab = signed_in("admin").open_tab("/teams")
    for name in ["Seating", "Chassis", " seating"] {
      tab.type("New team's name", name)
      tab.click("Add team")
    }

    expect tab.texts(css(".team h2")) == ["Chassis", "Seating"]
    expect tab.is_visible("There's already a team with that name.")
  })
}

test "an admin puts someone on a team, renames it, and takes them off" with scenarios, test_tabs {
  play(() => {
    (admin, _) = (signed_in("admin"), invited("sam"))
    _ = admin.send(Server.teams.add("Seats"))
    tab = admin.open_tab("/teams")
    tab.type("Person for Seats", "sam (sam@example.com)")
    tab.press("tab")
    tab.click("Add to Seats")
    expect tab.texts(css(".team li small")) == ["sam@example.com"]
    tab.click("Rename Seats")
    tab.type("Name", "Seating")
    tab.click("Save")
    tab.click("Take sam off Seating")
    expect tab.is_visible("Nobody is on this team yet.")
  })
}

test "someone whose invitation is withdrawn leaves their teams" with scenarios {
  play(() => {
    admin = signed_in("admin")
    team_id = admin.send(Server.teams.add("Seats"))
    admin.send(Server.people.invite("sam", "sam@example.com", :member))
    sam_id = admin.send(Server.people.list())[1].id
    for _ in 0..2 { admin.send(Server.teams.add_member(team_id, sam_id)) }
    expect admin.send(Server.teams.list())[0].member_ids == [sam_id]
    admin.send(Server.people.withdraw(sam_id))
    expect admin.send(Server.teams.list())[0].member_ids.is_empty()
    expect admin.send(Server.teams.add_member(team_id, sam_id)) fails e and e.kind is :not_found
  })
}
