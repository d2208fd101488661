import tasks
import test_tabs { css }
import server/scenarios
import ./account { signed_in }
import ./assemblies
import ./main { play }
import ./people { invited }
import ./reports
import ./state { Target }
import ./support/door { Door }
import ./support/page_steps { open_assembly }
import ./support/page_texts { figures_on }
import ./support/samples { declaration }
import ./support/server_calls { add_assembly, add_usmca, on_new_team, record_all }
import ./targets

test "an analyst adds a region, adds a country to it, and deletes it" with scenarios, test_tabs {
  play(() => {
    tab = invited("ana", :analyst).0.open_tab("/regions")
    tab.click("New region")
    tab.type("Name", "Nowhere")
    tab.click("Add region")
    expect tab.is_visible("Choose at least one country.")
    tab.click("USMCA")
    tab.click("Add region")
    tab.click("Edit USMCA")
    tab.type("Countries", "chil")
    tab.click("Chile")
    tab.press("tab")
    tab.click("Save")
    expect tab.texts(css(".region p")) == ["Canada, Chile, Mexico, United States"]
    tab.click("Delete USMCA")
    tab.click("Delete")
    expect tab.count(css(".region")) == 0
  })
}

test "a country that's typed in full is the one that Enter picks" with scenarios, test_tabs {
  play(() => {
    tab = invited("ana", :analyst).0.open_tab("/regions")
    tab.click("New region")
    tab.type("Name", "Partners")
    for name in ["Netherlands", "india"] {
      tab.type("Countries", name)
      tab.press("enter")
    }

    tab.press("tab")
    tab.click("Add region")
    expect tab.texts(css(".region p")) == ["India, Netherlands"]
  })
}

test "only an analyst defines a region or sets a target" with scenarios {
  play(() => {
    ((ana, _), sam) = (invited("ana", :analyst), on_new_team("sam", "Seating"))
    (id, region_id) = (add_assembly(sam, "Seat"), add_usmca(ana))
    usmca = ana.send(Server.regions.list())[0]
    widening = Edit.of(usmca.region, Region { name: "USMCA", countries: ["CN"] })
    for other in [copy sam, signed_in("admin")] {
      expect add_usmca(other) fails e and e.kind is :forbidden
      expect other.send(Server.regions.update(region_id, widening)) fails e and e.kind is :forbidden
      expect other.send(Server.regions.delete(Seen.of(usmca))) fails e and e.kind is :forbidden
      expect other.send(Server.targets.set(id, Edit.of(none, some(Target {
        region_id,
        percent: 1,
      })))) fails e and e.kind is :forbidden
    }
  })
}

test "a target isn't overwritten unseen, and keeps its region until its assembly goes"
    with scenarios {
  play(() => {
    ((ana, _), sam) = (invited("ana", :analyst), on_new_team("sam", "Seating"))
    (id, region_id) = (add_assembly(sam, "Seat"), add_usmca(ana))
    deleting = Server.regions.delete(Seen.of(ana.send(Server.regions.list())[0]))
    _ = ana.send(Server.targets.set(id, Edit.of(none, some(Target { region_id, percent: 75 }))))
    expect ana.send(Server.targets.set(id, Edit.of(none, some(Target {
      region_id,
      percent: 60,
    })))) fails e and e.code == "changed_elsewhere"

    expect ana.send(deleting) fails e
      and e.message == "A target uses this region, so it has to stay."
    sam.send(Server.assemblies.delete(Seen.of(sam.send(Server.reports.one(id)).version)))
    ana.send(deleting)
  })
}

test "a region can't take another's name, or be a target's once it's deleted" with scenarios {
  play(() => {
    ((ana, _), sam) = (invited("ana", :analyst), on_new_team("sam", "Seating"))
    europe = Region { name: "Europe", countries: ["DE"] }
    (_, region_id) = (add_usmca(ana), ana.send(Server.regions.add(europe)))
    renaming =
      Server.regions.update(region_id, Edit.of(europe, Region { ..europe, name: " usmca" }))
    expect add_usmca(ana) fails e and e.message == "There's already a region with that name."
    expect ana.send(renaming) fails e and e.message == "There's already a region with that name."

    ana.send(Server.regions.delete(Seen.of(ana.send(Server.regions.list())[0])))
    setting = Edit.of(none, some(Target { region_id, percent: 55 }))
    expect ana.send(Server.targets.set(add_assembly(sam, "Seat"), setting)) fails e
      and e.message == "That region has been deleted."
  })
}

test "a target that's set as its region or its assembly is deleted is never left behind"
    with scenarios {
  play(() => {
    ((ana, _), sam) = (invited("ana", :analyst), on_new_team("sam", "Seating"))
    (id, region_id) = (add_assembly(sam, "Seat"), add_usmca(ana))
    (region, version) =
      (ana.send(Server.regions.list())[0], sam.send(Server.reports.one(id)).version)
    target = Target { region_id, percent: 75 }
    is_region_going = each(true, false)
    simulate(only: [], () => {
      replies = tasks.map_index(2, i => match (i, is_region_going) {
        (0, _) => ana.post_call(Server.targets.set(id, Edit.of(none, some(target))))
        (_, true) => ana.post_call(Server.regions.delete(Seen.of(region)))
        (_, false) => sam.post_call(Server.assemblies.delete(Seen.of(version)))
      })

      statuses = replies.map(reply => reply.status())
      target_counts = ana.send(Server.regions.list()).map(listed => listed.target_count)
      goals = sam.send(Server.reports.all()).map(summary => summary.goal)
      if is_region_going {
        expect (statuses, target_counts, goals) is ([200, 400], [1], [some(_)])
          | ([400, 200], [], [none])
      } else {
        expect (statuses, target_counts, goals) is ([200 | 404, 200], [0], [])
      }
    })
  })
}

test "Keep mine keeps a whole list of countries, even one that another analyst had removed"
    with scenarios, test_tabs {
  play(() => {
    (Door { ana, sam, id }, (bo, _)) = (door.set_up(), invited("bo", :analyst))
    record_all(ana, [declaration("Bolt", "B-1", "MX")])
    tab = bo.open_tab("/regions")
    tab.click("Edit North")
    tab.type("Countries", "Canada")
    tab.press("enter")
    tab.press("tab")

    north = ana.send(Server.regions.list())[0]
    narrowing = Edit.of(north.region, Region { name: "North", countries: ["US"] })
    _ = ana.send(Server.regions.update(north.id, narrowing))
    tab.click("Save")
    expect figures_on(open_assembly(sam, id)) == ["15.00%", "75.00%", "75%"]

    tab.click("Keep mine")
    tab.click("Save")
    expect tab.texts(css(".region p")) == ["Canada, Mexico, United States"]
    expect figures_on(open_assembly(sam, id)) == ["40.00%", "100.00%", "75%"]
  })
}
