import tasks
import test_tabs
import server/scenarios { anonymous, kill, start, wait }
import ./account { signed_in }
import ./main { play }
import ./people { invited }
import ./reports
import ./support/samples { details }
import ./support/server_calls { add_assembly, on_new_team }
import ./teams

fn first_version(id: Str) -> Seen<Version> { Seen.of(Version { id, revision: 1 }) }

test "another team, an admin and a visitor can't see or change an assembly" with scenarios {
  play(() => {
    sam = on_new_team("sam", "Seating")
    id = add_assembly(sam, "Seat")
    team_id = sam.send(Server.assemblies.own_teams())[0].id
    renaming = Server.assemblies.update(id, Edit.of(details("Seat"), details("Mine")))
    for stranger in [on_new_team("cy", "Chassis"), signed_in("admin")] {
      expect stranger.send(Server.reports.all()).is_empty()
      expect stranger.send(Server.reports.one(id)) fails e and e.kind is :not_found
      expect stranger.send(renaming) fails e and e.kind is :not_found
      expect stranger.send(Server.assemblies.delete(first_version(id))) fails e
        and e.kind is :not_found
      expect stranger.send(Server.assemblies.add(team_id, details("Mine"))) fails e
        and e.kind is :forbidden
    }

    expect anonymous().send(Server.reports.one(id)) fails e and e.kind is :signed_out
  })
}

test "an analyst sees every assembly, but can't change one" with scenarios {
  play(() => {
    (id, (ana, _)) = (add_assembly(on_new_team("sam", "Seating"), "Seat"), invited("ana", :analyst))
    expect ana.send(Server.reports.all()).size == 1
      and not ana.send(Server.reports.one(id)).may_change
    renaming = Server.assemblies.update(id, Edit.of(details("Seat"), details("Mine")))
    expect ana.send(renaming) fails e and e.kind is :forbidden
    expect ana.send(Server.assemblies.delete(first_version(id))) fails e and e.kind is :forbidden
  })
}

test "someone who is taken off a team loses even the assemblies that they added" with scenarios {
  play(() => {
    (sam, admin) = (on_new_team("sam", "Seating"), signed_in("admin"))
    id = add_assembly(sam, "Seat")
    team = admin.send(Server.teams.list())[0]
    admin.send(Server.teams.remove_member(team.id, people.id_of(admin, "sam")))
    expect sam.send(Server.reports.all()).is_empty()
    expect sam.send(Server.reports.one(id)) fails e and e.kind is :not_found
  })
}

test "a shipping date can't be put in the past, but one that has passed can stay" with scenarios {
  play(() => {
    sam = on_new_team("sam", "Seating")
    expect add_assembly(sam, "Seat", "2027-02-28") fails e
      and e.message == "Choose a shipping date from 2027-03-01 on."
    (id, saved) = (add_assembly(sam, "Seat", "2027-03-01"), details("Seat", "2027-03-01"))
    wait(48h)
    expect sam.send(
      Server.assemblies.update(id, Edit.of(saved, details("Seat", "2027-03-02")))
    ) fails e and e.kind is :invalid
    _ = sam.send(Server.assemblies.update(id, Edit.of(saved, details("Bench", "2027-03-01"))))
  })
}

test "an assembly isn't deleted or edited from a page that's behind" with scenarios {
  play(() => {
    sam = on_new_team("sam", "Seating")
    id = add_assembly(sam, "Seat")
    _ = sam.send(Server.assemblies.update(id, Edit.of(details("Seat"), details("Bench"))))
    expect sam.send(
      Server.assemblies.update(id, Edit.of(details("Seat"), details("Stool")))
    ) fails e and e.code == "changed_elsewhere"
    expect sam.send(Server.assemblies.delete(first_version(id))) fails e
      and e.code == "changed_elsewhere"
  })
}

test "an assembly is added once, even if it's sent again after the server is killed"
    with scenarios {
  play(() => {
    sam = on_new_team("sam", "Seating")
    adding = Server.assemblies.add(sam.send(Server.assemblies.own_teams())[0].id, details("Seat"))
    same_call = sam.with_header("idempotency-key", "k1")
    id = same_call.send(adding)
    kill()
    start([])
    expect same_call.send(adding) == id and sam.send(Server.reports.all()).size == 1
  })
}

test "a team with 200 assemblies is refused another until it deletes one"
    with scenarios, test_tabs {
  set_time_limit(2m)
  play(() => {
    sam = on_new_team("sam", "Seating")
    ids = List.filled_by(200, i => add_assembly(sam, "Seat {i}"))
    tab = sam.open_tab("/")
    tab.click("New assembly")
    tab.type("Name", "Bench")
    tab.type("Shipping date", "2027-04-01")
    tab.click("Add assembly")
    expect tab.is_visible(
      "A team can keep up to 200 assemblies. Delete one to make room for another."
    )
    tab.close()
    _ = add_assembly(on_new_team("cy", "Chassis"), "Axle")
    sam.send(Server.assemblies.delete(first_version(ids[0])))

    // Three people want the place that's free.
    adding = Server.assemblies.add(sam.send(Server.assemblies.own_teams())[0].id, details("Bench"))
    expect tasks.map_index(3, _ => sam.post_call(adding).status()).sorted() == [200, 400, 400]
    expect sam.send(Server.reports.all()).size == 200
  })
}
