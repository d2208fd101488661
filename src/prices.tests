import calls { Seen }
import tasks
import server/scenarios { wait }
import ../share/parts { Part }
import ./account { signed_in }
import ./main { play }
import ./support/body_team { bolt, hinge_bolt }
import ./support/samples { part }
import ./support/server_calls {
  add_assembly, add_parts, carry_first, listed_parts, on_new_team, wait_until,
}

test "another assembly takes the unit cost, and nothing else of the edit" with scenarios {
  play(() => {
    body = body_team.set_up()
    var expected: List<Part> = listed_parts(body.sam, body.hood)
    expected[0].details.unit_cost = 30
    edited = part(" b-\u{200b}1", "Long bolt", "bolt ", 7, 30)
    expect carry_first(body.sam, body.door, edited) == 2
    expect body.parts(body.door)[0] == edited
    expect listed_parts(body.sam, body.hood) == expected
    expect body.parts(body.trunk) == [bolt(30), part("B-1", "", "Acme", 1, 25)]
  })
}

test "only an assembly that changes puts a page behind" with scenarios {
  play(() => {
    body = body_team.set_up()
    (hood, trunk) = (body.report(body.hood), body.report(body.trunk))
    expect carry_first(body.sam, body.door, bolt(25)) == 1
    expect body.report(body.hood) == hood
    expect body.sam.send(Server.part_lists.merge(Seen.of(trunk.version), [bolt(28)])) fails e
      and e.code == "changed_elsewhere"
  })
}

test "an assembly takes a price through its shipping day, and is then left out" with scenarios {
  (moment, is_locked) = each(("2027-06-15T23:59:00Z", false), ("2027-06-16T00:00:00Z", true))
  play(() => {
    body = body_team.set_up()
    wait_until(moment)
    (sam, ana) = (signed_in("sam"), signed_in("ana"))
    expect carry_first(sam, body.hood, hinge_bolt(30)) == if is_locked { 1 } else { 2 }
    expect listed_parts(ana, body.door)[0].details == bolt(if is_locked { 25 } else { 30 })
    expect listed_parts(ana, body.trunk)[0].details == bolt(30)
  })
}

test "a price isn't carried from an assembly that's locked" with scenarios {
  play(() => {
    body = body_team.set_up()
    early = add_assembly(body.sam, "Sill", "2027-03-01")
    add_parts(body.sam, early, [bolt(25)])
    wait(24h)
    before = body.reports()
    expect carry_first(body.sam, early, bolt(30)) fails e and e.message == shipping.locked_advice
    expect body.reports() == before and body.parts(early) == [bolt(25)]
  })
}

test "a stranger, an analyst, an old edit, a blank name and a lost part carry nothing"
    with scenarios {
  play(() => {
    (body, cy) = (body_team.set_up(), on_new_team("cy", "Chassis"))
    (before, id) = (body.reports(), listed_parts(body.sam, body.door)[0].id)
    good = LateEdit { was: bolt(25), now: bolt(30) }
    expect cy.send(Server.prices.carry(body.door, id, good)) fails e and e.kind is :not_found
    expect body.ana.send(Server.prices.carry(body.door, id, good)) fails e and e.kind is :forbidden
    expect body.sam.send(Server.prices.carry(body.door, id, LateEdit {
      ..good,
      was: bolt(24),
    })) fails e and e.code == "changed_elsewhere"

    expect carry_first(body.sam, body.door, part("\u{ad}", "", "Bolt", 1, 30)) fails e
      and e.field == "number"
    expect body.sam.send(Server.prices.carry(body.door, "gone", good)) fails e
      and e.message == "That part has been removed."
    expect body.reports() == before
  })
}

test "of prices that are carried at once, one wins everywhere, and no other edit is lost"
    with scenarios {
  play(() => {
    body = body_team.set_up()
    firsts = [body.door, body.hood].map(id => (id, listed_parts(body.sam, id)[0]))
    statuses = simulate(only: [], () => tasks.map_index(3, i => {
      (id, first) = firsts.get(i)
        else return body.sam.post_call(
          Server.part_lists.add(body.trunk, part("N-1", "", "Elm", 1, 1))
        ).status()
      now = PartDetails { ..first.details, unit_cost: if i == 0 { 30 } else { 40 } }
      body.sam.post_call(Server.prices.carry(id, first.id, LateEdit { was: first.details, now }))
        .status()
    }))

    // The second finds that its own part has been repriced.
    expect statuses is [200, 400, 200] | [400, 200, 200]
    winner: UnitCost = if statuses[0] == 200 { 30 } else { 40 }
    expect body.reports().all(report => report.parts[0].part.details.unit_cost == winner)
    expect body.parts(body.trunk).map(listed => listed.number) == ["B-1", "B-1", "N-1"]
  })
}
