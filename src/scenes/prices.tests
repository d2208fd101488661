// Carrying a price from the form that edits a part.
import calls { Edit }
import test_tabs { BrowserTab, css }
import server/scenarios { kill, start, wait }
import ../account { signed_in }
import ../assemblies { Details }
import ../main { play }
import ../people { id_of }
import ../reports
import ../support/body_team { bolt, hinge_bolt }
import ../support/door { Door }
import ../support/page_steps {
  begin_editing, carry_box, carry_by_form, change_shipping_date, cost_field, open_assembly,
}
import ../support/page_texts { figures_on, statements_on, toasts_on, verdict_on }
import ../support/samples { details, part }
import ../support/server_calls { add_assembly, add_parts, carry_first, set_target }
import ../teams

with scenarios, test_tabs

// The verdict, the proven share and the total.
fn outcome_on(tab: BrowserTab) -> List<Text> {
  [verdict_on(tab)[0], figures_on(tab)[0]] + tab.texts(css(".legend li:last-child b"))
}

test "a new price reaches two assemblies, and an open screen follows" {
  play(() => {
    body = body_team.set_up()
    (door, hood) = (open_assembly(body.sam, body.door), open_assembly(body.sam, body.hood))
    expect outcome_on(hood) == ["Passes", "75.00%", "$200.00"]
    carry_by_form(door, "B-1", [(cost_field, "30")])
    expect toasts_on(door) == ["Also changed in 2 other assemblies."]
    expect outcome_on(door) == ["Not yet proven", "14.28%", "$105.00"]
    wait(2s)
    expect outcome_on(hood) == ["Not yet proven", "71.42%", "$210.00"]
    expect statements_on(hood) == ["b-1 Hinge bolt"]
    expect hood.texts(css(".parts tbody tr"))[1]
      == "b-1 Hinge bolt BOLT Missing 2 $30.00 $60.00 28.57%"
    expect body.parts(body.trunk) == [bolt(30), part("B-1", "", "Acme", 1, 25)]
    begin_editing(door, "B-1")
    expect not door.is_checked(carry_box)
  })
}

test "with the box clear, only this assembly changes, and there's no message" {
  is_cleared_again = each(false, true)
  play(() => {
    body = body_team.set_up()
    (before, door) = (body.reports(), open_assembly(body.sam, body.door))
    begin_editing(door, "B-1")
    door.type(cost_field, "30")
    if is_cleared_again {
      for _ in 0..2 { door.click(carry_box) }
    }

    door.click("Save")
    expect door.is_visible("Total $105.00") and toasts_on(door).is_empty()
    expect body.reports()[1..] == before[1..] and before[1].summary.verdict is :passes
  })
}

test "a cost that wasn't edited is carried, and the second time changes nothing" {
  play(() => {
    body = body_team.set_up()
    door = open_assembly(body.sam, body.door)
    carry_by_form(door, "B-1", [])
    expect toasts_on(door) == ["Also changed in 1 other assembly."]
    expect body.parts(body.trunk)[0] == bolt(25)
    wait(10s)
    carry_by_form(door, "B-1", [])
    expect toasts_on(door) == ["No other assembly was changed."]
  })
}

test "a price doesn't reach another currency, or the person's other team" {
  play(() => {
    (body, admin) = (body_team.set_up(), signed_in("admin"))
    was = details("Trunk", "2027-10-01")
    _ = body.sam.send(Server.assemblies.update(body.trunk, Edit.of(was, Details {
      ..was,
      currency: :eur,
    })))

    seats = admin.send(Server.teams.add("Seats"))
    admin.send(Server.teams.add_member(seats, id_of(admin, "sam")))
    seat = body.sam.send(Server.assemblies.add(seats, details("Seat")))
    add_parts(body.sam, seat, [bolt(25)])
    (before, door) =
      ([body.report(body.trunk), body.report(seat)], open_assembly(body.sam, body.door))
    carry_by_form(door, "B-1", [(cost_field, "30")])
    expect toasts_on(door) == ["Also changed in 1 other assembly."]
    expect body.parts(body.hood)[0] == hinge_bolt(30)
    expect [body.report(body.trunk), body.report(seat)] == before
  })
}

test "the part is found by its supplier and number as they've just been saved" {
  play(() => {
    body = body_team.set_up()
    door = open_assembly(body.sam, body.door)
    carry_by_form(door, "A-3", [
      ("Part number", "B-1"),
      ("Quantity per assembly", "3"),
      (cost_field, "12"),
    ])
    expect door.is_visible("Total $126.00")
    expect toasts_on(door) == ["Also changed in 1 other assembly."]
    expect body.parts(body.trunk) == [bolt(28), part("B-1", "", "Acme", 1, 12)]
    expect body.report(body.hood).summary.verdict is :passes
  })
}

test "a hundredth of a cent is carried, and the part is added nowhere" {
  play(() => {
    body = body_team.set_up()
    door = open_assembly(body.sam, body.door)
    carry_by_form(door, "O-1", [(cost_field, "14.9999")])
    expect toasts_on(door) == ["Also changed in 1 other assembly."]
    expect outcome_on(open_assembly(body.sam, body.hood))
      == ["Not yet proven", "74.99%", "$199.9990"]
    expect body.parts(body.trunk) == [bolt(28), part("B-1", "", "Acme", 1, 25)]
  })
}

test "a save that's refused changes no assembly, and can be corrected" {
  play(() => {
    body = body_team.set_up()
    (before, door) = (body.reports(), open_assembly(body.sam, body.door))
    carry_by_form(door, "B-1", [(cost_field, "0")])
    expect door.is_visible("Enter a cost above 0 and up to 10,000,000.")
    expect body.reports() == before
    door.click("Cancel")
    carry_by_form(door, "A-1", [
      ("Part number", "B-1"),
      ("Supplied by", "Bolt"),
      (cost_field, "30"),
    ])
    expect door.has_text(css("dialog"), "B-1 from Bolt would be listed twice.")
    expect body.reports() == before and toasts_on(door).is_empty()
    door.type("Supplied by", "Acme")
    door.click("Save")
    expect toasts_on(door) == ["Also changed in 1 other assembly."]
    expect body.parts(body.trunk) == [bolt(28), part("B-1", "", "Acme", 1, 30)]
  })
}

test "a price reaches all of a team's 200 assemblies, and is there after a restart" {
  set_time_limit(5m)
  play(() => {
    body = body_team.set_up()
    rows = [bolt(25)] + List.filled_by(99, i => part("P-{i}", "", "Acme", 1, 1))
    for i in 0..197 {
      add_parts(body.sam, add_assembly(body.sam, "Panel {i}"), rows)
    }

    door = open_assembly(body.sam, body.door)
    carry_by_form(door, "B-1", [(cost_field, "30")])
    expect toasts_on(door) == ["Also changed in 199 other assemblies."]
    door.close()
    kill()
    start([])
    ids = body.sam.send(Server.reports.all()).map(summary => summary.id)
    expect ids.size == 200 and ids.all(id => body.parts(id)[0].unit_cost == 30)
  })
}

test "the form says when there's too much to save, and can then save just its own part" {
  set_time_limit(5m)
  play(() => {
    (body, wide) = (body_team.set_up(), "\u{1f697}")
    rows = [bolt(25)]
      + List.filled_by(499, i => part("{i}{wide.repeat(37)}", wide.repeat(120), "Acme", 1, 1))

    // Each has 0.39 MB. The supplier is short, since a scene's CPU limit is far below a real
    // server's, and the form's suggestions read every one.
    for i in 0..102 {
      add_parts(body.sam, add_assembly(body.sam, "Panel {i}"), rows)
    }

    (before, door) = (body.sam.send(Server.reports.all()), open_assembly(body.sam, body.door))
    carry_by_form(door, "B-1", [(cost_field, "30")])
    expect door.is_visible(
      "That's too much to save at once, so nothing was saved. The other assemblies that would change have over 40 MB of text. Clear the box to save just this one, or edit some of the others first."
    )
    expect body.sam.send(Server.reports.all()) == before
    door.click(carry_box)
    door.click("Save")
    expect door.is_visible("Total $105.00") and body.parts(body.hood)[0] == hinge_bolt(25)
  })
}

test "the count is right though the reply is lost" {
  play(() => {
    body = body_team.set_up()
    door = open_assembly(body.sam, body.door)
    begin_editing(door, "B-1")
    door.type(cost_field, "30")
    door.click(carry_box)
    door.set_network(:lost_reply(1))
    door.click("Save")
    expect test_tabs.becomes_true(45s, () => not toasts_on(door).is_empty())
    expect toasts_on(door) == ["Also changed in 2 other assemblies."]
  })
}

test "a price that arrives after someone else's isn't carried until the person keeps it" {
  play(() => {
    body = body_team.set_up()
    door = open_assembly(body.sam, body.door)
    begin_editing(door, "B-1")
    door.type(cost_field, "30")
    door.click(carry_box)
    door.set_network(:late_request(5s))
    door.click("Save")
    expect carry_first(body.sam, body.hood, hinge_bolt(26)) == 2
    door.set_network(:ok)
    wait(8s)
    expect door.has_text(css("dialog"), "this has changed since you saw it")
    door.click("Save")
    expect body.reports().all(report => report.parts[0].part.details.unit_cost == 26)
    door.click("Keep mine")
    door.click("Save")
    expect toasts_on(door) == ["Also changed in 2 other assemblies."]
    expect body.reports().all(report => report.parts[0].part.details.unit_cost == 30)
  })
}

test "the box is clear however the form was left, and a new part has none" {
  way = each("cancel", "escape", "reload")
  play(() => {
    body = body_team.set_up()
    door = open_assembly(body.sam, body.door)
    begin_editing(door, "B-1")
    door.type(cost_field, "30")
    door.click(carry_box)
    expect door.is_visible(
      "That leaves out any that aren't in USD, or whose shipping date has passed."
    )
    match way {
      "cancel" => door.click("Cancel")
      "escape" => door.press("escape")
      else => door.reload()
    }

    begin_editing(door, "B-1")
    expect not door.is_checked(carry_box)
    door.click("Cancel")
    door.click("New part")
    expect not door.is_visible(carry_box)
  })
}

test "an assembly that was locked keeps its old price until the new one is carried again" {
  play(() => {
    Door { ana, sam, id } = door.set_up()
    hood_id = add_assembly(sam, "Hood", "2027-03-01")
    add_parts(sam, hood_id, [bolt(25), part("O-1", "", "Oak", 5, 15)])
    set_target(ana, hood_id, 75)
    wait(24h)
    (tab, hood) = (open_assembly(sam, id), open_assembly(sam, hood_id))
    carry_by_form(tab, "B-1", [(cost_field, "30")])
    expect toasts_on(tab) == ["No other assembly was changed."]

    change_shipping_date(hood, "2027-06-15")
    wait(10s)
    expect outcome_on(hood) == ["Passes", "75.00%", "$100.00"]
    carry_by_form(tab, "B-1", [(cost_field, "30")])
    expect toasts_on(tab) == ["Also changed in 1 other assembly."]
    wait(2s)
    expect outcome_on(hood) == ["Not yet proven", "71.42%", "$105.00"]
  })
}
