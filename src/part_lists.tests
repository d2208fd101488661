import tasks
import test_tabs { css }
import server/scenarios
import ../share/money { UnitCost }
import ./main { play }
import ./people { invited }
import ./reports
import ./support/page_steps { open_assembly }
import ./support/samples { part }
import ./support/server_calls { add_assembly, add_parts, listed_parts, on_new_team }

fn acme(number: Str, unit_cost: UnitCost = 1) -> PartDetails {
  PartDetails { number, supplier: "Acme", unit_cost }
}

test "a spreadsheet updates the parts that are listed, and adds the rest" with scenarios {
  play(() => {
    sam = on_new_team("sam", "Seating")
    id = add_assembly(sam, "Seat")
    add_parts(sam, id, [acme("A-1"), acme("A-2")])
    add_parts(sam, id, [acme("A-3"), acme("a-1", 9)])
    expect listed_parts(sam, id).map(part => part.details)
      == [acme("a-1", 9), acme("A-2"), acme("A-3")]
  })
}

test "a part can't be listed twice, and nor can a 501st" with scenarios {
  play(() => {
    sam = on_new_team("sam", "Seating")
    id = add_assembly(sam, "Seat")
    expect add_parts(sam, id, [acme("A-1"), acme("a-1 ")]) fails e
      and e.message.contains("listed twice")
    add_parts(sam, id, List.filled_by(500, i => acme("A-{i}")))
    first = listed_parts(sam, id)[0]
    expect sam.send(
      Server.part_lists.update(id, first.id, Edit.of(first.details, acme("A-1")))
    ) fails e and e.message.contains("listed twice")
    expect sam.send(Server.part_lists.add(id, acme("B-1"))) fails e
      and e.message == "An assembly can have up to 500 parts."
  })
}

test "only its team changes an assembly's parts, and not from a page that's behind" with scenarios {
  play(() => {
    (sam, cy, (ana, _)) =
      (on_new_team("sam", "Seating"), on_new_team("cy", "Chassis"), invited("ana", :analyst))
    id = add_assembly(sam, "Seat")
    add_parts(sam, id, [acme("A-1")])
    (part, version) = (listed_parts(sam, id)[0], sam.send(Server.reports.one(id)).version)
    repricing = Server.part_lists.update(id, part.id, Edit.of(part.details, acme("A-1", 2)))
    removing = Server.part_lists.remove(id, Seen.of(part))
    merging = Server.part_lists.merge(Seen.of(version), [acme("A-1", 3)])
    for (other, status) in [(cy, 404), (ana, 403)] {
      expect other.post_call(repricing).status() == status
      for call in [Server.part_lists.add(id, acme("A-2")), removing, merging] {
        expect other.post_call(call).status() == status
      }
    }

    _ = sam.send(repricing)
    for call in [removing, merging] {
      expect sam.send(call) fails e and e.code == "changed_elsewhere"
    }
  })
}

test "parts that are added at the same time are all kept" with scenarios {
  play(() => {
    sam = on_new_team("sam", "Seating")
    id = add_assembly(sam, "Seat")
    _ = simulate(
      only: [],
      () => tasks.map_index(4, i => sam.post_call(Server.part_lists.add(id, acme("A-{i % 3}")))),
    )
    expect listed_parts(sam, id).map(part => part.details.number).sorted() == ["A-0", "A-1", "A-2"]
  })
}

test "up to 50 suppliers are suggested, each once, and typing finds the rest"
    with scenarios, test_tabs {
  play(() => {
    (sam, cy) = (on_new_team("sam", "Seating"), on_new_team("cy", "Chassis"))
    names = List.filled_by(120, i => "Mill {i.zero_pad(3)}")
    rows = names.map(supplier => PartDetails { number: "A-1", supplier, unit_cost: 1 })
    seat = add_assembly(sam, "Seat")
    add_parts(sam, seat, rows[30..].reversed() + [part("A-1", "", "ZÜRICH", 1, 1)])
    add_parts(sam, add_assembly(sam, "Bench"), rows[..40] + [part("A-1", "", "Zürich", 1, 1)])
    add_parts(cy, add_assembly(cy, "Axle"), [part("A-1", "", "Zurich Two", 1, 1)])
    expect sam.send(Server.part_lists.suppliers("")) == names[..50]
    expect sam.send(Server.part_lists.suppliers("MILL 11")) == names[110..]
    tab = open_assembly(sam, seat)
    tab.click("New part")
    tab.type("Supplied by", "zuri")
    expect tab.texts(css("[role=option]")) == ["Zürich"]
  })
}
