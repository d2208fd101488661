// A name that can't be seen is refused as an empty one is.
import calls { Edit }
import test_tabs { css }
import server/scenarios
import ../account { signed_in }
import ../assemblies
import ../main { play }
import ../part_lists
import ../regions { Region }
import ../statements
import ../support/front_seat { FrontSeat }
import ../support/page_steps { cost_field, fill_in_statement, open_assembly, send_import }
import ../support/samples { declaration, details, part }
import ../support/server_calls {
  add_assembly, add_parts, listed_parts, record_all, set_target, summary_for,
}
import ../teams

with scenarios, test_tabs

const no_name = "Enter a name of up to 80 characters."
const no_number = "Enter a part number of up to 40 characters."

// Each has a supplier, a part number, and what a form says to them.
const unseen_parts: List<(Text, Text, Text)> = [
  ("\u{200b}", "X-1", no_name),
  ("Acme", "\u{ad} \u{200b}", no_number),
]

test "the part form refuses a supplier or a part number that can't be seen" {
  (supplier, number, message) = unseen_parts[each(0..2)]
  play(() => {
    FrontSeat { sam, seat, .. } = front_seat.set_up()
    tab = open_assembly(sam, seat)
    tab.click("New part")
    tab.type("Part number", number)
    tab.type("Supplied by", supplier)
    tab.type(cost_field, "5")
    tab.click("Add part")
    expect listed_parts(sam, seat).size == 9
    expect tab.texts(css("dialog .pair .field-error")) == [message]
  })
}

test "an import with one saves nothing, and names its line" {
  (supplier, number, message) = unseen_parts[each(0..2)]
  play(() => {
    FrontSeat { sam, seat, .. } = front_seat.set_up()
    headings = "Part number,Supplier,Quantity,Unit cost"
    tab = send_import(sam, seat, [headings, "A,Acme,1,2", "{number},{supplier},1,2"])
    expect listed_parts(sam, seat).size == 9
    expect tab.has_text(
      css("dialog"),
      if message == no_name {
        "Line 3: the supplier has to be"
      } else {
        "Line 3: the part number has to be"
      },
    )
  })
}

test "the statement form refuses one" {
  (supplier, number, message) = unseen_parts[each(0..2)]
  play(() => {
    tab = front_seat.set_up().ana.open_tab("/statements")
    tab.click("Record a statement")
    tab.type("Declared by", supplier)
    tab.type("Part number", number)
    fill_in_statement(tab, "Mexico", "2027-12-31")
    expect tab.texts(css("dialog .pair .field-error")) == [message]
  })
}

test "an assembly, a team or a region can't have such a name" {
  name = each("\u{200b}", "\u{ad} \u{200b}")
  play(() => {
    FrontSeat { ana, sam, .. } = front_seat.set_up()
    expect add_assembly(sam, name) fails e and e.message == no_name
    expect signed_in("admin").send(Server.teams.add(name)) fails e and e.message == no_name
    expect ana.send(Server.regions.add(Region { name, countries: ["US"] })) fails e
      and e.message == no_name
  })
}

test "every other call that takes a name refuses one too" {
  name = each("\u{ad}", "\u{200e}\u{a0}\u{7}", "\u{3164}")
  play(() => {
    (FrontSeat { ana, sam, seat }, admin) = (front_seat.set_up(), signed_in("admin"))
    listed = listed_parts(sam, seat)[0]
    for (row, message) in [
      (part("X-1", "", name, 1, 1), no_name),
      (part(name, "", "Acme", 1, 1), no_number),
    ] {
      expect add_parts(sam, seat, [row]) fails e and e.message == message
      expect sam.send(
        Server.part_lists.update(seat, listed.id, Edit.of(listed.details, row))
      ) fails e and e.message == message
    }

    expect sam.send(
      Server.assemblies.update(seat, Edit.of(details("Front seat"), details(name)))
    ) fails e and e.message == no_name
    team = admin.send(Server.teams.list())[0]
    expect admin.send(Server.teams.rename(team.id, Edit.of(team.name, name))) fails e
      and e.message == no_name
    usmca = ana.send(Server.regions.list())[0]
    renaming = Edit.of(usmca.region, Region { name, countries: ["US"] })
    expect ana.send(Server.regions.update(usmca.id, renaming)) fails e and e.message == no_name
    office = admin.open_tab("/people")
    office.click("Invite someone")
    office.type("Their name", name)
    office.type("Their email", "bo@example.com")
    office.click("Invite")
    expect office.is_visible("Enter a name of up to 100 characters.")
    statement_id = ana.send(Server.statements.record(declaration("Acme", "X-1", "US")))
    expect ana.send(Server.statements.withdraw(statement_id, name)) fails e
      and e.message == "Give a reason of up to 200 characters."
  })
}

test "a name that has an invisible character among its letters is accepted, as the name that it looks like" {
  play(() => {
    FrontSeat { ana, sam, .. } = front_seat.set_up()
    id = add_assembly(sam, "Bench")
    add_parts(sam, id, [part("X-1", "", "Ac\u{200b}me", 1, 10)])
    set_target(ana, id, 75)
    record_all(ana, [declaration("Acme", "X-1", "US")])
    expect summary_for(sam, id).verdict is :passes
  })
}
