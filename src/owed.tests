import test_tabs { css }
import server/scenarios { TestClient, wait }
import ./main { play }
import ./people { invited }
import ./support/door { Door }
import ./support/front_seat { FrontSeat }
import ./support/page_steps { fill_in_statement, open_assembly, search }
import ./support/samples { part }
import ./support/server_calls { add_assembly, add_parts, add_usmca, on_new_team, set_target }

with scenarios, test_tabs

test "the worklist has each statement once, under its supplier, most urgent first" {
  play(() => {
    FrontSeat { ana, sam, .. } = front_seat.set_up()
    add_parts(sam, add_assembly(sam, "Bench", "2027-04-01"), [
      part("mt-031", "Motor", "Dayton Drives", 1, 20),
    ])
    tab = ana.open_tab("/owed")
    expect tab.is_visible("2 statements from 2 suppliers, most urgent first")
    expect tab.texts(css(".debtor h2, .debtor b, .waiting > div")) == [
      "Dayton Drives",
      "mt-031",
      "Bench ships Apr 1, 2027",
      "Front seat ships Jun 15, 2027 Among its fewest",
      "León Hides",
      "LT-904",
      "Front seat ships Jun 15, 2027 Among its fewest",
    ]
    tab.click("Everything owed")
    expect tab.is_visible("5 statements from 4 suppliers, most urgent first")
    expect tab.texts(css(".debtor b")) == ["mt-031", "HT-12", "CL-5", "AB-700", "LT-904"]
    search(tab, "leon")
    expect tab.texts(css(".debtor b")) == ["LT-904"]
    tab.click("Record LT-904")
    fill_in_statement(tab, "Mexico", "2027-12-31")
    expect tab.is_visible("There's nothing to chase here.")
  })
}

test "the third tab has what each assembly's fewest suppliers owe it, and marks those assemblies" {
  play(() => {
    Door { ana, sam, .. } = door.set_up()
    tab = ana.open_tab("/owed")
    expect tab.is_visible("3 statements from 3 suppliers, most urgent first")
    tab.click("Fewest suppliers")
    expect tab.is_visible("4 statements from 2 suppliers, most urgent first")
    expect tab.texts(css(".debtor h2, .debtor b")) == ["Bolt", "B-1", "Acme", "A-1", "A-2", "A-3"]

    // Fir alone settles the hood, so Acme's place on the door doesn't bring in A-4.
    hood = add_assembly(sam, "Hood", "2027-04-01")
    add_parts(sam, hood, [
      part("A-3", "", "Acme", 1, 1), part("A-4", "", "Acme", 1, 1), part("F-1", "", "Fir", 1, 8),
    ])
    set_target(ana, hood, 75)
    wait(3s)
    expect tab.texts(css(".debtor b")) == ["A-3", "A-1", "A-2", "F-1", "B-1"]
    search(tab, "a-3")
    expect tab.texts(css(".waiting > div"))
      == ["Hood ships Apr 1, 2027", "Door ships Jun 15, 2027 Among its fewest suppliers"]
    tab.click("Ask Acme")
    tab.click("Mark as asked")
    expect tab.texts(css(".asked")) == ["Asked Mar 1, 2027"]
  })
}

// Adds an assembly with a target and one part.
fn add_with_one_part(
  analyst: TestClient,
  member: TestClient,
  name: Str,
  ships_on: Str,
  supplier: Str,
) {
  id = add_assembly(member, name, ships_on)
  add_parts(member, id, [part("X-1", "", supplier, 1, 10)])
  set_target(analyst, id, 75)
}

test "what has yet to ship leads, soonest first, and the rest follows, most recent first" {
  scope = each("Could settle a verdict", "Everything owed", "Fewest suppliers")
  play(() => {
    ((ana, _), sam) = (invited("ana", :analyst), on_new_team("sam", "Seating"))
    _ = add_usmca(ana)
    add_with_one_part(ana, sam, "Bench", "2027-03-02", "Acme")
    add_with_one_part(ana, sam, "Stool", "2027-03-05", "Bolt")
    add_with_one_part(ana, sam, "Door", "2027-03-11", "Elm")
    add_with_one_part(ana, sam, "Seat", "2027-06-15", "Dayton")
    wait(24h * 10)
    tab = ana.open_tab("/owed")
    tab.click(scope)
    expect tab.texts(css(".debtor h2")) == ["Elm", "Dayton", "Bolt", "Acme"]
    add_with_one_part(ana, sam, "Roof", "2027-04-01", "Acme")
    wait(3s)
    expect tab.texts(css(".debtor h2")) == ["Elm", "Acme", "Dayton", "Bolt"]
    expect tab.texts(css(".waiting a")) == ["Door", "Roof", "Bench", "Seat", "Stool"]
    tab.click("Ask Acme")
    expect tab.has_text(css(".request"), "X-1, valid on Mar 2, 2027 and Apr 1, 2027")
  })
}

test "an analyst asks a supplier, and the team sees that until something comes back" {
  play(() => {
    FrontSeat { ana, sam, seat } = front_seat.set_up()
    (desk, team) = (ana.open_tab("/owed"), open_assembly(sam, seat))
    desk.click("Ask Dayton Drives")
    desk.click("Copy text")
    expect desk.copied() is some(text) and text.contains("\n- MT-031, valid on Jun 15, 2027\n")
    desk.click("Mark as asked")
    wait(2s)
    expect desk.texts(css(".asked")) == ["Asked Mar 1, 2027", "Not asked yet"]
    expect team.has_text(css(".steps"), "Supplier asked Mar 1, 2027")
    desk.click("Record MT-031")
    fill_in_statement(desk, "Mexico", "2027-04-01")
    wait(2s)
    expect not team.has_text(css(".steps"), "Supplier asked")
    expect sam.send(Server.owed.mark_asked("Acme", ["A-1"])) fails e and e.kind is :forbidden
    expect sam.send(Server.owed.worklist(:everything, "", 1)) fails e and e.kind is :forbidden
  })
}

test "an eleventh supplier is on the second page" {
  play(() => {
    FrontSeat { ana, sam, seat } = front_seat.set_up()
    add_parts(sam, seat, List.filled_by(7, i => part("X", "", "Supplier {i}", 1, 1)))
    second = ana.send(Server.owed.worklist(:everything, "", 2))
    expect second.page_count == 2 and second.debtors.map(it => it.name) == ["Supplier 6"]
  })
}

test "a card with over 1,000 lines comes in pieces, and each is asked for by itself" {
  set_time_limit(2m)
  play(() => {
    ((ana, _), sam) = (invited("ana", :analyst), on_new_team("sam", "Seating"))

    // Each part takes a line for each of the 11 assemblies, so 90 fit on a page.
    rows = List.filled_by(92, i => part("P-{i + 1}", "", "Acme", 1, 1))
    for i in 0..11 { add_parts(sam, add_assembly(sam, "Seat {i}"), rows) }
    add_parts(sam, add_assembly(sam, "Door"), [part("D-1", "", "Elm", 1, 1)])
    first = ana.send(Server.owed.worklist(:everything, "", 1))
    expect first.page_count == 2 and first.debtors.size == 1
    expect first.debtors[0].parts.map(it => it.number) == rows[..90].map(it => it.number)
    expect ana.send(Server.owed.worklist(:everything, "", Int.min_value())) == first
    expect ana.send(Server.owed.worklist(:everything, "", Int.max_value())).debtors.size == 2

    tab = ana.open_tab("/owed?scope=everything&page=2")
    expect tab.is_visible("93 statements from 2 suppliers, most urgent first")
    expect tab.texts(css(".debtor h2, .piece, .debtor b"))
      == ["Acme", "Showing parts 91 to 92 of 92", "P-91", "P-92", "Elm", "D-1"]
    expect tab.count(css(".waiting a")) == 23
    tab.click("Ask Acme")
    expect tab.has_text(css("dialog"), "This asks for parts 91 to 92 of 92.")
    tab.click("Mark as asked")
    expect tab.texts(css(".asked")) == ["Asked Mar 1, 2027", "Asked Mar 1, 2027", "Not asked yet"]
    expect ana.send(Server.owed.worklist(:everything, "", 1)) == first
  })
}
