import test_tabs { css }
import server/scenarios { wait }
import ./assemblies { add_assembly }
import ./main { play }
import ./part_lists { add_parts }
import ./plant { fill_in_statement, part, Plant }

with scenarios, test_tabs

test "the worklist has each statement once, under its supplier, most urgent first" {
  play(() => {
    Plant { ana, sam, .. } = plant.set_up()
    add_parts(sam, add_assembly(sam, "Bench", "2027-04-01"), [
      part("mt-031", "Motor", "Dayton Drives", 1, 20),
    ])
    tab = ana.open_tab("/owed")
    expect tab.is_visible("2 statements from 2 suppliers, most urgent first")
    expect tab.texts(css(".debtor h2, .debtor b, .waiting > div")) == [
      "Dayton Drives",
      "mt-031",
      "Bench ships Apr 1, 2027",
      "Front seat ships Jun 15, 2027 Among its fewest",
      "León Hides",
      "LT-904",
      "Front seat ships Jun 15, 2027 Among its fewest",
    ]
    tab.click("Everything owed")
    expect tab.is_visible("5 statements from 4 suppliers, most urgent first")
    expect tab.texts(css(".debtor b")) == ["mt-031", "HT-12", "CL-5", "AB-700", "LT-904"]
    tab.type("Supplier or part", "leon")
    wait(1s)
    expect tab.texts(css(".debtor b")) == ["LT-904"]
    tab.click("Record LT-904")
    fill_in_statement(tab, "Mexico", "2027-12-31")
    expect tab.is_visible("There's nothing to chase here.")
  })
}

test "an analyst asks a supplier, and the team sees that until something comes back" {
  play(() => {
    Plant { ana, sam, seat } = plant.set_up()
    (desk, team) = (ana.open_tab("/owed"), sam.open_tab("/assemblies/{seat}"))
    desk.click("Ask Dayton Drives")
    desk.click("Copy text")
    expect desk.copied() is some(text) and text.contains("\n- MT-031, valid on Jun 15, 2027\n")
    desk.click("Mark as asked")
    wait(2s)
    expect desk.texts(css(".asked")) == ["Asked Mar 1, 2027", "Not asked yet"]
    expect team.has_text(css(".steps"), "Supplier asked Mar 1, 2027")
    desk.click("Record MT-031")
    fill_in_statement(desk, "Mexico", "2027-04-01")
    wait(2s)
    expect not team.has_text(css(".steps"), "Supplier asked")
    expect sam.send(Server.owed.mark_asked("Acme", ["A-1"])) fails e and e.kind is :forbidden
    expect sam.send(Server.owed.worklist(:everything, "", 1)) fails e and e.kind is :forbidden
  })
}

test "an eleventh supplier is on the second page" {
  play(() => {
    Plant { ana, sam, seat } = plant.set_up()
    add_parts(sam, seat, List.filled_by(7, i => part("X", "", "Supplier {i}", 1, 1)))
    second = ana.send(Server.owed.worklist(:everything, "", 2))
    expect second.page_count == 2 and second.debtors.map(it => it.name) == ["Supplier 6"]
  })
}
