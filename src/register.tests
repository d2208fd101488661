import test_tabs { css }
import server/scenarios
import ./letters
import ./main { play }
import ./people { invited }
import ./support/front_seat { FrontSeat }
import ./support/page_steps { fill_in_statement }
import ./support/samples { day, declaration, from_acme, lines_for, statement }
import ./support/server_calls { record_all }

test "a statement expires soon from 60 days before its last day" {
  spring = statement("US", "2027-01-01", "2027-04-30")
  days = ["2026-12-31", "2027-01-01", "2027-02-28", "2027-03-01", "2027-04-30", "2027-05-01"]
  expect days.map(today => validity(spring, day(today)))
    is [:upcoming, :in_force, :in_force, :expiring, :expiring, :expired]
}

test "an analyst records, finds and withdraws a statement in the register"
    with scenarios, test_tabs {
  play(() => {
    FrontSeat { ana, sam, .. } = front_seat.set_up()
    tab = ana.open_tab("/statements")
    tab.click("Record a statement")
    tab.type("Declared by", "Acme")
    tab.type("Part number", "X-1")
    tab.type("Document reference (optional)", "DOC-9")
    fill_in_statement(tab, "Canada", "2027-04-01")
    expect tab.texts(css("tbody tr"))[0]
      == "X-1 DOC-9 Acme Canada Apr 1, 2027 from Mar 1, 2027 Expires soon Mar 1, 2027 by ana Withdraw"
    tab.visit("/statements?search=mexico&sort=expires")
    expect tab.texts(css("tbody b")) == ["LT-904", "FR-2210"]
    tab.click("Withdraw FR-2210")
    tab.type("Reason", "Unsigned")
    tab.click("Withdraw it")
    tab.visit("/statements?filter=validity:withdrawn")
    expect tab.texts(css("tbody b")) == ["FR-2210"] and tab.is_visible("ana: Unsigned")
    expect sam.open_tab("/statements").is_visible("That's only for origin analysts.")
  })
}

test "the register sorts by each column, whatever the spelling, and a tie stays in the order of recording"
    with scenarios {
  play(() => {
    (ana, _) = invited("ana", :analyst)
    record_all(ana, [
      declaration("bolt", "b-1", "US", expires: "2027-02-01"),
      declaration("acme", "C-1", "AX", expires: "2028-01-01"),
      declaration("Bolt", "B-1", "DE", valid_from: "2027-04-01"),
    ])
    id = ana.send(Server.letters.record(from_acme(), lines_for(["d-1", "A-1"], "CN")))
    orders: List<(Text, Text)> = [
      ("", "A-1 d-1 B-1 C-1 b-1"),
      ("part_number", "A-1 b-1 B-1 C-1 d-1"),
      ("-part_number", "d-1 C-1 B-1 b-1 A-1"),
      ("supplier", "C-1 d-1 A-1 b-1 B-1"),
      ("country", "C-1 d-1 A-1 B-1 b-1"),
      ("expires", "b-1 B-1 d-1 A-1 C-1"),
      ("validity", "C-1 d-1 A-1 b-1 B-1"),
    ]
    for (order, numbers) in orders {
      rows = ana.send(Server.register.list(Query { sort: order })).rows
      expect rows.map(it => it.part_number).join(" ") == numbers
    }

    expect ana.send(Server.register.lines_of(id, Query {})).rows.map(it => it.part_number)
      == ["d-1", "A-1"]
  })
}
