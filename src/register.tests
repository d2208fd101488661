import test_tabs { css }
import server/scenarios { wait }
import ./evidence { day, statement }
import ./main { play }
import ./plant { fill_in_statement, Plant }

test "a statement expires soon from 60 days before its last day" {
  spring = statement("US", "2027-01-01", "2027-04-30")
  days = ["2026-12-31", "2027-01-01", "2027-02-28", "2027-03-01", "2027-04-30", "2027-05-01"]
  expect days.map(today => validity(spring, day(today)))
    is [:upcoming, :in_force, :in_force, :expiring, :expiring, :expired]
}

test "an analyst records, finds and withdraws a statement in the register"
    with scenarios, test_tabs {
  play(() => {
    Plant { ana, sam, .. } = plant.set_up()
    tab = ana.open_tab("/statements")
    tab.click("Record a statement")
    tab.type("Declared by", "Acme")
    tab.type("Part number", "X-1")
    tab.type("Document reference (optional)", "DOC-9")
    fill_in_statement(tab, "Canada", "2027-04-01")
    expect tab.texts(css("tbody tr"))[0]
      == "X-1 DOC-9 Acme Canada Apr 1, 2027 from Mar 1, 2027 Expires soon Mar 1, 2027 by ana Withdraw"
    tab.visit("/statements?search=mexico&sort=expires")
    expect tab.texts(css("tbody b")) == ["LT-904", "FR-2210"]
    tab.click("Withdraw FR-2210")
    tab.type("Reason", "Unsigned")
    tab.click("Withdraw it")
    tab.visit("/statements?filter=validity:withdrawn")
    expect tab.texts(css("tbody b")) == ["FR-2210"] and tab.is_visible("ana: Unsigned")
    expect sam.open_tab("/statements").is_visible("That's only for origin analysts.")
  })
}
