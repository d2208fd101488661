import test_tabs { css }
import server/scenarios { wait }
import ../main { play }
import ../support/door { Door }
import ../support/page_steps { open_assembly }
import ../support/page_texts { statements_on, suppliers_on }
import ../support/samples { declaration, part }
import ../support/server_calls { add_parts, record_all, set_target }

with scenarios, test_tabs

const acme =
  "Acme 3 parts A-1 $15.00 A-2 $15.00 A-3 $10.00 to 55.00% adds $40.00 Can't pass without it"

test "the fewest suppliers are listed beside the fewest statements, and each has its own trial" {
  play(() => {
    Door { sam, id, .. } = door.set_up()
    tab = open_assembly(sam, id)
    expect statements_on(tab) == ["B-1", "E-1", "A-1"]
    expect suppliers_on(tab) == [acme, "Bolt 1 part B-1 $25.00 to 80.00% adds $25.00 Try without"]

    tab.click("Try without Bolt")
    without_bolt = suppliers_on(tab)
    expect without_bolt
      == [acme, "Elm 1 part E-1 $20.00 to 75.00% adds $20.00 Can't pass without it"]
    expect tab.texts(css(".trial p")) == ["Trying it without Bolt."]
    expect statements_on(tab) == ["B-1", "E-1", "A-1"]

    tab.click("Try without E-1")
    expect statements_on(tab) == ["B-1", "A-1", "A-2", "A-3"] and suppliers_on(tab) == without_bolt
    tab.click(css(".fewest-suppliers .trial button"))
    expect suppliers_on(tab)[1].starts_with("Bolt") and statements_on(tab).size == 4
  })
}

test "a supplier is needed once the rest fall short, and a tie goes to the one that's listed first" {
  play(() => {
    Door { ana, sam, id } = door.set_up()
    set_target(ana, id, 75.01)
    tab = open_assembly(sam, id)
    expect suppliers_on(tab)
      == [acme, "Bolt 1 part B-1 $25.00 to 80.00% adds $25.00 Can't pass without it"]

    set_target(ana, id, 75)
    add_parts(sam, id, [part("B-1", "", "Bolt", 1, 22.5), part("E-1", "", "Elm", 1, 22.5)])
    wait(2s)
    expect suppliers_on(tab) == [acme, "Bolt 1 part B-1 $22.50 to 77.50% adds $22.50 Try without"]
  })
}

test "a trial without a supplier follows the statements that come back while it's open" {
  play(() => {
    Door { ana, sam, id } = door.set_up()
    tab = open_assembly(sam, id)
    tab.click("Try without Bolt")
    record_all(ana, [declaration("Elm", "E-1", "CN")])
    wait(2s)
    expect tab.is_visible("The other suppliers wouldn't reach the target.")

    record_all(ana, [declaration("Bolt", "B-1", "US"), declaration("Acme", "A-1", "US")])
    wait(2s)
    expect suppliers_on(tab)
      == ["ACME 2 parts A-2 $15.00 A-3 $10.00 to 80.00% adds $25.00 Can't pass without it"]
    expect not tab.is_visible("Start over")

    record_all(ana, [declaration("Acme", "A-2", "CN")])
    wait(2s)
    expect tab.is_visible("Out of reach") and tab.count(css(".fewest-suppliers")) == 0
  })
}
