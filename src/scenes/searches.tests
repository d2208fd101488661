// Searches and the supplier filter find every spelling that matches.
import test_tabs { BrowserTab, css }
import server/scenarios { wait }
import ../assemblies { add_assembly }
import ../door { Door }
import ../main { play }
import ../part_lists { add_parts }
import ../plant { part, set_target }

with scenarios, test_tabs

fn search(tab: BrowserTab, typed: Str) {
  tab.type(css("input[type=search]"), typed)
  wait(1s)
}

const unseen_g3 = "G-\u{200b}3"

test "a request from a searched worklist has every spelling, and its letter is then found" {
  play(() => {
    Door { ana, sam, .. } = door.set_up()
    grille = add_assembly(sam, "Grille")
    add_parts(sam, grille, [
      part("G-1", "", "Great Lakes", 1, 50),
      part("G-2", "", "Great  Lakes", 1, 30),
      part(unseen_g3, "", "Great Lakes", 1, 20),
    ])
    set_target(ana, grille, 90)

    tab = ana.open_tab("/owed")
    search(tab, "G-3")
    expect tab.texts(css(".debtor b")) == [unseen_g3]
    for typed in ["Great Lakes", "Great  Lakes"] {
      search(tab, typed)
      expect tab.is_visible("3 statements from 1 supplier, most urgent first")
      tab.click("Ask Great Lakes")
      for number in ["G-1", "G-2", unseen_g3] {
        expect tab.has_text(css(".letter"), "- {number}, valid on Jun 15, 2027")
      }

      tab.click("Cancel")
    }

    tab.click("Record a letter from Great Lakes")
    tab.type("Country for the whole letter (optional)", "Mexico")
    tab.type("Expiry date", "2027-12-31")
    tab.click("Put on file")

    tab.visit("/statements")
    search(tab, "G-3")
    expect tab.texts(css("tbody b")) == [unseen_g3]
    tab.visit("/letters")
    search(tab, "G-3")
    tab.click("Great Lakes")
    search(tab, "G-3")
    expect tab.texts(css("tbody b")) == [unseen_g3]
    tab.visit("/assemblies/{grille}")
    search(tab, "G-3")
    expect tab.texts(css(".parts tbody b")) == [unseen_g3]
  })
}

test "the supplier filter offers each supplier once, and finds all its parts as they're spelled" {
  play(() => {
    Door { sam, id, .. } = door.set_up()
    tab = sam.open_tab("/assemblies/{id}")
    tab.click("Filter by Supplier")
    expect tab.texts(css(".parts label:has(input[type=checkbox])"))
      == ["Acme 3", "Bolt 1", "Elm 1", "Oak 1"]
    tab.click(css(".parts label", text: "Acme 3"))
    expect tab.texts(css(".parts tbody td:nth-child(-n+2)"))
      == ["A-1", "Acme", "A-2", "ACME", "A-3", "Acme"]
  })
}
