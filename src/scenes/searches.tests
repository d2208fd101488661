// Searches and the supplier filter find every spelling that matches.
import calls { Seen }
import test_tabs { css }
import extra/data_table { Query }
import server/scenarios { wait }
import ../../share/naming
import ../evidence { Heading }
import ../letter_list
import ../letters
import ../main { play }
import ../owed
import ../part_lists
import ../register
import ../support/door { Door }
import ../support/front_seat
import ../support/page_steps { open_assembly, search }
import ../support/samples { from_acme, lines_for, part }
import ../support/server_calls { add_assembly, add_parts, listed_parts, set_target }

with scenarios, test_tabs

const unseen_g3 = "G-\u{200b}3"

test "a request from a searched worklist has every spelling, and its letter is then found" {
  play(() => {
    Door { ana, sam, .. } = door.set_up()
    grille = add_assembly(sam, "Grille")
    add_parts(sam, grille, [
      part("G-1", "", "Great Lakes", 1, 50),
      part("G-2", "", "Great  Lakes", 1, 30),
      part(unseen_g3, "", "Great Lakes", 1, 20),
    ])
    set_target(ana, grille, 90)

    tab = ana.open_tab("/owed")
    search(tab, "G-3")
    expect tab.texts(css(".debtor b")) == [unseen_g3]
    for typed in ["Great Lakes", "Great  Lakes"] {
      search(tab, typed)
      expect tab.is_visible("3 statements from 1 supplier, most urgent first")
      tab.click("Ask Great Lakes")
      for number in ["G-1", "G-2", unseen_g3] {
        expect tab.has_text(css(".request"), "- {number}, valid on Jun 15, 2027")
      }

      tab.click("Cancel")
    }

    tab.click("Record a letter from Great Lakes")
    tab.type("Country for the whole letter (optional)", "Mexico")
    tab.type("Expiry date", "2027-12-31")
    tab.click("Put on file")

    tab.visit("/statements")
    search(tab, "G-3")
    expect tab.texts(css("tbody b")) == [unseen_g3]
    tab.visit("/letters")
    search(tab, "G-3")
    tab.click("Great Lakes")
    search(tab, "G-3")
    expect tab.texts(css("tbody b")) == [unseen_g3]
    tab.visit("/assemblies/{grille}")
    search(tab, "G-3")
    expect tab.texts(css(".parts tbody b")) == [unseen_g3]
  })
}

test "the supplier filter offers each supplier once, and finds all its parts as they're spelled" {
  play(() => {
    Door { sam, id, .. } = door.set_up()
    tab = open_assembly(sam, id)
    tab.click("Filter by Supplier")
    expect tab.texts(css(".parts label:has(input[type=checkbox])"))
      == ["Acme 3", "Bolt 1", "Elm 1", "Oak 1"]
    tab.click(css(".parts label", text: "Acme 3"))
    expect tab.texts(css(".parts tbody td:nth-child(-n+2)"))
      == ["A-1", "Acme", "A-2", "ACME", "A-3", "Acme"]

    // The choice outlasts the part whose spelling it was offered under.
    sam.send(Server.part_lists.remove(id, Seen.of(listed_parts(sam, id)[1])))
    wait(3s)
    expect tab.texts(css(".parts tbody .two-lines > b")) == ["A-2", "A-3"]
    expect tab.texts(css(".parts label:has(input[type=checkbox])"))[0] == "ACME 2"
  })
}

test "a search of the parts can have words from a description and a statement too" {
  play(() => {
    tab = front_seat.set_up().sam.open_tab("/")
    tab.click("Front seat")
    searches: List<(Text, List<Text>)> = [
      ("motor DAY\u{200b}TON missing", ["MT-031"]),
      ("ontario", ["TR-550", "CL-5"]),
      ("ontario motor", []),
      ("142", []),
    ]
    for (typed, numbers) in searches {
      search(tab, typed)
      expect tab.texts(css(".parts tbody .two-lines > b")) == numbers
      expect tab.value(css("input[type=search]")) == typed
    }
  })
}

// Between them, these differ in each way that matching ignores.
const spellings: List<Text> = [
  "Işık Größe",
  "IŞIK GRÖSSE",
  " İşİk  \u{a0}größe ",
  "Is\u{327}ık\tGro\u{308}ße",
  "I\u{200b}şı\u{7}k \u{200e} Gr\u{2060}ö\u{feff}ße",
]

test "every search finds a supplier or a part number, however it was saved and however it's typed" {
  set_time_limit(2m)
  (saved, is_supplier) = (spellings[each(0..spellings.size)], each(true, false))
  expect naming.key(saved) == naming.key(spellings[0])
  (supplier, number) = if is_supplier { (saved, "X-1") } else { ("Fir", saved) }
  play(() => {
    Door { ana, sam, id } = door.set_up()
    add_parts(sam, id, [part(number, "", supplier, 1, 5)])

    // The letter has run out by the shipping date, so the part is still owed.
    heading = Heading { ..from_acme(expires: "2027-01-31"), supplier }
    letter_id = ana.send(Server.letters.record(heading, lines_for([number])))
    (tab, form) = (open_assembly(sam, id), open_assembly(sam, id))
    form.click("New part")
    for typed in spellings + ["isik grosse", "k grö", "Işık Kleine"] {
      query = Query { search: typed }
      search(tab, typed)
      form.type("Supplied by", typed)
      counts = [
        ana.send(Server.owed.worklist(:everything, typed, 1)).part_count,
        ana.send(Server.register.list(query)).total,
        ana.send(Server.letter_list.search(query)).total,
        ana.send(Server.register.lines_of(letter_id, query)).total,
        tab.count(css(".parts tbody .two-lines > b")),
      ]
      expected = if typed == "Işık Kleine" { 0 } else { 1 }
      expect (typed, counts) == (typed, [expected; 5])
      expect form.count(css("[role=option]")) == if is_supplier { expected } else { 0 }
    }
  })
}
