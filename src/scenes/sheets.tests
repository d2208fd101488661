// Sheets with stray quotes and harmless rows, from the form through to what's saved.
import test_tabs
import server/scenarios
import ../main { play }
import ../support/door { Door, filed }
import ../support/page_steps { cells, open_assembly, send_import, send_letter }
import ../support/page_texts { figures_on, refusals_on }
import ../support/samples { part }
import ../support/server_calls { listed_parts, on_register }

with scenarios, test_tabs

test "a letter with ditto marks is refused at the first, whatever separates its headings" {
  headings = each("Part number\tDescription\tCountry", "Part number,Description,Country")
  play(() => {
    Door { ana, sam, id } = door.set_up()
    lines: List<Text> = [headings, "A-1\tBracket\tUS", "A-2\t\"\tChina", "A-3\t\"\tMexico"]
    tab = send_letter(ana, lines, none)
    expect filed(ana) == []
    expect refusals_on(tab) == ["Line 3: a quote there seems to join rows."]
    expect figures_on(open_assembly(sam, id))[0] == "15.00%"
  })
}

test "an import is refused if a quote joins its rows, but a description can have two lines" {
  play(() => {
    Door { sam, id, .. } = door.set_up()
    (before, headings) =
      (listed_parts(sam, id), "Part number,Description,Supplier,Quantity,Unit cost")
    tab = send_import(sam, id, [headings, `W-1,"Sport wheel,Acme,1,6`, `W-2,Rim 17",Acme,1,70`])
    expect listed_parts(sam, id) == before
    expect refusals_on(tab) == ["Line 2: a quote there seems to join rows."]

    _ = send_import(sam, id, [headings, `W-1,"Wheel, sport`, `17 in",Acme,1,6`])
    expect listed_parts(sam, id)[6..].map(it => it.details)
      == [part("W-1", "Wheel, sport\n17 in", "Acme", 1, 6)]
  })
}

test "a row that's just a part number takes the whole letter's country, though Country comes first" {
  play(() => {
    Door { ana, sam, id } = door.set_up()
    tab = send_letter(ana, ["Country,Part number", "China,A-1", "A-2"], "Mexico")
    expect refusals_on(tab) == []
    expect filed(ana) == ["A-1: China", "A-2: Mexico"]
    expect figures_on(open_assembly(sam, id)) == ["30.00%", "85.00%", "75%"]
  })
}

test "an import skips rows of empty cells, and still counts their lines" {
  play(() => {
    Door { sam, id, .. } = door.set_up()
    headings = "Part number,Supplier,Quantity,Unit cost"
    tab = send_import(sam, id, [headings, ",,,", "W-1,Acme,1,", ",,,"])
    expect refusals_on(tab)
      == ["Line 3: the unit cost has to be a plain number from 0.0001 to 10000000."]

    _ = send_import(sam, id, [headings, ",,,", "W-1,Acme,1,50", ",,,"])
    expect listed_parts(sam, id)[6..].map(it => it.details) == [part("W-1", "", "Acme", 1, 50)]
  })
}

test "a letter's other columns are ignored, even if they disagree with it, and NA is Namibia" {
  play(() => {
    Door { ana, sam, id } = door.set_up()
    lines: List<Text> = [
      "Part number,Country,Country of origin,Expires,Supplier",
      "A-1,US,China,2027-03-31,Bolt",
      "A-2,NA,,,",
    ]
    _ = send_letter(ana, lines, none)
    expect on_register(ana)[1..]
        .map(it => "{it.supplier} {it.part_number} {it.country} {it.expires}")
      == ["Acme A-1 United States 2027-12-31", "Acme A-2 Namibia 2027-12-31"]
    expect figures_on(open_assembly(sam, id)) == ["30.00%", "85.00%", "75%"]
  })
}

test "an import's Currency column converts nothing, and a point is a decimal point" {
  play(() => {
    Door { sam, id, .. } = door.set_up()
    tab = send_import(sam, id, [
      "Part number|Supplier|Quantity|Unit cost|Currency",
      "W-1|Acme|20|1.250|JPY",
    ])
    expect tab.is_visible("Total $125.00")
      and figures_on(open_assembly(sam, id)) == ["12.00%", "100.00%", "75%"]
  })
}

test "an import takes no pasted row or lone part number, as a letter does, and no repeated heading" {
  headings = "Part number,Supplier,Quantity,Unit cost"
  misfit = "Line 3: a row has a different number of cells than the header."
  (text, refusal) = each(
    ("{headings}\nW-1,Acme,1,5\nW-2\tAcme\t1\t5", misfit),
    ("{headings}\nW-1,Acme,1,5\nW-2", misfit),
    ("{headings},unit cost\nW-1,Acme,1,5,6", "Line 1: two columns have the same name."),
  )
  play(() => {
    Door { sam, id, .. } = door.set_up()
    expect refusals_on(send_import(sam, id, [text])) == [refusal]
    expect listed_parts(sam, id).size == 6
  })
}

test "a wrong cost above a join is reported first, but a letter's unknown country isn't" {
  play(() => {
    Door { ana, sam, id } = door.set_up()
    rows: List<Text> = [
      "Part number,Description,Supplier,Quantity,Unit cost",
      "W-1,x,Acme,1,0",
      `W-2,",Acme,1,6`,
      `W-3,",Acme,1,7`,
    ]
    expect refusals_on(send_import(sam, id, rows))
      == ["Line 2: the unit cost has to be a plain number from 0.0001 to 10000000."]

    lines: List<Text> = [
      "Part number,Description,Country",
      "A-1,x,Narnia",
      `A-2,",China`,
      `A-3,",Mexico`,
    ]
    expect refusals_on(send_letter(ana, lines, none))
      == ["Line 3: a quote there seems to join rows."]
  })
}
