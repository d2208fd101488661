// Letters as suppliers write them, from the form through to the register and the door's figures.
import test_tabs { css }
import server/scenarios
import ../main { play }
import ../support/door { Door, filed }
import ../support/page_steps { cells, fill_in_letter, open_assembly, open_letter_form }
import ../support/page_texts { figures_on, refusals_on }

with scenarios, test_tabs

test "USA, mex and PRC are filed under the app's names, and U.S. is then already on file" {
  play(() => {
    Door { ana, sam, id } = door.set_up()
    tab = open_letter_form(ana, "A-1,USA\nA-2,mex\nA-3,PRC", none)
    tab.click("Put on file")
    expect refusals_on(tab) == []
    expect filed(ana) == ["A-1: United States", "A-2: Mexico", "A-3: China"]
    expect figures_on(open_assembly(sam, id)) == ["45.00%", "90.00%", "75%"]

    tab.visit("/letters")
    tab.click("Record a letter")
    tab.type("Declared by", "Acme")
    fill_in_letter(tab, "2027-12-31", "A-1,U.S.", country: none)
    tab.click("Put on file")
    expect tab.has_text(css(".form-error"), "Line 2: A-1 is already on file")
    expect filed(ana).size == 3
  })
}

test "a spelling that the app doesn't know refuses the letter, whatever the whole letter's country" {
  play(() => {
    Door { ana, .. } = door.set_up()
    tab = open_letter_form(ana, "", "United States")
    for unknown in ["Korea", "America", "EUR", "N/A"] {
      fill_in_letter(tab, "2027-12-31", "A-1,USA\nA-2,{unknown}")
      tab.click("Put on file")
      expect refusals_on(tab)
        == ["Line 3: the app doesn't know the spelling “{unknown}”, but a two-letter code will do."]
      expect filed(ana).is_empty()
    }
  })
}

test "cells that are pasted under the form's own heading are split at their tabs" {
  play(() => {
    Door { ana, sam, id } = door.set_up()
    rows = "A-1\t\nA-2\tMexico\nA-3\tChina"
    tab = open_letter_form(ana, rows, none)
    preview = tab.texts(css(".preview p"))
    tab.click("Put on file")
    expect tab.is_visible("Line 2: it has no country, and none is chosen for the whole letter.")

    fill_in_letter(tab, "2027-12-31", rows)
    tab.click("Put on file")
    expect filed(ana) == ["A-1: United States", "A-2: Mexico", "A-3: China"]
    expect preview == ["This letter has 3 lines."]
    expect figures_on(open_assembly(sam, id)) == ["45.00%", "90.00%", "75%"]
  })
}

test "pasted rows may be mixed with others, whose part numbers keep a semicolon or a quoted tab" {
  play(() => {
    Door { ana, sam, id } = door.set_up()
    tab = open_letter_form(ana, "A-1,\tUS\nA-2\tCAN\nA-3,\nB;1\n\"C\t9\"", "Mexico")
    tab.click("Put on file")
    expect filed(ana)
      == ["A-1: United States", "A-2: Canada", "A-3: Mexico", "B;1: Mexico", "C\t9: Mexico"]
    expect figures_on(open_assembly(sam, id)) == ["40.00%", "85.00%", "75%"]
  })
}

test "a row that's split at its tabs is refused as any other would be" {
  play(() => {
    Door { ana, .. } = door.set_up()
    tab = open_letter_form(ana, "", "United States")
    for (text, refusal) in [
      ("Part number,Country\nA-1,\nA-1\tChina", "Line 3: A-1 is repeated from line 2."),
      ("Part number,Country\nA-3\tx\tChina", "Line 2: it doesn't have one cell for each heading."),
      ("Part number,Country\n\tChina", "Line 2: the part number has to be 1 to 40 characters."),
      ("Part number\nA-3\tChina", "Line 2: it doesn't have one cell for each heading."),
    ] {
      tab.type(cells, "")
      tab.paste(cells, text)
      tab.click("Put on file")
      expect filed(ana) == [] and tab.has_text(css(".form-error"), refusal)
    }
  })
}

test "inch marks stay in their part numbers, and the form counts and checks those lines" {
  play(() => {
    Door { ana, sam, id } = door.set_up()
    tab = open_letter_form(ana, "H 3/8\"\tChina\nA-2\tChina\nH 1/2\",MEX", "United States")
    expect tab.texts(css(".preview p")) == [
      "This letter has 3 lines.",
      `Check for typos. No assembly lists H 3/8" (line 2) or H 1/2" (line 4) from Acme. You can still put the letter on file.`,
    ]
    tab.click("Put on file")
    expect filed(ana) == [`H 3/8": China`, "A-2: China", `H 1/2": Mexico`]
    expect figures_on(open_assembly(sam, id)) == ["15.00%", "85.00%", "75%"]
  })
}

test "a letter is refused if a cell starts with a quote and isn't all in quotes" {
  play(() => {
    Door { ana, .. } = door.set_up()
    tab = open_letter_form(ana, "", "United States")
    for (row, refusal) in [
      (`"A"1,US`, "Line 2: there's text after a cell's closing quote."),
      (` "A-1",US`, "Line 2: an unquoted cell contains a quote."),
    ] {
      fill_in_letter(tab, "2027-12-31", row)
      tab.click("Put on file")
      expect refusals_on(tab) == [refusal] and filed(ana) == []
    }
  })
}

test "a row with cells pasted in front of its comma is refused" {
  play(() => {
    Door { ana, .. } = door.set_up()
    tab = open_letter_form(ana, "", "United States")
    for row in ["A-3\tChina,", "A-3\tChina,US"] {
      fill_in_letter(tab, "2027-12-31", "A-1,\n{row}")
      preview = tab.texts(css(".preview p"))
      tab.click("Put on file")
      expect filed(ana) == []
      expect refusals_on(tab) == ["Line 3: the row mixes tabs with another separator."]
      expect preview == ["This letter has 2 lines."]
    }
  })
}

test "a tab at a cell's end is dropped, and one in quotes is kept, through a renewal too" {
  play(() => {
    Door { ana, sam, id } = door.set_up()
    tab = open_letter_form(ana, "A-1\t,US\nA-2,\tMEX\n\"A,1\"\tChina\n\"C\t9\",US", none)
    tab.click("Put on file")
    lines: List<Text> = ["A-1: United States", "A-2: Mexico", "A,1: China", "C\t9: United States"]
    expect filed(ana) == lines
    expect figures_on(open_assembly(sam, id)) == ["45.00%", "100.00%", "75%"]

    tab.visit("/letters")
    tab.click("Acme")
    tab.click("Renew")
    tab.type("Expiry date", "2028-12-31")
    tab.click("Put on file")
    expect filed(ana) == lines + lines
  })
}

test "the longest letter can have an inch mark in every pasted row" {
  set_time_limit(2m)
  play(() => {
    Door { ana, .. } = door.set_up()
    rows = List.filled_by(1000, i => "{"車".repeat(36)}{i.zero_pad(3)}\"\tChina")
    tab = open_letter_form(ana, rows.join("\n"), none)
    expect tab.is_visible("This letter has 1,000 lines.")
    tab.click("Put on file")
    tab.visit("/letters")
    expect tab.has_text(css("tbody tr"), "1,000 of 1,000")
  })
}
