import test_tabs { css }
import server/scenarios { wait }
import ../main { play }
import ../support/door { Door }
import ../support/page_steps { cells, fill_in_letter, open_assembly }
import ../support/page_texts { figures_on, refusals_on }
import ../support/samples { declaration }
import ../support/server_calls { marked_parts, on_register, record_all }

with scenarios, test_tabs

test "a card opens the form with its parts, and the form counts lines and points out typos" {
  play(() => {
    Door { ana, sam, id } = door.set_up()
    tab = ana.open_tab("/owed")
    tab.click("Record a letter from Acme")
    expect tab.value(cells) == "Part number,Country\nA-1,\n"
    tab.click("Cancel")
    tab.click("Fewest suppliers")
    tab.click("Ask Acme")
    tab.click("Mark as asked")
    expect marked_parts(sam, id) == ["A-1", "A-2", "A-3"]

    tab.click("Record a letter from Acme")
    expect tab.value("Declared by") == "Acme" and tab.value("First day") == "2027-03-01"
    expect tab.value(cells) == "Part number,Country\nA-1,\nA-2,\nA-3,\n"
    expect tab.texts(css(".preview p")) == ["This letter has 3 lines."]
    fill_in_letter(tab, "2027-06-14", "A-1,\nA-2,mx\n,\nA-3,China\nA-9,")
    expect tab.texts(css(".preview p")) == [
      "This letter has 4 lines.",
      "Check for typos. No assembly lists A-9 (line 6) from Acme. You can still put the letter on file.",
    ]

    tab.type("Declared by", "bolt")
    wait(1s)
    expect tab.has_text(
      css(".unlisted"),
      "A-1 (line 2), A-2 (line 3), A-3 (line 5), or A-9 (line 6)",
    )
    tab.type("Declared by", "Acme")
    tab.click("Put on file")
    expect tab.count(css("dialog")) == 0 and marked_parts(sam, id).is_empty()
    expect on_register(ana)[1..].map(it => "{it.part_number} {it.country} {it.expires}") == [
      "A-1 United States 2027-06-14",
      "A-2 Mexico 2027-06-14",
      "A-3 China 2027-06-14",
      "A-9 United States 2027-06-14",
    ]
    expect figures_on(open_assembly(sam, id)) == ["15.00%", "100.00%", "75%"]
  })
}

test "a refusal saves nothing, and keeps what was typed" {
  play(() => {
    Door { ana, .. } = door.set_up()
    record_all(ana, [declaration("Acme", "A-2", "US"), declaration("Acme", "A-3", "CN")])
    tab = ana.open_tab("/owed?scope=everything")
    tab.click("Record a letter from Acme")
    tab.type("Expiry date", "2027-12-31")
    tab.click("Put on file")
    expect tab.is_visible("Line 2: it has no country, and none is chosen for the whole letter.")

    tab.type("Document reference (optional)", "R-1")
    for (expires, rows, refusal) in [
      ("2026-12-31", "A-1,", "A letter can't expire before it begins."),
      (
        "2027-12-31",
        "A-1,US\nA-4,Narnia",
        "Line 3: the app doesn't know the spelling “Narnia”, but a two-letter code will do.",
      ),
      ("2027-12-31", "A-1,\n\nA-2,\nA-3,\na-1,", "Line 6: a-1 is repeated from line 2."),
    ] {
      fill_in_letter(tab, expires, rows)
      tab.click("Put on file")
      expect tab.has_text(css("dialog"), refusal) and on_register(ana).size == 3
      expect tab.value(cells) == "Part number,Country\n{rows}"
      expect tab.value("Expiry date") == expires
      expect tab.value("Document reference (optional)") == "R-1"
      expect tab.value("Country for the whole letter (optional)") == "United States"
    }
  })
}

test "a letter whose reply is lost is saved once" {
  play(() => {
    Door { ana, .. } = door.set_up()
    tab = ana.open_tab("/owed")
    tab.click("Record a letter from Acme")
    fill_in_letter(tab, "2027-12-31", "A-1,\nA-2,")
    tab.set_network(:lost_reply(1))
    tab.click("Put on file")
    wait(20s)
    expect tab.count(css("dialog")) == 0 and on_register(ana).size == 3
  })
}

test "the form takes 1,000 lines, and no more" {
  set_time_limit(2m)
  play(() => {
    Door { ana, .. } = door.set_up()
    tab = ana.open_tab("/letters")
    tab.click("Record a letter")
    tab.type("Declared by", "Acme")
    rows = List.filled_by(1001, i => "A-{i + 1},")
    fill_in_letter(tab, "2027-12-31", rows.join("\n"))
    tab.click("Put on file")
    expect refusals_on(tab) == ["A letter has to have from 1 to 1,000 lines."]

    fill_in_letter(tab, "2027-12-31", rows[..1000].join("\n"))
    expect tab.is_visible("This letter has 1,000 lines.")
    expect tab.has_text(css(".unlisted"), "No assembly lists A-4 (line 5), A-5 (line 6)")
    tab.click("Put on file")
    expect tab.has_text(css("tbody tr"), "1,000 of 1,000")
  })
}

test "the form looks for unlisted parts once the typing pauses" {
  set_time_limit(2m)
  play(() => {
    Door { ana, .. } = door.set_up()
    tab = ana.open_tab("/owed")
    tab.click("Record a letter from Acme")

    // A scene fails if the page sends 1,000 requests at once, as it would with one for each key.
    tab.type(cells, "Part number\n{"A-1\n".repeat(400)}A-9")
    wait(1s)
    expect tab.has_text(css(".unlisted"), "No assembly lists A-9 (line 402) from Acme.")
  })
}
