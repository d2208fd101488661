import test_tabs { BrowserTab, css }
import server/scenarios { wait }
import ../evidence { Declaration, Heading }
import ../letters
import ../main { play }
import ../people { invited }
import ../support/door { Door }
import ../support/page_steps { cells, fill_in_letter, open_assembly, search }
import ../support/page_texts { figures_on, letter_facts_on, suppliers_on }
import ../support/samples { day, declaration, from_acme, lines_for }
import ../support/server_calls { on_register, record_all }

with scenarios, test_tabs

fn rows_on(tab: BrowserTab) -> List<Text> { tab.texts(css("tbody tr")) }

test "letters are listed newest first, and found by supplier, reference or part number" {
  play(() => {
    Door { ana, .. } = door.set_up()
    tab = ana.open_tab("/")
    tab.click("Letters")
    expect tab.is_visible("No letters have been recorded yet.")

    from_leon = Heading { ..from_acme("Spring"), supplier: "León", valid_from: day("2027-04-01") }
    _ = ana.send(Server.letters.record(from_leon, lines_for(["L-1"])))
    _ = ana.send(Server.letters.record(from_acme("R-1", "2027-02-28"), lines_for(["A-1", "A-2"])))
    _ = ana.send(Server.letters.record(from_acme("R-2", "2027-04-30"), lines_for(["A-2", "A-3"])))
    tab.click("Record a letter")
    tab.type("Declared by", "Bolt")
    tab.type("Expiry date", "2027-12-31")
    tab.type("Document reference (optional)", "Fax")
    tab.add_file("bolt.csv", "text/csv", "Part number;Country\r\nB-1;ca\r\n")
    tab.type(css("input[type=file]"), "bolt.csv")
    tab.click("Put on file")
    expect rows_on(tab) == [
      "Bolt Fax Dec 31, 2027 from Mar 1, 2027 In force 1 of 1 Mar 1, 2027 by ana",
      "Acme R-2 Apr 30, 2027 from Jan 1, 2027 Expires soon 2 of 2 Mar 1, 2027 by ana",
      "Acme R-1 Feb 28, 2027 from Jan 1, 2027 Expired 2 of 2 Mar 1, 2027 by ana",
      "León Spring Dec 31, 2027 from Apr 1, 2027 Starts later 1 of 1 Mar 1, 2027 by ana",
    ]

    searches: List<(Text, List<Text>)> = [
      ("LEON", ["Spring"]),
      ("r-1", ["R-1"]),
      ("a-2", ["R-2", "R-1"]),
      ("acme a-3", ["R-2"]),
      ("a-1 a-2", ["R-1"]),
      ("bolt a-1", []),
      ("O-1", []),
    ]
    for (typed, references) in searches {
      search(tab, typed)
      expect tab.texts(css("tbody .row-link + small")) == references
    }
  })
}

test "a line is withdrawn alone, and then the rest of its letter, which opens from the register" {
  play(() => {
    (Door { ana, sam, id }, (ben, _)) = (door.set_up(), invited("ben", :analyst))
    record_all(ana, [Declaration { ..declaration("Bolt", "B-1", "US"), reference: "R-1" }])
    letter_id = ana.send(Server.letters.record(from_acme("R-1"), lines_for(["A-1", "A-2", "A-3"])))
    team = open_assembly(sam, id)
    expect team.is_visible("Passes") and figures_on(team)[0] == "80.00%"
    expect team.count(css(".fewest-suppliers")) == 0

    tab = ana.open_tab("/statements")
    expect tab.count(css("tbody a")) == 3
    tab.click("Open the letter with A-2")
    expect tab.address() == "/letters/{letter_id}"
    tab.click("Withdraw A-3")
    tab.type("Reason", "Typo")
    tab.click("Withdraw it")
    wait(1h)
    expect letter_facts_on(tab) == ["In force", "Jan 1, 2027", "Dec 31, 2027", "2 of 3"]
    expect figures_on(team)[0] == "70.00%"
    tab.click("Renew")
    expect tab.value(cells) == "Part number,Country\nA-1,United States\nA-2,United States\n"
    tab.click("Cancel")

    desk = ben.open_tab("/letters")
    desk.click("Acme")
    desk.click("Withdraw letter")
    expect desk.has_text(css("dialog"), "This withdraws its 2 remaining lines.")
    desk.type("Reason", "Forged")
    desk.click("Withdraw it")
    wait(2s)
    expect rows_on(desk) == [
      "A-1 United States Withdrawn ben: Forged Mar 1, 2027, 10:00 AM",
      "A-2 United States Withdrawn ben: Forged Mar 1, 2027, 10:00 AM",
      "A-3 United States Withdrawn ana: Typo Mar 1, 2027, 9:00 AM",
    ]
    expect letter_facts_on(desk) == ["Withdrawn", "Jan 1, 2027", "Dec 31, 2027", "0 of 3"]
    expect figures_on(team)[0] == "40.00%" and not desk.is_visible("Withdraw letter")
    expect not desk.is_visible("Renew")
    desk.visit("/letters?search=a-3")
    expect rows_on(desk)
      == ["Acme R-1 Dec 31, 2027 from Jan 1, 2027 Withdrawn 0 of 3 Mar 1, 2027 by ana"]
  })
}

test "renewing offers the same lines from the day after, and leaves the old letter alone" {
  play(() => {
    Door { ana, sam, id } = door.set_up()
    lines =
      lines_for(["A-1"]) + lines_for(["A-2"], "MX") + lines_for(["A-3"], "CN") + lines_for(["A-9"])
    letter_id = ana.send(Server.letters.record(from_acme("R-1", "2027-06-14"), lines))
    before = on_register(ana)
    tab = ana.open_tab("/letters/{letter_id}")
    tab.click("Renew")
    expect ["Declared by", "First day", "Expiry date", "Document reference (optional)"].map(
      label => tab.value(label)
    ) == ["Acme", "2027-06-15", "", ""]
    expect tab.value(cells)
      == "Part number,Country\nA-1,United States\nA-2,Mexico\nA-3,China\nA-9,United States\n"
    tab.type("Expiry date", "2027-12-31")
    tab.click("Put on file")
    tab.click("All letters")
    expect rows_on(tab) == [
      "Acme Dec 31, 2027 from Jun 15, 2027 Starts later 4 of 4 Mar 1, 2027 by ana",
      "Acme R-1 Jun 14, 2027 from Jan 1, 2027 In force 4 of 4 Mar 1, 2027 by ana",
    ]
    expect on_register(ana)[..5] == before

    team = open_assembly(sam, id)
    expect figures_on(team) == ["45.00%", "90.00%", "75%"]
    expect suppliers_on(team) == [
      "Bolt 1 part B-1 $25.00 to 70.00% adds $25.00 Can't pass without it",
      "Elm 1 part E-1 $20.00 to 90.00% adds $20.00 Can't pass without it",
    ]
  })
}

test "all of a renewal can be edited, but it's refused once its letter has been withdrawn" {
  play(() => {
    (ana, _) = invited("ana", :analyst)
    id = ana.send(Server.letters.record(from_acme(expires: "9999-12-31"), lines_for(["A-1"])))
    tab = ana.open_tab("/letters/{id}")
    for number in ["B-1", "B-2"] {
      tab.click("Renew")
      expect tab.value("First day") == ""
      tab.type("Declared by", "Bolt")
      fill_in_letter(tab, "2027-12-31", "{number},")
      if number == "B-2" { ana.send(Server.letters.withdraw(id, "Forged")) }
      wait(3s)
      tab.click("Put on file")
    }

    expect tab.has_text(css("dialog"), "That letter has already been withdrawn.")
    expect tab.value(cells) == "Part number,Country\nB-2,"
    expect on_register(ana).map(it => "{it.supplier} {it.part_number}") == ["Acme A-1", "Bolt B-1"]
    expect ana.send(Server.letters.renewal(id)) fails e and e.kind is :invalid
  })
}
