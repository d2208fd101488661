import test_tabs { BrowserTab, css }
import server/scenarios { wait }
import ../door { Door }
import ../evidence { day, Declaration, Heading }
import ../letters { from_acme, lines_of }
import ../main { play }
import ../people { invited }
import ../plant { record_all }
import ../statements { declaration }

with scenarios, test_tabs

fn rows_on(tab: BrowserTab) -> List<Text> { tab.texts(css("tbody tr")) }

fn figures_on(tab: BrowserTab) -> List<Text> { tab.texts(css(".stats dt + dd")) }

test "letters are listed newest first, and found by supplier, reference or part number" {
  play(() => {
    Door { ana, .. } = door.set_up()
    tab = ana.open_tab("/")
    tab.click("Letters")
    expect tab.is_visible("No letters have been recorded yet.")

    from_leon = Heading { ..from_acme("Spring"), supplier: "León", valid_from: day("2027-04-01") }
    _ = ana.send(Server.letters.record(from_leon, lines_of(["L-1"])))
    _ = ana.send(Server.letters.record(from_acme("R-1", "2027-02-28"), lines_of(["A-1", "A-2"])))
    _ = ana.send(Server.letters.record(from_acme("R-2", "2027-04-30"), lines_of(["A-2", "A-3"])))
    tab.click("Record a letter")
    tab.type("Declared by", "Bolt")
    tab.type("Expiry date", "2027-12-31")
    tab.type("Document reference (optional)", "Fax")
    tab.add_file("bolt.csv", "text/csv", "Part number;Country\r\nB-1;ca\r\n")
    tab.type(css("input[type=file]"), "bolt.csv")
    tab.click("Put on file")
    expect rows_on(tab) == [
      "Bolt Fax Dec 31, 2027 from Mar 1, 2027 In force 1 of 1 Mar 1, 2027 by ana",
      "Acme R-2 Apr 30, 2027 from Jan 1, 2027 Expires soon 2 of 2 Mar 1, 2027 by ana",
      "Acme R-1 Feb 28, 2027 from Jan 1, 2027 Expired 2 of 2 Mar 1, 2027 by ana",
      "León Spring Dec 31, 2027 from Apr 1, 2027 Starts later 1 of 1 Mar 1, 2027 by ana",
    ]

    searches: List<(Text, List<Text>)> = [
      ("LEON", ["Spring"]),
      ("r-1", ["R-1"]),
      ("a-2", ["R-2", "R-1"]),
      ("acme a-3", ["R-2"]),
      ("a-1 a-2", ["R-1"]),
      ("bolt a-1", []),
      ("O-1", []),
    ]
    for (search, references) in searches {
      tab.type(css("input[type=search]"), search)
      wait(1s)
      expect tab.texts(css("tbody .row-link + small")) == references
    }
  })
}

test "a line is withdrawn alone, and then the rest of its letter, which opens from the register" {
  play(() => {
    (Door { ana, sam, id }, (ben, _)) = (door.set_up(), invited("ben", :analyst))
    record_all(ana, [Declaration { ..declaration("Bolt", "B-1", "US"), reference: "R-1" }])
    letter_id = ana.send(Server.letters.record(from_acme("R-1"), lines_of(["A-1", "A-2", "A-3"])))
    team = sam.open_tab("/assemblies/{id}")
    expect team.is_visible("Passes") and figures_on(team)[0] == "80.00%"
    expect team.count(css(".fewest-suppliers")) == 0

    tab = ana.open_tab("/statements")
    expect tab.count(css("tbody a")) == 3
    tab.click("Open the letter with A-2")
    expect tab.address() == "/letters/{letter_id}"
    tab.click("Withdraw A-3")
    tab.type("Reason", "Typo")
    tab.click("Withdraw it")
    wait(1h)
    expect figures_on(tab) == ["In force", "Jan 1, 2027", "Dec 31, 2027", "2 of 3"]
    expect figures_on(team)[0] == "70.00%"

    desk = ben.open_tab("/letters")
    desk.click("Acme")
    desk.click("Withdraw letter")
    expect desk.has_text(css("dialog"), "This withdraws its 2 remaining lines.")
    desk.type("Reason", "Forged")
    desk.click("Withdraw it")
    wait(2s)
    expect rows_on(desk) == [
      "A-1 United States Withdrawn ben: Forged Mar 1, 2027, 10:00 AM",
      "A-2 United States Withdrawn ben: Forged Mar 1, 2027, 10:00 AM",
      "A-3 United States Withdrawn ana: Typo Mar 1, 2027, 9:00 AM",
    ]
    expect figures_on(desk) == ["Withdrawn", "Jan 1, 2027", "Dec 31, 2027", "0 of 3"]
    expect figures_on(team)[0] == "40.00%" and not desk.is_visible("Withdraw letter")
    desk.visit("/letters?search=a-3")
    expect rows_on(desk)
      == ["Acme R-1 Dec 31, 2027 from Jan 1, 2027 Withdrawn 0 of 3 Mar 1, 2027 by ana"]
  })
}
