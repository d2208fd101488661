// The three fields that choose countries, through to the register and the door's figures.
import test_tabs { BrowserTab, css }
import server/scenarios
import ../main { play }
import ../support/door { Door, filed }
import ../support/page_steps { open_assembly, open_letter_form }
import ../support/page_texts { figures_on }

with scenarios, test_tabs

const of_statement = "Country of origin"
const of_letter = "Country for the whole letter (optional)"
const of_region = "Countries"

fn pick(tab: BrowserTab, field: Str, typed: Str) {
  tab.type(field, typed)
  tab.press("enter")
}

test "CAN and usa, each with Enter, file statements from Canada and the United States" {
  play(() => {
    Door { ana, sam, id } = door.set_up()
    tab = ana.open_tab("/statements")
    for (part_number, typed) in [("A-1", "CAN"), ("A-2", "usa")] {
      tab.click("Record a statement")
      tab.type("Declared by", "Acme")
      tab.type("Part number", part_number)
      pick(tab, of_statement, typed)
      tab.type("First day", "2027-01-01")
      tab.type("Expiry date", "2027-12-31")
      tab.click("Put on file")
      expect tab.count(css("dialog")) == 0
    }

    expect filed(ana) == ["A-1: Canada", "A-2: United States"]
    expect figures_on(open_assembly(sam, id)) == ["30.00%", "85.00%", "75%"]
  })
}

test "PRC and Enter for the whole letter files its line from China" {
  play(() => {
    Door { ana, sam, id } = door.set_up()
    tab = open_letter_form(ana, "A-3,", none)
    pick(tab, of_letter, "PRC")
    tab.click("Put on file")
    expect filed(ana) == ["A-3: China"]
    expect figures_on(open_assembly(sam, id)) == ["15.00%", "90.00%", "75%"]
  })
}

test "a region gets the countries whose codes were typed, even if one is typed twice" {
  codes = each("USA MEX CAN", "USA MEX CAN CAN us")
  play(() => {
    tab = door.set_up().ana.open_tab("/regions")
    tab.click("New region")
    tab.type("Name", "USMCA")
    for code in codes.words() { pick(tab, of_region, code) }
    tab.press("tab")
    tab.click("Add region")
    expect tab.texts(css(".region p")) == ["Mexico, United States", "Canada, Mexico, United States"]
  })
}

test "each field offers the same countries, and a region's leads with one that it already has" {
  (address, opener, field) = each(
    ("/statements", "Record a statement", of_statement),
    ("/letters", "Record a letter", of_letter),
    ("/regions", "New region", of_region),
    ("/regions", "Edit North", of_region),
  )
  play(() => {
    tab = door.set_up().ana.open_tab(address)
    tab.click(opener)
    for (typed, expected) in [
      ("UK", "United Kingdom, Ukraine"),
      ("KOR", "South Korea, North Korea"),
      (" ind ", "India, Indonesia, British Indian Ocean Territory"),
      ("ger", "Germany, Algeria, Niger, Nigeria"),
      ("MEX", "Mexico"),
      ("U.S.", "United States"),
      ("United States", "United States, United States Minor Outlying Islands"),
      ("EUR", ""),
    ] {
      tab.type(field, typed)
      expect tab.texts(css("[role=option]")).join(", ") == expected
    }
  })
}
