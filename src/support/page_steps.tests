// What people do on the page.
import test_tabs { BrowserTab, css }
import server/scenarios { TestClient, wait }

pub fn open_assembly(person: TestClient, id: Str) -> BrowserTab {
  person.open_tab("/assemblies/{id}")
}

pub fn search(tab: BrowserTab, typed: Str) {
  tab.type(css("input[type=search]"), typed)
  wait(1s)
}

pub fn fill_in_statement(tab: BrowserTab, country: Str, expires: Str) {
  tab.type("Country of origin", country)
  tab.type("Expiry date", expires)
  tab.click("Put on file")
}

// ## An assembly's screen

pub const carry_box = "Use this unit cost in the team's other assemblies too"
pub const cost_field = "Unit cost (USD)"

pub fn change_shipping_date(tab: BrowserTab, ships_on: Str) {
  tab.click("Edit details")
  tab.type("Shipping date", ships_on)
  tab.click("Save")
}

pub fn begin_editing(tab: BrowserTab, number: Str) {
  tab.click("Actions for {number}")
  tab.click("Edit part")
}

// Edits a part with the box ticked. Each entry is a field's label, and what's typed there.
pub fn carry_by_form(tab: BrowserTab, number: Str, entries: [(Str, Str)]) {
  begin_editing(tab, number)
  for (label, text) in entries { tab.type(label, text) }
  tab.click(carry_box)
  tab.click("Save")
}

// ## Sheets

pub const cells = "Cells from a spreadsheet, with their headings"

// `lines` begin with the headings. They're typed, unless `is_pasted`.
pub fn send_import(
  member: TestClient,
  id: Str,
  lines: [Text],
  is_pasted: Bool = false,
) -> BrowserTab {
  tab = open_assembly(member, id)
  tab.click("Import")
  if is_pasted { tab.paste(cells, lines.join("\n")) } else { tab.type(cells, lines.join("\n")) }
  submit_import(tab)
  tab
}

pub fn submit_import(tab: BrowserTab) { tab.click(css("dialog .primary")) }

// This is from the start of 2027.
pub fn fill_in_letter(tab: BrowserTab, expires: Str, rows: Str, country: Str? = "United States") {
  tab.type("First day", "2027-01-01")
  tab.type("Expiry date", expires)
  if country is some(name) { tab.type("Country for the whole letter (optional)", name) }
  tab.type(cells, "")
  tab.paste(cells, "Part number,Country\n{rows}")
  wait(1s)
}

// The letter is from Acme, for all of 2027.
pub fn open_letter_form(analyst: TestClient, rows: Str, whole_letter: Str?) -> BrowserTab {
  tab = analyst.open_tab("/owed?scope=everything")
  tab.click("Record a letter from Acme")
  fill_in_letter(tab, "2027-12-31", rows, country: whole_letter)
  tab
}

// The letter is from Acme, for all of 2027, and `lines` begin with its headings.
pub fn send_letter(analyst: TestClient, lines: [Text], whole_letter: Str?) -> BrowserTab {
  tab = open_letter_form(analyst, "", whole_letter)
  tab.type(cells, lines.join("\n"))
  tab.click("Put on file")
  tab
}
