// Letters as suppliers write them, from the form through to the register and the door's figures.
import test_tabs { BrowserTab, css }
import server/scenarios { TestClient }
import ../door { Door }
import ../letters { on_register }
import ../main { play }
import ./letter_form { fill_in_letter }

with scenarios, test_tabs

// The letter is from Acme, for all of 2027.
fn form_with(analyst: TestClient, rows: Str, whole_letter: Str?) -> BrowserTab {
  tab = analyst.open_tab("/owed?scope=everything")
  tab.click("Record a letter from Acme")
  fill_in_letter(tab, "2027-12-31", rows, country: whole_letter)
  tab
}

// Leaves out Oak's statement, which the door starts with.
fn filed(analyst: TestClient) -> List<Text> {
  on_register(analyst)[1..].map(it => "{it.part_number}: {it.country}")
}

fn figures(member: TestClient, id: Str) -> List<Text> {
  member.open_tab("/assemblies/{id}").texts(css(".stats dt + dd"))
}

test "USA, mex and PRC are filed under the app's names, and U.S. is then already on file" {
  play(() => {
    Door { ana, sam, id } = door.set_up()
    tab = form_with(ana, "A-1,USA\nA-2,mex\nA-3,PRC", none)
    tab.click("Put on file")
    expect tab.texts(css(".form-error")) == []
    expect filed(ana) == ["A-1: United States", "A-2: Mexico", "A-3: China"]
    expect figures(sam, id) == ["45.00%", "90.00%", "75%"]

    tab.visit("/letters")
    tab.click("Record a letter")
    tab.type("Declared by", "Acme")
    fill_in_letter(tab, "2027-12-31", "A-1,U.S.", country: none)
    tab.click("Put on file")
    expect tab.has_text(css(".form-error"), "Line 2: A-1 is already on file")
    expect filed(ana).size == 3
  })
}

test "a spelling that the app doesn't know refuses the letter, whatever the whole letter's country" {
  play(() => {
    Door { ana, .. } = door.set_up()
    tab = form_with(ana, "", "United States")
    for unknown in ["Korea", "America", "EUR", "N/A"] {
      fill_in_letter(tab, "2027-12-31", "A-1,USA\nA-2,{unknown}")
      tab.click("Put on file")
      expect tab.texts(css(".form-error"))
        == ["Line 3: the app doesn't know the spelling “{unknown}”, but a two-letter code will do."]
      expect filed(ana).is_empty()
    }
  })
}
