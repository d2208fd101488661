// The form in which an analyst records a supplier's letter.
import calls
import locale
import time { Date }
import widgets/combobox { SearchableSelect }
import widgets/toasts
import ../../share/countries { Country }
import ../../share/letter_lines { count_advice, max_lines }
import ../../share/naming { Name }
import ../../src/letters { Heading }
import ./country_search { countries_matching }
import ./forms { FormButtons, FormDialog, SheetField }
import ./layout { Field }
import ./letter_sheet { UncheckedLine }
import ./wording

// What the form starts with, and the shipping dates that are waiting for the letter.
pub data Start {
  supplier: Text = "",
  lines: List<(Text, Text)> = [],  // Each has a part number and a country.
  valid_from: Date?,
  needed_on: List<Date> = [],
  renewed_id: Text? = none,
}

pub view LetterDialog(start: Start, on.close) {
  var supplier = start.supplier
  var text = if start.lines.is_empty() { "" } else { letter_sheet.write(start.lines) }
  var search = ""

  fn save(heading: Heading, country: Country?) {
    lines = letter_sheet.read(@text, country) catch e { fail calls.invalid(e.reason) }
    _ = await Server.letters.record(heading, lines, start.renewed_id)
    toasts.show("The letter is on file.", kind: :success)
    on.close()
  }

  <FormDialog
    title={if start.renewed_id is none { "Record a letter" } else { "Renew the letter" }}
    on.close={on.close()}
  >
    // allow(unchecked-edit): this adds a letter, and replaces none.
    <form class="letter-form" key={(start.supplier, start.renewed_id)} on.submit={await save(form)}>
      <div class="pair">
        <Field
          label="Declared by"
          name="supplier"
          placeholder="Supplier"
          value={start.supplier}
          on.input={@supplier = value}
          required
        />
        <Field label="Document reference (optional)" name="reference"/>
      </div>
      <div class="pair">
        <Field
          label="First day"
          name="valid_from"
          type="date"
          value={start.valid_from.map(day => "{day}") else ""}
          required
        />
        <Field label="Expiry date" name="expires" type="date" required/>
      </div>
      if not start.needed_on.is_empty() {
        <p class="muted">"It's needed for {wording.dates(start.needed_on)}."</p>
      }
      <div class="labeled">
        <label for="country">"Country for the whole letter (optional)"</label>
        <SearchableSelect
          id="country"
          name="country"
          placeholder="For lines that don't have their own"
          mode={:auto_highlight}
          options={countries_matching(@search)}
          on.search={@search = value}
        />
      </div>
      <SheetField
        text={edit @text}
        placeholder="{letter_sheet.headings.join(", ")}\nFR-2210, Mexico"
      />
      <Preview supplier={@supplier} text={@text}/>
      <FormButtons submit="Put on file" on.cancel={on.close()}/>
    </form>
  </FormDialog>
}

// A mistake isn't reported until the form is sent, since the text may be half typed.
view Preview(supplier: Text, text: Text) {
  live lines = letter_sheet.unchecked_lines(text) catch _ { [] }

  <div class="preview" role="status">
    if not @lines.is_empty() {
      <p>"This letter has {@lines.size.with_noun("line", "lines")}."</p>
      if @lines.size > max_lines {
        <p class="alert warning">{count_advice}</p>
      } else if Name.of(supplier) is some(name) {
        <Unlisted supplier={name} lines={@lines}/>
      }
    }
  </div>
}

view Unlisted(supplier: Name, lines: List<UncheckedLine>) {
  live typed = (supplier, lines.filter_map(line => line.valid_part_number()))
  var asked = @typed
  live found = Server.letters.unlisted(@asked.0, @asked.1)
  live shown = calls.keep_previous(@found)
  live numbers = Set.of((@shown.value else []).map(number => Text(number)))
  live unlisted = lines.filter(line => @numbers.has(line.part_number))

  // The server looks through every assembly, which is too much to do for each key.
  task wait_for_a_pause {
    restart on @typed

    await sleep(300ms)
    @asked = @typed
  }

  if not @unlisted.is_empty() {
    <p class="alert warning unlisted">
      "Check for typos. No assembly lists {locale.list(@unlisted.map(line => "{line.part_number} (line {line.number})"), :disjunction)} from {@asked.0}. You can still put the letter on file."
    </p>
  }
}
