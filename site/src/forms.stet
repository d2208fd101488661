// The pieces that forms share.
import calls
import text_search
import unicode
import uploads { FileButton }
import widgets/combobox { Option }
import widgets/dialog
import ../../share/countries { Country }
import ./country_spellings

// A click outside doesn't close this, since it may hold a lot of typing.
pub view FormDialog(title: Str, on.close, children: view()) {
  <dialog.AlertDialog class="form-dialog" aria-label={title} on.close={on.close()}>
    <h2>{title}</h2>
    children()
  </dialog.AlertDialog>
}

pub view FormButtons(submit: Str, on.cancel) {
  <footer>
    <button type="button" on.click={on.cancel()}>"Cancel"</button>
    <button class="primary">{submit}</button>
  </footer>
}

// Cells that are pasted from a spreadsheet, or loaded from a file.
pub view SheetField(edit text: Text, placeholder: Str) {
  fn load(file: File) {
    @text = await Files.read_text(file)
      else fail calls.invalid("That file can't be read. Save it as “CSV UTF-8”.")
  }

  <label for="cells">"Cells from a spreadsheet, with their headings"</label>
  <textarea
    id="cells"
    class="cells"
    placeholder={placeholder}
    value={edit @text}
    required
  ></textarea>
  <FileButton
    accept=".csv,.tsv,.txt"
    multiple={false}
    on.files={for file in value { await load(file) }}
  >
    "Or choose a CSV file"
  </FileButton>
}

pub fn matching(options: [Option], search: Str) -> List<Option> {
  options.filter(option => text_search.contains(option.label, search))
}

pub fn country_option(country: Country) -> Option {
  Option { value: country, label: countries.name_of(country) }
}

// Enter picks the first, so that's the country that a letter's line would be filed under. Then come
// the names that begin with what's typed, and then those that only contain it.
pub fn countries_matching(search: Str) -> List<Option> {
  claim if country_spellings.named(search) is some(country) {
    result.first() == some(country_option(country))
  }

  (spelled, typed) = (country_spellings.named(search), text_search.fold(unicode.trim(search)))
  others = countries.names.keys()
    .map(country => country_option(country))
    .filter(option => option.value != spelled and text_search.contains(option.label, typed))
    .sorted_by(option => not text_search.fold(option.label).starts_with(typed))
  if spelled is some(country) { [country_option(country)] + others } else { others }
}

// The same for a MultiSelect, which leaves out the options whose values are `chosen`. Enter would
// then add the next country, so one that's typed again is offered with a value that adds nothing.
pub fn more_countries_matching(search: Str, chosen: [Country]) -> List<Option> {
  claim if country_spellings.named(search) is some(country) {
    result.first() is some(first)
      and first.label == countries.name_of(country)
      and first.value == if chosen.has(country) { "" } else { country }
  }

  var options = countries_matching(search)
  if country_spellings.named(search) is some(country) and chosen.has(country) {
    options[0].value = ""
  }

  options
}
