// What the fields that choose countries offer.
import text_search
import unicode
import widgets/combobox { Option }
import ../../share/countries { Country }
import ./country_spellings

pub fn country_option(country: Country) -> Option {
  Option { value: country, label: countries.name_of(country) }
}

// Enter picks the first, so that's the country that a letter's line would be filed under. Then come
// the names that begin with what's typed, and then those that only contain it.
pub fn countries_matching(search: Str) -> List<Option> {
  claim if country_spellings.named(search) is some(country) {
    result.first() == some(country_option(country))
  }

  (spelled, typed) = (country_spellings.named(search), text_search.fold(unicode.trim(search)))
  others = countries.names.keys()
    .map(country => country_option(country))
    .filter(option => option.value != spelled and text_search.contains(option.label, typed))
    .sorted_by(option => not text_search.fold(option.label).starts_with(typed))
  if spelled is some(country) { [country_option(country)] + others } else { others }
}

// The same for a MultiSelect, which leaves out the options whose values are `chosen`. Enter would
// then add the next country, so one that's typed again is offered with a value that adds nothing.
pub fn more_countries_matching(search: Str, chosen: [Country]) -> List<Option> {
  claim if country_spellings.named(search) is some(country) {
    result.first() is some(first)
      and first.label == countries.name_of(country)
      and first.value == if chosen.has(country) { "" } else { country }
  }

  var options = countries_matching(search)
  if country_spellings.named(search) is some(country) and chosen.has(country) {
    options[0].value = ""
  }

  options
}
