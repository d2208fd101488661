// The ways in which a supplier's letter may write a country, or a person may type one.
import text_search
import ../../share/countries { Country }
import ../../share/naming

// Each line has a two-letter code, and then another name or the three-letter code of ISO 3166.
// They aren't in share/countries.txt, since that's part of a saved type.
const others: Str = embed "country_spellings.txt"

// By the key of each spelling.
const codes: Map<Text, Country> = {
  var found = Map<Text, Country>()
  for code, name in countries.names {
    found[key(code)] = Country(code)
    found[key(name)] = Country(code)
  }

  for line in others.lines() {
    (code, spelling) = line.cut(' ')
    found[key(spelling else panic("each line has a spelling"))] = Country(code)
  }

  found
}

fn key(spelling: Str) -> Text { text_search.fold(naming.key(spelling)) }

// Ignores case and accents, but never guesses, since a wrong country could pass an assembly.
pub fn named(spelling: Str) -> Country? { codes.get(key(spelling)) }
