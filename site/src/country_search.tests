import unicode
import ./support/spellings { accepted }

fn offered(typed: Str) -> List<Text> { countries_matching(typed).map(option => option.label) }

// Enter picks the first option.
test "every country comes first for each spelling that a letter accepts, however it's typed" {
  for (spelling, code) in accepted() {
    expected = Option { value: code, label: countries.name_of(code) }
    for typed in [spelling, unicode.upper(spelling), text_search.fold(spelling)] {
      for padded in [typed, " {typed} ", "\u{a0}{typed}\t"] {
        expect (padded, countries_matching(padded).first()) == (padded, some(expected))
      }
    }
  }
}

test "the country that's spelled is followed by names that begin with it, and then by the rest" {
  expect offered("CAN") == [
    "Canada",
    "American Samoa",
    "Central African Republic",
    "Dominican Republic",
    "Vatican City",
  ]
  expect offered("UK") == ["United Kingdom", "Ukraine"]
  expect offered("KOR") == ["South Korea", "North Korea"]
  expect offered("Korea") == ["North Korea", "South Korea"]
  expect offered(" ind ") == ["India", "Indonesia", "British Indian Ocean Territory"]
  expect offered("ger") == ["Germany", "Algeria", "Niger", "Nigeria"]
  expect offered("\u{a0}GÉR\u{a0}") == offered("ger")
  expect offered("MEX") == ["Mexico"] and offered("EUR") == []
  expect offered(each("", " ")) == countries.names.values()
}

test "any piece of a spelling offers those three groups, with no country twice" (
  which: u16,
  from: u8,
  length: u8,
) {
  spellings = accepted().map(it => (text_search.fold(it.0), countries.name_of(it.1)))
  whole = spellings[Int(which) % spellings.size].0
  typed = whole[Int(from) % whole.size..].first_bytes(Int(length) % 6 + 1)
  (piece, names) = (typed.trim(), countries.names.values())
  var expected = Set.of(spellings.filter(it => it.0 == piece).map(it => it.1))
  for name in names.filter(it => text_search.fold(it).starts_with(piece)) { _ = expected.add(name) }
  for name in names.filter(it => text_search.fold(it).contains(piece)) { _ = expected.add(name) }
  expect offered(typed) == expected.keys()
}
