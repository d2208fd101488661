// The form in which a search for a supplier or a part number compares what's typed with what's
// saved. It's made from a name's key, so a search can't tell apart two spellings that match.
import text_search
import unicode
import ./naming

// This ignores accents too.
pub fn form(text: Str) -> Text { form_of_key(naming.key(text)) }

// A key joins each letter to its marks, which would hide the letter from a search for it alone.
pub fn form_of_key(key: Str) -> Text {
  var codes = List<Int>(), apart = ""
  for c in key.chars { unicode.push_nfd_codes(edit codes, c) }
  for code in codes {
    apart.push_char(Char.of(code) else panic("a character is made of characters"))
  }

  unicode.words(text_search.fold(apart)).join(" ")
}

// Each of these has to be in a row's form.
pub fn words(typed: Str) -> List<Text> {
  Set.of(form(typed).words().list().map(it => Text(it))).into_list()
}

// Those of a search's words that have yet to be found.
pub fn not_in(text: Str, wanted: [Text]) -> List<Text> {
  if wanted.is_empty() { return [] }
  searched = form(text)
  wanted.filter(word => not searched.contains(word))
}
