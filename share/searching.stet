// The two ways to search for a supplier or a part number. Both compare by way of a name's key, so
// neither can tell apart two spellings that match.
import text_search
import unicode
import ./naming { SourceKey }

// ## Finding what's typed, in one piece

pub type Phrase { form: Text }

pub fn Phrase.new(typed: Str) -> Phrase { Phrase { form: form(typed) } }

pub fn Phrase.is_in(self, text: Str) -> Bool { @form.is_empty() or form(text).contains(@form) }

// The same for text whose key has already been made, which is slow to do.
pub fn Phrase.is_in_key(self, key: Str) -> Bool {
  @form.is_empty() or form_of_key(key).contains(@form)
}

// It may run from a supplier's name into its part number.
pub fn Phrase.is_in_source(self, source: SourceKey) -> Bool {
  @form.is_empty() or @is_in_key("{source.0} {source.1}")
}

// ## Finding each of its words

// Those of a search's words that have yet to be found.
pub type Words { wanted: List<Text> }

pub fn Words.new(typed: Str) -> Words {
  Words { wanted: Set.of(form(typed).words().list().map(it => Text(it))).into_list() }
}

pub fn Words.is_empty(self) -> Bool { @wanted.is_empty() }

pub fn Words.are_all_in(self, text: Str) -> Bool {
  if @is_empty() { return true }
  searched = form(text)
  @wanted.all(word => searched.contains(word))
}

// For words that may be spread over several texts, this drops those that are in one of them.
pub fn Words.cross_off(edit self, text: Str) {
  if @is_empty() { return }
  searched = form(text)
  @wanted.retain(word => not searched.contains(word))
}

// ## The form in which they compare

// This ignores accents too.
fn form(text: Str) -> Text { form_of_key(naming.key(text)) }

// A key joins each letter to its marks, which would hide the letter from a search for it alone.
fn form_of_key(key: Str) -> Text {
  var codes = List<Int>(), apart = ""
  for c in key.chars { unicode.push_nfd_codes(edit codes, c) }
  for code in codes {
    apart.push_char(Char.of(code) else panic("a character is made of characters"))
  }

  unicode.words(text_search.fold(apart)).join(" ")
}
