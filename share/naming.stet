// What people call things, and when two spellings mean the same.
import unicode

// A form shows the message that follows each `where`.
pub type Name = Text where is_filled(it, 80), "Enter a name of up to 80 characters."
pub type PartNumber = Text where is_filled(it, 40), "Enter a part number of up to 40 characters."

fn is_filled(text: Str, max_chars: Int) -> Bool {
  not unicode.trim(text).is_empty() and text.char_count() <= max_chars
}

// Ignores case, extra spaces and invisible characters, but nothing else, since "A-12" and "A1-2"
// may be different parts. I, i, İ and ı are one letter, since Turkish pairs them in its own way.
pub fn key(name: Str) -> Text {
  var visible = ""
  for c in name.chars {
    if not is_invisible(c) { visible.push_char(c) }
  }

  folded = unicode.name_key(unicode.words(visible).join(" "))
  if folded.contains("ı") or folded.contains("\u{307}") { with_plain_i(folded) } else { folded }
}

// İ is folded to an i and a dot above, which may have another accent between them.
fn with_plain_i(folded: Str) -> Text {
  var plain = "", is_on_i = false
  for c in unicode.nfd(folded.replace("ı", "i")).chars {
    if unicode.mark_category(c) is none { is_on_i = c == 'i' }
    if not (is_on_i and c == '\u{307}') { plain.push_char(c) }
  }

  unicode.nfc(plain)
}

// Pasted text can carry these, such as a zero-width space, a soft hyphen or a direction mark.
fn is_invisible(c: Char) -> Bool {
  unicode.is_default_ignorable(c) or (unicode.category(c) is :control and not c.is_space())
}

// Whether there's more to it than spaces and invisible characters. The types above can't ask for
// this, since names that were saved without it still have to open.
pub fn can_be_seen(text: Str) -> Bool {
  for c in text.chars {
    if not is_invisible(c) and not "{c}".is_blank() { return true }
  }

  false
}

// One supplier's part, which is what a statement covers.
pub type SourceKey = (Text, Text)

pub fn source_key(supplier: Str, part_number: Str) -> SourceKey {
  (key(supplier), key(part_number))
}

expect source_key(" Düren  GUSS", "ab-1 ") == source_key("düren guss", "AB-1")
expect source_key("Acme", "A-12") != source_key("Acme", "A1-2")
expect Name.of("\u{a0}") is none
