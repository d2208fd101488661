const pieces = "aIİıé\u{301}\u{307}ßøйか\u{3099}\u{1112}\u{1161}\u{640}- \t\u{a0}\u{ad}\u{200b}"

fn text_of(picks: [u8]) -> Text {
  var chars = List<Text>()
  for c in pieces.chars { chars.push("{c}") }
  picks.map(pick => chars[Int(pick) % chars.size]).join("")
}

test "whatever is found by ignoring only case and accents is still found" (
  before: [u8; 2],
  middle: [u8; 3],
  after: [u8; 2],
) {
  saved = text_of(before) + text_of(middle) + text_of(after)
  for typed in [text_of(middle), text_search.fold(text_of(middle))] {
    if text_search.contains(saved, typed) {
      expect (saved, typed, form(saved).contains(form(typed))) == (saved, typed, true)
    }
  }
}

expect words(" Great\u{a0} LAKES G-\u{200b}3 great") == ["great", "lakes", "g-3"]
expect not form("G 3").contains(form("G3"))
expect form("й\u{3099}").contains(form("й")) and not form("й").contains(form("и"))
