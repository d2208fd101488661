const pieces = "aIİıé\u{301}\u{307}ßøйか\u{3099}\u{1112}\u{1161}\u{640}- \t\u{a0}\u{ad}\u{200b}"

fn text_of(picks: [u8]) -> Text {
  var chars = List<Text>()
  for c in pieces.chars { chars.push("{c}") }
  picks.map(pick => chars[Int(pick) % chars.size]).join("")
}

test "whatever is found by ignoring only case and accents is still found" (
  before: [u8; 2],
  middle: [u8; 3],
  after: [u8; 2],
) {
  saved = text_of(before) + text_of(middle) + text_of(after)
  for typed in [text_of(middle), text_search.fold(text_of(middle))] {
    if text_search.contains(saved, typed) {
      expect (saved, typed, Phrase(typed).is_in(saved)) == (saved, typed, true)
    }
  }
}

expect Words(" Great\u{a0} LAKES G-\u{200b}3 great").wanted == ["great", "lakes", "g-3"]
expect not Phrase("G3").is_in("G 3")
expect Phrase("й").is_in("й\u{3099}") and not Phrase("и").is_in("й")

test "words are found in any order and in several texts, but a phrase only in one piece" {
  expect Words("LAKES great").are_all_in("Great Lakes")
    and not Phrase("LAKES great").is_in("Great Lakes")
  var words = Words("lakes G-1")
  expect not words.are_all_in("Great Lakes")
  words.cross_off("Great Lakes")
  expect words.are_all_in("g-1") and not words.is_empty()
  words.cross_off("G-12")
  expect words.is_empty()
}
