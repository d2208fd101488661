test "a character makes a different name just if it can be seen" {
  for code in 0..0x11_0000 {
    c = Char.of(code) else continue
    is_unseen =
      unicode.is_default_ignorable(c) or (unicode.category(c) is :control and not c.is_space())
    if is_unseen {
      for name in ["{c}Acme Co", "Ac{c}me Co", "Acme {c} Co", "Acme Co{c}{c}"] {
        expect key(name) == key("Acme Co")
      }
    } else if code < 0x1_0000 {
      expect key("A{c}1") != key("A1")
    }
  }
}

test "a name can be seen just if it isn't the same name as an empty one" {
  for code in 0..0x2_0000 { expect_seen_as_keyed(Char.of(code) else continue) }
  for code in 0xe_0000..0xe_1100 { expect_seen_as_keyed(Char.of(code) else continue) }
}

fn expect_seen_as_keyed(c: Char) {
  expect can_be_seen("\u{ad}{c} {c}\u{200b}") == (key("{c}") != key(""))
}

test "every letter matches its other cases, as Turkish writes them too" {
  for code in 0..0x2_0000 {
    name = "a{Char.of(code) else continue}"
    for recased in [
      unicode.upper(name),
      unicode.lower(name),
      unicode.upper(name.replace("i", "İ")),
      unicode.lower(name.replace("I", "ı").replace("İ", "i")),
    ] {
      expect (name, key(recased)) == (name, key(name))
    }
  }
}

// Each has all the ways to write one letter.
const letters: List<List<Text>> = [
  ["i", "I", "İ", "ı", "I\u{307}", "i\u{307}", "ı\u{307}", "İ\u{307}", "I\u{200b}\u{307}"],
  ["í", "Í", "ı\u{301}", "İ\u{301}"],
  ["ị", "Ị", "ı\u{323}", "İ\u{323}"],
  ["î", "Î", "ı\u{302}"],
  ["z", "Z"],
  ["ż", "Ż", "z\u{307}"],
  ["s", "S"],
  ["ş", "Ş", "S\u{327}"],
]

test "two names match just if they have the same letters, and other accents still matter" {
  for i, ways in letters {
    for j, other_ways in letters {
      for (one, other) in ways.flat_map(way => other_ways.map(it => (way, it))) {
        expect (one, other, key("İ{one}k") == key("ı{other}K")) == (one, other, i == j)
      }
    }
  }
}

test "a key that was saved by Unicode's rules alone leads to its name's key" {
  for code in 0..0x2_0000 {
    name = "İ{Char.of(code) else continue}\u{307}"
    expect (name, key(unicode.name_key(name))) == (name, key(name))
  }
}
