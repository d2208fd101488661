test "a character makes a different name just if it can be seen" {
  for code in 0..0x11_0000 {
    c = Char.of(code) else continue
    is_unseen =
      unicode.is_default_ignorable(c) or (unicode.category(c) is :control and not c.is_space())
    if is_unseen {
      for name in ["{c}Acme Co", "Ac{c}me Co", "Acme {c} Co", "Acme Co{c}{c}"] {
        expect key(name) == key("Acme Co")
      }
    } else if code < 0x1_0000 {
      expect key("A{c}1") != key("A1")
    }
  }
}

test "a name can be seen just if it isn't the same name as an empty one" {
  for code in 0..0x2_0000 { expect_seen_as_keyed(Char.of(code) else continue) }
  for code in 0xe_0000..0xe_1100 { expect_seen_as_keyed(Char.of(code) else continue) }
}

fn expect_seen_as_keyed(c: Char) {
  expect can_be_seen("\u{ad}{c} {c}\u{200b}") == (key("{c}") != key(""))
}
