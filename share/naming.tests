test "a character makes a different name just if it can be seen" {
  for code in 0..0x11_0000 {
    c = Char.of(code) else continue
    is_unseen =
      unicode.is_default_ignorable(c) or (unicode.category(c) is :control and not c.is_space())
    if is_unseen {
      for name in ["{c}Acme Co", "Ac{c}me Co", "Acme {c} Co", "Acme Co{c}{c}"] {
        expect key(name) == key("Acme Co")
      }
    } else if code < 0x1_0000 {
      expect key("A{c}1") != key("A1")
    }
  }
}
