fn first_offered(typed: Str) -> Text? { countries_matching(typed).first()?.value }

// Enter picks the first option.
test "every country comes first for its own name and its own code, however they're typed" {
  for code, name in countries.names {
    for typed in [name, name.upper_ascii(), text_search.fold(name), code, code.lower_ascii()] {
      expect first_offered(typed) == code and first_offered(" {typed} ") == code
    }
  }
}
