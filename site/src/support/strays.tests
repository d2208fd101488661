// Stray quotes, for the tests of both kinds of sheet.

// What someone who isn't thinking of CSV may do to a cell.
pub table Stray | opens_cell: Bool {
  plain         | false
  inch_mark     | false
  ditto         | true
  unclosed      | true
}

pub fn Stray.on(self, text: Str) -> Text {
  match self {
    :plain => text
    :inch_mark => "{text}\""
    :ditto => "\""
    :unclosed => "\"{text}"
  }
}
