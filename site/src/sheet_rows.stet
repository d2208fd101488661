// Finds where a sheet's cells begin and end, so that an inch mark needn't be put in quotes.
// csv.repair would allow those too, but it can't split a row at its tabs or say what was in quotes.
import csv { Separator }
import unicode

// `written` still has any quotes that are around it.
pub data Cell { written: Str, is_quoted: Bool }

// `ending` has the line breaks that follow it.
pub data Row { line: Int, cells: List<Cell>, ending: Str }

// With `allows_tabs`, a row that `separator` doesn't split is split at its tabs.
pub fn split(text: Str, separator: Separator, allows_tabs: Bool = false) -> List<Row> {
  var rows = List<Row>(), rest = text, line = 1
  while not rest.is_empty() {
    has_only_tabs = allows_tabs and first_cells(rest, ['\t', separator]) == first_cells(rest, ['\t'])
    (cells, end) = first_cells(rest, [if has_only_tabs { '\t' } else { separator }])
    next = rest.bytes.skip(end, line_breaks)
    rows.push(Row { line, cells, ending: rest[end..next] })
    line += rest[..next].bytes.count(byte => byte == '\n')
    rest = rest[next..]
  }

  rows
}

const line_breaks = ascii_set("\r\n")

// Gives the cells of the first row, and where that ends.
fn first_cells(text: Str, separators: [u8]) -> (List<Cell>, Int) {
  from text

  var cells = List<Cell>(), at = 0
  loop {
    cell = first_cell(text[at..], separators)
    at += cell.written.size
    cells.push(cell)
    if at == text.size or line_breaks.has(text[at]) { return (cells, at) }
    at += 1
  }
}

// A cell with spaces before its quote counts as quoted, so that the reader still refuses it.
fn first_cell(text: Str, separators: [u8]) -> Cell {
  from text

  plain = text[..(text.bytes.find_where(byte => ends_cell(byte, separators)) else text.size)]
  if not unicode.trim(plain).starts_with("\"") { return Cell { written: plain, is_quoted: false } }
  var is_open = false
  for at, byte in text.bytes {
    if byte == '"' { is_open = not is_open }
    if not is_open and ends_cell(byte, separators) {
      return Cell { written: text[..at], is_quoted: true }
    }
  }

  Cell { written: text, is_quoted: true }
}

fn ends_cell(byte: u8, separators: [u8]) -> Bool { line_breaks.has(byte) or separators.has(byte) }

// Gives the same lines as strict CSV. Any mistake in a quoted cell is left for the reader to report.
pub fn as_csv(rows: [Row], separator: Separator) -> Text {
  rows.map(row => row.cells.map(cell => cell.as_csv()).join("{Char(separator)}") + row.ending).join("")
}

fn Cell.as_csv(self) -> Text {
  if @is_quoted or not @written.has('"') { return @written }
  "\"{@written.replace("\"", "\"\"")}\""
}
