// Finds where a sheet's cells begin and end, so that an inch mark needn't be put in quotes.
// csv.repair would allow those too, but it can't split a row at its tabs or say what was in quotes.
import csv { Separator }

// Its cells still have any quotes that were around them, and `ending` has the line breaks after it.
pub data Row { line: Int, cells: List<Str>, ending: Str }

// This goes for a cell with spaces before its quote too, so that the reader still refuses it.
pub fn is_quoted(cell: Str) -> Bool { cell.find('"') is some(at) and cell[..at].is_blank() }

// With `allows_tabs`, a row that `separator` doesn't split is split at its tabs.
pub fn split(text: Str, separator: Separator, allows_tabs: Bool = false) -> List<Row> {
  claim every row in result { joins_none(row.cells, [separator]) }

  var rows = List<Row>(), rest = text, line = 1
  while not rest.is_empty() {
    pasted = if allows_tabs { pasted_cells(rest, separator) } else { none }
    (cells, end) = pasted else first_cells(rest, [separator])
    next = rest.bytes.skip(end, line_breaks)
    rows.push(Row { line, cells, ending: rest[end..next] })
    line += rest[..next].bytes.count(byte => byte == '\n')
    rest = rest[next..]
  }

  rows
}

// Only a cell that starts with a quote goes on past a separator or a line's end.
spec fn joins_none(cells: [Str], separators: [u8]) -> Bool {
  every cell in cells {
    is_quoted(cell)
      or every byte in cell.bytes { byte != '\r' and byte != '\n' and not separators.has(byte) }
  }
}

const line_breaks = ascii_set("\r\n")

// Splits the first row at its tabs, unless `separator` would split it further.
fn pasted_cells(text: Str, separator: Separator) -> (List<Str>, Int)? {
  from text

  found = first_cells(text, ['\t', separator])
  if found == first_cells(text, ['\t']) { found } else { none }
}

// Gives the cells of the first row, and where that ends.
pub fn first_cells(text: Str, separators: [u8]) -> (List<Str>, Int) {
  from text

  claim joins_none(result.0, separators)

  var cells = List<Str>(), at = 0
  loop {
    cell = first_cell(text[at..], separators)
    at += cell.size
    cells.push(cell)
    if at == text.size or line_breaks.has(text[at]) { return (cells, at) }
    at += 1
  }
}

fn first_cell(text: Str, separators: [u8]) -> Str {
  from text

  claim joins_none([result], separators)

  plain = text[..(text.bytes.find_where(byte => ends_cell(byte, separators)) else text.size)]
  if not is_quoted(plain) { return plain }
  var is_open = false
  for at, byte in text.bytes {
    if not is_open and ends_cell(byte, separators) { return text[..at] }
    if byte == '"' { is_open = not is_open }
  }

  text
}

fn ends_cell(byte: u8, separators: [u8]) -> Bool { line_breaks.has(byte) or separators.has(byte) }

// Gives the same lines as strict CSV. A mistake in a quoted cell is left for the reader to report.
pub fn as_csv(rows: [Row], separator: Separator) -> Text {
  between = "{Char(separator)}"
  rows.map(row => row.cells.map(strict_cell).join(between) + row.ending).join("")
}

fn strict_cell(cell: Str) -> Text {
  if is_quoted(cell) or not cell.has('"') { return cell }
  "\"{cell.replace("\"", "\"\"")}\""
}
