// Finds where a sheet's cells begin and end, so that an inch mark needn't be put in quotes.
// csv.repair would allow those too, but it can't split a row at its tabs or say what was in quotes.
import csv { Separator }
import ../../share/naming { can_be_seen }

// Its cells still have any quotes that were around them, and `ending` has the line breaks after it.
pub data RawRow { line: Int, cells: List<Str>, ending: Str }

// This goes for a cell with spaces before its quote too, so that the CSV reader still refuses it.
pub fn is_quoted(cell: Str) -> Bool { cell.find('"') is some(at) and cell[..at].is_blank() }

// With `allows_tabs`, a row that `separator` doesn't split is split at its tabs.
pub fn split(text: Str, separator: Separator, allows_tabs: Bool = false) -> List<RawRow> {
  claim every row in result { joins_none(row.cells, [separator]) }

  var rows = List<RawRow>(), rest = text, line = 1
  while not rest.is_empty() {
    pasted = if allows_tabs { pasted_cells(rest, separator) } else { none }
    (cells, end) = pasted else first_cells(rest, [separator])
    next = rest.bytes.skip(end, line_breaks)
    rows.push(RawRow { line, cells, ending: rest[end..next] })
    line += count(rest[..next], ['\n'])
    rest = rest[next..]
  }

  rows
}

// Only a cell that starts with a quote goes on past a separator or a line's end.
spec fn joins_none(cells: [Str], separators: [u8]) -> Bool {
  every cell in cells {
    is_quoted(cell)
      or every byte in cell.bytes { byte != '\r' and byte != '\n' and not separators.has(byte) }
  }
}

const line_breaks = ascii_set("\r\n")

// Splits the first row at its tabs, unless `separator` would split it further.
fn pasted_cells(text: Str, separator: Separator) -> (List<Str>, Int)? {
  from text

  found = first_cells(text, ['\t', separator])
  if found == first_cells(text, ['\t']) { found } else { none }
}

// Gives the cells of the first row, and where that ends.
fn first_cells(text: Str, separators: [u8]) -> (List<Str>, Int) {
  from text

  claim joins_none(result.0, separators)

  var cells = List<Str>(), at = 0
  loop {
    cell = first_cell(text[at..], separators)
    at += cell.size
    cells.push(cell)
    if at == text.size or line_breaks.has(text[at]) { return (cells, at) }
    at += 1
  }
}

fn first_cell(text: Str, separators: [u8]) -> Str {
  from text

  claim joins_none([result], separators)

  plain = text[..(text.bytes.find_where(byte => ends_cell(byte, separators)) else text.size)]
  if not is_quoted(plain) { return plain }
  var is_open = false
  for at, byte in text.bytes {
    if not is_open and ends_cell(byte, separators) { return text[..at] }
    if byte == '"' { is_open = not is_open }
  }

  text
}

fn ends_cell(byte: u8, separators: [u8]) -> Bool { line_breaks.has(byte) or separators.has(byte) }

// The first row with anything in it.
pub fn headings(rows: [RawRow], separator: Separator) -> read RawRow? {
  rows.first_where(row => not row.is_empty(separator))
}

// ## Rows that a stray quote joins
// `per_row` is how many separators a whole row has, which is as many as the headings have.

// Two rows only make one of the right length if quotes have taken in a whole row's separators.
// `elsewhere` counts those that other quotes in the row have taken in.
pub fn seems_to_join(cell: Str, separators: [u8], per_row: Int, elsewhere: Int = 0) -> Bool {
  has_line_break(cell) and count(cell, separators) + elsewhere >= per_row
}

// The line where a cell starts that seems to join this row to another.
pub fn RawRow.join_line(self, separators: [u8], per_row: Int) -> Int? {
  // Ditto marks that pair up within a line take in the separators between them.
  dittoed = @cells.filter(
    cell => cell.bytes is ['"', next, ..] and separators.has(next) and not has_line_break(cell)
  )
  elsewhere = dittoed.sum(cell => count(cell, separators))

  // The CSV reader has its own words for a quote that's never closed.
  at = try @cells.find_where(
    cell => seems_to_join(cell, separators, per_row, elsewhere) and count(cell, ['"']) % 2 == 0
  )
  @line + @cells[..at].sum(cell => count(cell, ['\n']))
}

fn has_line_break(cell: Str) -> Bool { cell.bytes.find_in(line_breaks) is not none }

fn count(text: Str, wanted: [u8]) -> Int { text.bytes.count(byte => wanted.has(byte)) }

// ## Handing them to the CSV reader

// Gives the same lines as strict CSV, and the rows that a reader will find there. A row of empty
// cells becomes blank lines, which it skips and counts. A mistake is left for it to report.
pub fn as_csv(take rows: List<RawRow>, separator: Separator) -> (Text, List<RawRow>) {
  var text = "", filled = List<RawRow>()
  for row in take rows {
    line = row.as_csv(separator)
    if row.is_empty(separator) {
      text += "\n".repeat(count(line, ['\n'])) + row.ending
    } else {
      text += line + row.ending
      filled.push(row)
    }
  }

  (text, filled)
}

fn RawRow.as_csv(self, separator: Separator) -> Text {
  @cells.map(strict_cell).join("{Char(separator)}")
}

fn RawRow.is_empty(self, separator: Separator) -> Bool {
  if @cells.any(cell => not is_quoted(cell) and can_be_seen(cell)) { return false }
  read = csv.rows(@as_csv(separator), separator) catch _ { return false }
  read.all(cells => not cells.any(cell => can_be_seen(cell)))
}

fn strict_cell(cell: Str) -> Text {
  if is_quoted(cell) or not cell.has('"') { return cell }
  "\"{cell.replace("\"", "\"\"")}\""
}
