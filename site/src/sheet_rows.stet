// Finds where a sheet's cells begin and end, so that an inch mark needn't be put in quotes.
// csv.repair would allow those too, but it can't split a row at its tabs or say what was in quotes.
import csv { Separator }
import ../../share/naming { can_be_seen }

pub data Unreadable { reason: Text }

pub fn at_line(line: Int, problem: Str) -> Unreadable {
  Unreadable { reason: "Line {line}: {problem}." }
}

// Its cells still have any quotes that were around them, and `ending` has the line breaks after it.
pub data Row { line: Int, cells: List<Str>, ending: Str }

// This goes for a cell with spaces before its quote too, so that the reader still refuses it.
pub fn is_quoted(cell: Str) -> Bool { cell.find('"') is some(at) and cell[..at].is_blank() }

// With `allows_tabs`, a row that `separator` doesn't split is split at its tabs.
fn split(text: Str, separator: Separator, allows_tabs: Bool = false) -> List<Row> {
  claim every row in result { joins_none(row.cells, [separator]) }

  var rows = List<Row>(), rest = text, line = 1
  while not rest.is_empty() {
    pasted = if allows_tabs { pasted_cells(rest, separator) } else { none }
    (cells, end) = pasted else first_cells(rest, [separator])
    next = rest.bytes.skip(end, line_breaks)
    rows.push(Row { line, cells, ending: rest[end..next] })
    line += count(rest[..next], ['\n'])
    rest = rest[next..]
  }

  rows
}

// Only a cell that starts with a quote goes on past a separator or a line's end.
spec fn joins_none(cells: [Str], separators: [u8]) -> Bool {
  every cell in cells {
    is_quoted(cell)
      or every byte in cell.bytes { byte != '\r' and byte != '\n' and not separators.has(byte) }
  }
}

const line_breaks = ascii_set("\r\n")

// Splits the first row at its tabs, unless `separator` would split it further.
fn pasted_cells(text: Str, separator: Separator) -> (List<Str>, Int)? {
  from text

  found = first_cells(text, ['\t', separator])
  if found == first_cells(text, ['\t']) { found } else { none }
}

// Gives the cells of the first row, and where that ends.
fn first_cells(text: Str, separators: [u8]) -> (List<Str>, Int) {
  from text

  claim joins_none(result.0, separators)

  var cells = List<Str>(), at = 0
  loop {
    cell = first_cell(text[at..], separators)
    at += cell.size
    cells.push(cell)
    if at == text.size or line_breaks.has(text[at]) { return (cells, at) }
    at += 1
  }
}

fn first_cell(text: Str, separators: [u8]) -> Str {
  from text

  claim joins_none([result], separators)

  plain = text[..(text.bytes.find_where(byte => ends_cell(byte, separators)) else text.size)]
  if not is_quoted(plain) { return plain }
  var is_open = false
  for at, byte in text.bytes {
    if not is_open and ends_cell(byte, separators) { return text[..at] }
    if byte == '"' { is_open = not is_open }
  }

  text
}

fn ends_cell(byte: u8, separators: [u8]) -> Bool { line_breaks.has(byte) or separators.has(byte) }

// The first row with anything in it.
pub fn headings(text: Str, separator: Separator) -> Row? {
  from text

  split(text, separator).first_where(row => not row.is_empty(separator))
}

// ## Rows that a stray quote joins

// Its rows stop short of the first that has a join, so that a mistake above that is found first.
pub data Sheet { rows: List<Row>, join_line: Int? }

pub fn Sheet.new(text: Str, separator: Separator, allows_tabs: Bool = false) -> Sheet {
  rows = split(text, separator, allows_tabs)
  top = rows.first_where(row => not row.is_empty(separator))
    else return Sheet { rows, join_line: none }
  separators: List<u8> = if allows_tabs { [separator, '\t'] } else { [separator] }
  for at, row in rows {
    join_line = row.join_line(separators, top.cells.size - 1) else continue
    if row.line <= top.line { fail joined_at(join_line) }
    return Sheet { rows: rows[..at], join_line }
  }

  Sheet { rows, join_line: none }
}

// Call this once its rows have been read.
pub fn Sheet.check_is_whole(self) {
  if @join_line is some(line) { fail joined_at(line) }
}

fn joined_at(line: Int) -> Unreadable { at_line(line, "a quote there seems to join rows") }

// Two rows only make one of the right length if quotes have taken in a whole row's separators.
// Ditto marks that pair up within a line can take in some of them.
fn Row.join_line(self, separators: [u8], per_row: Int) -> Int? {
  dittoed = @cells.filter(
    cell => cell.bytes is ['"', next, ..] and separators.has(next) and not has_line_break(cell)
  )
  rest = per_row - dittoed.sum(cell => count(cell, separators))

  // The reader has its own words for a quote that's never closed.
  at = try @cells.find_where(
    cell => seems_to_join(cell, separators, rest) and count(cell, ['"']) % 2 == 0
  )
  @line + @cells[..at].sum(cell => count(cell, ['\n']))
}

pub fn seems_to_join(cell: Str, separators: [u8], per_row: Int) -> Bool {
  has_line_break(cell) and count(cell, separators) >= per_row
}

fn has_line_break(cell: Str) -> Bool { cell.bytes.find_in(line_breaks) is not none }

fn count(text: Str, wanted: [u8]) -> Int { text.bytes.count(byte => wanted.has(byte)) }

// ## Handing them to the reader

// Gives the same lines as strict CSV. A row of empty cells becomes blank lines, which the reader
// skips and counts. A mistake in a quoted cell is left for the reader to report.
pub fn Sheet.as_csv(self, separator: Separator) -> Text {
  @rows
    .map(row => {
      line = row.as_csv(separator)
      if row.is_empty(separator) {
        "\n".repeat(count(line, ['\n'])) + row.ending
      } else {
        line + row.ending
      }
    })
    .join("")
}

fn Row.as_csv(self, separator: Separator) -> Text {
  @cells.map(strict_cell).join("{Char(separator)}")
}

fn Row.is_empty(self, separator: Separator) -> Bool {
  read = csv.rows(@as_csv(separator), separator) catch _ { return false }
  read.all(cells => not cells.any(cell => can_be_seen(cell)))
}

fn strict_cell(cell: Str) -> Text {
  if is_quoted(cell) or not cell.has('"') { return cell }
  "\"{cell.replace("\"", "\"\"")}\""
}
