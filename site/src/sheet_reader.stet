// Reads the text of a letter or an import into headings and rows. raw_rows.stet finds where the
// cells are. Stet's CSV reader then takes off their quotes, and is the one judge of what's
// malformed.
import csv { Separator }
import text_search
import ../../share/naming
import ./raw_rows { RawRow }

pub data Unreadable { reason: Text }

pub fn at_line(line: Int, problem: Str) -> Unreadable {
  Unreadable { reason: "Line {line}: {problem}." }
}

// A letter's rows may differ in length, and may have tabs whatever its headings have, since the
// form writes commas and a spreadsheet pastes tabs. A list of parts has a cell for each heading in
// every row, and no heading twice.
pub type Kind = letter | parts

// Its text is trimmed, and has lost any ' that kept a spreadsheet from converting it.
pub data Cell { text: Text, was_quoted: Bool }

pub data SheetRow { line: Int, cells: List<Cell> }

// `headings` has each one's key, and is empty if the sheet is. The rows stop short of `mistake`, so
// they're only given out by `read_rows`, which reports it.
pub type Sheet {
  pub readonly headings: List<Text>,
  pub readonly headings_line: Int,
  rows: List<SheetRow>,
  mistake: Unreadable?,
}

// This fails only if the headings can't be read.
pub fn Sheet.new(text: Str, kind: Kind) -> Sheet fails Unreadable {
  separator = separator_of(text, kind)
  var found = raw_rows.split(text, separator, allows_tabs: kind is :letter)
  join = cut_at_join(edit found, separator, kind)
  var sheet = Sheet { headings: [], headings_line: 1, rows: [], mistake: join }
  sheet.fill(found, separator, kind) catch e {
    mistake = at_line(e.line, "{e.kind.message()}")
    if sheet.headings.is_empty() { fail mistake }
    sheet.mistake = mistake
  }

  sheet
}

// Reads each row below the headings that isn't empty. The first that's wrong refuses the sheet,
// whether it's `read_row` that finds it so or not.
pub fn Sheet.read_rows<T: Owned>(self, read_row: fn(SheetRow) -> T fails Unreadable) -> List<T>
    fails Unreadable {
  values = @rows.map(row => read_row(row))
  if @mistake is some(mistake) { fail mistake }
  values
}

// Drops the rows from the first that a stray quote joins, and returns that refusal.
fn cut_at_join(edit rows: List<RawRow>, separator: Separator, kind: Kind) -> Unreadable? {
  top = try raw_rows.headings(rows, separator)
  separators: List<u8> = if kind is :letter { [separator, '\t'] } else { [separator] }
  for at, row in rows {
    line = row.join_line(separators, per_row: top.cells.size - 1) else continue
    refusal = at_line(line, "a quote there seems to join rows")
    if row.line <= top.line { fail refusal }
    rows.truncate(at)
    return refusal
  }

  none
}

// Takes in as much as the CSV reader accepts.
fn Sheet.fill(edit self, take found: List<RawRow>, separator: Separator, kind: Kind) {
  (strict, filled) = raw_rows.as_csv(found, separator)
  var reader = match kind {
    :letter => csv.reader(strict, separator)
    :parts => csv.named_reader(strict, separator)
  }

  if kind is :parts {
    reader.rename_columns(name => naming.key(name))
    @headings = reader.names
  } else if reader.next() {
    @headings = reader.row.map(name => naming.key(name))
  }

  @headings_line = reader.line
  while reader.next() { @rows.push(row_of(reader.row, filled[@rows.size + 1])) }
}

fn row_of(texts: [Text], raw: RawRow) -> SheetRow {
  cells = List.filled_by(texts.size, i => Cell {
    text: csv.unescape_formula(texts[i].trim()),
    was_quoted: raw_rows.is_quoted(raw.cells[i]),
  })

  SheetRow { line: raw.line, cells }
}

// ## Choosing the separator
// The two kinds differ in whether the rows are any guide to it.

fn separator_of(text: Str, kind: Kind) -> Separator {
  match kind {
    :letter => guess_from_headings(text)
    :parts => guess_from_rows(text)
  }
}

// A letter's rows may be lone part numbers or pasted with tabs, which would mislead a guess. With
// no Country there should be just one column, and a guess finds any other so that it's refused.
fn guess_from_headings(text: Str) -> Separator {
  if text.lines().first_where(line => text_search.contains(line, "country")) is some(top) {
    return csv.guess_separator(top)
  }

  if text.has('\t') { '\t' } else { csv.guess_separator(text) }
}

// An import's rows are all like its headings. But cells with line breaks can still mislead a guess,
// so it has to leave Part number as a heading.
fn guess_from_rows(text: Str) -> Separator {
  guess = csv.guess_separator(text)
  choices: List<Separator> = [guess, '\t', ',', ';', '|']
  choices.first_where(separator => {
    top = raw_rows.headings(raw_rows.split(text, separator), separator) else return false
    top.cells.any(name => naming.key(name.replace("\"", "")) == "part number")
  }) else guess
}
