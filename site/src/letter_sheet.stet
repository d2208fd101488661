// Reads a letter's lines from a spreadsheet's cells or a CSV file, and writes them for the form.
import csv
import text_search
import ../../share/countries { Country }
import ../../share/letter_lines { count_advice, LetterLine, max_lines }
import ../../share/naming { can_be_seen, PartNumber }
import ./country_spellings
import ./sheet_rows { at_line, Sheet, Unreadable }

pub const headings: List<Text> = ["Part number", "Country"]

// A line's cells, before they've been checked. It's mixed if its part number has a tab that wasn't
// in quotes, since what follows that may be its country.
pub data Row { line: Int, part_number: Text, country: Text, is_mixed: Bool }

pub fn read(text: Str, whole_letter: Country?) -> List<LetterLine> fails Unreadable {
  claim if succeeds { result.size == rows(text).size }
  claim if succeeds {
    every i, row in rows(text) {
      not row.is_mixed
        and result[i].part_number == row.part_number
        and result[i].country == country_of(row, whole_letter)
    }
  }

  found = rows(text)
  if not (1 <= found.size <= max_lines) { fail Unreadable { reason: count_advice } }
  found.map(row => LetterLine {
    number: row.line,
    part_number: row.valid_number() else fail at_line(row.line, row.number_problem()),
    country: country_of(row, whole_letter),
  })
}

pub fn Row.valid_number(self) -> PartNumber? {
  if can_be_seen(@part_number) and not @is_mixed { PartNumber.of(@part_number) } else { none }
}

fn Row.number_problem(self) -> Text {
  if @is_mixed { return "the row mixes tabs with another separator" }
  "the part number has to be 1 to 40 characters"
}

// ## Countries

// A country that isn't known never falls back on the whole letter's.
fn country_of(row: Row, whole_letter: Country?) -> Country {
  spec declared = if can_be_seen(row.country) {
    country_spellings.named(row.country)
  } else {
    whole_letter
  }

  claim if succeeds { declared == some(result) } else { declared is none }

  if not can_be_seen(row.country) {
    return whole_letter
      else fail at_line(row.line, "it has no country, and none is chosen for the whole letter")
  }

  country_spellings.named(row.country) else fail at_line(
    row.line,
    "the app doesn't know the spelling “{row.country}”, but a two-letter code will do",
  )
}

// ## Cells

// Leaves out the headings and any empty rows.
pub fn rows(text: Str) -> List<Row> fails Unreadable {
  read_rows(text) catch csv.ParseError(e) { fail at_line(e.line, "{e.kind.message()}") }
}

fn read_rows(text: Str) -> List<Row> {
  separator = separator_of(text)

  // The form writes commas, and a spreadsheet pastes tabs.
  sheet = Sheet(text, separator, allows_tabs: true)
  strict = sheet.as_csv(separator)
  var reader = csv.reader(strict, separator), found = List<Row>()
  if not reader.next() { return [] }
  names = reader.row.map(name => naming.key(name))
  number_at = column(names, "part number", reader.line)

  // Beside any other column, a missing Country may only be misnamed, and its lines would all be
  // given the whole letter's.
  country_at = if names.size == 1 { none } else { some(column(names, "country", reader.line)) }
  quoted_lines = Set.of(
    sheet.rows
      .filter(row => sheet_rows.is_quoted(row.cells.get(place(row.cells.size, number_at)) else ""))
      .map(row => row.line)
  )
  while reader.next() {
    // A part number may stand alone. In any other row of the wrong length, a cell is out of place.
    is_alone = reader.row.size == 1
    if not is_alone and reader.row.size != names.size {
      fail at_line(reader.line, "it doesn't have one cell for each heading")
    }

    part_number = cell(reader.row, place(reader.row.size, number_at))
    found.push(Row {
      line: reader.line,
      part_number,
      country: if is_alone { "" } else { cell(reader.row, country_at) },
      is_mixed: part_number.has('\t') and not quoted_lines.has(reader.line),
    })
  }

  sheet.check_is_whole()
  found
}

// Where a row has its part number, which is first if it stands alone.
fn place(cell_count: Int, number_at: Int) -> Int {
  if cell_count == 1 { 0 } else { number_at }
}

// Rows that are only a part number would mislead a guess from the whole text.
fn separator_of(text: Str) -> csv.Separator {
  if text.lines().first_where(line => text_search.contains(line, "country")) is some(top) {
    return csv.guess_separator(top)
  }

  if text.has('\t') { '\t' } else { csv.guess_separator(text) }
}

fn column(names: [Text], heading: Str, line: Int) -> Int {
  if names.count(name => name == heading) > 1 {
    fail at_line(line, "two columns have the heading “{heading}”")
  }

  names.find_where(name => name == heading)
    else fail at_line(line, "no column has the heading “{heading}”")
}

fn cell(row: [Text], at: Int?) -> Text {
  text = row.get(at else return "") else return ""
  csv.unescape_formula(text.trim())
}

// Takes each line's part number and country, and gives what `read` would make them from.
pub fn write(lines: [(Text, Text)]) -> Text {
  var sheet = csv.Writer.for_people(',', [], :lf)
  sheet.write_row(headings)
  for (part_number, country) in lines { sheet.write_row([readable(part_number.trim()), country]) }
  sheet.take_text()
}

// Where a line break would get the letter refused, a space names the same part.
fn readable(part_number: Str) -> Text {
  if not sheet_rows.seems_to_join(part_number, [',', '\t'], headings.size - 1) {
    return part_number
  }

  part_number.replace("\r", " ").replace("\n", " ")
}
