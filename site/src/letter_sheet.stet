// Reads a letter's lines from a spreadsheet's cells or a CSV file, and writes them for the form.
import csv
import ../../share/countries { Country }
import ../../share/letter_lines { count_advice, LetterLine, max_lines }
import ../../share/naming { can_be_seen, PartNumber }
import ./country_spellings
import ./raw_rows
import ./sheet_reader { at_line, Cell, Sheet, Unreadable }

pub const headings: List<Text> = ["Part number", "Country"]

// A line's cells, before they've been checked. It's mixed if its part number has a tab that wasn't
// in quotes, since what follows that may be its country.
pub data UncheckedLine { number: Int, part_number: Text, country: Text, is_mixed: Bool }

fn UncheckedLine.new(number: Int, part_number: Cell, country: Str) -> UncheckedLine {
  is_mixed = part_number.text.has('\t') and not part_number.was_quoted
  UncheckedLine { number, part_number: part_number.text, country, is_mixed }
}

pub fn read(text: Str, whole_letter: Country?) -> List<LetterLine> fails Unreadable {
  claim if succeeds { result.size == unchecked_lines(text).size }
  claim if succeeds {
    every i, line in unchecked_lines(text) {
      not line.is_mixed
        and result[i].part_number == line.part_number
        and result[i].country == country_of(line, whole_letter)
    }
  }

  found = unchecked_lines(text)
  if not (1 <= found.size <= max_lines) { fail Unreadable { reason: count_advice } }
  found.map(line => LetterLine {
    number: line.number,
    part_number: line.valid_part_number()
      else fail at_line(line.number, line.part_number_problem()),
    country: country_of(line, whole_letter),
  })
}

pub fn UncheckedLine.valid_part_number(self) -> PartNumber? {
  if can_be_seen(@part_number) and not @is_mixed { PartNumber.of(@part_number) } else { none }
}

fn UncheckedLine.part_number_problem(self) -> Text {
  if @is_mixed { return "the row mixes tabs with another separator" }
  "the part number has to be 1 to 40 characters"
}

// ## Countries

// A country that isn't known never falls back on the whole letter's.
fn country_of(line: UncheckedLine, whole_letter: Country?) -> Country {
  spec declared = if can_be_seen(line.country) {
    country_spellings.named(line.country)
  } else {
    whole_letter
  }

  claim if succeeds { declared == some(result) } else { declared is none }

  if not can_be_seen(line.country) {
    return whole_letter
      else fail at_line(line.number, "it has no country, and none is chosen for the whole letter")
  }

  country_spellings.named(line.country) else fail at_line(
    line.number,
    "the app doesn't know the spelling “{line.country}”, but a two-letter code will do",
  )
}

// ## Cells

// Leaves out the headings and any empty rows.
pub fn unchecked_lines(text: Str) -> List<UncheckedLine> fails Unreadable {
  sheet = Sheet(text, :letter)
  if sheet.headings.is_empty() { return [] }
  number_at = column(sheet, "part number")

  // Beside any other column, a missing Country may only be misnamed, and its lines would all be
  // given the whole letter's.
  country_at = if sheet.headings.size == 1 { none } else { some(column(sheet, "country")) }
  sheet.read_rows(row => {
    // A part number may stand alone. In any other row of the wrong length, a cell is out of place.
    if row.cells is [alone] { return UncheckedLine(row.line, alone, country: "") }
    if country_at is some(at) and row.cells.size == sheet.headings.size {
      return UncheckedLine(row.line, row.cells[number_at], country: row.cells[at].text)
    }

    fail at_line(row.line, "it doesn't have one cell for each heading")
  })
}

fn column(sheet: Sheet, heading: Str) -> Int {
  if sheet.headings.count(name => name == heading) > 1 {
    fail at_line(sheet.headings_line, "two columns have the heading “{heading}”")
  }

  sheet.headings.find_where(name => name == heading)
    else fail at_line(sheet.headings_line, "no column has the heading “{heading}”")
}

// ## Writing them

// Takes each line's part number and country, and gives what `read` would make them from.
pub fn write(lines: [(Text, Text)]) -> Text {
  var sheet = csv.Writer.for_people(',', [], :lf)
  sheet.write_row(headings)
  for (part_number, country) in lines { sheet.write_row([readable(part_number.trim()), country]) }
  sheet.take_text()
}

// Where a line break would get the letter refused, a space names the same part.
fn readable(part_number: Str) -> Text {
  if not raw_rows.seems_to_join(part_number, [',', '\t'], per_row: headings.size - 1) {
    return part_number
  }

  part_number.replace("\r", " ").replace("\n", " ")
}
