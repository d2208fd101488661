// Reads a list of parts from a spreadsheet's cells, or from a CSV file.
import csv
import ../../share/money { Amount, Quantity, UnitCost }
import ../../share/naming { Name, PartNumber }
import ../../share/parts { Description, PartDetails }
import ./sheet_rows { at_line, Sheet, Unreadable }

pub const headings: List<Text> = ["Part number", "Description", "Supplier", "Quantity", "Unit cost"]

// The columns are found by their headings, and any others are ignored. If there's none for
// descriptions, a part that's `listed` keeps its own.
pub fn read(text: Str, listed: [PartDetails]) -> List<PartDetails> fails Unreadable {
  read_rows(text, listed) catch csv.ParseError(e) { fail at_line(e.line, "{e.kind.message()}") }
}

fn read_rows(text: Str, listed: [PartDetails]) -> List<PartDetails> {
  separator = separator_of(text)
  sheet = Sheet(text, separator)
  strict = sheet.as_csv(separator)
  var reader = csv.named_reader(strict, separator), rows = List<PartDetails>()
  reader.rename_columns(name => naming.key(name))
  while reader.next() {
    rows.push(read_row(reader) catch e { fail at_line(reader.line, e.reason) })
  }

  sheet.check_is_whole()
  if rows.is_empty() {
    fail Unreadable { reason: "There are no parts below the headings." }
  }

  if reader.names.has("description") { return rows }
  descriptions = Map.of(listed, part => (part.source(), part.description))
  rows.map(row => PartDetails { ..row, description: descriptions.get(row.source()) else "" })
}

// Cells with line breaks can mislead a guess from the whole text, so it has to fit the headings.
fn separator_of(text: Str) -> csv.Separator {
  guess = csv.guess_separator(text)
  choices: List<csv.Separator> = [guess, '\t', ',', ';', '|']
  choices.first_where(separator => {
    names = sheet_rows.headings(text, separator)?.cells else []
    names.any(name => naming.key(name.replace("\"", "")) == "part number")
  }) else guess
}

// A cost such as 1,250 is refused, since its comma could mean either of two things.
fn read_row(row: csv.Reader) -> PartDetails {
  PartDetails {
    number: cell(
      row,
      "part number",
      "1 to 40 characters",
      text => PartNumber.of(try visible(text)),
    ),
    description: cell(row, "description", "up to 120 characters", text => Description.of(text)),
    supplier: cell(row, "supplier", "1 to 80 characters", text => Name.of(try visible(text))),
    quantity: cell(
      row,
      "quantity",
      "a whole number from 1 to 10000",
      text => Quantity.of(try text.to_int()),
    ),
    unit_cost: cell(
      row,
      "unit cost",
      "a plain number from 0.0001 to 10000000",
      text => UnitCost.of(try Amount.read(text)),
    ),
  }
}

fn visible(take text: Text) -> Text? {
  if naming.can_be_seen(text) { text } else { none }
}

fn cell<T: Owned>(row: csv.Reader, heading: Str, wanted: Str, parse: fn(Text) -> T?) -> T {
  text = row.get(heading)
  if parse(csv.unescape_formula((text else "").trim())) is some(value) { return value }
  if text is none {
    fail Unreadable { reason: "no column has the heading “{heading}”" }
  }

  fail Unreadable { reason: "the {heading} has to be {wanted}" }
}
