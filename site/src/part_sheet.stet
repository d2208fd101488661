// Reads a list of parts from a spreadsheet's cells, or from a CSV file.
import ../../share/money { Amount, Quantity, UnitCost }
import ../../share/naming { Name, PartNumber }
import ../../share/parts { Description, PartDetails }
import ./sheet_reader { at_line, Sheet, SheetRow, Unreadable }

pub const headings: List<Text> = ["Part number", "Description", "Supplier", "Quantity", "Unit cost"]

// The columns are found by their headings, and any others are ignored. If there's none for
// descriptions, a part that's `listed` keeps its own.
pub fn read(text: Str, listed: [PartDetails]) -> List<PartDetails> fails Unreadable {
  sheet = Sheet(text, :parts)
  parts = sheet.read_rows(row => part_in(sheet, row))
  if parts.is_empty() {
    fail Unreadable { reason: "There are no parts below the headings." }
  }

  if sheet.headings.has("description") { return parts }
  descriptions = Map.of(listed, part => (part.source(), part.description))
  parts.map(part => PartDetails { ..part, description: descriptions.get(part.source()) else "" })
}

// A cost such as 1,250 is refused, since its comma could mean either of two things.
fn part_in(sheet: Sheet, row: SheetRow) -> PartDetails {
  PartDetails {
    number: cell(
      sheet,
      row,
      "part number",
      "1 to 40 characters",
      text => PartNumber.of(try visible(text)),
    ),
    description: cell(
      sheet,
      row,
      "description",
      "up to 120 characters",
      text => Description.of(text),
    ),
    supplier: cell(
      sheet,
      row,
      "supplier",
      "1 to 80 characters",
      text => Name.of(try visible(text)),
    ),
    quantity: cell(
      sheet,
      row,
      "quantity",
      "a whole number from 1 to 10000",
      text => Quantity.of(try text.to_int()),
    ),
    unit_cost: cell(
      sheet,
      row,
      "unit cost",
      "a plain number from 0.0001 to 10000000",
      text => UnitCost.of(try Amount.read(text)),
    ),
  }
}

fn visible(take text: Text) -> Text? {
  if naming.can_be_seen(text) { text } else { none }
}

// A column may be missing if an empty cell would do.
fn cell<T: Owned>(
  sheet: Sheet,
  row: SheetRow,
  heading: Str,
  wanted: Str,
  parse: fn(Text) -> T?,
) -> T {
  match sheet.headings.find_where(name => name == heading) {
    some(at) =>
      parse(row.cells[at].text) else fail at_line(row.line, "the {heading} has to be {wanted}")
    none => parse("") else fail at_line(row.line, "no column has the heading “{heading}”")
  }
}
