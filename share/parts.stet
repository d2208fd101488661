// An assembly's list of parts.
import ./money { Cost, max_parts, Quantity, UnitCost }
import ./naming { can_be_seen, Name, PartNumber, SourceKey }

pub type Description = Text where it.char_count() <= 120, "Keep the description to 120 characters."

pub data PartDetails {
  number: PartNumber,
  description: Description = "",
  supplier: Name,
  quantity: Quantity = 1,
  unit_cost: UnitCost,
}

pub fn PartDetails.source(self) -> SourceKey { naming.source_key(@supplier, @number) }

// Whether its supplier and its number can both be seen.
pub fn PartDetails.is_named(self) -> Bool { can_be_seen(@supplier) and can_be_seen(@number) }

pub fn PartDetails.cost(self) -> Cost { @unit_cost.units * @quantity }

pub data Part { key id: Text, details: PartDetails }

pub type Parts = List<Part> where it.size <= max_parts

// If a part were listed twice, its one statement would be counted as two among the fewest.
pub fn first_repeat(parts: [Part]) -> PartDetails? {
  var seen = Set<SourceKey>()
  for part in parts {
    if not seen.add(part.details.source()) { return part.details }
  }

  none
}
