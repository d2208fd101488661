// Values that tests make from a few words.
import time { Date }
import ../../share/countries { Country }
import ../../share/letter_lines { LetterLine }
import ../../share/money { Quantity, UnitCost }
import ../../share/parts { PartDetails }
import ../evidence { Declaration, Heading, Statement }
import ../state { Details }

pub fn day(text: Str) -> Date { Date.parse(text) else panic("that's a date") }

pub fn details(name: Str, ships_on: Str = "2027-06-15") -> Details {
  Details { name, ships_on: day(ships_on), currency: :usd }
}

pub fn part(
  number: Str,
  description: Str,
  supplier: Str,
  quantity: Quantity,
  unit_cost: UnitCost,
) -> PartDetails {
  PartDetails { number, description, supplier, quantity, unit_cost }
}

pub fn declaration(
  supplier: Str,
  part_number: Str,
  country: Country,
  valid_from: Str = "2027-01-01",
  expires: Str = "2027-12-31",
) -> Declaration {
  Declaration { supplier, part_number, country, valid_from: day(valid_from), expires: day(expires) }
}

// Ana has recorded it, for A-1 from Acme.
pub fn statement(country: Country, valid_from: Str, expires: Str) -> Statement {
  declared = declaration("Acme", "A-1", country, valid_from, expires)
  Statement { declared, analyst_id: "ana", recorded_at: Moment.epoch() }
}

pub fn from_acme(reference: Str = "", expires: Str = "2027-12-31") -> Heading {
  Heading { supplier: "Acme", valid_from: day("2027-01-01"), expires: day(expires), reference }
}

// These are numbered as if they were under a row of headings.
pub fn lines_for(part_numbers: [Text], country: Country = "US") -> List<LetterLine> {
  List.filled_by(part_numbers.size, i => LetterLine {
    number: i + 2,
    part_number: part_numbers[i],
    country,
  })
}
