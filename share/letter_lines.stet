// The lines of a supplier's letter, as the page sends them.
import ./countries { Country }
import ./naming { PartNumber }

pub const max_lines = 1000

pub const count_advice = "A letter has to have from 1 to 1,000 lines."

// `number` says where it is in what was pasted, so that a refusal can point to it.
pub data LetterLine { number: Int, part_number: PartNumber, country: Country }
