// Refuses what looks blank, in the words that its type has for what's empty.
import calls
import ../share/naming { can_be_seen }
import ../share/parts { PartDetails }

pub fn check_name(name: Str, field: Str = "name") {
  check(name, field, "Enter a name of up to 80 characters.")
}

pub fn check_part_number(number: Str, field: Str) {
  check(number, field, "Enter a part number of up to 40 characters.")
}

pub fn check_part(part: PartDetails) {
  check_part_number(part.number, "number")
  check_name(part.supplier, "supplier")
}

pub fn check_reason(reason: Str) {
  check(reason, "reason", "Give a reason of up to 200 characters.")
}

fn check(text: Str, field: Str, message: Str) {
  if not can_be_seen(text) { fail calls.invalid(message, field: field) }
}
