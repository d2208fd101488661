// Refuses what looks blank, in the words that its type has for what's empty.
import calls
import json { Json }
import ../share/naming { can_be_seen, Name, PartNumber }
import ../share/parts { PartDetails }
import ./evidence { Reason }

const no_name = message_for_empty<Name>()
const no_part_number = message_for_empty<PartNumber>()
const no_reason = message_for_empty<Reason>()

// A type's message can't be a constant, so it's found by trying to read an empty one.
fn message_for_empty<T: Json + Owned>() -> Text {
  _ = json.decode<T>(`""`) catch e { return "{e.reason}" }
  panic("its type refuses an empty one")
}

pub fn check_name(name: Str, field: Str = "name") { check(name, field, no_name) }

pub fn check_part_number(number: Str, field: Str) { check(number, field, no_part_number) }

pub fn check_part(part: PartDetails) {
  check_part_number(part.number, "number")
  check_name(part.supplier, "supplier")
}

pub fn check_reason(reason: Str) { check(reason, "reason", no_reason) }

fn check(text: Str, field: Str, message: Str) {
  if not can_be_seen(text) { fail calls.invalid(message, field: field) }
}
