// How analysts record a supplier's letter, each of whose lines becomes an ordinary statement, and
// renew or withdraw one.
import calls
import time { Date }
import server/backend { Tx, User }
import ../share/countries { Country }
import ../share/letter_lines { count_advice, LetterLine, max_lines }
import ../share/naming { can_be_seen, Name, PartNumber, SourceKey }
import ./access
import ./blanks
import ./evidence { Declaration, Letter, Reason, Statement, Withdrawal }
import ./invariants
import ./roles { Role }
import ./rules
import ./state { State }
import ./statements

pub type Heading = evidence.Heading

// How many of its lines a refusal names.
const max_named = 20

export mutation record(
  edit db: State,
  edit tx: Tx,
  heading: Heading,
  lines: List<LetterLine>,
  renewed_id: Text? = none,
) -> Text {
  claim if succeeds {
    db.letters.row(result) is some(letter)
      and letter.heading == heading
      and letter.line_count == lines.size
  }

  claim if succeeds {
    every line in lines { has_line(db, result, heading, line) }
  }

  access.check_analyst(tx.role)

  // The old letter may have been withdrawn, perhaps as forged, while the form was open.
  if renewed_id is some(old_id) { _ = standing_letter(db, old_id) }
  blanks.check_name(heading.supplier, "supplier")
  check_lines(db, heading, lines)
  id = tx.new_id()
  db.letters.insert(id, Letter {
    heading,
    line_count: lines.size,
    analyst_id: tx.user_id,
    recorded_at: tx.now,
  })

  file_lines(edit db, edit tx, id, heading, lines)
  prove db.statements.has_same_origin((old db).statements)
  prove db.line_count(id) == (old db).line_count(id) + lines.size
  prove rules.lines_added(old db, db, id) == lines.size
  prove rules.letters_have_their_lines(old db, db)
  id
}

fn file_lines(edit db: State, edit tx: Tx, id: Text, heading: Heading, lines: [LetterLine]) {
  claim if succeeds { db.line_count(id) == (old db).line_count(id) + lines.size }
  claim if succeeds { adds_only_lines(old db, db, tx.user_id, id, heading) }
  claim if succeeds { invariants.new_ones_fit_in(old db, db) }
  claim if succeeds {
    every line in lines { has_line(db, id, heading, line) }
  }

  for at, line in lines {
    invariant db.line_count(id) == (old db).line_count(id) + at
    invariant adds_only_lines(old db, db, tx.user_id, id, heading)
    invariant invariants.new_ones_fit_in(old db, db)
    invariant every earlier in lines[..at] { has_line(db, id, heading, earlier) }

    spec was = db
    added_id = statements.file(edit db, edit tx, declaration(heading, line), id)
    proof invariants.still_fit_in(old db, was, db, added_id)
  }
}

spec fn adds_only_lines(
  before: State,
  after: State,
  analyst_id: Text,
  letter_id: Text,
  heading: Heading,
) -> Bool {
  every id: Text {
    if after.statements.row(id) is some(added) and before.statements.row(id) is none {
      added.letter_id == letter_id
        and rules.is_under(heading, added.declared)
        and added.analyst_id == analyst_id
        and added.withdrawal is none
        and can_be_seen(added.declared.supplier)
        and can_be_seen(added.declared.part_number)
    } else {
      after.statements.row(id) == before.statements.row(id)
    }
  }
}

// Whether this part and country are on file under the letter, with its supplier, dates and
// reference.
spec fn has_line(db: State, letter_id: Text, heading: Heading, line: LetterLine) -> Bool {
  any id: Text {
    db.statements.row(id) is some(statement)
      and statement.letter_id == letter_id
      and statement.withdrawal is none
      and statement.declared.part_number == line.part_number
      and statement.declared.country == line.country
      and rules.is_under(heading, statement.declared)
  }
}

fn declaration(heading: Heading, line: LetterLine) -> Declaration {
  Declaration {
    supplier: heading.supplier,
    part_number: line.part_number,
    country: line.country,
    valid_from: heading.valid_from,
    expires: heading.expires,
    reference: heading.reference,
  }
}

fn check_lines(db: State, heading: Heading, lines: [LetterLine]) {
  if not (1 <= lines.size <= max_lines) { fail calls.invalid(count_advice) }
  if lines.first_where(line => not can_be_seen(line.part_number)) is some(blank) {
    fail calls.invalid("Line {blank.number}: the part number has to be 1 to 40 characters.")
  }

  found = problems(db, heading, lines)
  if found.is_empty() { return }
  var message = "Nothing was saved.\n{found[..min(found.size, max_named)].join("\n")}"
  if found.size > max_named {
    message += "\nAnd {(found.size - max_named).with_noun("more line", "more lines")}."
  }

  fail calls.invalid(message)
}

// A sentence for each line that can't go on file.
fn problems(db: State, heading: Heading, lines: [LetterLine]) -> List<Text> {
  var found = List<Text>(), first_numbers = Map<SourceKey, Int>()
  for line in lines {
    declared = declaration(heading, line)
    (source, named) = (declared.source(), "Line {line.number}: {line.part_number}")
    if first_numbers.get(source) is some(first) {
      found.push("{named} is repeated from line {first}.")
      continue
    }

    first_numbers[source] = line.number
    if statements.first_clash(db, declared) is some(earlier) {
      why = if declared.contradicts(earlier) {
        "is contradicted by a statement on file"
      } else {
        "is already on file"
      }

      found.push("{named} {why}: {statements.summary(earlier)}.")
    }
  }

  found
}

// Those of a supplier's part numbers that no assembly lists, which may be typos.
export query unlisted(
  user: User,
  db: State,
  supplier: Name,
  numbers: List<PartNumber>,
) -> List<PartNumber> {
  claim if succeeds { user.role == Role.analyst.rank() }

  access.check_analyst(user.role)
  (supplier_key, keys) = (naming.key(supplier), numbers.map(number => naming.key(number)))
  var missing = Set.of(keys)
  for id in access.assembly_ids(db, user) {
    if missing.is_empty() { break }
    for source in access.assembly(db, user, id).saved.sources {
      if source.0 == supplier_key { missing.swap_remove(source.1) }
    }
  }

  var found = List<PartNumber>()
  for i, number in numbers {
    if missing.has(keys[i]) { found.push(number) }
  }

  found
}

// ## Renewing and withdrawing

fn standing_letter(db: State, id: Str) -> Letter {
  letter = db.letters.get(id) else fail calls.not_found()
  if db.remaining_count(id) == 0 {
    fail calls.invalid("That letter has already been withdrawn.")
  }

  letter
}

// What the form starts with. There's no first day if the letter runs to the end of the calendar.
pub data Renewal { supplier: Name, valid_from: Date?, lines: List<(PartNumber, Country)> }

export query renewal(user: User, db: State, id: Text) -> Renewal {
  claim if succeeds { user.role == Role.analyst.rank() }

  access.check_analyst(user.role)
  heading = standing_letter(db, id).heading
  remaining = db.statements.all_with_key(it => it.remaining, id).values()
  Renewal {
    supplier: heading.supplier,
    valid_from: heading.expires.plus_days(1),
    lines: remaining.map(line => (line.declared.part_number, line.declared.country)),
  }
}

// This needs no `Seen`, since a letter can only lose lines, and it takes whichever are left.
export mutation withdraw(edit db: State, edit tx: Tx, id: Text, reason: Reason) {
  spec withdrawal = Withdrawal { analyst_id: old tx.user_id, at: old tx.now, reason }
  claim if succeeds {
    every line_id: Text {
      was = (old db).statements.row(line_id)
      if was is some(line) and line.letter_id == id and line.withdrawal is none {
        db.statements.row(line_id) == Statement { ..line, withdrawal }
      } else {
        db.statements.row(line_id) == was
      }
    }
  }

  // No part is local on the word of a letter that's been withdrawn.
  claim if succeeds { db.counts_for_nothing(id) }

  access.check_analyst(tx.role)
  blanks.check_reason(reason)
  _ = standing_letter(db, id)
  remaining = db.statements.all_with_key(it => it.remaining, id).keys()
  for at, line_id in remaining {
    invariant every other_id: Text {
      was = (old db).statements.row(other_id)
      if was is some(line) and remaining[..at].has(other_id) {
        db.statements.row(other_id) == Statement { ..line, withdrawal }
      } else {
        db.statements.row(other_id) == was
      }
    }

    statements.withdraw(edit db, edit tx, line_id, reason)
  }
}
