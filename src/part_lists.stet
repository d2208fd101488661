// How a team lists the parts in an assembly.
import calls { Edit, Seen }
import time
import server/backend { Tx, User }
import ../share/money { max_parts }
import ../share/parts { Part, PartDetails, Parts }
import ../share/searching { Phrase }
import ../share/shipping
import ./access { Opened }
import ./assemblies { Version }
import ./blanks
import ./state { Assembly, State }

const max_suggestions = 50

// A supplier's key, and one way in which it's spelled.
pub type Spelling = (Text, Text)

// These come only from assemblies that the user may see, since who supplies a team is its business.
export query suppliers(user: User, db: State, search: Text) -> List<Text> {
  names_in(shortlists(db, user, search))
}

fn names_in(take lists: List<List<Spelling>>) -> List<Text> {
  var found = List<Spelling>()
  for list in take lists { found = shortlist(found + list) }
  found.map(spelling => spelling.1).sorted()
}

// Each assembly gives only its own shortlist, since all their names wouldn't fit in a request's
// memory.
pub fn shortlists(db: State, user: User, search: Str) -> List<List<Spelling>> {
  access.assembly_ids(db, user).map(id => shortlist_of(db, user, id, search))
}

pub fn shortlist_of(db: State, user: User, id: Str, search: Str) -> List<Spelling> {
  matching(access.assembly(db, user, id).saved, search)
}

fn matching(assembly: Assembly, search: Str) -> List<Spelling> {
  var found = List<Spelling>()
  phrase = Phrase(search)
  for i, part in assembly.parts {
    key = assembly.sources[i].0
    if phrase.is_in_key(key) { found.push((key, part.details.supplier)) }
  }

  shortlist(found)
}

// The first suppliers in the order of their keys, each as it was last spelled.
fn shortlist(found: [Spelling]) -> List<Spelling> {
  var distinct = Map.of(found, spelling => spelling).into_list()
  distinct.sort()
  distinct.truncate(max_suggestions)
  distinct
}

export mutation add(edit db: State, edit tx: Tx, id: Text, details: PartDetails) {
  opened = open_unlocked(db, tx, id)
  blanks.check_part(details)
  save(edit db, opened, opened.saved.parts + [Part { id: tx.new_id(), details }])
}

export mutation update(
  edit db: State,
  edit tx: Tx,
  id: Text,
  part_id: Text,
  change: Edit<PartDetails>,
) -> PartDetails {
  opened = open_unlocked(db, tx, id)
  (details, listed) = edited(opened.saved.parts, part_id, change)
  opened.save(edit db, opened.saved.details, listed)
  details
}

// The part as it's to be saved, and the whole list with it.
pub fn edited(was: [Part], part_id: Str, change: Edit<PartDetails>) -> (PartDetails, Parts) {
  claim if succeeds {
    every part in result.1 { is_named_or_kept(part, was) }
  }

  var listed: List<Part> = copy was
  at = position(listed, part_id)
  details = change.over(listed[at].details)
  blanks.check_part(details)
  listed[at].details = details
  (details, checked(listed))
}

export mutation remove(edit db: State, edit tx: Tx, id: Text, seen: Seen<Part>) {
  opened = open_unlocked(db, tx, id)
  listed = opened.saved.parts
  seen.check_unchanged(listed[position(listed, seen.value.id)])
  save(edit db, opened, listed.filter(part => part.id != seen.value.id))
}

// Adds a spreadsheet's rows. One for a part that's already listed takes its place.
export mutation merge(edit db: State, edit tx: Tx, seen: Seen<Version>, rows: List<PartDetails>) {
  opened = open_unlocked(db, tx, seen.value.id)
  seen.check_unchanged(Version(opened))
  save(edit db, opened, merged(opened.saved.parts, rows, edit tx))
}

pub fn open_unlocked(db: State, tx: Tx, id: Str) -> Opened {
  claim if succeeds { not (result.saved.details.ships_on < time.date(tx.now)) }

  opened = access.assembly_to_change(db, tx, id)
  if shipping.are_parts_locked(opened.saved.details.ships_on, time.date(tx.now)) {
    fail calls.invalid(shipping.locked_advice)
  }

  opened
}

pub spec fn is_named_or_kept(part: Part, listed: [Part]) -> Bool {
  part.details.is_named() or listed.has(part)
}

fn merged(listed: [Part], rows: [PartDetails], edit tx: Tx) -> List<Part> {
  claim if succeeds {
    every part in result { is_named_or_kept(part, listed) }
  }

  var by_source = Map.of(listed, part => (part.details.source(), part))
  for row in checked(rows.map(details => Part { id: tx.new_id(), details })) {
    invariant every _, part in by_source { is_named_or_kept(part, listed) }

    blanks.check_part(row.details)
    by_source.get_or_insert(row.details.source(), row).details = row.details
  }

  by_source.values()
}

fn position(listed: [Part], part_id: Str) -> Int {
  listed.find_where(part => part.id == part_id)
    else fail calls.not_found("That part has been removed.")
}

fn checked(take listed: List<Part>) -> Parts {
  claim if succeeds { identical(result, listed) }

  if parts.first_repeat(listed) is some(part) {
    fail calls.invalid(
      "{part.number} from {part.supplier} would be listed twice. List it once, with its whole quantity."
    )
  }

  Parts.of(listed) else fail calls.invalid("An assembly can have up to {max_parts} parts.")
}

fn save(edit db: State, opened: Opened, take listed: List<Part>) {
  opened.save(edit db, opened.saved.details, checked(listed))
}
