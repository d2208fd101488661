// How saved rows have to agree with one another. `State.invariants` runs these checks, which start
// from the rows that have changed. Those that are proved are inline, so that a proof can follow
// them.
import ../share/naming
import ./evidence { Statement }
import ./state { Assembly, State }

// ## References

// The reports would panic without this.
pub spec fn has_no_loose_ends(db: State) -> Bool {
  places_are_attached = every key: (Text, Text) {
    if db.places.row(key) is not none { db.teams.row(key.0) is not none }
  }

  assemblies_are_attached = every id: Text {
    if db.assemblies.row(id) is some(stored) { db.teams.row(stored.owner) is not none }
  }

  targets_are_attached = every id: Text {
    if db.targets.row(id) is some(target) {
      db.assemblies.row(id) is not none and db.regions.row(target.value.region_id) is not none
    }
  }

  places_are_attached and assemblies_are_attached and targets_are_attached
}

pub inline fn teams_stay(before: State, after: State) -> Bool {
  after.teams.all_changes(before.teams, (_, _, team) => team is not none)
}

pub inline fn places_have_teams(before: State, after: State) -> Bool {
  after.places.all_changes(
    before.places,
    (key, _, place) => place is none or after.teams.has(key.0),
  )
}

pub inline fn assemblies_have_teams(before: State, after: State) -> Bool {
  after.assemblies.all_new_values(
    before.assemblies,
    stored => stored.owner,
    id => after.teams.has(id),
  )
}

pub inline fn targets_have_regions(before: State, after: State) -> Bool {
  are_found = after.targets.all_new_values(
    before.targets,
    target => target.value.region_id,
    id => after.regions.has(id),
  )
  are_found
    and after.regions.all_changes(
      before.regions,
      (id, _, region) => region is not none or after.targets.count_by(it => it.region, id) == 0,
    )
}

pub inline fn targets_have_assemblies(before: State, after: State) -> Bool {
  are_found = after.targets.all_changes(
    before.targets,
    (id, _, target) => target is none or after.assemblies.has(id),
  )
  are_found
    and after.assemblies.all_changes(
      before.assemblies,
      (id, _, stored) => stored is not none or not after.targets.has(id),
    )
}

// ## Statements

pub inline fn statements_agree(before: State, after: State) -> Bool {
  after.statements.all_changes(before.statements, (id, _, row) => {
    statement = row else return true
    filed = after.statements.all_with_key(it => it.source, statement.declared.source()).to_list()
    filed.all(((other_id, other)) => other_id == id or can_both_be_on_file(statement, other))
  })
}

// This shares no code with `statements.file`, so that one mistake can't be in both.
fn can_both_be_on_file(one: Statement, other: Statement) -> Bool {
  if one.withdrawal is not none or other.withdrawal is not none { return true }
  (first, second) = (one.declared, other.declared)
  if first.country == second.country {
    first.valid_from != second.valid_from or first.expires != second.expires
  } else {
    first.expires < second.valid_from or second.expires < first.valid_from
  }
}

// What `statements_agree` asks of one statement, in a form that a proof can carry through a loop.
pub spec fn fits_in(db: State, id: Text, statement: Statement) -> Bool {
  every other_id: Text {
    if db.statements.row(other_id) is some(other)
        and other.declared.source() == statement.declared.source() {
      other_id == id or can_both_be_on_file(statement, other)
    }
  }
}

pub spec fn new_ones_fit_in(before: State, after: State) -> Bool {
  every id: Text {
    if after.statements.row(id) is some(added) and before.statements.row(id) is none {
      fits_in(after, id, added)
    }
  }
}

pub proof fn still_fit_in(first: State, before: State, after: State, added_id: Text) {
  require new_ones_fit_in(first, before)
  require after.statements.differs_only_at(before.statements, added_id)
  require after.statements.row(added_id) is some(added) and fits_in(after, added_id, added)
  claim new_ones_fit_in(first, after)
}

// ## Names

// The page and the worklist tell an assembly's parts apart by their ids.
pub fn lists_each_part_once(assembly: Assembly) -> Bool {
  ids = Set.of(assembly.parts.map(part => part.id))
  ids.size == assembly.parts.size and Set.of(assembly.sources).size == assembly.parts.size
}

pub fn team_names_differ(before: State, after: State) -> Bool {
  after.teams.all_new_values(
    before.teams,
    team => team.name,
    name => {
      is_once_in(name, after.teams.all().map(row => Text(row.value().name)))
    },
  )
}

pub fn region_names_differ(before: State, after: State) -> Bool {
  after.regions.all_new_values(
    before.regions,
    region => region.value.name,
    name => {
      is_once_in(name, after.regions.all().map(row => Text(row.value().value.name)))
    },
  )
}

fn is_once_in(name: Str, names: [Text]) -> Bool {
  key = naming.key(name)
  names.count(other => naming.key(other) == key) == 1
}
