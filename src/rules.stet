// The rules that `State.rules` holds every change to. Each compares the State before a change with
// the State after it.
import time
import server/private_rows
import server/saved_state { Tx }
import ../share/letter_lines { max_lines }
import ../share/naming { can_be_seen }
import ./evidence { Declaration, Heading, Statement }
import ./roles { Role }
import ./state { Assembly, max_assemblies, State }

pub fn only_admins_name_others(before: State, after: State, tx: Tx) -> Bool {
  tx.role >= Role.admin.rank()
    or after.names.all_changes(before.names, (id, _, _) => id == tx.user_id)
}

pub fn only_admins_change_teams(before: State, after: State, tx: Tx) -> Bool {
  if tx.role >= Role.admin.rank() { return true }
  after.teams.all_changes(before.teams, (_, _, _) => false)
    and after.places.all_changes(before.places, (_, _, _) => false)
}

pub fn only_owners_change_assemblies(before: State, after: State, tx: Tx) -> Bool {
  after.assemblies.all_old_rows(
    before.assemblies,
    stored => before.is_on_team(tx.user_id, stored.owner),
  )
    and after.assemblies.all_new_values(
      before.assemblies,
      stored => stored.owner,
      team_id => before.is_on_team(tx.user_id, team_id),
    )
}

pub fn teams_stay_within_limit(before: State, after: State) -> Bool {
  after.assemblies.all_new_values(
    before.assemblies,
    stored => stored.owner,
    team_id => after.assemblies.count_by(it => it.team, team_id) <= max_assemblies,
  )
}

// Tests each assembly that's added or edited. `if_edited` gets what it was, what it is, and whether
// its team is the same. One test that took an `Assembly?` would copy the earlier one, parts and
// all. main.stet lets only the rules open rows this way, so a query can't call this.
inline fn all_saved_assemblies(
  before: State,
  after: State,
  if_added: fn(Assembly) -> Bool,
  if_edited: fn(Assembly, Assembly, Bool) -> Bool,
) -> Bool {
  after.assemblies.all_changes(before.assemblies, (_, old_row, new_row) => {
    stored = new_row else return true
    assembly = stored.read(private_rows.read_as(stored.owner)) else return false
    was = old_row else return if_added(assembly)
    earlier = was.read(private_rows.read_as(was.owner)) else return false
    if_edited(earlier, assembly, was.owner == stored.owner)
  })
}

pub inline fn none_is_backdated(before: State, after: State, tx: Tx) -> Bool {
  all_saved_assemblies(
    before,
    after,
    if_added: assembly => not (assembly.details.ships_on < time.date(tx.now)),
    if_edited: (earlier, assembly, is_same_team) => {
      ships_on = assembly.details.ships_on
      not (ships_on < time.date(tx.now)) or (is_same_team and ships_on == earlier.details.ships_on)
    },
  )
}

// The new date has to be saved first, in a change of its own.
pub inline fn locked_parts_stay(before: State, after: State, tx: Tx) -> Bool {
  all_saved_assemblies(before, after, if_added: _ => true, if_edited: (earlier, assembly, _) => {
    not (earlier.details.ships_on < time.date(tx.now)) or assembly.parts == earlier.parts
  })
}

// A team may remove a target only by deleting its assembly.
pub fn only_analysts_set_goals(before: State, after: State, tx: Tx) -> Bool {
  if tx.role == Role.analyst.rank() { return true }
  after.regions.all_changes(before.regions, (_, _, _) => false)
    and after.targets.all_changes(
      before.targets,
      (id, _, target) => target is none and not after.assemblies.has(id),
    )
}

pub fn only_analysts_file_statements(before: State, after: State, tx: Tx) -> Bool {
  if tx.role == Role.analyst.rank() { return true }
  after.statements.all_changes(before.statements, (_, _, _) => false)
    and after.letters.all_changes(before.letters, (_, _, _) => false)
    and after.requests.all_changes(before.requests, (_, _, _) => false)
}

pub fn statements_stay_as_signed(before: State, after: State, tx: Tx) -> Bool {
  after.statements.all_changes(before.statements, (_, was, now) => match (was, now) {
    (_, none) => false
    (none, some(added)) => added.analyst_id == tx.user_id and added.withdrawal is none
    (some(earlier), some(later)) => earlier == Statement { ..later, withdrawal: none }
      and later.withdrawal?.analyst_id == tx.user_id
  })
}

pub fn letters_stay_as_signed(before: State, after: State, tx: Tx) -> Bool {
  after.letters.all_changes(
    before.letters,
    (_, was, now) => was is none and now?.analyst_id == tx.user_id,
  )
}

pub inline fn letters_are_whole(before: State, after: State) -> Bool {
  letters_have_their_lines(before, after) and lines_come_with_their_letter(before, after)
}

pub inline fn letters_have_their_lines(before: State, after: State) -> Bool {
  after.letters.all_changes(before.letters, (id, _, row) => {
    letter = row else return true
    1 <= letter.line_count <= max_lines and lines_added(before, after, id) == letter.line_count
  })
}

pub fn lines_added(before: State, after: State, letter_id: Text) -> i128 {
  claim if after.statements.has_same_origin(before.statements) {
    result == after.line_count(letter_id) - before.line_count(letter_id)
  }

  after.statements.total_change(before.statements, it => if it.letter_id == letter_id {
    1
  } else {
    0
  })
}

// So no later line can bring back a letter that's been withdrawn.
inline fn lines_come_with_their_letter(before: State, after: State) -> Bool {
  after.statements.all_changes(before.statements, (_, was, now) => {
    (none, some(added)) = (was, now) else return true
    id = added.letter_id else return true
    not before.letters.has(id)
      and after.letters.get(id) is some(letter)
      and is_under(letter.heading, added.declared)
  })
}

pub fn is_under(heading: Heading, declared: Declaration) -> Bool {
  declared.supplier == heading.supplier
    and declared.valid_from == heading.valid_from
    and declared.expires == heading.expires
    and declared.reference == heading.reference
}

// ## Names that can be seen
// These leave alone what's already saved, so that it can stay until it's corrected.

pub fn new_names_can_be_seen(before: State, after: State) -> Bool {
  assemblies_are_named = all_saved_assemblies(
    before,
    after,
    if_added: assembly => assembly_can_be_seen(none, assembly),
    if_edited: (earlier, assembly, is_same_team) => {
      if is_same_team {
        assembly_can_be_seen(earlier, assembly)
      } else {
        assembly_can_be_seen(none, assembly)
      }
    },
  )

  assemblies_are_named
    and after.names.all_new_values(before.names, name => name, name => can_be_seen(name))
    and after.teams.all_new_values(before.teams, team => team.name, name => can_be_seen(name))
    and after.regions.all_new_values(
      before.regions,
      region => region.value.name,
      name => can_be_seen(name),
    )
    and after.statements.all_new_values(
      before.statements,
      statement => statement.declared,
      declared => can_be_seen(declared.supplier) and can_be_seen(declared.part_number),
    )
    and after.statements.all_new_values(
      before.statements,
      statement => statement.withdrawal,
      withdrawal => withdrawal is not some(it) or can_be_seen(it.reason),
    )
}

pub fn assembly_can_be_seen(earlier: Assembly?, assembly: Assembly) -> Bool {
  (assembly.details.name == earlier?.details.name or can_be_seen(assembly.details.name))
    and assembly.parts.all(
      part => part.details.is_named() or (earlier is some(was) and was.parts.has(part))
    )
}
