// The product teams, which admins keep.
import calls { Edit }
import server/backend { Staff, Tx }
import ../share/naming { Name }
import ./blanks
import ./state { Place, State }

pub data Team { key id: Text, name: Name, member_ids: List<Text> }

export query list(_staff: Staff, db: State) -> List<Team> {
  teams = db.teams.all().map(row => Team {
    id: row.key(),
    name: row.value().name,
    member_ids: db.places.all().under(row.key()).keys().map(((_, person_id)) => person_id),
  })

  teams.sorted_by(team => naming.key(team.name))
}

export mutation add(_staff: Staff, edit db: State, edit tx: Tx, name: Name) -> Text {
  id = tx.new_id()
  blanks.check_name(name)
  check_name_is_free(db, id, name)
  db.teams.insert(id, state.Team { name })
  id
}

export mutation rename(_staff: Staff, edit db: State, id: Text, change: Edit<Name>) -> Name {
  var team = db.teams.get(id) else fail calls.not_found()
  team.name = change.over(team.name)
  blanks.check_name(team.name)
  check_name_is_free(db, id, team.name)
  db.teams.put(id, team)
  team.name
}

export mutation add_member(_staff: Staff, edit db: State, edit tx: Tx, id: Text, person_id: Text) {
  if not db.teams.has(id) { fail calls.not_found() }
  if tx.members.get(person_id) is none { fail calls.not_found("That person has no account.") }
  if not db.is_on_team(person_id, id) { db.places.insert((id, person_id), Place { since: tx.now }) }
}

export mutation remove_member(
  _staff: Staff,
  edit db: State,
  edit tx: Tx,
  id: Text,
  person_id: Text,
) {
  db.places.remove((id, person_id))

  // Otherwise they could repeat an old call, and be sent its reply again.
  tx.withhold_stored_responses(person_id)
}

pub fn leave_all(edit db: State, person_id: Str) {
  for id in db.teams.all().keys() { db.places.remove((id, person_id)) }
}

fn check_name_is_free(db: State, id: Str, name: Str) {
  for row in db.teams.all() {
    if row.key() != id and naming.key(row.value().name) == naming.key(name) {
      fail calls.invalid("There's already a team with that name.", field: "name")
    }
  }
}
