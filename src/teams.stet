// The product teams, which admins keep.
import calls { Edit }
import server/backend { Staff, Tx }
import ../share/naming { Name }
import ./state { State }

pub data Team { key id: Text, name: Name, member_ids: List<Text> }

export query list(_staff: Staff, db: State) -> List<Team> {
  teams = db.teams.all()
    .map(row => Team { id: row.key(), name: row.value().name, member_ids: row.value().member_ids })
  teams.sorted_by(team => naming.key(team.name))
}

export mutation add(_staff: Staff, edit db: State, edit tx: Tx, name: Name) -> Text {
  id = tx.new_id()
  check_name_is_free(db, id, name)
  db.teams.insert(id, state.Team { name })
  id
}

export mutation rename(_staff: Staff, edit db: State, id: Text, change: Edit<Name>) -> Name {
  var team = db.teams.get(id) else fail calls.not_found()
  team.name = change.over(team.name)
  check_name_is_free(db, id, team.name)
  db.teams.put(id, team)
  team.name
}

export mutation add_member(_staff: Staff, edit db: State, edit tx: Tx, id: Text, person_id: Text) {
  var team = db.teams.get(id) else fail calls.not_found()
  if tx.members.get(person_id) is none { fail calls.not_found("That person has no account.") }
  if not team.member_ids.has(person_id) { team.member_ids.push(person_id) }
  db.teams.put(id, team)
}

export mutation remove_member(
  _staff: Staff,
  edit db: State,
  edit tx: Tx,
  id: Text,
  person_id: Text,
) {
  leave(edit db, id, person_id)

  // Otherwise they could repeat an old call, and be sent its reply again.
  tx.withhold_stored_responses(person_id)
}

pub fn leave_all(edit db: State, person_id: Str) {
  for id in db.teams.all().keys() { leave(edit db, id, person_id) }
}

fn leave(edit db: State, id: Str, person_id: Str) {
  _ = db.teams.update(id, team => { team.member_ids.retain(other => other != person_id) })
}

fn check_name_is_free(db: State, id: Str, name: Str) {
  for row in db.teams.all() {
    if row.key() != id and naming.key(row.value().name) == naming.key(name) {
      fail calls.invalid("There's already a team with that name.", field: "name")
    }
  }
}
