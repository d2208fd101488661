// The product teams, which admins keep.
import calls
import server/backend { Staff, Tx }
import ../share/naming { Name }
import ./state { State }

pub data Team { key id: Text, name: Name }

export query list(_staff: Staff, db: State) -> List<Team> {
  teams = db.teams.all().map(row => Team { id: row.key(), name: row.value().name })
  teams.sorted_by(team => naming.key(team.name))
}

export mutation add(_staff: Staff, edit db: State, edit tx: Tx, name: Name) -> Text {
  id = tx.new_id()
  check_name_is_free(db, id, name)
  db.teams.insert(id, state.Team { name })
  id
}

fn check_name_is_free(db: State, id: Str, name: Str) {
  for row in db.teams.all() {
    if row.key() != id and naming.key(row.value().name) == naming.key(name) {
      fail calls.invalid("There's already a team with that name.", field: "name")
    }
  }
}
