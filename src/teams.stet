// The product teams, which admins keep.
import calls
import unicode
import server/backend { Staff, Tx }
import ./state { State }

pub type TeamName = state.Name

pub data Team { key id: Text, name: TeamName }

export query list(_staff: Staff, db: State) -> List<Team> {
  teams = db.teams.all().map(row => Team { id: row.key(), name: row.value().name })
  teams.sorted_by(team => unicode.name_key(team.name))
}

export mutation add(_staff: Staff, edit db: State, edit tx: Tx, name: TeamName) -> Text {
  id = tx.new_id()
  check_name_is_free(db, id, name)
  db.teams.insert(id, state.Team { name })
  id
}

fn check_name_is_free(db: State, id: Str, name: Str) {
  for row in db.teams.all() {
    if row.key() != id and unicode.name_key(row.value().name) == unicode.name_key(name) {
      fail calls.invalid("There's already a team with that name.", field: "name")
    }
  }
}
