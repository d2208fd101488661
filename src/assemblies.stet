// How a team adds, changes and deletes its assemblies.
import calls { Edit, Seen }
import time
import server/backend { Now, Tx, User }
import server/private_rows { Private }
import ./access { Opened }
import ./blanks
import ./state { Assembly, max_assemblies, State }

pub type Details = state.Details

pub data OwnTeam { key id: Text, name: Text }

// Tells whether anything in an assembly has changed since someone looked at it.
pub data Version { id: Text, revision: Int }

pub fn Version.new(opened: Opened) -> Version {
  Version { id: opened.id, revision: opened.saved.revision }
}

export query own_teams(user: User, db: State) -> List<OwnTeam> {
  access.team_ids(db, user).map(id => OwnTeam { id, name: db.team_name(id) })
}

// The page goes by this and not by its own clock, which may be wrong. A query that takes the time
// is run every two seconds while it's shown, so this is kept apart from the report.
export query today(now: Now) -> time.Date { time.date(now) }

export mutation add(edit db: State, edit tx: Tx, team_id: Text, details: Details) -> Text {
  access.check_on_team(db, tx, team_id)
  if db.assemblies.count_by(it => it.team, team_id) >= max_assemblies {
    fail calls.invalid(
      "A team can keep up to {max_assemblies} assemblies. Delete one to make room for another."
    )
  }

  blanks.check_name(details.name)
  check_not_past(details.ships_on, tx.now)
  id = tx.new_id()
  db.assemblies.insert(id, Private(team_id, Assembly(details, [])))
  id
}

export mutation update(edit db: State, edit tx: Tx, id: Text, change: Edit<Details>) -> Details {
  opened = access.assembly_to_change(db, tx, id)
  details = change.over(opened.saved.details)
  blanks.check_name(details.name)
  if details.ships_on != opened.saved.details.ships_on { check_not_past(details.ships_on, tx.now) }
  opened.save(edit db, details, opened.saved.parts)
  details
}

export mutation delete(edit db: State, edit tx: Tx, seen: Seen<Version>) {
  id = seen.value.id
  seen.check_unchanged(Version(access.assembly_to_change(db, tx, id)))
  db.assemblies.remove(id)
  db.targets.remove(id)
}

// Otherwise a team could bring an expired statement back into force by backdating a shipment.
fn check_not_past(ships_on: time.Date, now: Moment) {
  if ships_on < time.date(now) {
    fail calls.invalid("Choose a shipping date from {time.date(now)} on.", field: "ships_on")
  }
}
