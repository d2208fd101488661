// What the page shows of assemblies: a summary of each, and one in full.
import server/backend { User }
import ../share/parts { Part }
import ./access { Opened }
import ./assemblies { Version }
import ./state { Details, State }

pub data Summary { key id: Text, team: Text, details: Details }

pub data Report { summary: Summary, version: Version, parts: List<Part>, may_change: Bool }

export query all(user: User, db: State) -> List<Summary> {
  access.assembly_ids(db, user).map(id => summary(db, access.assembly(db, user, id)))
}

export query one(user: User, db: State, id: Text) -> Report {
  opened = access.assembly(db, user, id)
  Report {
    summary: summary(db, opened),
    version: Version(opened),
    parts: opened.saved.parts,
    may_change: access.may_change(db, user, opened.team_id),
  }
}

fn summary(db: State, opened: Opened) -> Summary {
  Summary { id: opened.id, team: db.team_name(opened.team_id), details: opened.saved.details }
}
