// The trade regions, which analysts define. A region says which countries count as local.
import calls { Edit, Seen }
import server/backend { Tx, User }
import ../share/naming
import ./access
import ./account
import ./blanks
import ./state { Decided, State }

pub type Region = state.Region

pub data ListedRegion { key id: Text, region: Region, analyst: Text, target_count: Int }

fn listed(db: State, id: Str) -> ListedRegion {
  saved = db.regions.get(id) else fail calls.not_found("That region has been deleted.")
  ListedRegion {
    id,
    region: saved.value,
    analyst: account.name_of(db, saved.analyst_id),
    target_count: db.targets.count_by(it => it.region, id),
  }
}

export query list(user: User, db: State) -> List<ListedRegion> {
  access.check_analyst(user.role)
  db.regions.all().keys().map(id => listed(db, id)).sorted_by(it => naming.key(it.region.name))
}

export mutation add(edit db: State, edit tx: Tx, region: Region) -> Text {
  access.check_analyst(tx.role)
  id = tx.new_id()
  save(edit db, tx, id, region)
  id
}

export mutation update(edit db: State, edit tx: Tx, id: Text, change: Edit<Region>) -> Region {
  access.check_analyst(tx.role)
  region = change.over(listed(db, id).region)
  save(edit db, tx, id, region)
  region
}

export mutation delete(edit db: State, edit tx: Tx, seen: Seen<ListedRegion>) {
  access.check_analyst(tx.role)
  current = listed(db, seen.value.id)
  if current.target_count > 0 {
    fail calls.invalid("A target uses this region, so it has to stay.")
  }

  seen.check_unchanged(current)
  db.regions.remove(current.id)
}

fn save(edit db: State, tx: Tx, id: Str, region: Region) {
  blanks.check_name(region.name)
  for row in db.regions.all() {
    if row.key() != id and naming.key(row.value().value.name) == naming.key(region.name) {
      fail calls.invalid("There's already a region with that name.", field: "name")
    }
  }

  db.regions.put(id, Decided { value: region, analyst_id: tx.user_id })
}
