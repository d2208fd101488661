// How saved rows have to agree with one another. The spec functions say that of a whole State. The
// others are the checks that `State.invariants` runs, which read only the rows that have changed.
// They're inline so that a proof can get from them to the whole State.
import ./state { State }

// ## References

// The reports would panic without this.
pub spec fn has_no_loose_ends(db: State) -> Bool {
  places_are_attached = every key: (Text, Text) {
    if db.places.row(key) is not none { db.teams.row(key.0) is not none }
  }

  assemblies_are_attached = every id: Text {
    if db.assemblies.row(id) is some(stored) { db.teams.row(stored.owner) is not none }
  }

  targets_are_attached = every id: Text {
    if db.targets.row(id) is some(target) {
      db.assemblies.row(id) is not none and db.regions.row(target.value.region_id) is not none
    }
  }

  places_are_attached and assemblies_are_attached and targets_are_attached
}

pub inline fn teams_stay(before: State, after: State) -> Bool {
  after.teams.all_changes(before.teams, (_, _, team) => team is not none)
}

pub inline fn places_have_teams(before: State, after: State) -> Bool {
  after.places.all_changes(
    before.places,
    (key, _, place) => place is none or after.teams.has(key.0),
  )
}

pub inline fn assemblies_have_teams(before: State, after: State) -> Bool {
  after.assemblies.all_new_values(
    before.assemblies,
    stored => stored.owner,
    id => after.teams.has(id),
  )
}

pub inline fn targets_have_regions(before: State, after: State) -> Bool {
  are_found = after.targets.all_new_values(
    before.targets,
    target => target.value.region_id,
    id => after.regions.has(id),
  )
  are_found
    and after.regions.all_changes(
      before.regions,
      (id, _, region) => region is not none or after.targets.count_by(it => it.region, id) == 0,
    )
}

pub inline fn targets_have_assemblies(before: State, after: State) -> Bool {
  are_found = after.targets.all_changes(
    before.targets,
    (id, _, target) => target is none or after.assemblies.has(id),
  )
  are_found
    and after.assemblies.all_changes(
      before.assemblies,
      (id, _, stored) => stored is not none or not after.targets.has(id),
    )
}
