// Who may see and do what. Queries and mutations get their rows from these functions, and don't
// test the user themselves. A mutation passes its Tx, since that says who `State.rules` will judge.
import calls
import server/backend { Tx, User }
import server/private_rows { Private }
import ../share/parts { Parts }
import ./invariants { has_no_loose_ends }
import ./roles { Role }
import ./state { Assembly, Details, State }

// Only this module can make one, so no export can ask as someone else.
pub check Caller { id: Text, rank: Int }

// An assembly that the user has been allowed to look inside.
pub type Opened { pub readonly id: Text, pub readonly team_id: Text, pub readonly saved: Assembly }

pub fn is_analyst(rank: Int) -> Bool { rank == Role.analyst.rank() }

// ## Seeing assemblies

pub spec fn is_theirs(db: State, user_id: Str, id: Str) -> Bool {
  db.assemblies.row(id) is some(stored) and db.places.row((stored.owner, user_id)) is not none
}

pub spec fn may_see(db: State, user: User, id: Str) -> Bool {
  is_theirs(db, user.id, id)
    or (user.role == Role.analyst.rank() and db.assemblies.row(id) is not none)
}

// This is the only way to look inside a saved assembly, as main.stet claims.
pub fn look_inside(db: State, caller: Caller, stored: Private<Assembly>) -> Assembly? {
  spec is_member = db.places.row((stored.owner, caller.id)) is not none
  claim (result is not none) == (is_member or caller.rank == Role.analyst.rank())

  if not (is_analyst(caller.rank) or db.is_on_team(caller.id, stored.owner)) { return none }
  stored.read(private_rows.read_as(stored.owner))
}

// Another team's assembly gets the same answer as one that doesn't exist.
fn open(db: State, caller: Caller, id: Str) -> Opened {
  if db.assemblies.get(id) is some(stored) and look_inside(db, caller, stored) is some(saved) {
    return Opened { id, team_id: stored.owner, saved }
  }

  fail calls.not_found("That assembly has been deleted, or isn't one of your team's.")
}

pub fn assembly(db: State, user: User, id: Str) -> Opened {
  claim succeeds == may_see(db, user, id)
  claim if succeeds {
    result.id == id
      and identical(db.assemblies.row(id), some(Private(result.team_id, result.saved)))
  }

  open(db, Caller { id: user.id, rank: user.role }, id)
}

// Open these one at a time, since they may not all fit in a request's memory.
pub fn assembly_ids(db: State, user: User) -> List<Text> {
  claim every id in result { may_see(db, user, id) }
  claim if has_no_loose_ends(db) {
    every id: Text {
      if may_see(db, user, id) { result.has(id) }
    }
  }

  if is_analyst(user.role) { return db.assemblies.all().keys() }
  team_ids(db, user).flat_map(team_id => owned_by(db, team_id))
}

pub fn owned_by(db: State, team_id: Str) -> List<Text> {
  claim every id: Text { result.has(id) == (db.assemblies.row(id)?.owner == team_id) }
  claim result.strictly_sorted((a, b) => a < b)

  db.assemblies.all_with_key(it => it.team, team_id).keys()
}

pub fn team_ids(db: State, user: User) -> List<Text> {
  claim every id: Text {
    result.has(id) == (db.teams.row(id) is not none and db.places.row((id, user.id)) is not none)
  }

  db.teams.all().keys().filter(team_id => db.is_on_team(user.id, team_id))
}

// ## Changing assemblies

pub fn may_change(db: State, user: User, team_id: Str) -> Bool { db.is_on_team(user.id, team_id) }

pub fn check_on_team(db: State, tx: Tx, team_id: Str) {
  if not db.is_on_team(tx.user_id, team_id) {
    fail calls.forbidden("Only a team's own members can change its assemblies.")
  }
}

pub fn assembly_to_change(db: State, tx: Tx, id: Str) -> Opened {
  claim succeeds == is_theirs(db, tx.user_id, id)

  opened = open(db, Caller { id: tx.user_id, rank: tx.role }, id)
  check_on_team(db, tx, opened.team_id)
  opened
}

pub fn Opened.save(self, edit db: State, details: Details, listed: Parts) {
  changed = Assembly(details, listed, @saved.revision + 1)
  db.assemblies.put(@id, Private(@team_id, changed))
}

// ## The analysts' work

pub fn check_analyst(rank: Int) {
  if not is_analyst(rank) { fail calls.forbidden("That's only for origin analysts.") }
}
