// Proves that no reply gives away anything about other teams' assemblies: whether one exists, or
// its name, date, parts, costs or target. Nor does any show a letter. Nothing calls this code. Add
// a function for each new export that takes the State.
import calls { Edit, LateEdit, Seen }
import extra/data_table { Query }
import server/backend { Now, Staff, Tx, User }
import ../share/letter_lines { LetterLine }
import ../share/naming { Name, PartNumber }
import ../share/parts { Part, PartDetails }
import ./access
import ./account
import ./assemblies { Version }
import ./evidence { Heading, Reason }
import ./invariants { has_no_loose_ends }
import ./letter_list
import ./letters
import ./owed { Scope }
import ./part_lists
import ./prices { Price }
import ./regions { ListedRegion }
import ./register
import ./reports
import ./roles { Role }
import ./state { Details, Region, State, Target }
import ./summaries { Summary }
import ./summary_claims { on_own_screen }
import ./targets
import ./teams

// Whether two States differ only in other teams' assemblies, their targets and the letters, for a
// user who isn't an analyst. This doesn't call access.stet, or a mistake there would change the
// rule too.
spec fn differ_in_secrets(one: State, other: State, user_id: Str, rank: Int) -> Bool {
  rank != Role.analyst.rank()
    and identical(other, State {
      ..one,
      assemblies: other.assemblies,
      targets: other.targets,
      letters: other.letters,
    })
    and every id: Text {
      if is_own(one, user_id, id) or is_own(other, user_id, id) {
        identical(one.assemblies.row(id), other.assemblies.row(id))
          and identical(one.targets.row(id), other.targets.row(id))
      }
    }
}

spec fn is_own(db: State, user_id: Str, id: Str) -> Bool {
  db.assemblies.row(id) is some(stored) and db.places.row((stored.owner, user_id)) is not none
}

// A refusal can give a secret away too.
type Outcome<T, E> = replied(T) | refused(E)

fn outcome<T, E>(call: fn() -> T fails E) -> Outcome<T, E> {
  :replied(call() catch refusal { return :refused(refusal) })
}

fn agree<T, E>(one: State, other: State, ask: fn(State) -> T fails E) -> ProofOnly<Bool> {
  (first, second) = (outcome(() => ask(one)), outcome(() => ask(other)))
  proof_only(identical(first, second))
}

// ## Queries that walk no assemblies
// Each has a function of its own, since one for all of them is too much for a proof.

pub fn report_keeps_secrets(one: State, other: State, user: User, id: Text) -> ProofOnly<Bool>
    fails nothing {
  proved require differ_in_secrets(one, other, user.id, user.role)
  claim result

  agree(one, other, db => reports.one(user, db, id))
}

pub fn own_teams_keep_secrets(one: State, other: State, user: User) -> ProofOnly<Bool>
    fails nothing {
  proved require differ_in_secrets(one, other, user.id, user.role)
  claim result

  agree(one, other, db => assemblies.own_teams(user, db))
}

pub fn account_keeps_secrets(one: State, other: State, user: User) -> ProofOnly<Bool>
    fails nothing {
  proved require differ_in_secrets(one, other, user.id, user.role)
  claim result

  agree(one, other, db => account.me(user, db))
}

pub fn worklist_keeps_secrets(
  one: State,
  other: State,
  user: User,
  now: Now,
  scope: Scope,
  search: Text,
  page: Int,
) -> ProofOnly<Bool> fails nothing {
  proved require differ_in_secrets(one, other, user.id, user.role)
  claim result

  agree(one, other, db => owed.worklist(user, now, db, scope, search, page))
}

pub fn regions_keep_secrets(one: State, other: State, user: User) -> ProofOnly<Bool> fails nothing {
  proved require differ_in_secrets(one, other, user.id, user.role)
  claim result

  agree(one, other, db => regions.list(user, db))
}

pub fn register_keeps_secrets(
  one: State,
  other: State,
  user: User,
  now: Now,
  query: Query,
) -> ProofOnly<Bool> fails nothing {
  proved require differ_in_secrets(one, other, user.id, user.role)
  claim result

  agree(one, other, db => register.list(user, now, db, query))
}

pub fn letters_keep_secrets(
  one: State,
  other: State,
  user: User,
  now: Now,
  query: Query,
) -> ProofOnly<Bool> fails nothing {
  proved require differ_in_secrets(one, other, user.id, user.role)
  claim result

  agree(one, other, db => letter_list.search(user, now, db, query))
}

pub fn letter_keeps_secrets(
  one: State,
  other: State,
  user: User,
  now: Now,
  id: Text,
) -> ProofOnly<Bool> fails nothing {
  proved require differ_in_secrets(one, other, user.id, user.role)
  claim result

  agree(one, other, db => letter_list.one(user, now, db, id))
}

pub fn letter_lines_keep_secrets(
  one: State,
  other: State,
  user: User,
  now: Now,
  id: Text,
  query: Query,
) -> ProofOnly<Bool> fails nothing {
  proved require differ_in_secrets(one, other, user.id, user.role)
  claim result

  agree(one, other, db => register.lines_of(user, now, db, id, query))
}

pub fn renewal_keeps_secrets(one: State, other: State, user: User, id: Text) -> ProofOnly<Bool>
    fails nothing {
  proved require differ_in_secrets(one, other, user.id, user.role)
  claim result

  agree(one, other, db => letters.renewal(user, db, id))
}

pub fn unlisted_keeps_secrets(
  one: State,
  other: State,
  user: User,
  supplier: Name,
  numbers: List<PartNumber>,
) -> ProofOnly<Bool> fails nothing {
  proved require differ_in_secrets(one, other, user.id, user.role)
  claim result

  agree(one, other, db => letters.unlisted(user, db, supplier, numbers))
}

pub fn teams_keep_secrets(one: State, other: State, user: User, staff: Staff) -> ProofOnly<Bool>
    fails nothing {
  proved require differ_in_secrets(one, other, user.id, user.role)
  claim result

  agree(one, other, db => teams.list(staff, db))
}

// ## Queries that walk the user's assemblies
// A proof has to be shown that both walks find the same rows, in the same order.

proof fn same_owned(one: State, other: State, user: User, team_id: Str) {
  require differ_in_secrets(one, other, user.id, user.role)
  require one.places.row((team_id, user.id)) is not none
  claim identical(access.owned_by(one, team_id), access.owned_by(other, team_id))

  same_members_sorted(
    access.owned_by(one, team_id),
    access.owned_by(other, team_id),
    (a, b) => a < b,
  )
}

fn common_ids(one: State, other: State, user: User) -> List<Text> {
  proved require differ_in_secrets(one, other, user.id, user.role)
  claim identical(access.assembly_ids(one, user), result)
  claim identical(access.assembly_ids(other, user), result)

  (first, second) = (access.assembly_ids(one, user), access.assembly_ids(other, user))
  prove identical(access.team_ids(one, user), access.team_ids(other, user))
  prove every team_id in access.team_ids(one, user) {
    identical(access.owned_by(one, team_id), access.owned_by(other, team_id))
  } by {
    same_owned(one, other, user, team_id)
  }

  prove identical(first, second)
  first
}

fn common_summary(one: State, other: State, user: User, id: Text) -> Summary {
  proved require differ_in_secrets(one, other, user.id, user.role)
  claim succeeds == is_own(one, user.id, id)
  claim if succeeds {
    identical(on_own_screen(one, access.assembly(one, user, id)), result)
  }

  claim if succeeds {
    identical(on_own_screen(other, access.assembly(other, user, id)), result)
  }

  _ = on_own_screen(one, access.assembly(one, user, id))
  on_own_screen(other, access.assembly(other, user, id))
}

pub fn overview_keeps_secrets(one: State, other: State, user: User) -> ProofOnly<Bool>
    fails nothing {
  proved require differ_in_secrets(one, other, user.id, user.role)
  claim result

  ids = common_ids(one, other, user)
  first = reports.all(user, one) catch _ { return proof_only(false) }
  second = reports.all(user, other) catch _ { return proof_only(false) }
  prove first.size == ids.size and second.size == ids.size
  for at, id in ids {
    invariant every i in 0..at { identical(first[i], second[i]) }

    summary = common_summary(one, other, user, id) catch _ { return proof_only(false) }
    prove identical(first[at], summary) and identical(second[at], summary)
  }

  proof_only(identical(first, second))
}

fn common_shortlist(
  one: State,
  other: State,
  user: User,
  id: Text,
  search: Text,
) -> List<part_lists.Spelling> {
  proved require differ_in_secrets(one, other, user.id, user.role)
  claim succeeds == is_own(one, user.id, id)
  claim if succeeds {
    identical(part_lists.shortlist_of(one, user, id, search), result)
  }

  claim if succeeds {
    identical(part_lists.shortlist_of(other, user, id, search), result)
  }

  _ = part_lists.shortlist_of(one, user, id, search)
  part_lists.shortlist_of(other, user, id, search)
}

pub fn suppliers_keep_secrets(one: State, other: State, user: User, search: Text) -> ProofOnly<Bool>
    fails nothing {
  proved require differ_in_secrets(one, other, user.id, user.role)
  claim result

  ids = common_ids(one, other, user)
  first = part_lists.shortlists(one, user, search) catch _ { return proof_only(false) }
  second = part_lists.shortlists(other, user, search) catch _ { return proof_only(false) }
  prove first.size == ids.size and second.size == ids.size
  prove every i in 0..ids.size {
    part_lists.shortlist_of(one, user, ids[i], search) returns it and identical(it, first[i])
  }

  prove every i in 0..ids.size {
    part_lists.shortlist_of(other, user, ids[i], search) returns it and identical(it, second[i])
  }

  for at, id in ids {
    invariant every i in 0..at { identical(first[i], second[i]) }

    found = common_shortlist(one, other, user, id, search) catch _ { return proof_only(false) }
    prove identical(first[at], found) and identical(second[at], found)
  }

  prove identical(first, second)
  agree(one, other, db => part_lists.suppliers(user, db, search))
}

// ## Mutations
// These are all that read or write an assembly, a target or a letter. Each also leaves the worlds
// differing only in secrets, so it saves none where a later call would show it.

pub data Worlds { one: State, one_tx: Tx, other: State, other_tx: Tx }

spec fn Worlds.differ_in_secrets(self) -> Bool {
  identical(@one_tx, @other_tx) and differ_in_secrets(@one, @other, @one_tx.user_id, @one_tx.role)
}

fn Worlds.agree<T, E>(edit self, mutate: fn(edit State, edit Tx) -> T fails E) -> ProofOnly<Bool> {
  first = outcome(() => mutate(edit @one, edit @one_tx))
  second = outcome(() => mutate(edit @other, edit @other_tx))
  proof_only(identical(first, second))
}

// The limit on assemblies counts only the team's own.
proof fn same_count(one: State, other: State, team_id: Str) {
  spec first = one.assemblies.rows_with(it => it.team, team_id)
  spec second = other.assemblies.rows_with(it => it.team, team_id)

  require every id: Text {
    (one.assemblies.row(id)?.owner == team_id) == (other.assemblies.row(id)?.owner == team_id)
  }

  claim first.size() == second.size()

  prove every id: Text { first.has(id) == second.has(id) }
  prove is_permutation(first.keys(), second.keys())
}

pub fn add_keeps_secrets(edit worlds: Worlds, team_id: Text, details: Details) -> ProofOnly<Bool>
    fails nothing {
  proved require worlds.differ_in_secrets()
  claim result

  // Otherwise the new assembly could come upon a target that had been left under its id.
  claim if has_no_loose_ends(old worlds.one) and has_no_loose_ends(old worlds.other) {
    worlds.differ_in_secrets()
  }

  // The limit counts only the caller's own team's assemblies.
  if worlds.one.is_on_team(worlds.one_tx.user_id, team_id) {
    proof same_count(worlds.one, worlds.other, team_id)
  }

  worlds.agree((db, tx) => assemblies.add(edit db, edit tx, team_id, details))
}

pub fn update_keeps_secrets(edit worlds: Worlds, id: Text, change: Edit<Details>) -> ProofOnly<Bool>
    fails nothing {
  proved require worlds.differ_in_secrets()
  claim result and worlds.differ_in_secrets()

  worlds.agree((db, tx) => assemblies.update(edit db, edit tx, id, change))
}

pub fn delete_keeps_secrets(edit worlds: Worlds, seen: Seen<Version>) -> ProofOnly<Bool>
    fails nothing {
  proved require worlds.differ_in_secrets()
  claim result and worlds.differ_in_secrets()

  worlds.agree((db, tx) => assemblies.delete(edit db, edit tx, seen))
}

pub fn add_part_keeps_secrets(
  edit worlds: Worlds,
  id: Text,
  details: PartDetails,
) -> ProofOnly<Bool> fails nothing {
  proved require worlds.differ_in_secrets()
  claim result and worlds.differ_in_secrets()

  worlds.agree((db, tx) => part_lists.add(edit db, edit tx, id, details))
}

pub fn update_part_keeps_secrets(
  edit worlds: Worlds,
  id: Text,
  part_id: Text,
  change: Edit<PartDetails>,
) -> ProofOnly<Bool> fails nothing {
  proved require worlds.differ_in_secrets()
  claim result and worlds.differ_in_secrets()

  worlds.agree((db, tx) => part_lists.update(edit db, edit tx, id, part_id, change))
}

// A price reaches the same assemblies in both worlds, and so meets the limit in both or neither.
fn same_reach(one: State, other: State, tx: Tx, team_id: Str, id: Str, price: Price) fails nothing {
  proved require differ_in_secrets(one, other, tx.user_id, tx.role)
  proved require one.places.row((team_id, tx.user_id)) is not none
  spec due = prices.due_ids(one, tx, team_id, id, price)
  claim identical(due, prices.due_ids(other, tx, team_id, id, price))
  claim prices.total_bytes(one, tx, due) == prices.total_bytes(other, tx, due)

  first = prices.due_ids(one, tx, team_id, id, price) catch _ { never }
  second = prices.due_ids(other, tx, team_id, id, price) catch _ { never }
  proof same_members_sorted(first, second, (a, b) => a < b)
  prove every it in first {
    access.is_theirs(one, tx.user_id, it)
      and access.is_theirs(other, tx.user_id, it)
      and identical(one.assemblies.row(it), other.assemblies.row(it))
  }
}

// So it leaves them differing only in secrets. `about` has the next proof find this by itself.
proof fn saved_alike(
  one: State,
  other: State,
  one_after: State,
  other_after: State,
  user_id: Str,
  rank: Int,
  id: Text,
  listed: [Part],
  due: [Text],
  price: Price,
) {
  about differ_in_secrets(one, other, user_id, rank),
    prices.are_saved(one, one_after, id, listed, due, price),
    prices.are_saved(other, other_after, id, listed, due, price)

  require differ_in_secrets(one, other, user_id, rank)
  require prices.are_saved(one, one_after, id, listed, due, price)
  require prices.are_saved(other, other_after, id, listed, due, price)

  claim differ_in_secrets(one_after, other_after, user_id, rank)
}

pub fn carry_price_keeps_secrets(
  edit worlds: Worlds,
  id: Text,
  part_id: Text,
  change: LateEdit<PartDetails>,
) -> ProofOnly<Bool> fails nothing {
  proved require worlds.differ_in_secrets()
  claim result and worlds.differ_in_secrets()

  if outcome(() => access.assembly_to_change(worlds.one, worlds.one_tx, id)) is :replied(opened) {
    price = Price(change.now, opened.saved.details.currency)
    same_reach(worlds.one, worlds.other, worlds.one_tx, opened.team_id, id, price)
  }

  worlds.agree((db, tx) => prices.carry(edit db, edit tx, id, part_id, change))
}

pub fn remove_part_keeps_secrets(edit worlds: Worlds, id: Text, seen: Seen<Part>) -> ProofOnly<Bool>
    fails nothing {
  proved require worlds.differ_in_secrets()
  claim result and worlds.differ_in_secrets()

  worlds.agree((db, tx) => part_lists.remove(edit db, edit tx, id, seen))
}

pub fn merge_parts_keeps_secrets(
  edit worlds: Worlds,
  seen: Seen<Version>,
  rows: List<PartDetails>,
) -> ProofOnly<Bool> fails nothing {
  proved require worlds.differ_in_secrets()
  claim result and worlds.differ_in_secrets()

  worlds.agree((db, tx) => part_lists.merge(edit db, edit tx, seen, rows))
}

pub fn set_target_keeps_secrets(
  edit worlds: Worlds,
  id: Text,
  change: Edit<Target?>,
) -> ProofOnly<Bool> fails nothing {
  proved require worlds.differ_in_secrets()
  claim result and worlds.differ_in_secrets()

  worlds.agree((db, tx) => targets.set(edit db, edit tx, id, change))
}

pub fn update_region_keeps_secrets(
  edit worlds: Worlds,
  id: Text,
  change: Edit<Region>,
) -> ProofOnly<Bool> fails nothing {
  proved require worlds.differ_in_secrets()
  claim result and worlds.differ_in_secrets()

  worlds.agree((db, tx) => regions.update(edit db, edit tx, id, change))
}

pub fn delete_region_keeps_secrets(edit worlds: Worlds, seen: Seen<ListedRegion>) -> ProofOnly<Bool>
    fails nothing {
  proved require worlds.differ_in_secrets()
  claim result and worlds.differ_in_secrets()

  worlds.agree((db, tx) => regions.delete(edit db, edit tx, seen))
}

pub fn record_letter_keeps_secrets(
  edit worlds: Worlds,
  heading: Heading,
  lines: List<LetterLine>,
  renewed_id: Text?,
) -> ProofOnly<Bool> fails nothing {
  proved require worlds.differ_in_secrets()
  claim result and worlds.differ_in_secrets()

  worlds.agree((db, tx) => letters.record(edit db, edit tx, heading, lines, renewed_id))
}

pub fn withdraw_letter_keeps_secrets(
  edit worlds: Worlds,
  id: Text,
  reason: Reason,
) -> ProofOnly<Bool> fails nothing {
  proved require worlds.differ_in_secrets()
  claim result and worlds.differ_in_secrets()

  worlds.agree((db, tx) => letters.withdraw(edit db, edit tx, id, reason))
}
