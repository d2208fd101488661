// How a team carries a part's unit cost from one assembly to its others.
import calls { Edit, LateEdit }
import time
import server/backend { Tx }
import server/private_rows { Private }
import ../share/money { Currency, UnitCost }
import ../share/naming { SourceKey }
import ../share/parts { Part, PartDetails, Parts }
import ../share/shipping
import ./access { Opened }
import ./part_lists
import ./rules
import ./state { Assembly, State }

// Each assembly that changes is saved whole, and has its keys made again, while other writers wait.
// This keeps that within the store's 64 MiB for a change, and to a few seconds.
const max_megabytes = 40

pub data Price { source: SourceKey, currency: Currency, unit_cost: UnitCost }

pub fn Price.new(part: PartDetails, currency: Currency) -> Price {
  Price { source: part.source(), currency, unit_cost: part.unit_cost }
}

// Saves a part as `part_lists.update` does, gives its unit cost to the team's other assemblies, and
// returns how many of those changed. A mutation that takes an Edit can't return that, so this takes
// a LateEdit, which it checks just as strictly. price_claims.stet says what's proved of it.
export mutation carry(
  edit db: State,
  edit tx: Tx,
  id: Text,
  part_id: Text,
  change: LateEdit<PartDetails>,
) -> Int {
  opened = part_lists.open_unlocked(db, tx, id)
  (_, listed) = part_lists.edited(opened.saved.parts, part_id, Edit.of(change.was, change.now))
  price = Price(change.now, opened.saved.details.currency)
  due = due_ids(db, tx, opened.team_id, id, price)
  if total_bytes(db, tx, due) > max_megabytes * 1_000_000 {
    fail calls.invalid(
      "That's too much to save at once, so nothing was saved. The other assemblies that would change have over {max_megabytes} MB of text. Clear the box to save just this one, or edit some of the others first."
    )
  }

  save_all(edit db, tx, opened, listed, due, price)
  due.size
}

// ## Finding the assemblies

// The team's other assemblies that the price would change.
pub fn due_ids(db: State, tx: Tx, team_id: Str, id: Str, price: Price) -> List<Text> {
  spec ids = access.owned_by(db, team_id)
  claim if db.places.row((team_id, tx.user_id)) is not none { succeeds }
  claim if succeeds {
    result == ids.filter(it => it != id and is_due_at(db, it, price, tx.now))
  }

  claim if succeeds { result.strictly_sorted((a, b) => a < b) }
  claim if succeeds {
    every other_id: Text {
      result.has(other_id)
        == (other_id != id
          and db.assemblies.row(other_id)?.owner == team_id
          and is_due_at(db, other_id, price, tx.now))
    }
  }

  var due = List<Text>()
  for at, other_id in access.owned_by(db, team_id) {
    invariant due == ids[..at].filter(it => it != id and is_due_at(db, it, price, tx.now))

    other = access.assembly_to_change(db, tx, other_id)
    if other_id != id and is_due(other.saved, price, tx.now) { due.push(other_id) }
  }

  due
}

fn is_due(assembly: Assembly, price: Price, now: Moment) -> Bool {
  assembly.details.currency == price.currency
    and not shipping.are_parts_locked(assembly.details.ships_on, time.date(now))
    and any i in 0..assembly.parts.size {
      assembly.sources[i] == price.source and assembly.parts[i].details.unit_cost != price.unit_cost
    }
}

pub fn total_bytes(db: State, tx: Tx, ids: [Text]) -> Int {
  claim if (every id in ids { access.is_theirs(db, tx.user_id, id) }) { succeeds }
  claim if succeeds {
    result == ids.sum(id => if db.assemblies.row(id) is some(stored) {
      text_bytes(inside(stored))
    } else {
      0
    })
  }

  ids.sum(id => text_bytes(access.assembly_to_change(db, tx, id).saved))
}

// The keys count too, since the names that are slowest to make keys of have the longest ones.
fn text_bytes(assembly: Assembly) -> Int {
  assembly.parts.sum(
    part => part.details.number.size + part.details.supplier.size + part.details.description.size
  ) + assembly.sources.sum(source => source.0.size + source.1.size)
}

// ## Changing them

fn save_all(edit db: State, tx: Tx, opened: Opened, take listed: Parts, due: [Text], price: Price) {
  proved require identical(
    db.assemblies.row(opened.id),
    some(Private(opened.team_id, opened.saved)),
  )
  proved require not (opened.saved.details.ships_on < time.date(tx.now))
  proved require every part in listed { part_lists.is_named_or_kept(part, opened.saved.parts) }
  proved require due.strictly_sorted((a, b) => a < b) and not due.has(opened.id)
  proved require every id in due {
    access.is_theirs(db, tx.user_id, id) and is_due_at(db, id, price, tx.now)
  }

  claim succeeds
  claim are_saved(old db, db, opened.id, listed, due, price)
  claim every id: Text {
    keeps_the_rules((old db).assemblies.row(id), db.assemblies.row(id), tx.now)
  }

  reprice_all(edit db, tx, due, price)
  opened.save(edit db, opened.saved.details, listed)
  prove has_parts((old db).assemblies.row(opened.id), db.assemblies.row(opened.id), listed)
  prove keeps_the_rules((old db).assemblies.row(opened.id), db.assemblies.row(opened.id), tx.now)
}

fn reprice_all(edit db: State, tx: Tx, ids: [Text], price: Price) {
  proved require ids.strictly_sorted((a, b) => a < b)
  proved require every id in ids {
    access.is_theirs(db, tx.user_id, id) and is_due_at(db, id, price, tx.now)
  }

  claim succeeds
  claim are_repriced(old db, db, ids, price)
  claim every id: Text {
    keeps_the_rules((old db).assemblies.row(id), db.assemblies.row(id), tx.now)
  }

  for at, id in ids {
    invariant are_repriced(old db, db, ids[..at], price)
    invariant every other_id: Text {
      keeps_the_rules((old db).assemblies.row(other_id), db.assemblies.row(other_id), tx.now)
    }

    prove not ids[..at].has(id)
    prove identical(db.assemblies.row(id), (old db).assemblies.row(id))
    reprice(edit db, tx, id, price)
  }
}

fn reprice(edit db: State, tx: Tx, id: Text, price: Price) {
  proved require access.is_theirs(db, tx.user_id, id) and is_due_at(db, id, price, tx.now)
  claim succeeds
  claim identical(db, State { ..old db, assemblies: db.assemblies })
  claim db.assemblies.differs_only_at((old db).assemblies, id)
  claim is_repriced((old db).assemblies.row(id), db.assemblies.row(id), price)
  claim keeps_the_rules((old db).assemblies.row(id), db.assemblies.row(id), tx.now)

  opened = access.assembly_to_change(db, tx, id)
  opened.save(edit db, opened.saved.details, repriced(opened.saved, price))
}

fn repriced(assembly: Assembly, price: Price) -> Parts {
  claim has_only_new_cost(assembly, result, price)
  claim every i, part in result { part == assembly.parts[i] or part.details.is_named() }

  List.filled_by(assembly.parts.size, i => {
    var part = copy assembly.parts[i]
    if assembly.sources[i] == price.source {
      // The rule against blank names needs this, which naming.tests checks but no proof knows.
      if not part.details.is_named() { panic("a blank name never matches one that can be seen") }

      part.details.unit_cost = price.unit_cost
    }

    part
  })
}

// ## What the claims are written in

pub spec fn inside(stored: Private<Assembly>) -> Assembly {
  stored.read(private_rows.read_as(stored.owner)) else never
}

pub spec fn is_due_at(db: State, id: Text, price: Price, now: Moment) -> Bool {
  db.assemblies.row(id) is some(stored) and is_due(inside(stored), price, now)
}

pub spec fn are_saved(
  before: State,
  after: State,
  id: Text,
  listed: [Part],
  due: [Text],
  price: Price,
) -> Bool {
  identical(after, State { ..before, assemblies: after.assemblies })
    and has_parts(before.assemblies.row(id), after.assemblies.row(id), listed)
    and every other_id: Text {
      (was, now) = (before.assemblies.row(other_id), after.assemblies.row(other_id))
      other_id == id
        or if due.has(other_id) { is_repriced(was, now, price) } else { identical(now, was) }
    }
}

spec fn are_repriced(before: State, after: State, ids: [Text], price: Price) -> Bool {
  identical(after, State { ..before, assemblies: after.assemblies }) and every id: Text {
    (was, now) = (before.assemblies.row(id), after.assemblies.row(id))
    if ids.has(id) { is_repriced(was, now, price) } else { identical(now, was) }
  }
}

pub spec fn is_repriced(was: Private<Assembly>?, now: Private<Assembly>?, price: Price) -> Bool {
  opaque

  (some(earlier), some(later)) = (was, now) else return false
  has_parts(was, now, inside(later).parts)
    and has_only_new_cost(inside(earlier), inside(later).parts, price)
}

// Whether it's the next revision of the same assembly, with these parts.
spec fn has_parts(was: Private<Assembly>?, now: Private<Assembly>?, listed: [Part]) -> Bool {
  (some(earlier), some(later)) = (was, now) else return false
  later.owner == earlier.owner
    and identical(inside(later).details, inside(earlier).details)
    and inside(later).parts == listed
    and inside(later).revision == inside(earlier).revision + 1
}

spec fn has_only_new_cost(assembly: Assembly, listed: [Part], price: Price) -> Bool {
  listed.size == assembly.parts.size and every i, part in assembly.parts {
    listed[i]
      == if assembly.sources[i] == price.source {
        Part { ..part, details: PartDetails { ..part.details, unit_cost: price.unit_cost } }
      } else {
        part
      }
  }
}

// What `State.rules` needs to know of each assembly.
spec fn keeps_the_rules(was: Private<Assembly>?, saved: Private<Assembly>?, now: Moment) -> Bool {
  if identical(was, saved) { return true }
  (some(earlier), some(later)) = (was, saved) else return false
  later.owner == earlier.owner
    and identical(inside(later).details, inside(earlier).details)
    and not (inside(earlier).details.ships_on < time.date(now))
    and rules.assembly_can_be_seen(inside(earlier), inside(later))
}

// There's only one way to reprice an assembly, which privacy.stet needs.
pub proof fn repriced_alike(
  was: Private<Assembly>?,
  one: Private<Assembly>?,
  other: Private<Assembly>?,
  price: Price,
) {
  about is_repriced(was, one, price), is_repriced(was, other, price)

  require is_repriced(was, one, price) and is_repriced(was, other, price)

  claim identical(one, other)
}
