// Proves what carrying a price does to the other assemblies. Nothing calls this code. The claims
// aren't on the mutation itself, since other proofs would then know only what they say of it.
import calls { LateEdit }
import time
import server/backend { Tx }
import server/private_rows { Private }
import ../share/parts { PartDetails }
import ./access
import ./prices { inside, Price }
import ./state { Assembly, State }

pub fn carry(
  edit db: State,
  edit tx: Tx,
  id: Text,
  part_id: Text,
  change: LateEdit<PartDetails>,
) -> Int {
  claim if fails { identical(db, old db) }

  // Each of the others takes the cost if it should, and is otherwise just as it was.
  claim if succeeds {
    (old db).assemblies.row(id) is some(home) and every other_id: Text {
      (was, now) = ((old db).assemblies.row(other_id), db.assemblies.row(other_id))
      other_id == id or is_carried(was, now, home.owner, price_in(home, change.now), old tx.now)
    }
  }

  // It counts the team's other assemblies whose parts are now different.
  claim if succeeds {
    (old db).assemblies.row(id) is some(home)
      and result == access.owned_by(old db, home.owner).count(
        other_id => other_id != id
          and parts_differ((old db).assemblies.row(other_id), db.assemblies.row(other_id))
      )
  }

  count = prices.carry(edit db, edit tx, id, part_id, change)
  spec home = (old db).assemblies.row(id) else never
  spec price = price_in(home, change.now)
  spec due = prices.due_ids(old db, old tx, home.owner, id, price)
  prove count == due.size
  prove every other_id: Text {
    (was, now) = ((old db).assemblies.row(other_id), db.assemblies.row(other_id))
    if other_id != id {
      if due.has(other_id) { prices.is_repriced(was, now, price) } else { identical(was, now) }
    }
  }

  prove every other_id: Text {
    (was, now) = ((old db).assemblies.row(other_id), db.assemblies.row(other_id))
    other_id == id
      or (is_carried(was, now, home.owner, price, tx.now)
        and parts_differ(was, now) == due.has(other_id))
  } by {
    if other_id != id {
      carried_if_due(old db, other_id, db.assemblies.row(other_id), home.owner, price, tx.now)
    }
  }

  spec ids = access.owned_by(old db, home.owner)
  prove due.size == ids.count(it => it != id and prices.is_due_at(old db, it, price, tx.now))
  proof count_same(
    ids,
    it => it != id and prices.is_due_at(old db, it, price, tx.now),
    it => it != id and parts_differ((old db).assemblies.row(it), db.assemblies.row(it)),
  )

  count
}

proof fn carried_if_due(
  db: State,
  id: Text,
  now: Private<Assembly>?,
  team_id: Text,
  price: Price,
  moment: Moment,
) {
  spec was = db.assemblies.row(id)
  spec is_due = was?.owner == team_id and prices.is_due_at(db, id, price, moment)

  require if is_due { prices.is_repriced(was, now, price) } else { identical(was, now) }

  claim is_carried(was, now, team_id, price, moment)
  claim parts_differ(was, now) == is_due
}

// This doesn't call `Price.new`, or a mistake there would change the claim too.
spec fn price_in(home: Private<Assembly>, saved: PartDetails) -> Price {
  Price {
    source: saved.source(),
    currency: inside(home).details.currency,
    unit_cost: saved.unit_cost,
  }
}

spec fn parts_differ(was: Private<Assembly>?, now: Private<Assembly>?) -> Bool {
  opaque

  (was, now) is (some(earlier), some(later)) and inside(earlier).parts != inside(later).parts
}

spec fn is_carried(
  was: Private<Assembly>?,
  now: Private<Assembly>?,
  team_id: Text,
  price: Price,
  moment: Moment,
) -> Bool {
  opaque

  if was is some(earlier)
      and earlier.owner == team_id
      and should_take(inside(earlier), price, moment) {
    prices.is_repriced(was, now, price)
  } else {
    identical(now, was)
  }
}

spec fn should_take(assembly: Assembly, price: Price, now: Moment) -> Bool {
  assembly.details.currency == price.currency
    and time.date(now) <= assembly.details.ships_on
    and any i, part in assembly.parts {
      assembly.sources[i] == price.source and part.details.unit_cost != price.unit_cost
    }
}
