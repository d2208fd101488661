// How a team carries a part's unit cost from one assembly to its others.
import calls { Edit, LateEdit }
import time { Date }
import server/backend { Tx }
import ../share/money { Currency, UnitCost }
import ../share/naming { SourceKey }
import ../share/parts { PartDetails, Parts }
import ../share/shipping
import ./access
import ./part_lists
import ./state { Assembly, State }

// Each assembly that changes is saved whole, and has its keys made again, while other writers wait.
// This keeps that within the store's 64 MiB for a change, and to a few seconds.
const max_megabytes = 40

data Price { source: SourceKey, currency: Currency, unit_cost: UnitCost }

// Saves a part as `part_lists.update` does, gives its unit cost to the team's other assemblies, and
// returns how many of those changed. A mutation that takes an Edit can't return that, so this takes
// a LateEdit, which it checks just as strictly.
export mutation carry(
  edit db: State,
  edit tx: Tx,
  id: Text,
  part_id: Text,
  change: LateEdit<PartDetails>,
) -> Int {
  opened = access.assembly_to_change(db, tx, id)
  price = Price {
    source: change.now.source(),
    currency: opened.saved.details.currency,
    unit_cost: change.now.unit_cost,
  }

  due = due_ids(db, tx, opened.team_id, id, price)
  _ = part_lists.update(edit db, edit tx, id, part_id, Edit.of(change.was, change.now))
  for other_id in due {
    other = access.assembly_to_change(db, tx, other_id)
    other.save(edit db, other.saved.details, repriced(other.saved, price))
  }

  due.size
}

// The team's other assemblies that the price would change. It fails if they're too much to save.
fn due_ids(db: State, tx: Tx, team_id: Str, id: Str, price: Price) -> List<Text> {
  var due = List<Text>(), bytes = 0
  for other_id in access.owned_by(db, team_id) {
    other = access.assembly_to_change(db, tx, other_id)
    if other_id != id and is_due(other.saved, price, time.date(tx.now)) {
      due.push(other_id)
      bytes += text_bytes(other.saved)
    }
  }

  if bytes > max_megabytes * 1_000_000 {
    fail calls.invalid(
      "That's too much to save at once, so nothing was saved. The other assemblies that would change have over {max_megabytes} MB of text. Clear the box to save just this one, or edit some of the others first."
    )
  }

  due
}

// The keys count too, since the names that are slowest to make keys of have the longest ones.
fn text_bytes(assembly: Assembly) -> Int {
  assembly.parts.sum(
    part => part.details.number.size + part.details.supplier.size + part.details.description.size
  ) + assembly.sources.sum(source => source.0.size + source.1.size)
}

fn is_due(assembly: Assembly, price: Price, today: Date) -> Bool {
  assembly.details.currency == price.currency
    and not shipping.are_parts_locked(assembly.details.ships_on, today)
    and repriced(assembly, price) != assembly.parts
}

fn repriced(assembly: Assembly, price: Price) -> Parts {
  var listed = copy assembly.parts
  for i, source in assembly.sources {
    if source == price.source { listed[i].details.unit_cost = price.unit_cost }
  }

  listed
}
