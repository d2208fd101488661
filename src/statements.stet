// How analysts record suppliers' statements, and withdraw one that's wrong.
import calls
import server/backend { Tx }
import ../share/countries
import ./access
import ./blanks
import ./evidence { Declaration, Reason, Statement, Withdrawal }
import ./state { State }

export mutation record(edit db: State, edit tx: Tx, declared: Declaration) -> Text {
  access.check_analyst(tx.role)
  blanks.check_name(declared.supplier, "supplier")
  blanks.check_part_number(declared.part_number, "part_number")
  filed = db.statements_for(declared.source())
  for at, earlier in filed {
    invariant every other in filed[..at] {
      other.withdrawal is not none or can_join(other.declared, declared)
    }

    if earlier.withdrawal is none { check_against(earlier.declared, declared) }
  }

  db.requests.remove(declared.source())
  id = tx.new_id()
  db.statements.insert(id, Statement { declared, analyst_id: tx.user_id, recorded_at: tx.now })
  id
}

spec fn can_join(earlier: Declaration, declared: Declaration) -> Bool {
  not declared.contradicts(earlier)
    and (declared.valid_from != earlier.valid_from or declared.expires != earlier.expires)
}

fn check_against(earlier: Declaration, declared: Declaration) {
  summary = "{countries.name_of(earlier.country)} from {earlier.valid_from} to {earlier.expires}"
  if declared.contradicts(earlier) {
    fail calls.invalid(
      "A statement on file says {summary}. Withdraw that first, or change these dates."
    )
  }

  // A twin would keep the part local after its statement had been withdrawn.
  if (declared.valid_from, declared.expires) == (earlier.valid_from, earlier.expires) {
    fail calls.invalid("That statement is already on file: {summary}.")
  }
}

// This needs no `Seen`, since nothing else about a statement ever changes.
export mutation withdraw(edit db: State, edit tx: Tx, id: Text, reason: Reason) {
  access.check_analyst(tx.role)
  blanks.check_reason(reason)
  var statement = db.statements.get(id) else fail calls.not_found()
  if statement.withdrawal is not none {
    fail calls.invalid("That statement has already been withdrawn.")
  }

  statement.withdrawal = Withdrawal { analyst_id: tx.user_id, at: tx.now, reason }
  db.statements.put(id, statement)
}
