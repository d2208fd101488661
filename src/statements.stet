// How analysts record suppliers' statements, and withdraw one that's wrong.
import calls
import server/backend { Tx }
import ../share/countries
import ./access
import ./blanks
import ./evidence { Declaration, Reason, Statement, Withdrawal }
import ./state { State }

export mutation record(edit db: State, edit tx: Tx, declared: Declaration) -> Text {
  access.check_analyst(tx.role)
  file(edit db, edit tx, declared, none)
}

// Every statement comes in here, whether by itself or as a line of a letter.
pub fn file(edit db: State, edit tx: Tx, declared: Declaration, letter_id: Text?) -> Text {
  blanks.check_name(declared.supplier, "supplier")
  blanks.check_part_number(declared.part_number, "part_number")
  if first_clash(db, declared) is some(earlier) {
    fail calls.invalid(
      if declared.contradicts(earlier) {
        "A statement on file says {summary(earlier)}. Withdraw that first, or change these dates."
      } else {
        "That statement is already on file: {summary(earlier)}."
      }
    )
  }

  db.requests.remove(declared.source())
  id = tx.new_id()
  db.statements.insert(id, Statement {
    declared,
    analyst_id: tx.user_id,
    recorded_at: tx.now,
    letter_id,
  })

  id
}

// The first statement on file that this one would contradict or be the twin of.
pub fn first_clash(db: State, declared: Declaration) -> Declaration? {
  filed = db.statements_for(declared.source())
  filed.first_where(it => it.withdrawal is none and not can_join(it.declared, declared))?.declared
}

// A twin would keep the part local after its statement had been withdrawn.
fn can_join(earlier: Declaration, declared: Declaration) -> Bool {
  not declared.contradicts(earlier)
    and (declared.valid_from != earlier.valid_from or declared.expires != earlier.expires)
}

pub fn summary(declared: Declaration) -> Text {
  "{countries.name_of(declared.country)} from {declared.valid_from} to {declared.expires}"
}

// This needs no `Seen`, since nothing else about a statement ever changes.
export mutation withdraw(edit db: State, edit tx: Tx, id: Text, reason: Reason) {
  access.check_analyst(tx.role)
  blanks.check_reason(reason)
  var statement = db.statements.get(id) else fail calls.not_found()
  if statement.withdrawal is not none {
    fail calls.invalid("That statement has already been withdrawn.")
  }

  statement.withdrawal = Withdrawal { analyst_id: tx.user_id, at: tx.now, reason }
  db.statements.put(id, statement)
}
