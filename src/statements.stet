// How analysts record suppliers' statements, and withdraw one that's wrong.
import calls
import server/backend { Tx }
import ../share/countries
import ../share/naming { can_be_seen }
import ./access
import ./blanks
import ./evidence { Declaration, Reason, Statement, Withdrawal }
import ./invariants { fits_in }
import ./state { State }

export mutation record(edit db: State, edit tx: Tx, declared: Declaration) -> Text {
  access.check_analyst(tx.role)
  file(edit db, edit tx, declared, none)
}

// Every statement comes in here, whether by itself or as a line of a letter.
pub fn file(edit db: State, edit tx: Tx, declared: Declaration, letter_id: Text?) -> Text {
  claim if succeeds {
    (old db).statements.row(result) is none
      and db.statements.differs_only_at((old db).statements, result)
      and db.statements.row(result)
        == Statement { declared, analyst_id: tx.user_id, recorded_at: tx.now, letter_id }
  }

  claim if succeeds and db.statements.row(result) is some(added) { fits_in(db, result, added) }
  claim if succeeds {
    can_be_seen(declared.supplier) and can_be_seen(declared.part_number)
  }

  claim if succeeds and letter_id is some(id) { db.line_count(id) == (old db).line_count(id) + 1 }

  blanks.check_name(declared.supplier, "supplier")
  blanks.check_part_number(declared.part_number, "part_number")
  if first_clash(db, declared) is some(earlier) {
    fail calls.invalid(
      if declared.contradicts(earlier) {
        "A statement on file says {summary(earlier)}. Withdraw that first, or change these dates."
      } else {
        "That statement is already on file: {summary(earlier)}."
      }
    )
  }

  state.clear_requests(edit db.requests, declared.source())
  id = tx.new_id()
  db.statements.insert(id, Statement {
    declared,
    analyst_id: tx.user_id,
    recorded_at: tx.now,
    letter_id,
  })

  id
}

// The first statement on file that this one would contradict or be the twin of.
pub fn first_clash(db: State, declared: Declaration) -> Declaration? {
  claim if result is none {
    every id: Text {
      if db.statements.row(id) is some(other) and other.declared.source() == declared.source() {
        other.withdrawal is not none or can_join(other.declared, declared)
      }
    }
  }

  filed = db.statements_for(declared.source())
  filed.first_where(it => it.withdrawal is none and not can_join(it.declared, declared))?.declared
}

// A twin would keep the part local after its statement had been withdrawn.
fn can_join(earlier: Declaration, declared: Declaration) -> Bool {
  not declared.contradicts(earlier)
    and (declared.valid_from != earlier.valid_from or declared.expires != earlier.expires)
}

pub fn summary(declared: Declaration) -> Text {
  "{countries.name_of(declared.country)} from {declared.valid_from} to {declared.expires}"
}

// This needs no `Seen`, since nothing else about a statement ever changes.
export mutation withdraw(edit db: State, edit tx: Tx, id: Text, reason: Reason) {
  access.check_analyst(tx.role)
  blanks.check_reason(reason)
  var statement = db.statements.get(id) else fail calls.not_found()
  if statement.withdrawal is not none {
    fail calls.invalid("That statement has already been withdrawn.")
  }

  statement.withdrawal = Withdrawal { analyst_id: tx.user_id, at: tx.now, reason }
  db.statements.put(id, statement)
}
