// What analysts are shown of the letters on file. Their lines come from the register.
import calls
import fields
import time { Date }
import extra/data_table { Query, ServerPage }
import server/backend { Now, User }
import ../share/searching { Words }
import ./access
import ./account
import ./evidence { Heading, Letter }
import ./register { Validity }
import ./roles { Role }
import ./state { State }

pub data ListedLetter {
  key id: Text,
  supplier: Text,
  valid_from: Date,
  expires: Date,
  reference: Text,
  analyst: Text,
  recorded_at: Moment,
  validity: Validity,
  line_count: Int,
  remaining_count: Int,
}

pub ListedLetter is fields.Fields

// Newest first.
export query search(user: User, now: Now, db: State, query: Query) -> ServerPage<ListedLetter> {
  claim if succeeds { user.role == Role.analyst.rank() }

  access.check_analyst(user.role)
  words = Words(query.search)
  found = db.letters.all()
    .reversed()
    .to_list()
    .filter(((id, letter)) => has_words(db, id, letter.heading, words))
  query.page_of(found.map(((id, letter)) => listed(db, id, letter, time.date(now))))
}

// Each word has to be in the supplier, the reference or one of the part numbers.
fn has_words(db: State, id: Str, heading: Heading, words: Words) -> Bool {
  var wanted = copy words
  wanted.cross_off("{heading.supplier} {heading.reference}")
  for row in db.statements.all_with_key(it => it.letter, id) {
    if wanted.is_empty() { break }
    row.read(line => wanted.cross_off(line.declared.part_number))
  }

  wanted.is_empty()
}

export query one(user: User, now: Now, db: State, id: Text) -> ListedLetter {
  claim if succeeds { user.role == Role.analyst.rank() }

  access.check_analyst(user.role)
  letter = db.letters.get(id) else fail calls.not_found()
  listed(db, id, letter, time.date(now))
}

fn listed(db: State, id: Str, letter: Letter, today: Date) -> ListedLetter {
  claim if result.validity is :withdrawn { db.counts_for_nothing(id) }

  Heading { supplier, valid_from, expires, reference } = letter.heading
  remaining_count = db.remaining_count(id)
  ListedLetter {
    id,
    supplier,
    valid_from,
    expires,
    reference,
    analyst: account.name_of(db, letter.analyst_id),
    recorded_at: letter.recorded_at,
    validity: if remaining_count == 0 {
      :withdrawn
    } else {
      register.by_dates(valid_from, expires, today)
    },
    line_count: letter.line_count,
    remaining_count,
  }
}
