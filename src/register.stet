// Every statement that has been recorded. These pile up for good, so they're sent a page at a time.
import fields
import text_search
import time { Date }
import extra/data_table { Query, ServerPage }
import server/backend { Now, User }
import ../share/countries
import ../share/naming
import ./access
import ./account
import ./evidence { Statement }
import ./state { State }

// How a statement stands today. A verdict goes by its own shipping date instead.
pub type Validity = in_force | expiring | expired | upcoming | withdrawn

const warning_days = 60

pub data Entry {
  key id: Text,
  supplier: Text,
  part_number: Text,
  country: Text,
  valid_from: Date,
  expires: Date,
  reference: Text,
  analyst: Text,
  recorded_at: Moment,
  validity: Validity,
  withdrawal: Text,
  withdrawn_at: Moment?,
  letter_id: Text?,
}

pub Entry is fields.Fields

export query list(user: User, now: Now, db: State, query: Query) -> ServerPage<Entry> {
  access.check_analyst(user.role)
  found = db.statements.all().map(row => entry(db, row.key(), row.value(), time.date(now)))
  page_of(found, query, "-recorded_at")
}

// These start out in the letter's own order.
export query lines_of(
  user: User,
  now: Now,
  db: State,
  letter_id: Text,
  query: Query,
) -> ServerPage<Entry> {
  access.check_analyst(user.role)
  lines = db.statements.all_with_key(it => it.letter, letter_id)
  page_of(lines.map(row => entry(db, row.key(), row.value(), time.date(now))), query, "recorded_at")
}

fn page_of(take found: List<Entry>, query: Query, default_sort: Str) -> ServerPage<Entry> {
  (words, validities) = (query.search_words(), query.filter_values("validity"))
  found.retain(it => validities.is_empty() or validities.has(it.validity.name))
  found.retain(
    it => words.all(
      word => text_search.contains(
        "{it.supplier} {it.part_number} {it.country} {it.reference}",
        word,
      )
    )
  )
  order = query.order(default_sort)
  match order.field {
    "part_number" => found.sort_by(it => naming.key(it.part_number))
    "supplier" => found.sort_by(it => naming.key(it.supplier))
    "country" => found.sort_by(it => text_search.fold(it.country))
    "expires" => found.sort_by(it => it.expires)
    "validity" => found.sort_by(it => Int(it.validity))
    else => {}  // The table is already in the order of recording.
  }

  if order.is_descending { found.reverse() }
  query.page_of(found)
}

fn entry(db: State, id: Str, statement: Statement, today: Date) -> Entry {
  declared = statement.declared
  Entry {
    id,
    supplier: declared.supplier,
    part_number: declared.part_number,
    country: countries.name_of(declared.country),
    valid_from: declared.valid_from,
    expires: declared.expires,
    reference: declared.reference,
    analyst: account.name_of(db, statement.analyst_id),
    recorded_at: statement.recorded_at,
    validity: validity(statement, today),
    withdrawal: statement.withdrawal.map(it => "{account.name_of(db, it.analyst_id)}: {it.reason}")
      else "",
    withdrawn_at: statement.withdrawal?.at,
    letter_id: statement.letter_id,
  }
}

fn validity(statement: Statement, today: Date) -> Validity {
  if statement.withdrawal is not none { return :withdrawn }
  by_dates(statement.declared.valid_from, statement.declared.expires, today)
}

pub fn by_dates(valid_from: Date, expires: Date, today: Date) -> Validity {
  if today < valid_from { return :upcoming }
  days_left = time.days_between(today, expires)
  if days_left < 0 { :expired } else if days_left <= warning_days { :expiring } else { :in_force }
}
