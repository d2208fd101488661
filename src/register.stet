// Every statement that has been recorded. These pile up for good, so they're sent a page at a time.
import fields
import text_search
import time { Date }
import extra/data_table { Query, ServerPage }
import server/backend { Now, User }
import ../share/countries
import ../share/naming
import ../share/searching { Words }
import ./access
import ./account
import ./evidence { Declaration, Statement }
import ./roles { Role }
import ./state { State }

// How a statement stands today. A verdict goes by its own shipping date instead.
pub type Validity = in_force | expiring | expired | upcoming | withdrawn

const warning_days = 60

pub data Entry {
  key id: Text,
  supplier: Text,
  part_number: Text,
  country: Text,
  valid_from: Date,
  expires: Date,
  reference: Text,
  analyst: Text,
  recorded_at: Moment,
  validity: Validity,
  withdrawal: Text,
  withdrawn_at: Moment?,
  letter_id: Text?,
}

pub Entry is fields.Fields

export query list(user: User, now: Now, db: State, query: Query) -> ServerPage<Entry> {
  claim if succeeds { user.role == Role.analyst.rank() }

  access.check_analyst(user.role)
  page_of(db, db.statements.all().keys(), query, "-recorded_at", time.date(now))
}

// These start out in the letter's own order.
export query lines_of(
  user: User,
  now: Now,
  db: State,
  letter_id: Text,
  query: Query,
) -> ServerPage<Entry> {
  claim if succeeds { user.role == Role.analyst.rank() }

  access.check_analyst(user.role)
  ids = db.statements.all_with_key(it => it.letter, letter_id).keys()
  page_of(db, ids, query, "recorded_at", time.date(now))
}

// All the statements wouldn't fit in a request's memory, so this works on their ids, and makes the
// entries for just one page.
fn page_of(
  db: State,
  take ids: List<Text>,
  query: Query,
  default_sort: Str,
  today: Date,
) -> ServerPage<Entry> {
  (words, validities) = (Words(query.search), query.filter_values("validity"))
  if not validities.is_empty() {
    ids.retain(id => validities.has(look_at(db, id, it => validity(it, today)).name))
  }

  if not words.is_empty() { ids = with_words(db, ids, words) }

  order = query.order(default_sort)
  match order.field {
    "part_number" => sort(db, edit ids, it => Text(it.declared.part_number), it => naming.key(it))
    "supplier" => sort(db, edit ids, it => Text(it.declared.supplier), it => naming.key(it))
    "country" =>
      sort(db, edit ids, it => countries.name_of(it.declared.country), it => text_search.fold(it))
    "expires" => sort(db, edit ids, it => it.declared.expires.day_number(), it => it)
    "validity" => sort(db, edit ids, it => Int(validity(it, today)), it => it)
    else => {}  // The table is already in the order of recording.
  }

  if order.is_descending { ids.reverse() }
  page = query.page_of(ids)
  ServerPage {
    rows: page.rows.map(id => look_at(db, id, statement => entry(db, id, statement, today))),
    total: page.total,
    query: page.query,
  }
}

fn look_at<T: Owned>(db: State, id: Text, get: fn(Statement) -> T) -> T {
  db.statements.read(id, statement => get(statement)) else panic("a statement is never erased")
}

// A letter's lines come together, so their supplier and reference are searched just once.
fn with_words(db: State, take ids: List<Text>, words: Words) -> List<Text> {
  var heading = "", wanted = copy words
  ids.retain(id => look_at(db, id, statement => {
    Declaration { supplier, part_number, country, reference, .. } = statement.declared
    next = "{supplier} {reference}"
    if next != heading {
      (heading, wanted) = (next, words)
      wanted.cross_off(heading)
    }

    wanted.are_all_in("{part_number} {countries.name_of(country)}")
  }))

  ids
}

// A name's key is large and slow to make, so the statements that have one value share its key.
fn sort<V: Key + Copy + Owned, K: Ordered + Owned>(
  db: State,
  edit ids: List<Text>,
  value_of: fn(Statement) -> V,
  key_of: fn(V) -> K,
) {
  var keys = List<K>(), positions = Map<V, Int>()
  var keyed = ids.map(id => {
    value = look_at(db, id, statement => value_of(statement))
    at = positions.get_or_insert(value, keys.size)
    if at == keys.size { keys.push(key_of(value)) }
    (id, at)
  })

  keyed.sort_with((one, other) => keys[one.1] < keys[other.1])
  ids = keyed.map(it => it.0)
}

fn entry(db: State, id: Str, statement: Statement, today: Date) -> Entry {
  declared = statement.declared
  Entry {
    id,
    supplier: declared.supplier,
    part_number: declared.part_number,
    country: countries.name_of(declared.country),
    valid_from: declared.valid_from,
    expires: declared.expires,
    reference: declared.reference,
    analyst: account.name_of(db, statement.analyst_id),
    recorded_at: statement.recorded_at,
    validity: validity(statement, today),
    withdrawal: statement.withdrawal.map(it => "{account.name_of(db, it.analyst_id)}: {it.reason}")
      else "",
    withdrawn_at: statement.withdrawal?.at,
    letter_id: statement.letter_id,
  }
}

fn validity(statement: Statement, today: Date) -> Validity {
  if statement.withdrawal is not none { return :withdrawn }
  by_dates(statement.declared.valid_from, statement.declared.expires, today)
}

pub fn by_dates(valid_from: Date, expires: Date, today: Date) -> Validity {
  if today < valid_from { return :upcoming }
  days_left = time.days_between(today, expires)
  if days_left < 0 { :expired } else if days_left <= warning_days { :expiring } else { :in_force }
}
