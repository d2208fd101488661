// The analysts' worklist: the statements that each supplier still owes, across every assembly.
import sha256 { sha256 }
import time { Date }
import server/backend { Now, Tx, User }
import ../share/content { Line, TargetPercent }
import ../share/naming { Name, PartNumber, SourceKey }
import ../share/searching { Phrase }
import ../share/shipping
import ../share/suppliers
import ./access { Opened }
import ./assessment
import ./paging
import ./standings { Standings }
import ./state { Decided, Details, State }

// The `deciding` statements are those that are among the fewest for some assembly. For `suppliers`,
// a statement decides an assembly that lacks it if its supplier is among the fewest there.
pub type Scope = deciding | everything | suppliers

pub data Waiting { key id: Text, name: Text, ships_on: Date, is_deciding: Bool }

// `waiting` has the assemblies that lack this statement, most urgent first.
pub data OwedPart {
  supplier: Name,
  key number: PartNumber,
  description: Text,
  asked_at: Moment?,
  waiting: List<Waiting>,
}

// A long card comes in pieces. `parts` follow the `earlier_count` that are on earlier pages.
pub data Debtor { key name: Name, parts: List<OwedPart>, earlier_count: Int, part_count: Int }

// `debtors` is one page, and the counts are for all the pages.
pub data Worklist { debtors: List<Debtor>, page_count: Size, debtor_count: Int, part_count: Int }

// These are for one page.
const max_cards = 10
const max_lines = 1000

export query worklist(
  user: User,
  now: Now,
  db: State,
  scope: Scope,
  search: Text,
  page: Int,
) -> Worklist {
  access.check_analyst(user.role)
  plans = access.assembly_ids(db, user)
    .map(id => Plan { id, details: access.assembly(db, user, id).saved.details })
    .sorted_by(plan => shipping.urgency(plan.details.ships_on, time.date(now)))
  cards = by_supplier(debts_of(db, user, plans, scope, Phrase(search)), scope)
  line_counts = cards.map(debts => debts.map(debt => debt.needs.size))
  pages = paging.pages(line_counts, max_cards, max_lines)
  pieces = if pages.is_empty() { [] } else { pages[page.clamp(1, pages.size) - 1] }
  Worklist {
    debtors: pieces.map(piece => {
      debts = cards[piece.card]
      parts = owed_parts(db, user, plans, debts[piece.start..piece.end])
      Debtor { name: parts[0].supplier, parts, earlier_count: piece.start, part_count: debts.size }
    }),
    page_count: pages.size,
    debtor_count: cards.size,
    part_count: cards.sum(debts => debts.size),
  }
}

// ## Finding what's owed
// All the parts and their names wouldn't fit in a request's memory. So this opens one assembly at a
// time and keeps only where each part is, and the names are then fetched for just one page.

data Plan { id: Text, details: Details }

// An assembly that lacks a statement, by its position in the plans.
data Need { plan: Int, is_deciding: Bool }

// One owed statement. It's shown as its first need's assembly lists it, at `position`.
// Suppliers are numbered as they're met.
data Debt { supplier: Int, position: Int, is_match: Bool, needs: List<Need> }

fn debts_of(
  db: State,
  user: User,
  plans: [Plan],
  scope: Scope,
  search: Phrase,
) -> Map<Digest, Debt> {
  var ledger = Ledger {}, known = Standings()
  for plan, Plan { id, .. } in plans {
    opened = access.assembly(db, user, id)
    lines = known.lines(db, opened)
    deciding = deciding_ids(db, opened, lines, scope)
    for position, line in lines {
      if line.standing is not :owed { continue }
      need = Need { plan, is_deciding: deciding.has(line.id) }
      ledger.add(opened.saved.sources[position], position, need, search)
    }
  }

  take ledger.debts
}

// This stands for a key, which may take over a kilobyte. No team can find two that are the same.
type Digest = [u8; 32]

// The debts that have been met so far. A Map keeps its order, so the most urgent come first, as the
// plans do.
data Ledger { debts: Map<Digest, Debt> = Map(), supplier_numbers: Map<Digest, Int> = Map() }

// A part is searched when it's first met, since its names aren't kept.
fn Ledger.add(edit self, source: SourceKey, position: Int, need: Need, search: Phrase) {
  (supplier_key, number_key) = source
  supplier = @supplier_number(supplier_key)
  digest = sha256("{supplier} {number_key}")
  if edit @debts.get(digest) is some(debt) {
    debt.needs.push(need)
  } else {
    is_match = search.is_in_source(source)
    @debts[digest] = Debt { supplier, position, is_match, needs: [need] }
  }
}

fn Ledger.supplier_number(edit self, key: Str) -> Int {
  @supplier_numbers.get_or_insert(sha256(key), @supplier_numbers.size)
}

// The ids of the parts that decide an assembly, as `scope` counts that.
fn deciding_ids(db: State, opened: Opened, lines: [Line], scope: Scope) -> Set<Text> {
  target = db.targets.get(opened.id)?.value.percent
  if scope is :suppliers {
    return of_fewest_suppliers(lines, opened.saved.sources, target)
  }

  Set.of(assessment.fewest_of(lines, target).map(line => line.id))
}

// The ids of the parts whose suppliers are among the fewest.
fn of_fewest_suppliers(lines: [Line], sources: [SourceKey], target: TargetPercent?) -> Set<Text> {
  percent = target else return Set()
  keys = sources.map(source => source.0)
  steps = suppliers.steps(suppliers.under_keys(lines, keys), percent, []) else return Set()
  fewest = Set.of(steps.map(step => step.line.id))
  var ids = Set<Text>()
  for i, line in lines {
    if fewest.has(keys[i]) { ids.add(line.id) }
  }

  ids
}

fn by_supplier(take debts: Map<Digest, Debt>, scope: Scope) -> List<List<Debt>> {
  var cards = List<List<Debt>>(), positions = Map<Int, Int>()
  for _, debt in take debts {
    if scope is not :everything and not debt.needs.any(need => need.is_deciding) { continue }
    if not debt.is_match { continue }
    at = positions.get_or_insert(debt.supplier, cards.size)
    if at == cards.size { cards.push([debt]) } else { cards[at].push(debt) }
  }

  cards
}

// ## Showing one page

fn owed_parts(db: State, user: User, plans: [Plan], debts: [Debt]) -> List<OwedPart> {
  var parts = List<OwedPart>(), opened = access.assembly(db, user, plans[debts[0].needs[0].plan].id)
  for debt in debts {
    first = plans[debt.needs[0].plan]
    if opened.id != first.id { opened = access.assembly(db, user, first.id) }
    part = opened.saved.parts[debt.position].details
    parts.push(OwedPart {
      supplier: part.supplier,
      number: part.number,
      description: part.description,
      asked_at: db.asked_at(opened.saved.sources[debt.position]),
      waiting: debt.needs.map(need => {
        Plan { id, details } = plans[need.plan]
        Waiting {
          id,
          name: details.name,
          ships_on: details.ships_on,
          is_deciding: need.is_deciding,
        }
      }),
    })
  }

  parts
}

// ## Asking for it

// The app sends nothing to suppliers. This tells the teams and the other analysts that someone has.
export mutation mark_asked(edit db: State, edit tx: Tx, supplier: Name, numbers: List<PartNumber>) {
  access.check_analyst(tx.role)
  for number in numbers {
    source = naming.source_key(supplier, number)
    state.clear_requests(edit db.requests, source)
    db.requests.put(source, Decided { value: tx.now, analyst_id: tx.user_id })
  }
}
