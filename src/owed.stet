// The analysts' worklist: the statements that each supplier still owes, across every assembly.
import text_search
import time { Date }
import extra/data_table { Query }
import server/backend { Now, Tx, User }
import ../share/naming { Name, PartNumber, SourceKey }
import ../share/shipping
import ./access { Opened }
import ./reports
import ./state { Decided, State }

// The `deciding` statements are those that are among the fewest for some assembly.
pub type Scope = deciding | everything

pub data Waiting { key id: Text, name: Text, ships_on: Date, is_deciding: Bool }

// `waiting` has the assemblies that lack this statement, most urgent first.
pub data OwedPart {
  supplier: Name,
  key number: PartNumber,
  description: Text,
  asked_at: Moment?,
  waiting: List<Waiting>,
}

pub data Debtor { key name: Name, parts: List<OwedPart> }

// `debtors` is one page, and the counts are for all the pages.
pub data Worklist { debtors: List<Debtor>, page_count: Size, debtor_count: Int, part_count: Int }

const page_size = 10

export query worklist(
  user: User,
  now: Now,
  db: State,
  scope: Scope,
  search: Text,
  page: Int,
) -> Worklist {
  access.check_analyst(user.role)
  var owed = Map<SourceKey, OwedPart>()
  assemblies = access.assemblies(db, user)

  // A Map keeps its order, so the most urgent parts and suppliers come first too.
  for opened in assemblies.sorted_by(
    it => shipping.urgency(it.saved.details.ships_on, time.date(now))
  ) {
    collect(db, opened, edit owed)
  }

  var debtors = Map<Text, Debtor>()
  for source, part in owed {
    if scope is :deciding and not part.waiting.any(it => it.is_deciding) { continue }
    if not text_search.contains("{part.supplier} {part.number}", search.trim()) { continue }
    debtors.get_or_insert(source.0, Debtor { name: part.supplier, parts: [] }).parts.push(part)
  }

  found = debtors.values()
  Worklist {
    debtors: Query { page, page_size }.page_of(found).rows,
    page_count: found.size.ceil_div(page_size),
    debtor_count: found.size,
    part_count: found.sum(debtor => debtor.parts.size),
  }
}

fn collect(db: State, opened: Opened, edit owed: Map<SourceKey, OwedPart>) {
  (dossier, details) = (reports.dossier_of(db, opened), opened.saved.details)
  lines = dossier.lines(details.ships_on)
  deciding = Set.of(dossier.fewest(details.ships_on).map(line => line.part_id))
  for i, line in lines {
    if line.standing is not :owed { continue }
    part = dossier.parts[i].part.details
    source = opened.saved.sources[i]
    first = OwedPart {
      supplier: part.supplier,
      number: part.number,
      description: part.description,
      asked_at: db.requests.get(source)?.value,
      waiting: [],
    }

    owed.get_or_insert(source, first).waiting.push(Waiting {
      id: opened.id,
      name: details.name,
      ships_on: details.ships_on,
      is_deciding: deciding.has(line.part_id),
    })
  }
}

// The app sends nothing to suppliers. This tells the teams and the other analysts that someone has.
export mutation mark_asked(edit db: State, edit tx: Tx, supplier: Name, numbers: List<PartNumber>) {
  access.check_analyst(tx.role)
  for number in numbers {
    db.requests.put(naming.source_key(supplier, number), Decided {
      value: tx.now,
      analyst_id: tx.user_id,
    })
  }
}
