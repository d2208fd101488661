// Finds how parts stand, for a query that judges many assemblies. Those share their parts, and
// reading all of a part's statements again for each would take longer with every renewal.
import time { Date }
import ../share/content { Line, Standing }
import ../share/countries { Country }
import ../share/naming { SourceKey }
import ./access { Opened }
import ./assessment { Dossier }
import ./dossiers { goal_of, is_dossier_of }
import ./evidence { Declaration, is_owed, is_proven_local, Statement }
import ./state { State }

// All that a verdict needs of a statement that isn't withdrawn. A day's number takes a sixth of the
// memory that its Date does.
data Period { first: i32, last: i32, country: Country }

// What one query has read so far, and about how much memory that takes.
pub type Standings { periods: Map<SourceKey, List<Period>>, bytes: Int }

pub fn Standings.new() -> Standings { Standings { periods: Map(), bytes: 0 } }

// This is a quarter of a request's memory. Parts that don't fit are read each time they're listed.
const max_bytes = 64 << 20
const bytes_per_part = 200
const bytes_per_period = 48

pub spec fn Standings.follows(self, db: State) -> Bool {
  every source, periods in @periods {
    every statements: List<Statement> {
      if db.has_on_record(source, statements) { are_periods_of(periods, statements) }
    }
  }
}

spec fn is_right(
  found: Standing,
  db: State,
  source: SourceKey,
  region: [Country],
  day: Date,
) -> Bool {
  every statements: List<Statement> {
    if db.has_on_record(source, statements) {
      (found is :local) == is_proven_local(statements, region, day)
        and (found is :owed) == is_owed(statements, day)
    }
  }
}

spec fn are_periods_of(periods: [Period], statements: [Statement]) -> Bool {
  (every period in periods {
    any statement in statements {
      statement.withdrawal is none and period_of(statement.declared) == period
    }
  })
    and every statement in statements {
      if statement.withdrawal is none { periods.has(period_of(statement.declared)) }
    }
}

// An assembly's lines on its shipping date, as its dossier has them, without the cost of loading
// one.
pub fn Standings.lines(edit self, db: State, opened: Opened) -> List<Line> {
  proved require @follows(db)
  claim @follows(db)
  claim every dossier: Dossier {
    if is_dossier_of(dossier, db, opened) {
      dossier.has_lines(opened.saved.details.ships_on, result)
    }
  }

  (region, day) = (goal_of(db, opened)?.region.countries else [], opened.saved.details.ships_on)
  var lines = List<Line>()
  for i, part in opened.saved.parts {
    invariant @follows(db) and lines.size == i
    invariant every j, line in lines {
      listed = opened.saved.parts[j]
      line.id == listed.id
        and line.cost == listed.details.cost()
        and is_right(line.standing, db, opened.saved.sources[j], region, day)
    }

    standing = @of(db, opened.saved.sources[i], region, day)
    lines.push(Line { id: part.id, cost: part.details.cost(), standing })
  }

  lines
}

fn Standings.of(edit self, db: State, source: SourceKey, region: [Country], day: Date) -> Standing {
  proved require @follows(db)
  claim @follows(db) and is_right(result, db, source, region, day)

  if @periods.get(source) is some(known) { return standing(known, region, day) }
  periods = periods_of(db.statements_for(source))
  found = standing(periods, region, day)
  if not periods.is_empty() and @bytes < max_bytes {
    @bytes += bytes_per_part + source.0.size + source.1.size + bytes_per_period * periods.size
    @periods[source] = periods
  }

  found
}

fn periods_of(statements: [Statement]) -> List<Period> {
  claim are_periods_of(result, statements)

  statements.filter(it => it.withdrawal is none).map(it => period_of(it.declared))
}

fn period_of(declared: Declaration) -> Period {
  Period {
    first: i32(declared.valid_from.day_number()),
    last: i32(declared.expires.day_number()),
    country: declared.country,
  }
}

fn standing(periods: [Period], region: [Country], day: Date) -> Standing {
  claim every statements: List<Statement> {
    if are_periods_of(periods, statements) {
      (result is :local) == is_proven_local(statements, region, day)
        and (result is :owed) == is_owed(statements, day)
    }
  }

  number = day.day_number()
  if not periods.any(it => it.covers(number)) { return :owed }
  if periods.all(it => not it.covers(number) or region.has(it.country)) { :local } else { :outside }
}

fn Period.covers(self, day_number: Int) -> Bool { @first <= day_number and day_number <= @last }
