// Statements of origin, and what those on file show about a part on a given day.
import time { Date }
import ../share/content { Standing }
import ../share/countries { Country }
import ../share/naming { Name, PartNumber, SourceKey }

pub type Reference = Text where it.char_count() <= 80, "Keep the reference to 80 characters."

pub type Reason = Text
  where not it.is_blank() and it.char_count() <= 200, "Give a reason of up to 200 characters."

// What a supplier has declared. `reference` says where to find their document.
pub data Declaration {
  supplier: Name,
  part_number: PartNumber,
  country: Country,
  valid_from: Date,
  expires: Date,
  reference: Reference = "",
} where valid_from <= expires, "A statement can't expire before it begins."

pub fn Declaration.source(self) -> SourceKey { naming.source_key(@supplier, @part_number) }

pub data Withdrawal { analyst_id: Text, at: Moment, reason: Reason }

pub data Statement {
  declared: Declaration,
  analyst_id: Text,
  recorded_at: Moment,
  withdrawal: Withdrawal? = none,
  letter_id: Text? = none,
}

// What all of a letter's lines have in common.
pub data Heading { supplier: Name, valid_from: Date, expires: Date, reference: Reference = "" }
  where valid_from <= expires, "A letter can't expire before it begins."

// Its lines are the statements that have its id. It's withdrawn once they all are, so it never has
// to change.
pub data Letter { heading: Heading, line_count: Int, analyst_id: Text, recorded_at: Moment }

pub table Status | standing: Standing {
  missing        | :owed
  expired        | :owed
  not_yet_valid  | :owed
  outside        | :outside
  local          | :local
}

// `declared` is the statement that explains the status, if there's one.
pub data Finding { status: Status, declared: Declaration? }

pub spec fn is_in_force(statement: Statement, day: Date) -> Bool {
  statement.withdrawal is none
    and statement.declared.valid_from <= day <= statement.declared.expires
}

// Statements that disagree are refused when they're recorded. If two ever did, the part wouldn't
// count.
pub spec fn is_proven_local(statements: [Statement], region: [Country], day: Date) -> Bool {
  (any statement in statements { is_in_force(statement, day) }) and every statement in statements {
    if is_in_force(statement, day) { region.has(statement.declared.country) }
  }
}

pub spec fn is_owed(statements: [Statement], day: Date) -> Bool {
  every statement in statements { not is_in_force(statement, day) }
}

// `statements` are all those that have been recorded for one part.
pub fn examine(statements: [Statement], region: [Country], day: Date) -> Finding {
  claim (result.status.standing is :local) == is_proven_local(statements, region, day)
  claim (result.status.standing is :owed) == is_owed(statements, day)

  // A missing or expired statement never counts as local.
  claim if every statement in statements { statement.declared.expires < day } {
    result.status.standing is not :local
  }

  // The statement that's shown is on file, and it's in force unless the part is owed.
  claim if result.declared is some(shown) {
    any statement in statements {
      statement.declared == shown
        and statement.withdrawal is none
        and (result.status.standing is :owed or is_in_force(statement, day))
    }
  } else {
    every statement in statements { statement.withdrawal is not none }
  }

  on_file = statements
    .filter(statement => statement.withdrawal is none)
    .map(statement => statement.declared)
  in_force = on_file.filter(declared => declared.valid_from <= day and day <= declared.expires)
  if in_force.first_where(declared => not region.has(declared.country)) is some(foreign) {
    return Finding { status: :outside, declared: foreign }
  }

  if in_force.max_by(declared => declared.expires) is some(longest) {
    return Finding { status: :local, declared: longest }
  }

  explain_gap(on_file, day)
}

fn explain_gap(on_file: [Declaration], day: Date) -> Finding {
  lapsed = on_file.filter(declared => declared.expires < day)
  if lapsed.max_by(declared => declared.expires) is some(last) {
    return Finding { status: :expired, declared: last }
  }

  match on_file.min_by(declared => declared.valid_from) {
    some(next) => Finding { status: :not_yet_valid, declared: next }
    none => Finding { status: :missing, declared: none }
  }
}

const end_of_calendar = Date { year: 9999, month: 12, day: 31 }

// Whether the same statements are in force on every day from `first` through `last`.
pub spec fn is_steady(statements: [Statement], first: Date, last: Date) -> Bool {
  first <= last and every day: Date {
    if first <= day <= last {
      every statement in statements { is_in_force(statement, day) == is_in_force(statement, first) }
    }
  }
}

// The last day before one of these statements begins or ends, from `day` on.
pub fn steady_through(statements: [Statement], day: Date) -> Date {
  claim is_steady(statements, day, result)

  var last = end_of_calendar
  for statement in statements {
    Declaration { valid_from, expires, .. } = statement.declared
    if day < valid_from {
      last = min(last, valid_from.plus_days(-1) else panic("`day` is earlier"))
    } else if day <= expires {
      last = min(last, expires)
    }
  }

  last
}

// Whether two statements for one part name different countries for some day.
pub fn Declaration.contradicts(self, other: Declaration) -> Bool {
  @country != other.country and @valid_from <= other.expires and other.valid_from <= @expires
}
