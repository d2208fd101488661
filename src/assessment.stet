// Judges an assembly, from its parts and the statements on file for them.
import time { Date }
import ../share/content { Line, reaches, TargetPercent, Verdict }
import ../share/countries { Country }
import ../share/fewest
import ../share/money { max_parts }
import ../share/parts { Part }
import ./evidence { Finding, is_proven_local, Statement }

pub data FiledPart { part: Part, statements: List<Statement> }

// All that a verdict depends on, apart from the day.
pub data Dossier { parts: List<FiledPart>, region: List<Country>, target: TargetPercent? }
  where parts.size <= max_parts

pub fn Dossier.finding(self, filed: FiledPart, day: Date) -> Finding {
  evidence.examine(filed.statements, @region, day)
}

pub fn Dossier.lines(self, day: Date) -> List<Line> {
  @parts.map(filed => Line {
    part_id: filed.part.id,
    cost: filed.part.details.cost(),
    standing: @finding(filed, day).status.standing,
  })
}

spec fn cost(filed: FiledPart) -> Int {
  filed.part.details.unit_cost.units * filed.part.details.quantity
}

pub fn Dossier.verdict(self, day: Date) -> Verdict {
  spec proven = @parts.sum(filed => if is_proven_local(filed.statements, @region, day) {
    cost(filed)
  } else {
    0
  })

  claim (result is :passes)
    == (not @parts.is_empty()
      and @target is some(target)
      and reaches(proven, @parts.sum(cost), target))

  // No target is so low, and no part so cheap, that an assembly passes on lapsed papers or none.
  claim if every filed in @parts {
    every statement in filed.statements { statement.declared.expires < day }
  } {
    result is not :passes
  }

  content.verdict(@lines(day), @target)
}

// This is empty unless some statements could settle the verdict.
pub fn Dossier.fewest(self, day: Date) -> List<Line> {
  target = @target else return []
  fewest.to_pass(@lines(day), target) else []
}

// For an assembly that passes on `day`, the last day to which its shipping could slip. A pass can
// only end when a statement does.
pub fn Dossier.passes_through(self, day: Date) -> Date? {
  if @verdict(day) is not :passes { return none }
  expiries = @parts.flat_map(filed => filed.statements.map(statement => statement.declared.expires))
  var previous: Date? = none
  for expiry in expiries.filter(it => it >= day).sorted() {
    if previous == expiry { continue }
    next_day = expiry.plus_days(1) else return expiry
    if @verdict(next_day) is not :passes { return expiry }
    previous = expiry
  }

  panic("nothing passes after its last statement has expired")
}
