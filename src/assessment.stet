// Judges an assembly, from its parts and the statements on file for them.
import time { Date }
import ../share/content { cost_of, cost_with, Line, reaches, Split, TargetPercent, Verdict }
import ../share/countries { Country }
import ../share/fewest { are_fewest }
import ../share/money { max_parts }
import ../share/parts { Part }
import ./evidence { Finding, is_owed, is_proven_local, Statement }

pub data FiledPart { part: Part, statements: List<Statement> }

// All that a verdict depends on, apart from the day.
pub data Dossier { parts: List<FiledPart>, region: List<Country>, target: TargetPercent? }
  where parts.size <= max_parts

// ## What the figures mean

spec fn cost(filed: FiledPart) -> Int {
  filed.part.details.unit_cost.units * filed.part.details.quantity
}

spec fn Dossier.total_cost(self) -> Int { @parts.sum(cost) }

spec fn Dossier.proven_cost(self, day: Date) -> Int {
  @parts.sum(filed => if is_proven_local(filed.statements, @region, day) { cost(filed) } else { 0 })
}

spec fn Dossier.owed_cost(self, day: Date) -> Int {
  @parts.sum(filed => if is_owed(filed.statements, day) { cost(filed) } else { 0 })
}

pub spec fn Dossier.has_lines(self, day: Date, lines: [Line]) -> Bool {
  lines.size == @parts.size and every i, filed in @parts {
    lines[i].part_id == filed.part.id
      and lines[i].cost == cost(filed)
      and (lines[i].standing is :local) == is_proven_local(filed.statements, @region, day)
      and (lines[i].standing is :owed) == is_owed(filed.statements, day)
  }
}

pub spec fn Dossier.has_split(self, day: Date, split: Split) -> Bool {
  split.local == @proven_cost(day)
    and split.owed == @owed_cost(day)
    and split.total == @total_cost()
}

pub spec fn Dossier.due_verdict(self, day: Date) -> Verdict {
  if @parts.is_empty() { return :no_parts }
  target = @target else return :no_target
  if reaches(@proven_cost(day), @total_cost(), target) { return :passes }
  best = @proven_cost(day) + @owed_cost(day)
  if reaches(best, @total_cost(), target) { :unproven } else { :out_of_reach }
}

// ## Working them out

pub fn Dossier.finding(self, filed: FiledPart, day: Date) -> Finding {
  evidence.examine(filed.statements, @region, day)
}

pub fn Dossier.lines(self, day: Date) -> List<Line> {
  claim @has_lines(day, result)
  claim cost_with(result, :local) == @proven_cost(day)
  claim cost_with(result, :owed) == @owed_cost(day)
  claim cost_of(result) == @total_cost()

  @parts.map(filed => Line {
    part_id: filed.part.id,
    cost: filed.part.details.cost(),
    standing: @finding(filed, day).status.standing,
  })
}

pub fn Dossier.split(self, day: Date) -> Split {
  claim @has_split(day, result)

  content.split(@lines(day))
}

pub fn Dossier.verdict(self, day: Date) -> Verdict {
  claim result == @due_verdict(day)

  // No target is so low, and no part so cheap, that an assembly passes on lapsed papers or none.
  claim if every filed in @parts {
    every statement in filed.statements { statement.declared.expires < day }
  } {
    result is not :passes
  }

  // No team is told to change its suppliers unless one of them has declared a foreign origin.
  claim if every filed in @parts {
    every statement in filed.statements { @region.has(statement.declared.country) }
  } {
    result is not :out_of_reach
  }

  content.verdict(@lines(day), @target)
}

// This is empty unless some statements could settle the verdict.
pub fn Dossier.fewest(self, day: Date) -> List<Line> {
  claim result.is_empty() == (@due_verdict(day) is not :unproven)
  claim if @due_verdict(day) is :unproven and @target is some(target) {
    are_fewest(@lines(day), result, target)
  }

  target = @target else return []
  fewest.to_pass(@lines(day), target) else []
}

// For an assembly that passes on `day`, the last day to which its shipping could slip. A pass can
// only end when a statement does.
pub fn Dossier.passes_through(self, day: Date) -> Date? {
  // The page says that the target is reached whenever there's such a day.
  claim (result is not none) == (@due_verdict(day) is :passes)

  if @verdict(day) is not :passes { return none }
  expiries = @parts.flat_map(filed => filed.statements.map(statement => statement.declared.expires))
  var previous: Date? = none
  for expiry in expiries.filter(it => it >= day).sorted() {
    if previous == expiry { continue }
    next_day = expiry.plus_days(1) else return expiry
    if @verdict(next_day) is not :passes { return expiry }
    previous = expiry
  }

  panic("nothing passes after its last statement has expired")
}
