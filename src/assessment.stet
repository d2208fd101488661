// Judges an assembly, from its parts and the statements on file for them.
import time { Date }
import ../share/content { cost_of, cost_with, Line, reaches, Split, TargetPercent, Verdict }
import ../share/countries { Country }
import ../share/fewest { are_fewest }
import ../share/money { max_parts }
import ../share/parts { Part }
import ./evidence { Finding, is_in_force, is_owed, is_proven_local, is_steady, Statement }

pub data FiledPart { part: Part, statements: List<Statement> }

// All that a verdict depends on, apart from the day.
pub data Dossier { parts: List<FiledPart>, region: List<Country>, target: TargetPercent? }
  where parts.size <= max_parts

// ## What the figures mean

spec fn cost(filed: FiledPart) -> Int {
  filed.part.details.unit_cost.units * filed.part.details.quantity
}

spec fn Dossier.total_cost(self) -> Int { @parts.sum(cost) }

spec fn Dossier.proven_cost(self, day: Date) -> Int {
  @parts.sum(filed => if is_proven_local(filed.statements, @region, day) { cost(filed) } else { 0 })
}

spec fn Dossier.owed_cost(self, day: Date) -> Int {
  @parts.sum(filed => if is_owed(filed.statements, day) { cost(filed) } else { 0 })
}

pub spec fn Dossier.has_lines(self, day: Date, lines: [Line]) -> Bool {
  lines.size == @parts.size and every i, filed in @parts {
    lines[i].id == filed.part.id
      and lines[i].cost == cost(filed)
      and (lines[i].standing is :local) == is_proven_local(filed.statements, @region, day)
      and (lines[i].standing is :owed) == is_owed(filed.statements, day)
  }
}

pub spec fn Dossier.has_split(self, day: Date, split: Split) -> Bool {
  split.local == @proven_cost(day)
    and split.owed == @owed_cost(day)
    and split.total == @total_cost()
}

pub spec fn Dossier.due_verdict(self, day: Date) -> Verdict {
  if @parts.is_empty() { return :no_parts }
  target = @target else return :no_target
  if reaches(@proven_cost(day), @total_cost(), target) { return :passes }
  best = @proven_cost(day) + @owed_cost(day)
  if reaches(best, @total_cost(), target) { :unproven } else { :out_of_reach }
}

pub proof fn verdicts_do_no_harm(dossier: Dossier, day: Date) {
  // No target is so low, and no part so cheap, that an assembly passes on lapsed papers or none.
  claim if every filed in dossier.parts {
    every statement in filed.statements { statement.declared.expires < day }
  } {
    dossier.due_verdict(day) is not :passes
  }

  // No team is told to change its suppliers unless one of them has declared a foreign origin.
  claim if every filed in dossier.parts {
    every statement in filed.statements { dossier.region.has(statement.declared.country) }
  } {
    dossier.due_verdict(day) is not :out_of_reach
  }
}

// However many other statements either dossier has, they don't change its verdict.
pub proof fn only_those_in_force_matter(one: Dossier, other: Dossier, day: Date) {
  require one.region == other.region and one.target == other.target
  require one.parts.size == other.parts.size and every i, filed in one.parts {
    filed.part == other.parts[i].part and every statement: Statement {
      if is_in_force(statement, day) {
        filed.statements.has(statement) == other.parts[i].statements.has(statement)
      }
    }
  }

  claim one.due_verdict(day) == other.due_verdict(day)

  prove every i, filed in one.parts {
    theirs = other.parts[i].statements
    is_owed(filed.statements, day) == is_owed(theirs, day)
      and is_proven_local(filed.statements, one.region, day)
        == is_proven_local(theirs, other.region, day)
  }

  prove one.total_cost() == other.total_cost()
  prove one.proven_cost(day) == other.proven_cost(day)
  prove one.owed_cost(day) == other.owed_cost(day)
}

// ## Working them out

pub fn Dossier.finding(self, filed: FiledPart, day: Date) -> Finding {
  evidence.examine(filed.statements, @region, day)
}

pub fn Dossier.lines(self, day: Date) -> List<Line> {
  claim @has_lines(day, result)
  claim cost_with(result, :local) == @proven_cost(day)
  claim cost_with(result, :owed) == @owed_cost(day)
  claim cost_of(result) == @total_cost()

  @parts.map(filed => Line {
    id: filed.part.id,
    cost: filed.part.details.cost(),
    standing: @finding(filed, day).status.standing,
  })
}

// This is empty unless some statements could settle the verdict.
pub fn fewest_of(lines: [Line], target: TargetPercent?) -> List<Line> {
  require lines.size <= max_parts

  fewest.to_pass(lines, target else return []) else []
}

pub proof fn fewest_settle_the_verdict(dossier: Dossier, day: Date) {
  spec picked = fewest_of(dossier.lines(day), dossier.target)
  claim picked.is_empty() == (dossier.due_verdict(day) is not :unproven)
  claim if dossier.due_verdict(day) is :unproven and dossier.target is some(target) {
    are_fewest(dossier.lines(day), picked, target)
  }
}

// ## How far shipping can slip

spec fn Dossier.passes_on_all(self, first: Date, last: Date) -> Bool {
  first <= last and every day: Date {
    if first <= day <= last { @due_verdict(day) is :passes }
  }
}

// For an assembly that passes on `day`, the last day to which its shipping could slip.
pub fn Dossier.passes_through(self, day: Date) -> Date? {
  // The page says that the target is reached whenever there's such a day.
  claim (result is not none) == (@due_verdict(day) is :passes)
  claim if result is some(last) { @passes_on_all(day, last) }
  claim if result is some(last) and last.plus_days(1) is some(next) {
    @due_verdict(next) is not :passes
  }

  var timeline = Timeline(self, day), last_pass: Date? = none
  while timeline.passes(self) {
    invariant timeline.follows(self)
    invariant if last_pass is some(last) {
      @passes_on_all(day, last) and last.plus_days(1) == timeline.day
    } else {
      timeline.day == day
    }

    last = timeline.steady.min() else panic("nothing passes with no parts")
    prove every later: Date {
      if timeline.day <= later <= last { @due_verdict(later) is :passes }
    } by {
      same_verdict(self, timeline, later)
    }

    if last_pass is some(earlier) {
      proof no_day_between(earlier, timeline.day)
    }

    prove @passes_on_all(day, last)
    next = last.plus_days(1) else return last
    timeline.move_to(self, next)
    last_pass = last
  }

  last_pass
}

// A dossier's lines on one day, and the day through which each is sure to stay as it is. Examining
// every part again for each later day would take seconds.
data Timeline { day: Date, lines: List<Line>, steady: List<Date> }

spec fn Timeline.follows(self, dossier: Dossier) -> Bool {
  dossier.has_lines(@day, @lines)
    and @steady.size == dossier.parts.size
    and every i, filed in dossier.parts { is_steady(filed.statements, @day, @steady[i]) }
}

fn Timeline.new(dossier: Dossier, day: Date) -> Timeline {
  claim result.follows(dossier) and result.day == day

  steady = dossier.parts.map(filed => evidence.steady_through(filed.statements, day))
  Timeline { day, lines: dossier.lines(day), steady }
}

fn Timeline.passes(self, dossier: Dossier) -> Bool {
  proved require @follows(dossier)
  claim result == (dossier.due_verdict(@day) is :passes)

  prove @lines == dossier.lines(@day)
  content.verdict(@lines, dossier.target) is :passes
}

fn Timeline.move_to(edit self, dossier: Dossier, later: Date) {
  proved require @follows(dossier) and @day <= later
  claim @follows(dossier) and @day == later

  for i, filed in dossier.parts {
    if later <= @steady[i] { continue }
    @lines[i].standing = dossier.finding(filed, later).status.standing
    @steady[i] = evidence.steady_through(filed.statements, later)
  }

  @day = later
}

proof fn same_verdict(dossier: Dossier, timeline: Timeline, later: Date) {
  require timeline.follows(dossier) and timeline.day <= later
  require every last in timeline.steady { later <= last }
  claim dossier.due_verdict(later) == dossier.due_verdict(timeline.day)

  prove dossier.has_lines(later, timeline.lines)
  prove dossier.lines(later) == dossier.lines(timeline.day)
}

proof fn no_day_between(day: Date, next: Date) {
  require day.plus_days(1) == next
  claim day < next and every other: Date { other <= day or next <= other }
}
