// The fewest missing statements that would make up an assembly's shortfall. Each statement covers
// one part, so it's enough to take the costliest parts first.
import ./content { cost_of, cost_with, Line, reaches, TargetPercent }
import ./money { max_parts }

// Whether `picked` is some of `lines`, with none used twice.
pub spec fn is_choice_from(picked: [Line], lines: [Line]) -> Bool {
  any rest: List<Line> { is_permutation(picked + rest, lines) }
}

// Whether the assembly would pass if each of `picked` were declared local.
spec fn would_pass(lines: [Line], picked: [Line], target: TargetPercent) -> Bool {
  reaches(cost_with(lines, :local) + cost_of(picked), cost_of(lines), target)
}

// Whether `picked` are owed and would bring a pass, and no fewer would.
pub spec fn are_fewest(lines: [Line], picked: [Line], target: TargetPercent) -> Bool {
  owed = lines.filter(line => line.standing is :owed)
  is_choice_from(picked, owed) and would_pass(lines, picked, target) and every other: List<Line> {
    if is_choice_from(other, owed) and other.size < picked.size {
      not would_pass(lines, other, target)
    }
  }
}

// Returns none if the target is out of reach.
pub fn to_pass(lines: [Line], target: TargetPercent) -> List<Line>? {
  require lines.size <= max_parts
  spec owed = lines.filter(line => line.standing is :owed)
  claim (result is none) != would_pass(lines, owed, target)
  claim if result is some(picked) { are_fewest(lines, picked, target) }
  claim (result is some([])) == reaches(cost_with(lines, :local), cost_of(lines), target)

  to_cover(lines.filter(line => line.standing is :owed), content.split(lines).shortfall(target))
}

fn to_cover(owed: [Line], shortfall: Int) -> List<Line>? {
  require owed.size <= max_parts
  claim (result is none) == (cost_of(owed) < shortfall)
  claim (result is some([])) == (shortfall <= 0)
  claim if result is some(picked) {
    is_choice_from(picked, owed) and cost_of(picked) >= shortfall
  }

  claim if result is some(picked) {
    every other: List<Line> {
      if is_choice_from(other, owed) and other.size < picked.size { cost_of(other) < shortfall }
    }
  }

  ranked = owed.sorted_by(line => -line.cost)
  var count = 0, covered = 0
  while covered < shortfall {
    invariant 0 <= count <= ranked.size and covered == cost_of(ranked[..count])
    invariant count == 0 or cost_of(ranked[..count - 1]) < shortfall

    if count == ranked.size { return none }
    covered += ranked[count].cost
    count += 1
  }

  prove is_permutation(ranked[..count] + ranked[count..], owed)
  prove every other: List<Line>, rest: List<Line> {
    if is_permutation(other + rest, owed) and other.size < count { cost_of(other) < shortfall }
  } by {
    costliest_cover_most(ranked, count - 1, other, rest)
  }

  some(ranked[..count])
}

// No `count` lines cost more than the first `count` of a ranked list. Split each cost at that of
// the next line: no choice has more below that level, and the first lines have all that's above it.
proof fn costliest_cover_most(ranked: [Line], count: Int, other: [Line], rest: [Line]) {
  require 0 <= count < ranked.size and other.size <= count
  require every i in 0..ranked.size {
    every j in i..ranked.size { ranked[i].cost >= ranked[j].cost }
  }

  require is_permutation(other + rest, ranked)
  claim cost_of(other) <= cost_of(ranked[..count])

  level = ranked[count].cost
  prove cost_of(other) <= level * other.size + cost_above(other, level)
  prove cost_above(other, level) <= cost_above(ranked, level)
  prove cost_above(ranked[count..], level) == 0
  prove cost_of(ranked[..count]) == level * count + cost_above(ranked[..count], level)
}

spec fn cost_above(lines: [Line], level: Int) -> Int {
  lines.sum(line => max(line.cost - level, 0))
}
