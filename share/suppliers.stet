// The fewest suppliers who could settle an assembly, if each declared all its owed parts there
// local. What one supplier owes is merged into a line, which is then treated as one statement.
import ./content { cost_of, cost_with, is_share, Line, reaches, TargetPercent }
import ./fewest { is_choice_from }
import ./money { max_parts }
import ./trial { Step }

// Puts each part's line under its supplier's key, as the rest of this file takes them.
pub fn under_keys(lines: [Line], keys: [Text]) -> List<Line> {
  require keys.size == lines.size
  claim result.size == lines.size
    and every i, line in lines { result[i] == Line { ..line, id: keys[i] } }

  List.filled_by(lines.size, i => Line { ..lines[i], id: keys[i] })
}

// All that these suppliers owe.
spec fn owed_by(lines: [Line], keys: [Text]) -> Int {
  lines.sum(line => if line.standing is :owed and keys.has(line.id) { line.cost } else { 0 })
}

// All that every other supplier owes.
spec fn owed_by_rest(lines: [Line], keys: [Text]) -> Int {
  lines.sum(line => if line.standing is :owed and not keys.has(line.id) { line.cost } else { 0 })
}

spec fn passes_with(lines: [Line], more: Int, target: TargetPercent) -> Bool {
  reaches(cost_with(lines, :local) + more, cost_of(lines), target)
}

// Whether these suppliers would bring a pass, and no fewer would, using none that's left out.
spec fn are_fewest(lines: [Line], keys: [Text], target: TargetPercent, left_out: [Text]) -> Bool {
  (every key in keys { not left_out.has(key) })
    and passes_with(lines, owed_by(lines, keys), target)
    and every other: List<Text> {
      if other.size < keys.size and every key in other { not left_out.has(key) } {
        not passes_with(lines, owed_by(lines, other), target)
      }
    }
}

// Each step's line is all that one supplier owes. Returns none if the suppliers that aren't left
// out wouldn't reach the target.
pub fn steps(lines: [Line], target: TargetPercent, left_out: [Text]) -> List<Step>? {
  require lines.size <= max_parts
  claim (result is none) != passes_with(lines, owed_by_rest(lines, left_out), target)
  claim if result is some(listed) {
    are_fewest(lines, listed.map(step => step.line.id), target, left_out)
  }

  claim if result is some(listed) {
    every step in listed {
      step.line.cost == owed_by(lines, [step.line.id])
        and step.is_essential
          != passes_with(lines, owed_by_rest(lines, left_out) - step.line.cost, target)
    }
  }

  claim if result is some(listed) {
    every i, step in listed {
      proven = cost_with(lines, :local) + cost_of(listed.map(it => it.line)[..i + 1])
      is_share(step.share_after, proven, cost_of(lines))
    }
  }

  merged = merge_owed(lines)
  prove owed_by_rest(lines, left_out) == cost_with(lines, :owed) - owed_by(lines, left_out)
  prove owed_by_rest(merged, left_out) == cost_with(merged, :owed) - owed_by(merged, left_out)
  prove trial.best_cost(merged, left_out)
    == cost_with(merged, :local) + owed_by_rest(merged, left_out)
  found = try trial.steps(merged, target, left_out)
  spec picked = found.map(step => step.line)
  prove every step in found { step.line.cost == owed_by(merged, [step.line.id]) } by {
    one_line_each(merged, step.line)
  }

  proof fewest_lines_are_fewest_suppliers(merged, picked, target, left_out)
  prove picked.map(line => line.id) == found.map(step => step.line.id)
  found
}

spec fn is_merged(lines: [Line]) -> Bool {
  lines.filter(line => line.standing is :owed).all_distinct(line => line.id)
}

// A supplier goes where its first owed part is, which settles a tie.
fn merge_owed(lines: [Line]) -> List<Line> {
  claim result.size <= lines.size
  claim cost_of(result) == cost_of(lines)
  claim cost_with(result, :local) == cost_with(lines, :local)
  claim cost_with(result, :owed) == cost_with(lines, :owed)
  claim every keys: List<Text> { owed_by(result, keys) == owed_by(lines, keys) }
  claim is_merged(result)

  var owed = List<Line>(), positions = Map<Text, Int>()
  for at, line in lines {
    invariant owed.size <= lines[..at].count(it => it.standing is :owed)
    invariant every i, it in owed { it.standing is :owed and positions.get(it.id) == i }
    invariant every key, i in positions { 0 <= i < owed.size and owed[i].id == key }
    invariant cost_of(owed) == cost_with(lines[..at], :owed)
    invariant every keys: List<Text> { owed_by(owed, keys) == owed_by(lines[..at], keys) }

    if line.standing is not :owed { continue }
    if positions.get(line.id) is some(position) {
      owed[position].cost += line.cost
    } else {
      positions[line.id] = owed.size
      owed.push(line)
    }
  }

  owed + lines.filter(line => line.standing is not :owed)
}

// ## Why merged lines can stand for suppliers

proof fn one_line_each(merged: [Line], line: Line) {
  require is_merged(merged) and merged.has(line) and line.standing is :owed
  claim owed_by(merged, [line.id]) == line.cost

  owed = merged.filter(it => it.standing is :owed)
  at = owed.find(line) else 0
  only_key(owed, it => it.id, at)
  prove owed_by(owed.without(at), [line.id]) == 0
  prove owed_by(owed, [line.id]) == line.cost
  prove owed_by(merged, [line.id]) == owed_by(owed, [line.id])
}

proof fn fewest_lines_are_fewest_suppliers(
  merged: [Line],
  picked: [Line],
  target: TargetPercent,
  left_out: [Text],
) {
  spec awaited = merged.filter(line => trial.is_awaited(line, left_out))

  require is_merged(merged) and is_choice_from(picked, awaited)
  require passes_with(merged, cost_of(picked), target)
  require every other: List<Line> {
    if is_choice_from(other, awaited) and other.size < picked.size {
      not passes_with(merged, cost_of(other), target)
    }
  }

  claim are_fewest(merged, picked.map(line => line.id), target, left_out)

  keys = picked.map(line => line.id)
  prove every line in picked { trial.is_awaited(line, left_out) }
  prove every key in keys { not left_out.has(key) }
  prove every rest: List<Line> {
    if is_permutation(picked + rest, awaited) { cost_of(picked) <= owed_by(merged, keys) }
  } by {
    prove owed_by(picked, keys) == cost_of(picked)
    prove owed_by(rest, keys) >= 0
    prove owed_by(awaited, keys) <= owed_by(merged, keys)
  }

  prove every other: List<Text> {
    if other.size < keys.size and every key in other { not left_out.has(key) } {
      not passes_with(merged, owed_by(merged, other), target)
    }
  } by {
    theirs = awaited.filter(line => other.has(line.id))
    prove is_permutation(theirs + awaited.filter(line => not other.has(line.id)), awaited)
    prove theirs == merged
      .filter(line => line.standing is :owed)
      .filter(line => not left_out.has(line.id) and other.has(line.id))
    pigeonhole(theirs, line => line.id, other)
    prove cost_of(theirs) == owed_by(merged, other)
  }
}
