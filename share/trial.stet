// The fewest statements as the page lists them, where people can try doing without some.
import ./content { cost_of, cost_with, is_share, Line, Percent, reaches, TargetPercent }
import ./fewest { are_fewest }
import ./money { max_parts }

// `share_after` is the proven share with this statement and those above it.
pub data Step { line: Line, share_after: Percent, is_essential: Bool }

pub spec fn is_awaited(line: Line, left_out: [Text]) -> Bool {
  line.standing is :owed and not left_out.has(line.id)
}

// The cost that would be proven if every missing statement came, apart from those left out.
pub spec fn best_cost(lines: [Line], left_out: [Text]) -> Int {
  cost_with(lines, :local)
    + lines.sum(line => if is_awaited(line, left_out) { line.cost } else { 0 })
}

// The lines as they'd be if the statements for these parts never came.
fn without(lines: [Line], left_out: [Text]) -> List<Line> {
  claim result.size == lines.size
  claim result.filter(line => line.standing is :owed)
    == lines.filter(line => is_awaited(line, left_out))
  claim cost_of(result) == cost_of(lines) and cost_with(result, :local) == cost_with(lines, :local)
  claim cost_with(result, :local) + cost_with(result, :owed) == best_cost(lines, left_out)

  lines.map(line => {
    if line.standing is :owed and left_out.has(line.id) {
      Line { ..line, standing: :outside }
    } else {
      line
    }
  })
}

// Returns none if the other missing statements wouldn't reach the target.
pub fn steps(lines: [Line], target: TargetPercent, left_out: [Text]) -> List<Step>? {
  require lines.size <= max_parts
  spec best = best_cost(lines, left_out)
  spec total = cost_of(lines)
  claim (result is none) != reaches(best, total, target)
  claim if result is some(listed) {
    are_fewest(without(lines, left_out), listed.map(step => step.line), target)
  }

  claim if result is some(listed) {
    every i, step in listed {
      is_share(
        step.share_after,
        cost_with(lines, :local) + cost_of(listed.map(it => it.line)[..i + 1]),
        total,
      ) and step.is_essential != reaches(best - step.line.cost, total, target)
    }
  }

  // Nobody is sent after a statement that's on file, or that they've just given up on.
  claim if result is some(listed) {
    every step in listed { lines.has(step.line) and is_awaited(step.line, left_out) }
  }

  tried = without(lines, left_out)
  prove cost_of(tried.filter(line => line.standing is :owed)) == cost_with(tried, :owed)
  picked = try fewest.to_pass(tried, target)
  split = content.split(tried)
  var found = List<Step>(), proven = split.local
  for at, line in picked {
    invariant found.map(step => step.line) == picked[..at]
    invariant proven == split.local + cost_of(picked[..at])
    invariant every i, step in found {
      is_share(step.share_after, split.local + cost_of(picked[..i + 1]), total)
        and step.is_essential != reaches(best - step.line.cost, total, target)
    }

    proven += line.cost
    found.push(Step {
      line,
      share_after: split.share(proven),
      is_essential: split.owed - line.cost < split.shortfall(target),
    })
  }

  found
}
