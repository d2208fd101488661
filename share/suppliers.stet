// The fewest suppliers who could settle an assembly, if each declared all its owed parts there
// local. What one supplier owes is merged into a line, which is then treated as one statement.
import ./content { Line, TargetPercent }
import ./money { max_parts }
import ./trial { Step }

// Puts each part's line under its supplier's key, as the rest of this file takes them.
pub fn under_keys(lines: [Line], keys: [Text]) -> List<Line> {
  require keys.size == lines.size
  claim result.size == lines.size
    and every i, line in lines { result[i] == Line { ..line, id: keys[i] } }

  List.filled_by(lines.size, i => Line { ..lines[i], id: keys[i] })
}

// Each step's line is all that one supplier owes. Returns none if the suppliers that aren't left
// out wouldn't reach the target.
pub fn steps(lines: [Line], target: TargetPercent, left_out: [Text]) -> List<Step>? {
  require lines.size <= max_parts

  trial.steps(merge_owed(lines), target, left_out)
}

// A supplier goes where its first owed part is, which settles a tie.
fn merge_owed(lines: [Line]) -> List<Line> {
  var merged = List<Line>(), positions = Map<Text, Int>()
  for line in lines {
    if line.standing is not :owed {
      merged.push(line)
    } else if positions.get(line.id) is some(position) {
      merged[position].cost += line.cost
    } else {
      positions[line.id] = merged.size
      merged.push(line)
    }
  }

  merged
}
