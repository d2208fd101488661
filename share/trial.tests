import ./content { lines_of, Standing }
import ./money { Cost }

type Small = Int where 1 <= it <= 6  // So that costs often tie.

data Drawn { cost: Small, standing: Standing, is_left_out: Bool }

// Tries every set of the statements that could still come, and returns those that bring a pass.
fn winning_sets(lines: [Line], target: TargetPercent, left_out: [Text]) -> List<List<Text>> {
  var sets: List<List<Text>> = [[]]
  for line in lines {
    if line.standing is :owed and not left_out.has(line.id) {
      sets += sets.map(ids => ids + [line.id])
    }
  }

  sets.filter(ids => share_with(lines, ids) >= target.units)
}

// In hundredths of a percent.
fn share_with(lines: [Line], ids: [Text]) -> Int {
  local = lines.filter(line => line.standing is :local or ids.has(line.id))
  local.sum(line => line.cost) * 10_000 / lines.sum(line => line.cost)
}

test "the steps agree with trying every set of statements" (drawn: [Drawn; 6]) {
  lines = lines_of(drawn.map(it => (Cost(it.cost), it.standing)))
  left_out = List.filled_by(6, i => if drawn[i].is_left_out { "{i}" } else { "gone" })
  for twentieths in 1..=20 {
    target: TargetPercent = Percent.units(twentieths * 500)
    winners = winning_sets(lines, target, left_out)
    found = steps(lines, target, left_out)
    expect found.map(it => it.size) == winners.map(ids => ids.size).min()

    var so_far = List<Text>()
    for step in found else [] {
      id = step.line.id
      so_far.push(id)
      expect step.share_after.units == share_with(lines, so_far)
      expect step.is_essential == winners.all(ids => ids.has(id))

      // So pressing "Try without" never leads to a dead end.
      expect step.is_essential == (steps(lines, target, left_out + [id]) is none)
    }

    expect found is none or winners.has(so_far.sorted())
  }
}

test "a statement that was left out still counts if it comes after all" {
  lines = lines_of([(40, :local), (35, :owed), (25, :owed)])
  expect steps(lines, 65, ["0"])
    == some([Step { line: lines[1], share_after: 75, is_essential: false }])
}
