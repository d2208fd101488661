import ./content { Percent, Standing }

type Small = Int where 1 <= it <= 4  // So that costs often tie, and suppliers repeat.

data Drawn { supplier: Small, cost: Small, standing: Standing }

// Tries every set of the suppliers that could still answer, and returns those that bring a pass.
fn winning_sets(lines: [Line], target: TargetPercent, left_out: [Text]) -> List<List<Text>> {
  var sets: List<List<Text>> = [[]]
  for supplier in 1..=4 {
    if not left_out.has("{supplier}") { sets += sets.map(keys => keys + ["{supplier}"]) }
  }

  sets.filter(keys => share_with(lines, keys) >= target.units)
}

// In hundredths of a percent.
fn share_with(lines: [Line], keys: [Text]) -> Int {
  local = lines.filter(it => it.standing is :local or (it.standing is :owed and keys.has(it.id)))
  local.sum(line => line.cost) * 10_000 / lines.sum(line => line.cost)
}

test "the steps agree with trying every set of suppliers" (drawn: [Drawn; 8], doubted: Small?) {
  lines = drawn.map(it => Line { id: "{it.supplier}", cost: it.cost, standing: it.standing })
  left_out: List<Text> = if doubted is some(supplier) { ["{supplier}"] } else { [] }
  for twentieths in 1..=20 {
    target: TargetPercent = Percent.units(twentieths * 500)
    winners = winning_sets(lines, target, left_out)
    found = steps(lines, target, left_out)
    expect found.map(it => it.size) == winners.map(keys => keys.size).min()

    var so_far = List<Text>()
    for step in found else [] {
      key = step.line.id
      so_far.push(key)
      expect step.line.cost
        == lines.filter(it => it.id == key and it.standing is :owed).sum(it => it.cost)
      expect step.share_after.units == share_with(lines, so_far)
      expect step.is_essential == winners.all(keys => keys.has(key))
    }

    expect found is none or winners.has(so_far.sorted())
  }
}

test "the greatest owed cost leads, and a tie goes to the first owed part" {
  lines = [
    Line { id: "acme", cost: 9, standing: :local },
    Line { id: "bolt", cost: 1, standing: :owed },
    Line { id: "acme", cost: 4, standing: :owed },
    Line { id: "bolt", cost: 3, standing: :owed },
    Line { id: "elm", cost: 5, standing: :owed },
  ]
  expect steps(lines, 100, []) is some(found)
    and found.map(step => step.line.id) == ["elm", "bolt", "acme"]
}

test "one supplier can owe all of the costliest assembly" {
  part = Line { id: "acme", cost: 1_000_000_000_000_000, standing: :owed }
  expect steps(List.filled(max_parts, part), 100, []) is some([only])
    and only.line.cost == part.cost * max_parts
    and only.share_after == 100
}
