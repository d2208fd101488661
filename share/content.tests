import ./money { Cost }

pub fn lines_of(parts: [(Cost, Standing)]) -> List<Line> {
  List.filled_by(parts.size, i => Line { id: "{i}", cost: parts[i].0, standing: parts[i].1 })
}

test "a share that's exactly the target passes, and one unit less doesn't" {
  expect verdict(lines_of([(625_000, :local), (375_000, :outside)]), 62.5) is :passes
  expect verdict(lines_of([(624_999, :local), (375_001, :outside)]), 62.5) is :out_of_reach
}

test "two thirds isn't rounded up to 66.67%" {
  lines = lines_of([(2, :local), (1, :outside)])
  expect verdict(lines, 66.67) is :out_of_reach and verdict(lines, 66.66) is :passes
  expect split(lines).proven_share() == 66.66
}

test "what's owed counts toward the best share, and never toward a pass" {
  lines = lines_of([(50, :local), (30, :owed), (20, :outside)])
  expect split(lines).proven_share() == 50 and split(lines).best_share() == 80
  expect verdict(lines, 80) is :unproven and verdict(lines, 80.01) is :out_of_reach
}

test "nothing passes without parts and a target" {
  expect verdict([], 75) is :no_parts and split([]).proven_share() == 0
  expect verdict(lines_of([(1, :local)]), none) is :no_target
}

test "the costliest assembly that can be entered misses 100% by one unit" {
  var parts: List<(Cost, Standing)> = [(1, :owed)]
  for _ in 1..max_parts { parts.push((1_000_000_000_000_000, :local)) }
  expect verdict(lines_of(parts), 100) is :unproven
  expect split(lines_of(parts)).proven_share() == 99.99
}
