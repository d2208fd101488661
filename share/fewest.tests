import ./content { lines_of }
import ./money { Cost }

fn costs_picked(costs: [Cost], shortfall: Int) -> List<content.LineCost>? {
  picked = try to_cover(lines_of(costs.map(cost => (cost, content.Standing.owed))), shortfall)
  picked.map(line => line.cost)
}

test "the costliest are taken, and only until they cover the shortfall" {
  expect costs_picked([10, 50, 30], 80) is some([50, 30])
  expect costs_picked([10, 50, 30], 81) is some([50, 30, 10])
  expect costs_picked([10, 50, 30], 91) is none
  expect costs_picked([10, 50, 30], each(0, -5)) is some([])
  expect costs_picked([], 1) is none
}

test "of parts that cost the same, the one that's listed first is taken" {
  picked = to_cover(lines_of([(5, :owed), (9, :owed), (9, :owed)]), 9)
  expect picked is some([only]) and only.id == "1"
}
