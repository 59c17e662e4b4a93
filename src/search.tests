import ./axis { Cost }
import ./int_set { IntSet }

// Both fields start at 0 and can rise to 9. A step costs 1 in the first, and 2 in the second.
const plane: List<Axis> = [
  Axis { start: 0, low: 0, high: 9, is_ordered: true, cost: Cost { per_step: 1 } },
  Axis { start: 0, low: 0, high: 9, is_ordered: true, cost: Cost { per_step: 2 } },
]

fn rectangle(is_wanted: Bool, across: (Int, Int), up: (Int, Int)) -> Rule {
  var region = Region.everything()
  region.narrow(0, Frozen.of(IntSet.between(across.0, across.1)))
  region.narrow(1, Frozen.of(IntSet.between(up.0, up.1)))
  Rule { region, is_wanted }
}

fn Found.targets(self) -> List<List<(Int, Int)>> {
  @ways.map(way => way.moves.map(move => (Int(move.field), move.to)))
}

test "an unwanted rule is only in the way if it comes first" {
  (wanted, unwanted) = (rectangle(true, (2, 9), (0, 9)), rectangle(false, (0, 6), (0, 0)))
  expect find_ways(plane, [wanted, unwanted], 3, 100).targets() == [[(0, 2)]]
  expect find_ways(plane, [unwanted, wanted], 3, 100).targets() == [[(0, 2), (1, 1)], [(0, 7)]]
}

test "a way that asks for all that another does is left out" {
  rules = [rectangle(true, (3, 9), (1, 9)), rectangle(true, (2, 2), (0, 0))]
  expect find_ways(plane, rules, 3, 100).targets() == [[(0, 2)]]
}

test "a search is complete once it has enough ways, or has nowhere left to look" {
  rules = [rectangle(false, (0, 6), (0, 0)), rectangle(true, (2, 9), (0, 9))]
  found = find_ways(plane, rules, 3, 2)
  expect not found.is_complete and found.targets() == [[(0, 2), (1, 1)]]
  expect find_ways(plane, rules, 1, 2).is_complete
  expect find_ways(plane, rules, 3, 3).is_complete
  expect find_ways(plane, [rectangle(true, (10, 20), (0, 9))], 3, 0).is_complete
}
