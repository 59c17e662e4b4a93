// The proof only says that the bound isn't too high. These also show that it's high enough to help.
import ./axis { Cost }
import ./int_set { IntSet }

// Four fields start at 0 and can rise to 9. A step costs 1 in the first, 2 in the second, and so
// on.
const axes: List<Axis> = List.filled_by(4, field => {
  Axis { start: 0, low: 0, high: 9, is_ordered: true, cost: Cost { per_step: u32(field + 1) } }
})

const origin: List<Int> = [0, 0, 0, 0]

fn at_most(highs: [(Size, Int)]) -> Region {
  var region = Region.everything()
  for (field, high) in highs { region.narrow(field, Frozen.of(IntSet.between(0, high))) }
  region
}

test "an obstacle costs as much as its cheapest exit that stays in the branch" {
  region = at_most([(0, 6), (1, 1), (2, 9)])
  anywhere = obstacle(axes, Region.everything(), origin, region) else panic("it has exits")
  expect anywhere.exit_fields == [0, 1] and anywhere.least_extra == Effort { cost: 4, steps: 2 }

  hemmed = obstacle(axes, at_most([(1, 1)]), origin, region) else panic("it has an exit")
  expect hemmed.exit_fields == [0] and hemmed.least_extra == Effort { cost: 7, steps: 7 }
  expect obstacle(axes, at_most([(0, 6), (1, 0)]), origin, region) is none
}

test "an exit only counts what it adds to a move that's already made" {
  var within = Region.everything()
  within.narrow(1, Frozen.of(IntSet.between(3, 9)))
  region = at_most([(1, 4)])
  found = obstacle(axes, within, [0, 3, 0, 0], region) else panic("it has an exit")
  expect found.least_extra == Effort { cost: 4, steps: 2 }
}

// Each obstacle is left by one step in any of its fields.
fn extra_cost(exits: [List<Size>]) -> i128 {
  regions = exits.map(fields => at_most(fields.map(field => (field, 0))))
  within = Region.everything()
  var obstacles = List<Obstacle>()
  for region in regions {
    obstacles.push(obstacle(axes, within, origin, region) else panic("it has exits"))
  }

  extra_after_first(obstacles).cost
}

test "later obstacles add up, unless one move could clear two of them" {
  expect extra_cost([[0]]) == 0
  expect extra_cost([[0], [1], [2, 3]]) == 2 + 3
  expect extra_cost([[0], [1, 2], [2, 3]]) == 2
  expect extra_cost([[0, 1], [1, 2], [2, 3]]) == 3
}
