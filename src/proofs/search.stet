part of search

spec fn Branch.admits(self, blockers: [Region], point: [Int]) -> Bool {
  @piece.holds(point) and not is_in_first(blockers, @blocker_count, point)
}

// Whether the floor is at least what the branch's cheapest point takes, and at most what any way
// that's left in it does.
spec fn Branch.is_sound(
  self,
  axes: [Axis],
  by_moves: Bool,
  blockers: [Region],
  ways: [Way],
) -> Bool {
  @blocker_count <= blockers.size
    and @piece.exists()
    and @piece.is_within(axes.size)
    and (any point: List<Int> {
      is_in_reach(axes, point) and @piece.holds(point) and weight_of(axes, point) <= @floor.weight()
    })
    and every point: List<Int> {
      if is_left(axes, by_moves, ways, point) and @admits(blockers, point) {
        @floor.weight() <= weight_of(axes, point)
      }
    }
}

spec fn Search.is_pending(self, point: [Int]) -> Bool {
  any branch in @branches.items() { branch.admits(@blockers, point) }
}

// Whether nothing that's left to find in the branch is in the region.
spec fn Search.avoids(self, region: Region, branch: Branch) -> Bool {
  every point: List<Int> {
    if is_left(@axes, @by_moves, @ways, point) and branch.admits(@blockers, point) {
      not region.holds(point)
    }
  }
}

spec fn Search.is_in_the_way(
  self,
  found: Obstacle,
  branch: Branch,
  region: Region,
  point: [Int],
) -> Bool {
  found.region.holds(point)
    and found.is_sized_up(@axes, region, point)
    and @avoids(found.region, branch)
}

// Whether any way that's left in the region takes `remaining` more than its cheapest point does.
spec fn Search.takes_more(self, region: Region, blocker_count: Int, remaining: Effort) -> Bool {
  every point: List<Int> {
    every cheapest: List<Int> {
      if is_left(@axes, @by_moves, @ways, point)
          and region.holds(point)
          and not is_in_first(@blockers, blocker_count, point)
          and is_cheapest_in(@axes, region, cheapest) {
        weight_of(@axes, cheapest) + remaining.weight() <= weight_of(@axes, point)
      }
    }
  }
}

// Whether nothing but the queue has changed.
spec fn Search.only_queued(self, before: Search) -> Bool {
  @axes == before.axes
    and @by_moves == before.by_moves
    and identical(@blockers, before.blockers)
    and identical(@ways, before.ways)
}

// Whether the queue, however it has been rearranged, still holds the same points of those left.
spec fn Search.has_same_left(self, before: Search) -> Bool {
  @only_queued(before) and every point: List<Int> {
    if is_left(@axes, @by_moves, @ways, point) { @is_pending(point) == before.is_pending(point) }
  }
}

// This is bound_is_low_enough, for all the points of a piece at once.
proof fn piece_is_bounded(
  search: Search,
  branch: Branch,
  region: Region,
  tried: [Int],
  obstacles: [Obstacle],
  remaining: Effort,
  piece: Region,
) {
  require branch.piece.stands_for(region),
    is_cheapest_in(search.axes, region, tried),
    obstacles.size > 0
  require every found in obstacles { search.is_in_the_way(found, branch, region, tried) }
  require is_bound_for(obstacles, remaining)
  require piece.is_cut_from(region, obstacles[0].region)
  require every point: List<Int> {
    if is_in_reach(search.axes, point) and piece.holds(point) { region.holds(point) }
  }

  claim search.takes_more(piece, branch.blocker_count, remaining)

  prove every point: List<Int> {
    every cheapest: List<Int> {
      if is_left(search.axes, search.by_moves, search.ways, point)
          and piece.holds(point)
          and not is_in_first(search.blockers, branch.blocker_count, point)
          and is_cheapest_in(search.axes, piece, cheapest) {
        weight_of(search.axes, cheapest) + remaining.weight() <= weight_of(search.axes, point)
      }
    }
  } by {
    bound_is_low_enough(search.axes, region, tried, obstacles, remaining, piece, cheapest, point)
  }
}

pub proof fn best_are_in_order(
  axes: [Axis],
  by_moves: Bool,
  rules: [Rule],
  ways: [Way],
  i: Int,
  j: Int,
) {
  require are_best(axes, by_moves, rules, ways), 0 <= i < j < ways.size
  claim weight_of(axes, ways[i].point) <= weight_of(axes, ways[j].point)
  claim not repeats(axes, by_moves, ways[j].point, ways[i].point)
  claim not includes(axes, ways[j].point, ways[i].point)
  claim not includes(axes, ways[i].point, ways[j].point)

  if includes(axes, ways[i].point, ways[j].point) {
    points.more_is_heavier(axes, ways[i].point, ways[j].point)
  }
}

// A winning point on the way to a best one would be lighter, and so would have been found first.
pub proof fn best_is_least(
  axes: [Axis],
  by_moves: Bool,
  rules: [Rule],
  ways: [Way],
  at: Int,
  point: [Int],
) {
  require are_best(axes, by_moves, rules, ways), 0 <= at < ways.size
  require is_in_reach(axes, point), wins(rules, point), includes(axes, ways[at].point, point)
  claim point == ways[at].point

  prove is_left(axes, by_moves, ways[..at], point)

  points.more_is_heavier(axes, ways[at].point, point)
}

pub proof fn left_is_no_lighter(
  axes: [Axis],
  by_moves: Bool,
  rules: [Rule],
  ways: [Way],
  point: [Int],
) {
  require are_best(axes, by_moves, rules, ways),
    is_left(axes, by_moves, ways, point),
    wins(rules, point)
  require axes.size <= 1 << 48
  claim not are_all(axes, by_moves, rules, ways)
  claim every at, way in ways { weight_of(axes, way.point) <= weight_of(axes, point) } by {
    prove is_left(axes, by_moves, ways[..at], point)
  }
}

// Until the first way that a winning point repeats was found, that point was left to find.
pub proof fn repeat_is_no_lighter(
  axes: [Axis],
  by_moves: Bool,
  rules: [Rule],
  ways: [Way],
  point: [Int],
) {
  require are_best(axes, by_moves, rules, ways), is_in_reach(axes, point), wins(rules, point)
  require not is_left(axes, by_moves, ways, point)
  claim any way in ways {
    repeats(axes, by_moves, point, way.point)
      and weight_of(axes, way.point) <= weight_of(axes, point)
  }

  // That way was the lightest of what was left then.
  if ways.find_where(way => repeats(axes, by_moves, point, way.point)) is some(at) {
    prove is_left(axes, by_moves, ways[..at], point)
    prove weight_of(axes, ways[at].point) <= weight_of(axes, point)
  }
}
