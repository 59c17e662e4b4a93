part of search

spec fn Branch.admits(self, blockers: [Region], point: [Int]) -> Bool {
  @piece.holds(point) and not is_in_first(blockers, @blocker_count, point)
}

// Whether the floor is at least what the branch's cheapest point takes, and at most what any way
// that's left in it does.
spec fn Branch.is_sound(
  self,
  axes: [Axis],
  by_moves: Bool,
  blockers: [Region],
  ways: [Way],
) -> Bool {
  @blocker_count <= blockers.size
    and @piece.exists()
    and @piece.is_within(axes.size)
    and (any point: List<Int> {
      is_in_reach(axes, point) and @piece.holds(point) and weight_of(axes, point) <= @floor.weight()
    })
    and every point: List<Int> {
      if is_left(axes, by_moves, ways, point) and @admits(blockers, point) {
        @floor.weight() <= weight_of(axes, point)
      }
    }
}

spec fn Search.is_pending(self, point: [Int]) -> Bool {
  any branch in @branches.items() { branch.admits(@blockers, point) }
}

// Whether nothing that's left to find in the branch is in the region.
spec fn Search.avoids(self, region: Region, branch: Branch) -> Bool {
  every point: List<Int> {
    if is_left(@axes, @by_moves, @ways, point) and branch.admits(@blockers, point) {
      not region.holds(point)
    }
  }
}

spec fn Search.is_candidate(self, candidate: Candidate) -> Bool {
  candidate.branch.is_sound(@axes, @by_moves, @blockers, @ways)
    and candidate.branch.piece.stands_for(candidate.region)
    and candidate.region.is_within(@axes.size)
    and candidate.way.is_true(@axes)
    and candidate.way.point == candidate.point
    and is_cheapest_in(@axes, candidate.region, candidate.point)
}

spec fn Search.is_in_the_way(self, found: Obstacle, candidate: Candidate) -> Bool {
  found.region.holds(candidate.point)
    and found.is_sized_up(@axes, candidate.region, candidate.point)
    and @avoids(found.region, candidate.branch)
}

// Whether nothing is left to find in the branch.
spec fn Search.is_dead_end(self, branch: Branch) -> Bool {
  every point: List<Int> {
    not (is_left(@axes, @by_moves, @ways, point) and branch.admits(@blockers, point))
  }
}

// Whether the cut loses nothing that's left to find, and its bound holds for each of the pieces.
spec fn Search.may_cut(self, candidate: Candidate, cut: Cut) -> Bool {
  cut.removed.is_within(@axes.size)
    and @avoids(cut.removed, candidate.branch)
    and cut.remaining.weight() >= 0
    and every piece: Region {
      if piece.is_cut_from(candidate.region, cut.removed) {
        @takes_more(piece, candidate.branch.blocker_count, cut.remaining)
      }
    }
}

spec fn Search.is_true_of(self, candidate: Candidate, finding: Finding) -> Bool {
  match finding {
    :dead_end => @is_dead_end(candidate.branch)
    :cut(cut) => @may_cut(candidate, cut)
    :higher_floor(floor) => every point: List<Int> {
      if is_left(@axes, @by_moves, @ways, point) and candidate.branch.admits(@blockers, point) {
        floor.weight() <= weight_of(@axes, point)
      }
    }
  }
}

// Whether the credit is no more than the largest table and this many tries could have paid for,
// which keeps it from overflowing.
spec fn Credit.is_within(self, tries: Int) -> Bool { 0 <= @left <= ((1 << 56) + tries) * 255 }

spec fn Savings.are_within(self, tries: Int) -> Bool {
  @skips.is_within(tries) and @shortcuts.is_within(tries)
}

// Whether any way that's left in the region takes `remaining` more than its cheapest point does.
spec fn Search.takes_more(self, region: Region, blocker_count: Int, remaining: Effort) -> Bool {
  every point: List<Int> {
    every cheapest: List<Int> {
      if is_left(@axes, @by_moves, @ways, point)
          and region.holds(point)
          and not is_in_first(@blockers, blocker_count, point)
          and is_cheapest_in(@axes, region, cheapest) {
        weight_of(@axes, cheapest) + remaining.weight() <= weight_of(@axes, point)
      }
    }
  }
}

// Whether nothing but the queue has changed.
spec fn Search.only_queued(self, before: Search) -> Bool {
  @axes == before.axes
    and @by_moves == before.by_moves
    and identical(@blockers, before.blockers)
    and identical(@ways, before.ways)
}

// Whether the queue, however it has been rearranged, still holds the same points of those left.
spec fn Search.has_same_left(self, before: Search) -> Bool {
  @only_queued(before) and every point: List<Int> {
    if is_left(@axes, @by_moves, @ways, point) { @is_pending(point) == before.is_pending(point) }
  }
}

// This is bound_is_low_enough, for all the points of all the pieces at once. The cut may have the
// first obstacle's limits in any order.
proof fn first_obstacle_may_be_cut(
  search: Search,
  candidate: Candidate,
  obstacles: [Obstacle],
  cut: Cut,
) {
  spec axes = search.axes

  require search.is_candidate(candidate), obstacles.size > 0
  require every found in obstacles { search.is_in_the_way(found, candidate) }
  require is_bound_for(obstacles, cut.remaining), cut.remaining.weight() >= 0
  require cut.removed.is_within(axes.size), search.avoids(cut.removed, candidate.branch)
  require every field: Int {
    every position: Int {
      cut.removed.permits(field, position) == obstacles[0].region.permits(field, position)
    }
  }

  claim search.may_cut(candidate, cut)

  prove every piece: Region {
    every point: List<Int> {
      every cheapest: List<Int> {
        if piece.is_cut_from(candidate.region, cut.removed)
            and is_left(axes, search.by_moves, search.ways, point)
            and piece.holds(point)
            and not is_in_first(search.blockers, candidate.branch.blocker_count, point)
            and is_cheapest_in(axes, piece, cheapest) {
          weight_of(axes, cheapest) + cut.remaining.weight() <= weight_of(axes, point)
        }
      }
    }
  } by {
    prove candidate.region.holds(point) by { holds_by_field(candidate.region, point) }
    bound_is_low_enough(
      axes, candidate.region, candidate.point, obstacles, cut.remaining, piece, cheapest, point,
    )
  }
}

pub proof fn best_are_in_order(
  axes: [Axis],
  by_moves: Bool,
  rules: [Rule],
  ways: [Way],
  i: Int,
  j: Int,
) {
  require are_best(axes, by_moves, rules, ways), 0 <= i < j < ways.size
  claim weight_of(axes, ways[i].point) <= weight_of(axes, ways[j].point)
  claim not repeats(axes, by_moves, ways[j].point, ways[i].point)
  claim not includes(axes, ways[j].point, ways[i].point)
  claim not includes(axes, ways[i].point, ways[j].point)

  if includes(axes, ways[i].point, ways[j].point) {
    points.more_is_heavier(axes, ways[i].point, ways[j].point)
  }
}

// A winning point on the way to a best one would be lighter, and so would have been found first.
pub proof fn best_is_least(
  axes: [Axis],
  by_moves: Bool,
  rules: [Rule],
  ways: [Way],
  at: Int,
  point: [Int],
) {
  require are_best(axes, by_moves, rules, ways), 0 <= at < ways.size
  require is_in_reach(axes, point), wins(rules, point), includes(axes, ways[at].point, point)
  claim point == ways[at].point

  prove is_left(axes, by_moves, ways[..at], point)

  points.more_is_heavier(axes, ways[at].point, point)
}

pub proof fn left_is_no_lighter(
  axes: [Axis],
  by_moves: Bool,
  rules: [Rule],
  ways: [Way],
  point: [Int],
) {
  require are_best(axes, by_moves, rules, ways),
    is_left(axes, by_moves, ways, point),
    wins(rules, point)
  require axes.size <= 1 << 48
  claim not are_all(axes, by_moves, rules, ways)
  claim every at, way in ways { weight_of(axes, way.point) <= weight_of(axes, point) } by {
    prove is_left(axes, by_moves, ways[..at], point)
  }
}

// Until the first way that a winning point repeats was found, that point was left to find.
pub proof fn repeat_is_no_lighter(
  axes: [Axis],
  by_moves: Bool,
  rules: [Rule],
  ways: [Way],
  point: [Int],
) {
  require are_best(axes, by_moves, rules, ways), is_in_reach(axes, point), wins(rules, point)
  require not is_left(axes, by_moves, ways, point)
  claim any way in ways {
    repeats(axes, by_moves, point, way.point)
      and weight_of(axes, way.point) <= weight_of(axes, point)
  }

  // That way was the lightest of what was left then.
  if ways.find_where(way => repeats(axes, by_moves, point, way.point)) is some(at) {
    prove is_left(axes, by_moves, ways[..at], point)
    prove weight_of(axes, ways[at].point) <= weight_of(axes, point)
  }
}
