// A best-first search for the cheapest points at which a wanted rule is the first to match.
//
// A branch is a part of one wanted rule's region. The search takes the branch that could hold the
// cheapest way, and tries its cheapest point. If earlier, unwanted rules block that, the branch is
// split into the pieces that avoid the hardest of them. Otherwise the point is the next way in.
//
// From then on, the points that ask for all that it does are avoided, like another unwanted rule.
// That's also why no way has a needless move: without that move it takes less effort, so it would
// have been found first, and would have ruled the longer one out.

import ./axis { Axis, Effort }
import ./obstacles { Obstacle, extra_after_first, is_harder, obstacle }
import ./points { includes, is_cheapest_in, is_in_reach, price_of, steps_of, weight_of }
import ./region { Region }

pub data Rule { region: Region, is_wanted: Bool }
pub data Move { field: Size, to: Int }

// The moves are in the order of their fields, and lead to the point.
pub data Way { moves: List<Move>, effort: Effort, point: ProofOnly<List<Int>> }

pub data Found { ways: List<Way>, is_complete: Bool }

data Branch {
  region: Region,
  // How many of the blockers come before this branch's rule.
  blocker_count: Size,
  // What it takes to reach the region's cheapest point.
  effort: Effort,
  // No way that's still to be found in the region takes less than this.
  floor: Effort,
}

type Search {
  axes: [Axis],
  // The regions of the unwanted rules, in order.
  blockers: List<Region> = [],
  // For each way that's been found, the points that ask for all that it does.
  covered: List<Region> = [],
  branches: Heap<Branch> = Heap(),
  ways: List<Way> = [],
}

// Finds up to count ways, cheapest first, and tries at most budget points.
pub fn find_ways(axes: [Axis], rules: [Rule], count: Int, budget: Int) -> Found {
  var search = Search { axes }
  for rule in rules {
    if rule.is_wanted {
      search.add_branch(rule.region, search.blockers.size, Effort {}, Effort {})
    } else if cheapest_way(axes, rule.region) is not none {
      search.blockers.push(rule.region)
    }
  }

  for _ in 0..budget {
    if search.ways.size == count { break }
    branch = search.branches.pop(comes_first) else break
    search.explore(branch)
  }

  is_complete = search.ways.size == count or search.branches.is_empty()
  Found { ways: search.ways, is_complete }
}

fn Search.explore(edit self, take branch: Branch) {
  way = cheapest_way(@axes, branch.region) else panic("only a branch that's in reach is queued")
  var point = @axes.map(axis => axis.start)
  for move in way.moves { point[move.field] = move.to }

  var obstacles = List<Obstacle>()
  for avoided in [@covered[..], @blockers[..branch.blocker_count]] {
    for region in avoided {
      // If there's no way out of one of them, the whole branch is a dead end.
      if region.has(point) {
        obstacles.push(obstacle(@axes, branch.region, point, region) else return)
      }
    }
  }

  obstacles.sort_with(is_harder)
  var remaining = Effort {}
  pieces = if obstacles.first() is some(hardest) {
    remaining = extra_after_first(obstacles)
    branch.region.without(hardest.region)
  } else {
    covered = covered_by(@axes, way)
    @covered.push(covered)
    @ways.push(way)
    branch.region.without(covered)
  }

  for piece in take pieces {
    @add_branch(piece, branch.blocker_count, branch.floor, remaining)
  }
}

// Queues a region, unless it's out of reach. Any way in it that's still to be found takes at least
// `floor` in all, and at least `remaining` more than its cheapest point does.
fn Search.add_branch(
  edit self,
  take region: Region,
  blocker_count: Size,
  floor: Effort,
  remaining: Effort,
) {
  way = cheapest_way(@axes, region) else return
  branch = Branch {
    region,
    blocker_count,
    effort: way.effort,
    floor: max(floor, way.effort.plus(remaining)),
  }

  @branches.push(branch, comes_first)
}

// Of two branches with the same floor, the one that's further along goes first. Otherwise a table
// with many equally good choices would have them all tried before any was finished.
fn comes_first(a: Branch, b: Branch) -> Bool { (a.floor, b.effort) < (b.floor, a.effort) }

// Returns the cheapest way into a region, or none if it's out of reach.
fn cheapest_way(axes: [Axis], region: Region) -> Way? {
  claim if result is not none { region.is_within(axes.size) }
  claim match result {
    some(way) => way.is_true(axes) and is_cheapest_in(axes, region, way.point)
    none => every point: List<Int> { not (is_in_reach(axes, point) and region.holds(point)) }
  }

  var moves = List<Move>(), effort = Effort {}
  spec var point = axes.map(axis => axis.start)
  for done, limit in region.limits {
    invariant is_in_reach(axes, point) and lead_to(axes, moves, point)
    invariant effort.cost == price_of(axes, point) and effort.steps == steps_of(axes, point)
    invariant every j in 0..moves.size {
      every i in 0..j { moves[i].field != moves[j].field }
    }

    invariant every field in 0..axes.size {
      point[field] == axes[field].start or any met in region.limits[..done] { met.field == field }
    }

    invariant every met in region.limits[..done] {
      met.field < axes.size and met.values.holds(point[met.field]) and every position: Int {
        if axes[met.field].reaches(position) and met.values.holds(position) {
          axes[met.field].weight(point[met.field]) <= axes[met.field].weight(position)
        }
      }
    }

    axis = axes[limit.field]
    to = try axis.nearest(limit.values)
    if to != axis.start { moves.push(Move { field: limit.field, to }) }
    effort = effort.plus(axis.effort(to))
    proof points.one_move(axes, point, limit.field, to)
    spec point = point.with_item_at(limit.field, to)
  }

  moves.sort_by(move => move.field)
  proof points.weight_is_price_and_steps(axes, point)
  Way { moves, effort, point: proof_only(point) }
}

fn covered_by(axes: [Axis], way: Way) -> Region {
  claim result.is_within(axes.size)
  claim if way.is_true(axes) {
    every point: List<Int> {
      if is_in_reach(axes, point) { result.holds(point) == includes(axes, point, way.point) }
    }
  }

  var region = Region.everything()
  for done, move in way.moves {
    invariant region.is_within(axes.size)
    invariant every point: List<Int> {
      if is_in_reach(axes, point) {
        region.holds(point) == every made in way.moves[..done] {
          made.field < axes.size and axes[made.field].includes(point[made.field], made.to)
        }
      }
    }

    region.narrow(move.field, Frozen.of(axes[move.field].at_or_past(move.to)))
  }

  region
}

// Whether the way's moves and effort are the ones that reach its point.
pub spec fn Way.is_true(self, axes: [Axis]) -> Bool {
  is_in_reach(axes, @point)
    and lead_to(axes, @moves, @point)
    and (every j in 0..@moves.size {
      every i in 0..j { @moves[i].field < @moves[j].field }
    })
    and @effort.cost == price_of(axes, @point)
    and @effort.weight() == weight_of(axes, @point)
}

// Whether there's a move for each field in which the point isn't at the start, and for no other.
spec fn lead_to(axes: [Axis], moves: [Move], point: [Int]) -> Bool {
  point.size == axes.size
    and (every move in moves {
      move.field < axes.size and move.to == point[move.field] and move.to != axes[move.field].start
    })
    and every field in 0..axes.size {
      point[field] == axes[field].start or any move in moves { move.field == field }
    }
}
