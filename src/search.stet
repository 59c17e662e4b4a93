// A best-first search for the cheapest points at which a wanted rule is the first to match.
//
// A branch is a part of one wanted rule's region. The search takes the branch whose cheapest point
// is cheapest of all, and tries that point. If an earlier, unwanted rule blocks it, the branch is
// split into the pieces that avoid that rule. Otherwise it's the next way in.
//
// From then on, the points that ask for all that it does are avoided, like another unwanted rule.
// That's also why no way has a needless move: without that move it takes less effort, so it would
// have been found first, and would have ruled the longer one out.

import ./axis { Axis, Effort }
import ./region { Region }

pub data Rule { region: Region, is_wanted: Bool }
pub data Move { field: Size, to: Int }

// The moves are in the order of their fields.
pub data Way { moves: List<Move>, effort: Effort }

pub data Found { ways: List<Way>, is_complete: Bool }

// The region has to avoid the first blocker_count blockers, which come before its rule.
data Branch { region: Region, blocker_count: Size, effort: Effort }

type Search {
  axes: [Axis],
  // The regions of the unwanted rules, in order.
  blockers: List<Region> = [],
  // For each way that's been found, the points that ask for all that it does.
  covered: List<Region> = [],
  branches: Heap<Branch> = Heap(),
  ways: List<Way> = [],
}

// Finds up to count ways, cheapest first, and tries at most budget points.
pub fn find_ways(axes: [Axis], rules: [Rule], count: Int, budget: Int) -> Found {
  var search = Search { axes }
  for rule in rules {
    if rule.is_wanted {
      search.add_branch(rule.region, search.blockers.size)
    } else if cheapest_way(axes, rule.region) is not none {
      search.blockers.push(rule.region)
    }
  }

  for _ in 0..budget {
    if search.ways.size == count { break }
    branch = search.branches.pop(comes_first) else break
    search.explore(branch)
  }

  is_complete = search.ways.size == count or search.branches.is_empty()
  Found { ways: search.ways, is_complete }
}

fn Search.explore(edit self, take branch: Branch) {
  way = cheapest_way(@axes, branch.region) else panic("only a branch that's in reach is queued")
  var point = @axes.map(axis => axis.start)
  for move in way.moves { point[move.field] = move.to }

  obstacle = @covered.first_where(region => region.has(point))
    else @blockers[..branch.blocker_count].first_where(region => region.has(point))
  pieces = if obstacle is some(avoided) {
    branch.region.without(avoided)
  } else {
    covered = covered_by(@axes, way)
    @covered.push(covered)
    @ways.push(way)
    branch.region.without(covered)
  }

  for piece in take pieces { @add_branch(piece, branch.blocker_count) }
}

// Queues a region, unless it's out of reach.
fn Search.add_branch(edit self, take region: Region, blocker_count: Size) {
  way = cheapest_way(@axes, region) else return
  @branches.push(Branch { region, blocker_count, effort: way.effort }, comes_first)
}

fn comes_first(a: Branch, b: Branch) -> Bool { a.effort < b.effort }

// Returns the cheapest way into a region, or none if it's out of reach.
fn cheapest_way(axes: [Axis], region: Region) -> Way? {
  var moves = List<Move>(), effort = Effort {}
  for limit in region.limits {
    axis = axes[limit.field]
    to = try axis.nearest(limit.values)
    if to != axis.start { moves.push(Move { field: limit.field, to }) }
    effort = effort.plus(axis.effort(to))
  }

  moves.sort_by(move => move.field)
  Way { moves, effort }
}

fn covered_by(axes: [Axis], way: Way) -> Region {
  var region = Region.everything()
  for move in way.moves {
    region.narrow(move.field, Frozen.of(axes[move.field].at_or_past(move.to)))
  }

  region
}
