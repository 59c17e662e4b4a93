// A best-first search for the cheapest points at which a wanted rule is the first to match.
//
// A branch is a part of one wanted rule's region, or of several that are bands. The search takes
// the branch that could hold the cheapest way, and tries its cheapest point. If earlier, unwanted
// rules block that, the branch is split into the pieces that avoid the hardest of them. Otherwise
// the point is the next way in.
//
// From then on, the points that ask for all that it does are avoided, like another unwanted rule.
// That's also why no way has a needless move: without that move it takes less effort, so it would
// have been found first, and would have ruled the longer one out.
//
// For different ways, the ways are told apart by their moves alone. Then the points that are
// avoided are those that make all of a way's moves, however far they go.
//
// Between tries, skips and shortcuts narrow down the next branch, so that near copies and refusals
// that have been met before don't each take a try. They're in savings.stet, and don't count against
// the budget.

part savings, proofs/search

import ./axis { Axis, Effort }
import ./bands { join_bands }
import ./obstacles {
  Obstacle, bound_is_low_enough, exit_counts, extra_after_first, is_bound_for, is_harder,
  lone_fields, survey, whole_bound_is_low_enough,
}
import ./piece { Allowance, Piece, Split }
import ./points { includes, is_cheapest_in, is_in_reach, repeats, weight_of }
import ./region { Region, holds_by_field, is_in_any, is_in_first }
import ./rule { Rule, is_refused, wins }
import ./way { Way, cheapest_way }

pub data Found { ways: List<Way>, is_complete: Bool }

data Branch {
  piece: Piece,
  // How many of the blockers come before this branch's rule.
  blocker_count: Size,
  // What it takes to reach the piece's cheapest point.
  effort: Effort,
  // No way that's still to be found in the piece takes less than this.
  floor: Effort,
}

// A branch, with the region that its piece stands for, and the cheapest way and point in that.
data Candidate { branch: Branch, region: Region, way: Way, point: List<Int> }

// A region to take out of a branch. In each piece that's left, any way that's still to be found
// takes `remaining` more than the piece's cheapest point does.
data Cut { removed: Region, remaining: Effort = Effort {} }

type Search {
  axes: [Axis],
  by_moves: Bool,
  // The regions of the unwanted rules, in order, with the bands between two wanted rules joined.
  blockers: List<Region> = [],
  // The fields that just one blocker tests, as those of a checklist are.
  lone: Set<Size> = Set(),
  // For each way that's been found, the points that would only repeat it.
  covered: List<Region> = [],
  branches: Heap<Branch> = Heap(),
  ways: List<Way> = [],
  allowance: Allowance = Allowance.new(),
}
  claim is_heap(@branches.items(), comes_first)
  claim every branch in @branches.items() { branch.is_sound(@axes, @by_moves, @blockers, @ways) }
  claim every region in @blockers { region.is_within(@axes.size) }
  claim every region in @covered { region.is_within(@axes.size) }
  claim @covered.size == @ways.size
  claim every at, region in @covered {
    every point: List<Int> {
      if is_in_reach(@axes, point) {
        region.holds(point) == repeats(@axes, @by_moves, point, @ways[at].point)
      }
    }
  }

// Finds up to count ways, cheapest first, and tries at most budget points.
internal fn find_ways(
  axes: [Axis],
  rules: [Rule],
  count: Int,
  budget: Int,
  by_moves: Bool = false,
) -> Found {
  proved require every rule in rules { rule.region.is_within(axes.size) }
  claim are_best(axes, by_moves, rules, result.ways)
  claim if count >= 0 { result.ways.size <= count }

  // If it says that it's complete with fewer ways than that, there are no others.
  claim if result.is_complete and result.ways.size != count {
    are_all(axes, by_moves, rules, result.ways)
  }

  // It keeps to its budget, and only gives up when that's all spent.
  claim Search.explore.calls.size <= max(budget, 0)
  claim Search.obstacles_at.calls.size <= max(budget, 0)
  claim if not result.is_complete {
    Search.explore.calls.size == max(budget, 0) and result.ways.size != count
  }

  var search = Search.new(axes, rules, by_moves)
  var savings = Savings.new(search, rules.size)

  // The queued branches hold exactly the points that win and are still left to find.
  for tries in 0..budget {
    invariant savings.are_within(tries)
    invariant Search.explore.calls.size == tries and Search.obstacles_at.calls.size <= tries
    invariant search.axes == axes and search.by_moves == by_moves
    invariant are_best(axes, by_moves, rules, search.ways)
    invariant every point: List<Int> {
      if is_left(axes, by_moves, search.ways, point) {
        search.is_pending(point) == wins(rules, point)
      }
    }

    if search.ways.size == count { break }
    branch = search.branches.pop(comes_first) else break
    prove every other in search.branches.items() { branch.floor.weight() <= other.floor.weight() }
    prove every point: List<Int> {
      if is_left(axes, by_moves, search.ways, point) {
        wins(rules, point) == (search.is_pending(point) or branch.admits(search.blockers, point))
      }
    }

    prove every point: List<Int> {
      if is_left(axes, by_moves, search.ways, point) and wins(rules, point) {
        branch.floor.weight() <= weight_of(axes, point)
      }
    }

    search.explore(branch, edit savings.met)
    if search.ways.size != count { search.save_after_try(edit savings) }
  }

  is_complete = search.ways.size == count or search.branches.is_empty()
  Found { ways: search.ways, is_complete }
}

// Returns a search that has found nothing yet, with the wanted rules queued.
fn Search.new(axes: [Axis], rules: [Rule], by_moves: Bool) -> Search {
  proved require every rule in rules { rule.region.is_within(axes.size) }
  claim result.axes == axes and result.by_moves == by_moves and result.ways.is_empty()
  claim every point: List<Int> {
    if is_in_reach(axes, point) { result.is_pending(point) == wins(rules, point) }
  }

  // These are the rules since the last one of the other kind.
  var search = Search { axes, by_moves }, refusals = List<Region>(), approvals = List<Region>()
  for done, rule in rules {
    invariant search.axes == axes and search.by_moves == by_moves and search.ways.is_empty()
    invariant every point: List<Int> {
      if is_in_reach(axes, point) {
        (is_in_first(search.blockers, search.blockers.size, point) or is_in_any(refusals, point))
          == is_refused(rules, done, point)
      }
    }

    invariant refusals.is_empty() or approvals.is_empty()
    invariant every point: List<Int> {
      if is_in_reach(axes, point) {
        wins(rules[..done], point)
          == (search.is_pending(point)
            or (is_in_any(approvals, point) and not is_refused(rules, done, point)))
      }
    }

    if rule.is_wanted {
      search.blockers.append(join_bands(axes, refusals))
      refusals.clear()
      approvals.push(rule.region)
    } else if cheapest_way(axes, rule.region) is not none {
      search.add_approvals(replace(edit approvals, []))
      refusals.push(rule.region)
    }
  }

  search.add_approvals(approvals)
  search.lone = lone_fields(axes, search.blockers)
  search
}

// Queues wanted rules that come after all the blockers so far. Their bands are joined, so that
// those blockers are crossed once for them all.
fn Search.add_approvals(edit self, take regions: List<Region>) {
  proved require every region in regions { region.is_within(@axes.size) }
  claim @only_queued(old self)
  claim every point: List<Int> {
    if is_in_reach(@axes, point) {
      @is_pending(point)
        == ((old self).is_pending(point)
          or (is_in_any(old regions, point) and not is_in_first(@blockers, @blockers.size, point)))
    }
  }

  joined = if @blockers.is_empty() { regions } else { join_bands(@axes, regions) }
  spec queued = joined
  for done, region in take joined {
    invariant every point: List<Int> {
      if is_in_reach(@axes, point) {
        @is_pending(point)
          == ((old self).is_pending(point)
            or (is_in_any(queued[..done], point)
              and not is_in_first(@blockers, @blockers.size, point)))
      }
    }

    whole = Frozen.of(region)
    @add_branch(:uncut(whole), whole, @blockers.size, Effort {}, Effort {})
  }
}

// Tries the branch's cheapest point. Either that's the next way, or nothing is found. All else that
// was left in the branch is queued again. The blockers that hold the point are added to `met`.
fn Search.explore(edit self, take branch: Branch, edit met: Set<Size>) {
  proved require branch.is_sound(@axes, @by_moves, @blockers, @ways)
  claim Search.obstacles_at.calls.size <= 1
  claim @axes == old @axes and @by_moves == old @by_moves and identical(@blockers, old @blockers)
  claim identical(@ways, old @ways)
    or (@ways.last() is some(way)
      and identical(@ways, old @ways + [way])
      and way.is_true(@axes)
      and is_left(@axes, @by_moves, old @ways, way.point)
      and branch.admits(@blockers, way.point)
      and weight_of(@axes, way.point) <= branch.floor.weight())
  claim every point: List<Int> {
    if is_left(@axes, @by_moves, @ways, point) {
      @is_pending(point) == ((old self).is_pending(point) or branch.admits(@blockers, point))
    }
  }

  candidate = @candidate_in(branch)
  var obstacles = @obstacles_at(candidate, edit met) else return
  if obstacles.is_empty() {
    // The point is left to find, and takes no more than the floor, which no other branch is below.
    prove weight_of(@axes, candidate.point) <= candidate.branch.floor.weight()
    covered = covered_by(@axes, candidate.way, @by_moves)
    @covered.push(covered)
    @ways.push(candidate.way)
    @split(candidate, Cut { removed: covered })
    return
  }

  obstacles.sort_with(is_harder)

  // The bound is exact for an obstacle whose exits are all lone, so there's nothing to learn from
  // splitting on it. It goes last, or the others would be worked through again for each exit.
  obstacles.sort_by(
    found => found.exit_fields.size > 1 and found.exit_fields.all(field => @lone.has(field))
  )

  // The bound can't add up obstacles that share an exit. So split on such a field first, since all
  // of the later pieces then have that exit closed.
  removed = obstacles[0].region.ordered_by(exit_counts(obstacles, @axes.size))
  cut = Cut { removed, remaining: extra_after_first(obstacles) }
  proof first_obstacle_may_be_cut(self, candidate, obstacles, cut)
  @split(candidate, cut)
}

fn Search.candidate_in(self, take branch: Branch) -> Candidate {
  proved require branch.is_sound(@axes, @by_moves, @blockers, @ways)
  claim identical(result.branch, old branch) and @is_candidate(result)

  region = branch.piece.region()
  way = cheapest_way(@axes, region) else panic("only a branch that's in reach is queued")
  point = way.positions(@axes)
  Candidate { branch, region, way, point }
}

// Returns all that's in the way of the candidate's point, or none if its branch is a dead end. The
// blockers that hold the point are added to `met`.
fn Search.obstacles_at(self, candidate: Candidate, edit met: Set<Size>) -> List<Obstacle>? {
  proved require @is_candidate(candidate)
  claim match result {
    some([]) => is_left(@axes, @by_moves, @ways, candidate.point)
      and candidate.branch.admits(@blockers, candidate.point)
    some(obstacles) => every found in obstacles { @is_in_the_way(found, candidate) }
    none => @is_dead_end(candidate.branch)
  }

  Candidate { branch, region, point, .. } = candidate
  var obstacles = try survey(@axes, region, point, @covered).obstacles
  blocking = survey(@axes, region, point, @blockers[..branch.blocker_count])
  met.extend(blocking.met)
  obstacles.append(try blocking.obstacles)
  obstacles
}

// Queues the pieces that a cut leaves of the candidate's branch.
fn Search.split(edit self, candidate: Candidate, take cut: Cut) {
  proved require @is_candidate(candidate) and @may_cut(candidate, cut)
  claim @only_queued(old self)
  claim every point: List<Int> {
    if is_left(@axes, @by_moves, @ways, point) {
      @is_pending(point)
        == ((old self).is_pending(point) or candidate.branch.admits(@blockers, point))
    }
  }

  Candidate { branch, region, .. } = candidate
  Cut { removed, remaining } = take cut
  pieces = region.without(removed)
  split = Frozen.of(Split { whole: @allowance.keep(branch.piece, region), removed })
  for done, piece in pieces {
    invariant every point: List<Int> {
      if is_left(@axes, @by_moves, @ways, point) {
        @is_pending(point)
          == ((old self).is_pending(point)
            or (pieces[..done].any(added => added.holds(point))
              and not is_in_first(@blockers, branch.blocker_count, point)))
      }
    }

    @add_branch(:cut(split, done), piece, branch.blocker_count, branch.floor, remaining)
  }
}

// Queues a piece, unless its region is out of reach. Any way in it that's still to be found takes
// at least `floor` in all, and at least `remaining` more than its cheapest point does.
fn Search.add_branch(
  edit self,
  take piece: Piece,
  region: Region,
  blocker_count: Size,
  floor: Effort,
  remaining: Effort,
) {
  proved require piece.exists() and piece.is_within(@axes.size)
  proved require piece.stands_for(region) and region.is_within(@axes.size)
  proved require blocker_count <= @blockers.size and remaining.weight() >= 0
  proved require @takes_more(region, blocker_count, remaining)
  proved require every point: List<Int> {
    if is_left(@axes, @by_moves, @ways, point)
        and region.holds(point)
        and not is_in_first(@blockers, blocker_count, point) {
      floor.weight() <= weight_of(@axes, point)
    }
  }

  claim @only_queued(old self)
  claim every point: List<Int> {
    if is_in_reach(@axes, point) {
      @is_pending(point)
        == ((old self).is_pending(point)
          or (region.holds(point) and not is_in_first(@blockers, blocker_count, point)))
    }
  }

  way = cheapest_way(@axes, region) else return
  branch = Branch {
    piece,
    blocker_count,
    effort: way.effort,
    floor: max(floor, way.effort.plus(remaining)),
  }

  prove branch.floor.weight() == max(floor.weight(), way.effort.weight() + remaining.weight())
  @branches.push(branch, comes_first)
}

// Of two branches with the same floor, the one that's further along goes first. Otherwise a table
// with many equally good choices would have them all tried before any was finished.
fn comes_first(a: Branch, b: Branch) -> Bool { (a.floor, b.effort) < (b.floor, a.effort) }

fn covered_by(axes: [Axis], way: Way, by_moves: Bool) -> Region {
  proved require way.is_true(axes)
  claim result.is_within(axes.size)
  claim every point: List<Int> {
    if is_in_reach(axes, point) {
      result.holds(point) == repeats(axes, by_moves, point, way.point)
    }
  }

  var region = Region.everything()
  for done, move in way.moves {
    invariant every point: List<Int> {
      if is_in_reach(axes, point) {
        region.holds(point) == every made in way.moves[..done] {
          made.field < axes.size and axes[made.field].repeats(by_moves, point[made.field], made.to)
        }
      }
    }

    axis = axes[move.field]
    repeating = if by_moves { axis.same_move(move.to) } else { axis.at_or_past(move.to) }
    region.narrow(move.field, Frozen.of(repeating))
  }

  region
}

// Whether each way is a lightest of those that win and don't repeat an earlier one.
pub spec fn are_best(axes: [Axis], by_moves: Bool, rules: [Rule], ways: [Way]) -> Bool {
  every at, way in ways {
    way.is_true(axes)
      and wins(rules, way.point)
      and is_left(axes, by_moves, ways[..at], way.point)
      and every point: List<Int> {
        if is_left(axes, by_moves, ways[..at], point) and wins(rules, point) {
          weight_of(axes, way.point) <= weight_of(axes, point)
        }
      }
  }
}

// Whether each point that wins repeats one of the ways.
pub spec fn are_all(axes: [Axis], by_moves: Bool, rules: [Rule], ways: [Way]) -> Bool {
  every point: List<Int> {
    not (is_left(axes, by_moves, ways, point) and wins(rules, point))
  }
}

// Whether the point is in reach, and doesn't repeat one of the ways.
pub spec fn is_left(axes: [Axis], by_moves: Bool, ways: [Way], point: [Int]) -> Bool {
  is_in_reach(axes, point) and every way in ways { not repeats(axes, by_moves, point, way.point) }
}
