// A way is the moves that lead from the start to a point, and the effort that they take.

import ./axis { Axis, Effort }
import ./points { is_cheapest_in, is_in_reach, move_count, price_of, steps_of, weight_of }
import ./region { Region }

pub data Move { field: Size, to: Int }

// The moves are in the order of their fields, and lead to the point.
pub data Way { moves: List<Move>, effort: Effort, point: ProofOnly<List<Int>> }

// Returns the cheapest way into a region, or none if it's out of reach.
internal fn cheapest_way(axes: [Axis], region: Region) -> Way? {
  proved require region.is_within(axes.size)
  claim match result {
    some(way) => way.is_true(axes) and is_cheapest_in(axes, region, way.point)
    none => every point: List<Int> { not (is_in_reach(axes, point) and region.holds(point)) }
  }

  var moves = List<Move>(), effort = Effort {}
  spec var point = axes.map(axis => axis.start)
  for done, limit in region.limits {
    invariant is_in_reach(axes, point) and lead_to(axes, moves, point)
    invariant effort.cost == price_of(axes, point) and effort.steps == steps_of(axes, point)
    invariant every j in 0..moves.size {
      every i in 0..j { moves[i].field != moves[j].field }
    }

    invariant every field in 0..axes.size {
      point[field] == axes[field].start or any met in region.limits[..done] { met.field == field }
    }

    invariant every met in region.limits[..done] {
      met.field < axes.size and met.values.holds(point[met.field]) and every position: Int {
        if axes[met.field].reaches(position) and met.values.holds(position) {
          axes[met.field].weight(point[met.field]) <= axes[met.field].weight(position)
        }
      }
    }

    axis = axes[limit.field]
    to = try axis.nearest(limit.values)
    if to != axis.start { moves.push(Move { field: limit.field, to }) }
    effort = effort.plus(axis.effort(to))
    proof points.one_move(axes, point, limit.field, to)
    spec point = point.with_item_at(limit.field, to)
  }

  moves.sort_by(move => move.field)
  proof points.weight_is_price_and_steps(axes, point)
  Way { moves, effort, point: proof_only(point) }
}

internal fn way_to(axes: [Axis], point: [Int]) -> Way {
  proved require is_in_reach(axes, point)
  claim result.is_true(axes) and result.point == point
  claim result.moves.size == move_count(axes, point)

  var moves = List<Move>(), effort = Effort {}
  for field, axis in axes {
    invariant lead_to(axes[..field], moves, point[..field])
    invariant moves.size == range_list(0, field).count(at => point.get(at) != axes[at].start)
    invariant effort.cost == range_list(0, field).sum(at => axes[at].price(point.get(at) else 0))
    invariant effort.steps == range_list(0, field).sum(at => axes[at].steps(point.get(at) else 0))

    if point[field] != axis.start { moves.push(Move { field, to: point[field] }) }
    effort = effort.plus(axis.effort(point[field]))
  }

  proof points.weight_is_price_and_steps(axes, point)
  Way { moves, effort, point: proof_only(point) }
}

internal fn Way.positions(self, axes: [Axis]) -> List<Int> {
  proved require @is_true(axes)
  claim result == @point

  var point = axes.map(axis => axis.start)
  for done, move in @moves {
    invariant point.size == axes.size and every field in 0..point.size {
      point[field]
        == if any made in @moves[..done] { made.field == field } {
          @point[field]
        } else {
          axes[field].start
        }
    }

    point[move.field] = move.to
  }

  point
}

// Whether the way's moves and effort are the ones that reach its point.
pub spec fn Way.is_true(self, axes: [Axis]) -> Bool {
  is_in_reach(axes, @point)
    and lead_to(axes, @moves, @point)
    and (every j in 0..@moves.size {
      every i in 0..j { @moves[i].field < @moves[j].field }
    })
    and @effort.cost == price_of(axes, @point)
    and @effort.weight() == weight_of(axes, @point)
}

// Whether there's a move for each field in which the point isn't at the start, and for no other.
spec fn lead_to(axes: [Axis], moves: [Move], point: [Int]) -> Bool {
  point.size == axes.size
    and (every move in moves {
      move.field < axes.size and move.to == point[move.field] and move.to != axes[move.field].start
    })
    and every field in 0..axes.size {
      point[field] == axes[field].start or any move in moves { move.field == field }
    }
}
