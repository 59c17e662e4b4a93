// The words in which the search's claims are stated. A point has a position on each axis.

import ./axis { Axis, cost_weight }
import ./region { Region }

pub spec fn is_in_reach(axes: [Axis], point: [Int]) -> Bool {
  point.size == axes.size and every field in 0..axes.size { axes[field].reaches(point[field]) }
}

pub spec fn price_of(axes: [Axis], point: [Int]) -> Int {
  range_list(0, axes.size).sum(field => axes[field].price(point.get(field) else 0))
}

pub spec fn steps_of(axes: [Axis], point: [Int]) -> Int {
  range_list(0, axes.size).sum(field => axes[field].steps(point.get(field) else 0))
}

pub spec fn weight_of(axes: [Axis], point: [Int]) -> Int {
  claim result >= 0

  range_list(0, axes.size).sum(field => axes[field].weight(point.get(field) else 0))
}

pub spec fn move_count(axes: [Axis], point: [Int]) -> Int {
  range_list(0, axes.size).count(field => point.get(field) != axes[field].start)
}

// Whether going to `far` does all that going to `near` does.
pub spec fn includes(axes: [Axis], far: [Int], near: [Int]) -> Bool {
  far.size == axes.size
    and near.size == axes.size
    and every field in 0..axes.size { axes[field].includes(far[field], near[field]) }
}

// Whether `far` isn't worth offering after `near`. That's if it includes it, or with by_moves, if
// it just makes all of its moves.
pub spec fn repeats(axes: [Axis], by_moves: Bool, far: [Int], near: [Int]) -> Bool {
  far.size == axes.size
    and near.size == axes.size
    and every field in 0..axes.size { axes[field].repeats(by_moves, far[field], near[field]) }
}

// Whether the point is in the region, and none of its positions could be swapped for a cheaper one.
pub spec fn is_cheapest_in(axes: [Axis], region: Region, point: [Int]) -> Bool {
  is_in_reach(axes, point) and region.holds(point) and every field in 0..axes.size {
    every position: Int {
      if axes[field].reaches(position) and region.permits(field, position) {
        axes[field].weight(point[field]) <= axes[field].weight(position)
      }
    }
  }
}

pub proof fn weight_is_price_and_steps(axes: [Axis], point: [Int]) {
  claim weight_of(axes, point) == price_of(axes, point) * cost_weight() + steps_of(axes, point)

  prove every count in 0..=axes.size {
    range_list(0, count).sum(field => axes[field].weight(point.get(field) else 0))
      == range_list(0, count).sum(field => axes[field].price(point.get(field) else 0))
          * cost_weight()
        + range_list(0, count).sum(field => axes[field].steps(point.get(field) else 0))
  }
}

pub proof fn cheapest_is_lightest(axes: [Axis], region: Region, cheapest: [Int], point: [Int]) {
  require is_cheapest_in(axes, region, cheapest), is_in_reach(axes, point), region.holds(point)

  about is_cheapest_in(axes, region, cheapest), weight_of(axes, point)
  claim weight_of(axes, cheapest) <= weight_of(axes, point)
}

// Doing more always weighs more, even if it costs nothing.
pub proof fn more_is_heavier(axes: [Axis], far: [Int], near: [Int]) {
  require includes(axes, far, near)
  claim far == near or weight_of(axes, near) < weight_of(axes, far)
}

pub proof fn one_move(axes: [Axis], point: [Int], field: Int, to: Int) {
  require point.size == axes.size, 0 <= field < axes.size, point[field] == axes[field].start
  claim price_of(axes, point.with_item_at(field, to))
    == price_of(axes, point) + axes[field].price(to)
  claim steps_of(axes, point.with_item_at(field, to))
    == steps_of(axes, point) + axes[field].steps(to)
}

// Steps only break ties, since a point can't have enough of them to outweigh a unit of cost.
pub proof fn steps_are_few(axes: [Axis], point: [Int]) {
  require is_in_reach(axes, point), axes.size <= 1 << 56
  claim 0 <= steps_of(axes, point) < cost_weight()

  sum_bounds(
    range_list(0, axes.size),
    field => axes[field].steps(point.get(field) else 0),
    0,
    1 << 64,
  )
}
