part of obstacles

// The lower bound is never too high. Take any piece of `within` that avoids the first obstacle,
// and any point of it that avoids them all. That takes `remaining` more than the piece's cheapest
// does.
pub proof fn bound_is_low_enough(
  axes: [Axis],
  within: Region,
  tried: [Int],
  obstacles: [Obstacle],
  remaining: Effort,
  piece: Region,
  cheapest: [Int],
  point: [Int],
) {
  require is_cheapest_in(axes, within, tried), obstacles.size > 0
  require every obstacle in obstacles {
    obstacle.region.holds(tried)
      and obstacle.is_sized_up(axes, within, tried)
      and not obstacle.region.holds(point)
  }

  require is_bound_for(obstacles, remaining)
  require piece.is_cut_from(within, obstacles[0].region), is_cheapest_in(axes, piece, cheapest)
  require is_in_reach(axes, point), piece.holds(point)
  claim weight_of(axes, cheapest) + remaining.weight() <= weight_of(axes, point)

  extras = extras_of(axes, tried, point)
  prove every field in 0..axes.size {
    piece.permits(field, point[field])
      and within.permits(field, point[field])
      and within.permits(field, tried[field])
  }

  extras_pay(axes, within, tried, obstacles, point)

  // Outside the first obstacle's exits, the piece still has the positions that were tried.
  prove every field in 0..axes.size {
    obstacles[0].has_exit(field) or piece.permits(field, tried[field])
  }

  prove every field in 0..axes.size {
    axes[field].weight(cheapest[field])
        + (if obstacles[0].has_exit(field) { 0 } else { extras.by_field[field] })
      <= axes[field].weight(point[field])
  }
}

// Without a split, a point that avoids all the obstacles takes what leaving the first one does too.
pub proof fn whole_bound_is_low_enough(
  axes: [Axis],
  within: Region,
  tried: [Int],
  obstacles: [Obstacle],
  remaining: Effort,
  point: [Int],
) {
  require is_cheapest_in(axes, within, tried), obstacles.size > 0
  require every obstacle in obstacles {
    obstacle.is_sized_up(axes, within, tried) and not obstacle.region.holds(point)
  }

  require is_bound_for(obstacles, remaining), is_in_reach(axes, point), within.holds(point)
  claim weight_of(axes, tried) + obstacles[0].least_extra.weight() + remaining.weight()
    <= weight_of(axes, point)

  extras = extras_of(axes, tried, point)
  extras_pay(axes, within, tried, obstacles, point)
  spec at_exits = range_list(0, axes.size)
    .sum(field => if obstacles[0].has_exit(field) { extras.by_field[field] } else { 0 })
  prove extras.leave(obstacles[0])
  prove obstacles[0].least_extra.weight() <= at_exits
  prove weight_of(axes, tried) + at_exits + extras.apart_from(obstacles[0])
    == weight_of(axes, point)
}

spec fn extras_of(axes: [Axis], tried: [Int], point: [Int]) -> Extras {
  Extras {
    by_field: range_list(0, axes.size).map(
      field => axes[field].weight(point.get(field) else 0)
        - axes[field].weight(tried.get(field) else 0)
    ),
  }
}

proof fn extras_pay(
  axes: [Axis],
  within: Region,
  tried: [Int],
  obstacles: [Obstacle],
  point: [Int],
) {
  spec extras = extras_of(axes, tried, point)

  require is_cheapest_in(axes, within, tried), is_in_reach(axes, point)
  require every field in 0..axes.size { within.permits(field, point[field]) }
  require every obstacle in obstacles {
    obstacle.is_sized_up(axes, within, tried) and not obstacle.region.holds(point)
  }

  claim extras.pay_for(obstacles)

  // The point breaks some limit of each obstacle, and that limit's field is an exit.
  prove every obstacle in obstacles { extras.leave(obstacle) } by {
    if obstacle.region.limits.first_where(
      limit => not limit.values.holds(point.get(limit.field) else 0)
    ) is some(broken) {
      prove not obstacle.region.permits(broken.field, point[broken.field])
    }
  }
}

proof fn one_more_exit(
  extras: Extras,
  before: Set<Size>,
  used: Set<Size>,
  first: Obstacle,
  next: Obstacle,
) {
  require every extra in extras.by_field { extra >= 0 }, extras.leave(next)
  require every field in before { used.has(field) }
  require every field in first.exit_fields { before.has(field) }
  require every field in next.exit_fields { used.has(field) and not before.has(field) }
  claim extras.spent(used, first) >= extras.spent(before, first) + next.least_extra.weight()
}
