// Works out the least that it takes to get around the regions that block a point. With that, the
// search can pass over costly branches without splitting them. It must never be too high, or a
// cheap way would be found late.

import ./axis { Axis, Effort }
import ./region { Region }

// Leaving the region means moving one of the exit fields, which adds at least least_extra.
pub data Obstacle { region: read Region, exit_fields: List<Size>, least_extra: Effort }

// Sizes up a region that holds `point`, which is the cheapest one in `branch`. Returns none if no
// point of the branch that's in reach is outside it.
pub fn obstacle(axes: [Axis], branch: Region, point: [Int], region: Region) -> Obstacle? {
  var exit_fields = List<Size>(), least_extra: Effort? = none
  for limit in region.limits {
    axis = axes[limit.field]
    exit = axis.nearest(branch.allowed(limit.field, limit.values.complement())) else continue
    extra = axis.effort(exit).minus(axis.effort(point[limit.field]))
    exit_fields.push(limit.field)
    least_extra = min(extra, least_extra else extra)
  }

  Obstacle { region, exit_fields, least_extra: try least_extra }
}

// Any order gives the right answer, and this one did well on the tables in bench/. An obstacle with
// one exit goes first, since avoiding it adds no branches, and then the one that costs most.
pub fn is_harder(a: Obstacle, b: Obstacle) -> Bool {
  (a.exit_fields.size == 1, a.least_extra) > (b.exit_fields.size == 1, b.least_extra)
}

// Returns the least that the other obstacles add once the first has been left. One move may clear
// two obstacles that share an exit field, so only the earlier of those is counted.
pub fn extra_after_first(obstacles: [Obstacle]) -> Effort {
  var used = Set<Size>(), total = Effort {}
  for at, obstacle in obstacles {
    if obstacle.exit_fields.any(field => used.has(field)) { continue }
    used.extend(obstacle.exit_fields)
    if at > 0 { total = total.plus(obstacle.least_extra) }
  }

  total
}
