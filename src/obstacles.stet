// Works out the least that it takes to get around the regions that block a point. With that, the
// search can pass over costly branches without splitting them. It must never be too high, or a
// cheap way would be found late. The lemma bound_is_low_enough proves that.

part proofs/obstacles

import ./axis { Axis, Effort, efforts_compare_by_weight }
import ./points { is_cheapest_in, is_in_reach, weight_of }
import ./region { Region, is_in_any }

// Leaving the region means moving one of the exit fields, which adds at least least_extra.
pub data Obstacle { region: read Region, exit_fields: List<Size>, least_extra: Effort }

pub data Survey {
  // This is none at a dead end, which is a region that there's no way out of.
  obstacles: List<Obstacle>?,
  // The indexes of the regions that were found to hold the point.
  met: List<Size>,
}

// Sizes up a region that holds `point`, which is the cheapest one in `within`. Returns none if no
// point of `within` that's in reach is outside it.
internal fn obstacle(axes: [Axis], within: Region, point: [Int], region: Region) -> Obstacle? {
  proved require is_cheapest_in(axes, within, point) and region.is_within(axes.size)
  claim if result is some(found) {
    identical(found.region, region) and found.is_sized_up(axes, within, point)
  }

  claim if result is none {
    every other: List<Int> {
      if is_in_reach(axes, other) and within.holds(other) { region.holds(other) }
    }
  }

  var exit_fields = List<Size>(), least_extra: Effort? = none
  for done, limit in region.limits {
    invariant are_distinct(exit_fields) and every field in exit_fields {
      any met in region.limits[..done] { met.field == field }
    }

    invariant if least_extra is some(least) { least.weight() >= 0 }
    invariant every met in region.limits[..done] {
      met.field < axes.size and every exit: Int {
        if axes[met.field].reaches(exit)
            and within.permits(met.field, exit)
            and not met.values.holds(exit) {
          exit_fields.has(met.field)
            and least_extra is some(least)
            and least.weight()
              <= axes[met.field].weight(exit) - axes[met.field].weight(point[met.field])
        }
      }
    }

    axis = axes[limit.field]
    exit = axis.nearest(within.allowed_outside(limit.field, limit.values)) else continue
    extra = axis.effort(exit).minus(axis.effort(point[limit.field]))
    proof efforts_compare_by_weight(extra, least_extra else extra)
    exit_fields.push(limit.field)
    least_extra = min(extra, least_extra else extra)
  }

  Obstacle { region, exit_fields, least_extra: try least_extra }
}

// Reads the regions in order, and sizes up each that holds `point`. It stops at a dead end.
internal fn survey(axes: [Axis], within: Region, point: [Int], regions: [Region]) -> Survey {
  proved require is_cheapest_in(axes, within, point)
  proved require every region in regions { region.is_within(axes.size) }
  claim match result.obstacles {
    some([]) => not is_in_any(regions, point)
    some(obstacles) => every found in obstacles {
      found.region.holds(point)
        and found.is_sized_up(axes, within, point)
        and any region in regions { identical(found.region, region) }
    }
    none => every other: List<Int> {
      if is_in_reach(axes, other) and within.holds(other) { is_in_any(regions, other) }
    }
  }

  var obstacles = List<Obstacle>(), met = List<Size>()
  for at, region in regions {
    if not region.has(point) { continue }
    met.push(at)
    obstacles.push(obstacle(axes, within, point, region)
      else return Survey { obstacles: none, met })
  }

  Survey { obstacles, met }
}

// Any order gives the right answer, and this one did well on the tables in bench/. An obstacle with
// one exit goes first, since avoiding it adds no branches, and then the one that costs most.
pub fn is_harder(a: Obstacle, b: Obstacle) -> Bool {
  (a.exit_fields.size == 1, a.least_extra) > (b.exit_fields.size == 1, b.least_extra)
}

// Returns the fields that could be an exit from just one of the regions.
internal fn lone_fields(axes: [Axis], regions: [Region]) -> Set<Size> {
  proved require every region in regions { region.is_within(axes.size) }

  var tested = Set<Size>(), shared = Set<Size>()
  for region in regions {
    for limit in region.limits {
      is_exit = axes[limit.field].nearest(limit.values.complement()) is not none
      if is_exit and not tested.add(limit.field) { shared.add(limit.field) }
    }
  }

  tested.difference(shared)
}

// Counts, for each field, the obstacles that it's an exit from.
internal fn exit_counts(obstacles: [Obstacle], field_count: Size) -> List<Int> {
  proved require every obstacle in obstacles { obstacle.has_exits_within(field_count) }
  claim result.size == field_count

  var counts = List.filled(field_count, 0)
  for at, obstacle in obstacles {
    for done, field in obstacle.exit_fields {
      invariant counts.size == field_count and every other, count in counts {
        count <= at or (count == at + 1 and obstacle.exit_fields[..done].any(exit => exit == other))
      }

      counts[field] += 1
    }
  }

  counts
}

// Returns the least that the other obstacles add once the first has been left. One move may clear
// two obstacles that share an exit field, so only the earlier of those is counted.
pub fn extra_after_first(obstacles: [Obstacle]) -> Effort {
  claim if every obstacle in obstacles { obstacle.least_extra.weight() >= 0 } {
    result.weight() >= 0
  }

  claim is_bound_for(obstacles, result)

  var used = Set<Size>(), total = Effort {}
  for at, obstacle in obstacles {
    invariant if at == 0 {
      used.is_empty() and total.weight() == 0
    } else {
      every field in obstacles[0].exit_fields { used.has(field) }
    }

    invariant at == 0 or every extras: Extras {
      if extras.pay_for(obstacles) { total.weight() <= extras.spent(used, obstacles[0]) }
    }

    if obstacle.exit_fields.any(field => used.has(field)) { continue }
    spec before = used
    used.extend(obstacle.exit_fields)
    prove every extras: Extras {
      if extras.pay_for(obstacles) {
        extras.spent(used, obstacles[0])
          >= if at > 0 {
            extras.spent(before, obstacles[0]) + obstacle.least_extra.weight()
          } else {
            0
          }
      }
    } by {
      if at > 0 { one_more_exit(extras, before, used, obstacles[0], obstacle) }
    }

    if at > 0 { total = total.plus(obstacle.least_extra) }
  }

  total
}

// Whether each move that stays in `within` and leaves the obstacle's region is of an exit field,
// and adds at least least_extra to what the point takes.
pub spec fn Obstacle.is_sized_up(self, axes: [Axis], within: Region, point: [Int]) -> Bool {
  @least_extra.weight() >= 0
    and @has_exits_within(axes.size)
    and @region.is_within(axes.size)
    and every field in 0..axes.size {
      every exit: Int {
        if axes[field].reaches(exit)
            and within.permits(field, exit)
            and not @region.permits(field, exit) {
          @has_exit(field)
            and field < point.size
            and @least_extra.weight() <= axes[field].weight(exit) - axes[field].weight(point[field])
        }
      }
    }
}

// Whether its exits are among the first `count` fields, with none twice.
spec fn Obstacle.has_exits_within(self, count: Int) -> Bool {
  are_distinct(@exit_fields) and every exit in @exit_fields { exit < count }
}

spec fn are_distinct(fields: [Size]) -> Bool {
  every j in 0..fields.size {
    every i in 0..j { fields[i] != fields[j] }
  }
}

spec fn Obstacle.has_exit(self, field: Int) -> Bool {
  any exit in @exit_fields { exit == field }
}

// Whether leaving all of the obstacles takes at least this much, outside the first one's exit
// fields.
pub spec fn is_bound_for(obstacles: [Obstacle], bound: Effort) -> Bool {
  obstacles.is_empty() or every extras: Extras {
    if extras.pay_for(obstacles) { bound.weight() <= extras.apart_from(obstacles[0]) }
  }
}

// How much more some point takes than the cheapest one does, in each field.
spec data Extras { by_field: List<Int> }

spec fn Extras.pay_for(self, obstacles: [Obstacle]) -> Bool {
  (every extra in @by_field { extra >= 0 }) and every obstacle in obstacles { @leave(obstacle) }
}

spec fn Extras.leave(self, obstacle: Obstacle) -> Bool {
  any field in 0..@by_field.size {
    obstacle.has_exit(field) and @by_field[field] >= obstacle.least_extra.weight()
  }
}

spec fn Extras.apart_from(self, first: Obstacle) -> Int {
  range_list(0, @by_field.size)
    .sum(field => if first.has_exit(field) { 0 } else { @by_field[field] })
}

spec fn Extras.spent(self, used: Set<Size>, first: Obstacle) -> Int {
  range_list(0, @by_field.size)
    .sum(field => if used.has(field) and not first.has_exit(field) { @by_field[field] } else { 0 })
}
