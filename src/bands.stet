// Refusals that stand together and differ in just one field are bands of one larger refusal. The
// search would cross them one try at a time, and again for each wanted row, so they're joined
// first.

import ./axis { Axis }
import ./int_set { IntSet }
import ./points { is_in_reach }
import ./region { Region }

// Each pass undoes one level of bands within bands. A contrived table could take a pass for each of
// its rows, and stopping early only leaves the search more to do.
const most_passes = 32

// Some neighboring regions, as one.
data Run { region: Region, size: Size }

// Returns regions that hold the same points in reach, with each run of bands inside one of them.
internal fn join_bands(axes: [Axis], regions: [Region]) -> List<Region> {
  proved require every region in regions { region.is_within(axes.size) }
  claim every region in result { region.is_within(axes.size) }
  claim every point: List<Int> {
    if is_in_reach(axes, point) { is_in_any(result, point) == is_in_any(regions, point) }
  }

  var current = copy regions, overlaps = List<Region>()
  for _ in 0..most_passes {
    var joined = List<Region>(), start: Size = 0
    while start < current.size {
      var run = first_run(axes, current[start..])

      // The last run may have ended with the first band of another field, so try sharing that one.
      // If that doesn't reach as far, it's set aside, or it would stand between two that may join.
      if start > 0 {
        overlap = first_run(axes, current[start - 1..])
        if overlap.size > run.size {
          run = overlap
          start -= 1
        } else if overlap.size > 1 {
          overlaps.push(overlap.region)
        }
      }

      joined.push(run.region)
      start += run.size
    }

    if joined.size == current.size { break }
    current = joined
  }

  current + overlaps
}

// Joins the first region with as many of the next as differ from it in just one field.
fn first_run(axes: [Axis], regions: [Region]) -> Run {
  proved require regions.size > 0 and every region in regions { region.is_within(axes.size) }
  claim 1 <= result.size <= regions.size and result.region.is_within(axes.size)
  claim every point: List<Int> {
    if is_in_reach(axes, point) {
      result.region.holds(point) == is_in_any(regions[..result.size], point)
    }
  }

  var region = regions[0], size: Size = 1, banded: Size? = none
  while regions.get(size) is some(next) {
    candidate = banded else differing_field(axes, region, next, apart_from: none)
    if differing_field(axes, region, next, apart_from: candidate) is not none { break }
    banded = candidate
    size += 1
  }

  if banded is some(field) {
    bands = regions[..size].map(band => band.allowed(field, axes[field].reach()))
    region.free(field)
    region.narrow(field, Frozen.of(IntSet.union_of(bands)))
  }

  Run { region, size }
}

// Finds a field in which two regions allow different positions. Only those in reach count, so it
// doesn't matter how a row spells its tests.
fn differing_field(axes: [Axis], a: Region, b: Region, apart_from: Size?) -> Size? {
  proved require a.is_within(axes.size) and b.is_within(axes.size)

  for limits in [a.limits[..], b.limits[..]] {
    for limit in limits {
      (field, reach) = (limit.field, axes[limit.field].reach())
      if field != apart_from and a.allowed(field, reach) != b.allowed(field, reach) { return field }
    }
  }

  none
}

pub spec fn is_in_any(regions: [Region], point: [Int]) -> Bool {
  any region in regions { region.holds(point) }
}
