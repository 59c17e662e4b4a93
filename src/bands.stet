// Refusals that stand together and differ in just one field are bands of one larger refusal. The
// search would cross them one try at a time, and again for each wanted row, so they're joined
// first.

import ./axis { Axis }
import ./int_set { IntSet }
import ./points { is_in_reach }
import ./region { Region, holds_by_field }

// Each pass undoes one level of bands within bands. A contrived table could take a pass for each of
// its rows, and stopping early only leaves the search more to do.
const most_passes = 32

// Some neighboring regions, as one.
data Run { region: Region, size: Size }

// Returns regions that hold the same points in reach, with each run of bands inside one of them.
internal fn join_bands(axes: [Axis], regions: [Region]) -> List<Region> {
  proved require every region in regions { region.is_within(axes.size) }
  claim every region in result { region.is_within(axes.size) }
  claim every point: List<Int> {
    if is_in_reach(axes, point) { is_in_any(result, point) == is_in_any(regions, point) }
  }

  var current = copy regions, overlaps = List<Region>()
  for _ in 0..most_passes {
    invariant every point: List<Int> {
      if is_in_reach(axes, point) {
        is_in_any(current, point) == is_in_any(regions, point)
          and (is_in_any(regions, point) or not is_in_any(overlaps, point))
      }
    }

    var joined = List<Region>(), start: Size = 0
    while start < current.size {
      decreases current.size - start
      invariant every point: List<Int> {
        if is_in_reach(axes, point) {
          is_in_any(joined, point) == is_in_any(current[..start], point)
            and (is_in_any(regions, point) or not is_in_any(overlaps, point))
        }
      }

      var run = first_run(axes, current[start..])

      // The last run may have ended with the first band of another field, so try sharing that one.
      // If that doesn't reach as far, it's set aside, or it would stand between two that may join.
      if start > 0 {
        overlap = first_run(axes, current[start - 1..])
        if overlap.size > run.size {
          run = overlap
          start -= 1
        } else if overlap.size > 1 {
          overlaps.push(overlap.region)
        }
      }

      joined.push(run.region)
      start += run.size
    }

    if joined.size == current.size { break }
    current = joined
  }

  current + overlaps
}

// Joins the first region with as many of the next as differ from it in just one field.
fn first_run(axes: [Axis], regions: [Region]) -> Run {
  proved require regions.size > 0 and every region in regions { region.is_within(axes.size) }
  claim 1 <= result.size <= regions.size and result.region.is_within(axes.size)
  claim every point: List<Int> {
    if is_in_reach(axes, point) {
      result.region.holds(point) == is_in_any(regions[..result.size], point)
    }
  }

  first = regions[0]
  var size: Size = 1, banded: Size? = none
  while regions.get(size) is some(next) {
    invariant every band in regions[..size] { are_alike(axes, first, band, banded) }

    candidate = banded else differing_field(axes, first, next, apart_from: none)
    if differing_field(axes, first, next, apart_from: candidate) is not none { break }
    banded = candidate
    size += 1
  }

  field = banded else return Run { region: first, size }
  Run { region: union_in(axes, regions[..size], field), size }
}

// Returns one region in place of bands that differ only in this field.
fn union_in(axes: [Axis], bands: [Region], field: Size) -> Region {
  proved require bands.size > 0 and field < axes.size
  proved require every band in bands {
    band.is_within(axes.size) and are_alike(axes, bands[0], band, field)
  }

  claim result.is_within(axes.size)
  claim every point: List<Int> {
    if is_in_reach(axes, point) { result.holds(point) == is_in_any(bands, point) }
  }

  reach = axes[field].reach()
  values = Frozen.of(IntSet.union_of(bands.map(band => band.allowed(field, reach))))
  var region = bands[0]
  region.free(field)
  region.narrow(field, copy values)
  prove every point: List<Int> {
    if is_in_reach(axes, point) { region.holds(point) == is_in_any(bands, point) }
  } by {
    // The bands and the result agree about the point's other fields.
    spec has_others = every other in 0..point.size {
      other == field or bands[0].permits(other, point[other])
    }

    prove region.holds(point) == (has_others and values.holds(point[field])) by {
      holds_by_field(region, point)
    }

    prove every band in bands {
      band.holds(point) == (has_others and band.permits(field, point[field]))
    } by {
      holds_by_field(band, point)
    }
  }

  region
}

// Finds a field in which two regions may allow different positions.
fn differing_field(axes: [Axis], a: Region, b: Region, apart_from: Size?) -> Size? {
  proved require a.is_within(axes.size) and b.is_within(axes.size)
  claim if result is some(field) { field < axes.size } else { are_alike(axes, a, b, apart_from) }

  fields = a.limits.map(limit => limit.field) + b.limits.map(limit => limit.field)
  for done, field in fields {
    invariant every passed in fields[..done] {
      passed < axes.size and (passed == apart_from or agree_in(axes, a, b, passed))
    }

    // Only the positions in reach count, so it doesn't matter how a row spells its tests.
    reach = axes[field].reach()
    if field != apart_from and a.allowed(field, reach) != b.allowed(field, reach) { return field }
  }

  none
}

// Whether the regions allow the same positions in reach, for every field but one.
spec fn are_alike(axes: [Axis], a: Region, b: Region, apart_from: Size?) -> Bool {
  every field in 0..axes.size { field == apart_from or agree_in(axes, a, b, field) }
}

spec fn agree_in(axes: [Axis], a: Region, b: Region, field: Int) -> Bool {
  every position: Int {
    if axes.get(field) is some(axis) and axis.reaches(position) {
      a.permits(field, position) == b.permits(field, position)
    }
  }
}

pub spec fn is_in_any(regions: [Region], point: [Int]) -> Bool {
  any region in regions { region.holds(point) }
}
