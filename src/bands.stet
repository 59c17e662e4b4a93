// Regions that differ in just one field are bands of one larger region. A search would cross them
// one try at a time, so they're joined first, in whatever order they come.

import ./axis { Axis }
import ./int_set { IntSet }
import ./points { is_in_reach }
import ./region { Region, holds_by_field, is_in_any }

// Each pass undoes one level of bands within bands. A contrived table could take a pass for each of
// its rows, and stopping early only leaves the search more to do.
const most_passes = 32

// The indexes, in order, of some regions that seem to differ in just this field.
data Family { field: Size, members: List<Size> }

// Returns regions that hold the same points in reach, with each family of bands inside one of them.
internal fn join_bands(axes: [Axis], regions: [Region]) -> List<Region> {
  proved require every region in regions { region.is_within(axes.size) }
  claim are_equivalent(axes, result, regions)

  var current = copy regions, has_crossed = false
  for _ in 0..most_passes {
    families = families_in(axes, current)
    if families.is_empty() { break }

    // A row that was split is put back together first, so that the rest goes as if it never had
    // been. Then every family is joined, even where two cross, since either may be the one that
    // matters. Doing that at each level would multiply the regions, so from then on only the
    // largest are.
    var chosen = if has_crossed {
      largest_families(families, current.size)
    } else {
      uncrossed_stretches(families, current.size)
    }

    if chosen.is_empty() {
      chosen = families
      has_crossed = true
    }

    current = join_families(axes, current, chosen)
  }

  without_nested(axes, current)
}

// Finds the families in every field, by a hash of each region's limits on the others.
fn families_in(axes: [Axis], regions: [Region]) -> List<Family> {
  proved require every region in regions { region.is_within(axes.size) }
  claim are_within(result, axes.size, regions.size)

  if regions.size < 2 { return [] }
  var alike = Map<(Size, u64), List<Size>>(), totals = List<u64>()
  for at, region in regions {
    hashes = limit_hashes(axes, region)
    var total: u64 = 0
    for (_, hash) in hashes { total = total +% hash }
    for (field, hash) in hashes { alike.get_or_insert((field, total -% hash), []).push(at) }
    totals.push(total)
  }

  // Copies of one region would be a family in each of its fields, with nothing to join.
  var families = List<Family>()
  for (field, _), members in alike {
    if members.any(at => totals[at] != totals[members[0]]) {
      families.push(Family { field, members })
    }
  }

  families
}

// Only the positions in reach count, so it doesn't matter how a row spells its tests.
fn limit_hashes(axes: [Axis], region: Region) -> List<(Size, u64)> {
  proved require region.is_within(axes.size)
  claim every (field, _) in result { field < axes.size }

  region.limits.sorted_by(limit => limit.field).filter_map(limit => {
    reach = axes[limit.field].reach()
    values = limit.values.intersection(reach)
    if values == reach { none } else { (limit.field, values.hash(u64(limit.field))) }
  })
}

// Returns the stretches of each family whose members stand together and aren't in any other family.
fn uncrossed_stretches(families: [Family], region_count: Size) -> List<Family> {
  proved require are_within(families, Int.max_value(), region_count)
  claim every count: Size {
    if are_within(families, count, region_count) { are_within(result, count, region_count) }
  }

  // A region is crossed if a second family has it too.
  var is_met = List.filled(region_count, false), is_crossed = List.filled(region_count, false)
  for family in families {
    for at in family.members {
      if is_met[at] { is_crossed[at] = true }
      is_met[at] = true
    }
  }

  var stretches = List<Family>()
  for family in families {
    var previous: Size? = none
    for at in family.members.filter(at => not is_crossed[at]) {
      if previous == at - 1 and edit stretches.last() is some(last) {
        last.members.push(at)
      } else {
        stretches.push(Family { field: family.field, members: [at] })
      }

      previous = at
    }
  }

  stretches.filter(stretch => stretch.members.size > 1)
}

// Returns the families that are the largest for one of their members.
fn largest_families(families: [Family], region_count: Size) -> List<Family> {
  proved require are_within(families, Int.max_value(), region_count)
  claim every count: Size {
    if are_within(families, count, region_count) { are_within(result, count, region_count) }
  }

  var is_taken = List.filled(region_count, false), kept = List<Family>()
  for family in families.sorted_by(family => -family.members.size) {
    if family.members.all(at => is_taken[at]) { continue }
    for at in family.members { is_taken[at] = true }
    kept.push(family)
  }

  kept
}

// Puts one region in place of each family, where its first member stood.
fn join_families(axes: [Axis], regions: [Region], families: [Family]) -> List<Region> {
  proved require every region in regions { region.is_within(axes.size) }
  proved require are_within(families, axes.size, regions.size)
  claim are_equivalent(axes, result, regions)

  var is_joined = List.filled(regions.size, false), placed = List<(Size, Region)>()
  for family in families {
    // Different limits could have the same hash.
    bands = family.members.map(at => regions[at])
    if not bands.all(band => differ_only_in(axes, bands[0], band, family.field)) { continue }
    placed.push((family.members[0], union_in(axes, bands, family.field)))
    for at in family.members { is_joined[at] = true }
  }

  for at, region in regions {
    invariant are_placed(axes, regions, placed, is_joined)
    invariant every point: List<Int> {
      if is_in_reach(axes, point) and is_in_any(regions[..at], point) { is_placed(placed, point) }
    }

    if not is_joined[at] { placed.push((at, region)) }
  }

  placed.sort_by(((at, _)) => at)
  placed.map(((_, region)) => region)
}

// Leaves out each region that's inside the one next to it, as crossing families often leave some.
fn without_nested(axes: [Axis], take regions: List<Region>) -> List<Region> {
  proved require every region in regions { region.is_within(axes.size) }
  claim are_equivalent(axes, result, old regions)

  var kept = List<Region>()
  for region in take regions {
    if kept.last() is some(last) and is_inside(axes, region, last) { continue }
    while kept.last() is some(last) and is_inside(axes, last, region) {
      decreases kept.size

      _ = kept.pop()
    }

    kept.push(region)
  }

  kept
}

// Returns one region in place of bands that differ only in this field.
fn union_in(axes: [Axis], bands: [Region], field: Size) -> Region {
  proved require bands.size > 0 and field < axes.size
  proved require every band in bands {
    band.is_within(axes.size) and are_alike(axes, bands[0], band, field)
  }

  claim result.is_within(axes.size)
  claim every point: List<Int> {
    if is_in_reach(axes, point) { result.holds(point) == is_in_any(bands, point) }
  }

  reach = axes[field].reach()
  values = Frozen.of(IntSet.union_of(bands.map(band => band.allowed(field, reach))))
  var region = bands[0]
  region.free(field)
  region.narrow(field, copy values)
  prove every point: List<Int> {
    if is_in_reach(axes, point) { region.holds(point) == is_in_any(bands, point) }
  } by {
    // The bands and the result agree about the point's other fields.
    spec has_others = every other in 0..point.size {
      other == field or bands[0].permits(other, point[other])
    }

    prove region.holds(point) == (has_others and values.holds(point[field])) by {
      holds_by_field(region, point)
    }

    prove every band in bands {
      band.holds(point) == (has_others and band.permits(field, point[field]))
    } by {
      holds_by_field(band, point)
    }
  }

  region
}

fn differ_only_in(axes: [Axis], a: Region, b: Region, field: Size) -> Bool {
  proved require a.is_within(axes.size) and b.is_within(axes.size)
  claim if result { are_alike(axes, a, b, field) }

  unshared = a.limits.filter(limit => not b.limits.has(limit))
    + b.limits.filter(limit => not a.limits.has(limit))
  fields = unshared.map(limit => limit.field)
  for done, other in fields {
    invariant every passed in fields[..done] {
      passed < axes.size and (passed == field or agree_in(axes, a, b, passed))
    }

    reach = axes[other].reach()
    if other != field and a.allowed(other, reach) != b.allowed(other, reach) { return false }
  }

  true
}

fn is_inside(axes: [Axis], inner: Region, outer: Region) -> Bool {
  proved require inner.is_within(axes.size) and outer.is_within(axes.size)
  claim every point: List<Int> {
    if result and is_in_reach(axes, point) and inner.holds(point) { outer.holds(point) }
  }

  outer.limits.all(limit => {
    axes[limit.field].nearest(inner.allowed_outside(limit.field, limit.values)) is none
  })
}

// Whether the new regions limit only the axes' fields, and hold the same points in reach as the
// old.
pub spec fn are_equivalent(axes: [Axis], after: [Region], before: [Region]) -> Bool {
  (every region in after { region.is_within(axes.size) }) and every point: List<Int> {
    if is_in_reach(axes, point) { is_in_any(after, point) == is_in_any(before, point) }
  }
}

// Whether what's been placed holds all that the joined regions do, and nothing that no region does.
spec fn are_placed(
  axes: [Axis],
  regions: [Region],
  placed: [(Size, Region)],
  is_joined: [Bool],
) -> Bool {
  (every (_, region) in placed { region.is_within(axes.size) }) and every point: List<Int> {
    if is_in_reach(axes, point) {
      if is_placed(placed, point) {
        is_in_any(regions, point)
      } else {
        every at, region in regions { is_joined.get(at) != true or not region.holds(point) }
      }
    }
  }
}

spec fn is_placed(placed: [(Size, Region)], point: [Int]) -> Bool {
  any (_, region) in placed { region.holds(point) }
}

spec fn are_within(families: [Family], field_count: Int, region_count: Int) -> Bool {
  every family in families {
    family.field < field_count
      and family.members.size > 0
      and every at in family.members { at < region_count }
  }
}

// Whether the regions allow the same positions in reach, for every field but one.
spec fn are_alike(axes: [Axis], a: Region, b: Region, apart_from: Size) -> Bool {
  every field in 0..axes.size { field == apart_from or agree_in(axes, a, b, field) }
}

spec fn agree_in(axes: [Axis], a: Region, b: Region, field: Int) -> Bool {
  every position: Int {
    if axes.get(field) is some(axis) and axis.reaches(position) {
      a.permits(field, position) == b.permits(field, position)
    }
  }
}
