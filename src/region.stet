// A region is a set of points, where a point has a position for each field. It limits each field
// separately, as a table's row does.

import ./int_set { IntSet }

// The values are shared, since the pieces of a region keep most of its limits.
pub data Limit { field: Size, values: Frozen<IntSet> }

// A field that has no limit can have any position.
pub type Region { pub readonly limits: List<Limit> }
  claim every j in 0..@limits.size {
    every i in 0..j { @limits[i].field != @limits[j].field }
  }

pub fn Region.everything() -> Region {
  claim every point: List<Int> { result.holds(point) }
  claim result.limits.is_empty()

  Region { limits: [] }
}

internal fn Region.has(self, point: [Int]) -> Bool {
  proved require @is_within(point.size)
  claim result == @holds(point)

  @limits.all(limit => limit.values.has(point[limit.field]))
}

// Whether the point meets the limits on all the other fields.
internal fn Region.has_apart_from(self, field: Size, point: [Int]) -> Bool {
  proved require @is_within(point.size) and field < point.size
  claim every position: Int {
    @holds(point.with_item_at(field, position)) == (result and @permits(field, position))
  }

  @limits.all(limit => limit.field == field or limit.values.has(point[limit.field]))
}

// Returns the positions among these that the region allows for a field.
pub fn Region.allowed(self, field: Size, take values: IntSet) -> IntSet {
  claim every position: Int {
    result.holds(position) == (values.holds(position) and @permits(field, position))
  }

  limit = @limits.first_where(limit => limit.field == field) else return values
  limit.values.intersection(values)
}

// Returns the positions that the region allows for a field, apart from these.
pub fn Region.allowed_outside(self, field: Size, values: IntSet) -> IntSet {
  claim every position: Int {
    result.holds(position) == (not values.holds(position) and @permits(field, position))
  }

  limit = @limits.first_where(limit => limit.field == field) else return values.complement()
  limit.values.difference(values)
}

// Keeps just the points whose position for this field is one of the values.
pub fn Region.narrow(edit self, field: Size, take values: Frozen<IntSet>) {
  claim every point: List<Int> {
    @holds(point) == ((old self).holds(point) and allows(old values, field, point))
  }

  claim every other: Size {
    every position: Int {
      @permits(other, position)
        == ((old self).permits(other, position) and (other != field or values.holds(position)))
    }
  }

  claim every count: Size {
    @is_within(count) == ((old self).is_within(count) and field < count)
  }

  match @limits.find_where(limit => limit.field == field) {
    some(at) => {
      // A set that loses nothing stays shared, since it may be long.
      common = @limits[at].values.intersection(values)
      if common != @limits[at].values.value { @limits[at].values = Frozen.of(common) }
    }
    none => @limits.push(Limit { field, values })
  }
}

fn Region.intersect(edit self, other: Region) {
  claim every point: List<Int> {
    @holds(point) == ((old self).holds(point) and other.holds(point))
  }

  claim every count: Size {
    if (old self).is_within(count) and other.is_within(count) { @is_within(count) }
  }

  for limit in other.limits { @narrow(limit.field, limit.values) }
}

// Lets this field have any position.
pub fn Region.free(edit self, field: Size) {
  claim every other: Size {
    every position: Int {
      @permits(other, position) == (other == field or (old self).permits(other, position))
    }
  }

  claim every count: Size {
    if (old self).is_within(count) { @is_within(count) }
  }

  @limits.retain(limit => limit.field != field)
}

// Returns the same region, with its limits in order of their fields' scores, highest first.
internal fn Region.ordered_by(self, scores: [Int]) -> Region {
  proved require @is_within(scores.size)
  claim every point: List<Int> { result.holds(point) == @holds(point) }
  claim every field: Int {
    every position: Int { result.permits(field, position) == @permits(field, position) }
  }

  claim every count: Size { result.is_within(count) == @is_within(count) }

  var limits = @limits
  limits.sort_with((a, b) => (scores[a.field], b.field) > (scores[b.field], a.field))
  Region { limits }
}

// Splits what's left of this region, once the other is taken out, into pieces. Each piece is the
// points that meet the other's first few limits and break its next one, so no two overlap, and a
// search never meets a point twice. A piece may be empty.
pub fn Region.without(self, other: Region) -> List<Region> {
  claim every point: List<Int> {
    if other.is_within(point.size) {
      result.any(piece => piece.holds(point)) == (@holds(point) and not other.holds(point))
    }
  }

  claim every count: Size {
    if @is_within(count) and other.is_within(count) {
      every piece in result { piece.is_within(count) }
    }
  }

  claim every piece in result { piece.is_cut_from(self, other) }
  claim result.size == other.limits.size and every index, piece in result {
    every point: List<Int> {
      piece.holds(point) == (@holds(point) and other.is_first_broken(index, point))
    }
  }

  var pieces = List<Region>(), rest = copy self
  for done, limit in other.limits {
    invariant every point: List<Int> {
      rest.holds(point) == (@holds(point) and within(other.limits[..done], point))
    }

    // Whatever has been cut from the rest is in a piece.
    invariant every point: List<Int> {
      if other.is_within(point.size) {
        pieces.any(piece => piece.holds(point)) == (@holds(point) and not rest.holds(point))
      }
    }

    invariant every count: Size {
      if @is_within(count) and other.is_within(count) {
        rest.is_within(count) and every piece in pieces { piece.is_within(count) }
      }
    }

    invariant every field: Size {
      every position: Int {
        rest.permits(field, position)
          == (@permits(field, position) and lets(other.limits[..done], field, position))
      }
    }

    var piece = copy rest
    piece.narrow(limit.field, Frozen.of(limit.values.complement()))
    pieces.push(piece)
    rest.narrow(limit.field, limit.values)
  }

  pieces
}

// Makes just one of the pieces that `without` returns.
internal fn Region.piece_without(self, other: Region, index: Size) -> Region {
  proved require index < other.limits.size
  claim every count: Size {
    if @is_within(count) and other.is_within(count) { result.is_within(count) }
  }

  claim every point: List<Int> {
    result.holds(point) == (@holds(point) and other.is_first_broken(index, point))
  }

  broken = other.limits[index]
  var piece = copy self
  for done, met in other.limits[..index] {
    invariant every point: List<Int> {
      piece.holds(point) == (@holds(point) and within(other.limits[..done], point))
    }

    piece.narrow(met.field, met.values)
  }

  piece.narrow(broken.field, Frozen.of(broken.values.complement()))
  piece
}

// Returns the points that all of the regions hold. They're combined in pairs, and then in pairs of
// pairs, so that a long set isn't copied once for each of many short ones.
pub fn common_region(take regions: List<Region>) -> Region {
  claim every point: List<Int> {
    result.holds(point) == every region in old regions { region.holds(point) }
  }

  claim every count: Size {
    if every region in old regions { region.is_within(count) } { result.is_within(count) }
  }

  var queue = Deque.of(regions)
  loop {
    decreases queue.size
    invariant every point: List<Int> {
      queue.all(region => region.holds(point))
        == every region in old regions { region.holds(point) }
    }

    invariant every count: Size {
      if every region in old regions { region.is_within(count) } {
        queue.all(region => region.is_within(count))
      }
    }

    var first = queue.pop_front() else return Region.everything()
    second = queue.pop_front() else return first
    first.intersect(second)
    queue.push_back(first)
  }
}

pub proof fn holds_by_field(region: Region, point: [Int]) {
  require region.is_within(point.size)
  claim region.holds(point) == every field in 0..point.size { region.permits(field, point[field]) }
}

pub spec fn Region.holds(self, point: [Int]) -> Bool { within(@limits, point) }

pub spec fn is_in_any(regions: [Region], point: [Int]) -> Bool {
  any region in regions { region.holds(point) }
}

// Whether one of the first `count` regions holds the point.
pub spec fn is_in_first(regions: [Region], count: Int, point: [Int]) -> Bool {
  any at in 0..regions.size { at < count and regions[at].holds(point) }
}

// Whether the point breaks the limit with this index, and meets those before it.
pub spec fn Region.is_first_broken(self, index: Int, point: [Int]) -> Bool {
  @limits.get(index) is some(broken)
    and within(@limits[..index], point)
    and broken.field < point.size
    and not broken.values.holds(point[broken.field])
}

// Whether the region's limits let one field have this position.
pub spec fn Region.permits(self, field: Int, position: Int) -> Bool {
  lets(@limits, field, position)
}

// Whether only the first `count` fields are limited.
pub spec fn Region.is_within(self, count: Int) -> Bool {
  every limit in @limits { limit.field < count }
}

// Whether this is a part of `whole` that, in each field, either has none of the positions that
// `removed` has, or lost none of them. The search's lower bound relies on that.
pub spec fn Region.is_cut_from(self, whole: Region, removed: Region) -> Bool {
  every field: Size {
    every kept: Int {
      if @permits(field, kept) {
        whole.permits(field, kept) and every position: Int {
          if removed.permits(field, kept)
              and removed.permits(field, position)
              and whole.permits(field, position) {
            @permits(field, position)
          }
        }
      }
    }
  }
}

spec fn lets(limits: [Limit], field: Int, position: Int) -> Bool {
  every limit in limits { limit.field != field or limit.values.holds(position) }
}

spec fn within(limits: [Limit], point: [Int]) -> Bool {
  every limit in limits { allows(limit.values, limit.field, point) }
}

spec fn allows(values: IntSet, field: Size, point: [Int]) -> Bool {
  field < point.size and values.holds(point[field])
}
