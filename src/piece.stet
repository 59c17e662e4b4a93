// The search queues far more regions than it ever tries, so it keeps each one as a note of how to
// make it. That takes the same room however many limits the region has.

import ./region { Region }

// One region, with another taken out of it.
pub data Split { whole: Region, removed: Region }

pub type Piece =
  // A region that hasn't been split.
  | uncut(Frozen<Region>)
  // The piece with this index, of those that `Region.without` returns.
  | cut(Frozen<Split>, Size)

internal fn Piece.region(self) -> Region {
  proved require @exists()
  claim every count: Size {
    if @is_within(count) { result.is_within(count) }
  }

  claim @stands_for(result)

  match self {
    :uncut(region) => region.value
    :cut(split, index) => split.whole.piece_without(split.removed, index)
  }
}

pub spec fn Piece.exists(self) -> Bool {
  if self is :cut(split, index) { index < split.removed.limits.size } else { true }
}

// Whether only the first `count` fields are limited.
pub spec fn Piece.is_within(self, count: Int) -> Bool {
  match self {
    :uncut(region) => region.is_within(count)
    :cut(split, _) => split.whole.is_within(count) and split.removed.is_within(count)
  }
}

pub spec fn Piece.holds(self, point: [Int]) -> Bool {
  match self {
    :uncut(region) => region.holds(point)
    :cut(split, index) => split.whole.holds(point) and split.removed.is_first_broken(index, point)
  }
}

pub spec fn Piece.stands_for(self, region: Region) -> Bool {
  every point: List<Int> { region.holds(point) == @holds(point) }
}
