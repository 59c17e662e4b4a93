// The search queues far more regions than it ever tries, so it keeps each one as a note of how to
// make it. That takes the same room however many limits the region has.

import ./region { Region }

// One region, with another taken out of it.
pub data Split { whole: Region, removed: Region }

pub type Piece =
  // A region that hasn't been split.
  | uncut(Frozen<Region>)
  // The piece with this index, of those that `Region.without` returns.
  | cut(Frozen<Split>, Size)

pub fn Piece.region(self) -> Region {
  claim @stands_for(result)

  match self {
    :uncut(region) => region.value
    :cut(split, index) => split.whole.piece_without(split.removed, index)
  }
}

pub spec fn Piece.holds(self, point: [Int]) -> Bool {
  match self {
    :uncut(region) => region.holds(point)
    :cut(split, index) => split.whole.holds(point) and split.removed.is_first_broken(index, point)
  }
}

pub spec fn Piece.stands_for(self, region: Region) -> Bool {
  every point: List<Int> { region.holds(point) == @holds(point) }
}
