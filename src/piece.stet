// The search queues far more regions than it ever tries, so it keeps each one as a note of how to
// make it. That takes the same room however many limits the region has, and however long they are.

import ./region { Region, common_region }

// One piece, with a region taken out of it.
pub data Split { whole: Piece, removed: Region }

pub type Piece =
  // A region that's kept as it is.
  | uncut(Frozen<Region>)
  // The piece with this index, of those that `Region.without` returns.
  | cut(Frozen<Split>, Size)

internal fn Piece.region(self) -> Region {
  proved require @exists()
  claim every count: Size {
    if @is_within(count) { result.is_within(count) }
  }

  claim @stands_for(result)

  var piece = copy self, parts = List<Region>()
  loop {
    decreases piece.depth()
    invariant every count: Size {
      if @is_within(count) {
        piece.is_within(count) and every part in parts { part.is_within(count) }
      }
    }

    invariant every point: List<Int> {
      @holds(point) == (piece.holds(point) and every part in parts { part.holds(point) })
    }

    match piece {
      :uncut(region) => return common_region([region.value] + parts)
      :cut(split, index) => {
        parts.push(Region.everything().piece_without(split.removed, index))
        piece = split.whole
      }
    }
  }
}

// A set with up to this many spans is always cheap enough to keep.
const free_spans = 8

// How many more each split may keep, on average. A span takes 16 bytes.
const spans_per_split = 32

// Limits the room that splits take for long, scattered sets.
pub type Allowance { spans: Size }

pub fn Allowance.new() -> Allowance { Allowance { spans: 0 } }

// Returns what a split should keep of the piece that it cuts, given the region that's been made
// from it. That's the region if there's room, so that the split's own pieces are quick to make.
// Otherwise it's the note, and they're made from further back.
pub fn Allowance.keep(edit self, piece: Piece, region: Region) -> Piece {
  @add_share()
  is_paid_for = @try_spend(region.limits.map(limit => limit.values.span_count()))
  if is_paid_for { :uncut(Frozen.of(region)) } else { piece }
}

// Adds what one more split may keep.
pub fn Allowance.add_share(edit self) {
  // An allowance that fills a Size is already more than any memory.
  @spans = Size.of(@spans + spans_per_split) else @spans
}

// Pays for sets with these numbers of spans, if there's room for them all. Returns whether it did.
pub fn Allowance.try_spend(edit self, span_counts: [Size]) -> Bool {
  var left = @spans
  for count in span_counts {
    left = Size.of(left - max(count - free_spans, 0)) else return false
  }

  @spans = left
  true
}

pub spec fn Piece.exists(self) -> Bool {
  if self is :cut(split, index) {
    index < split.removed.limits.size and split.whole.exists()
  } else {
    true
  }
}

spec fn Piece.depth(self) -> Int {
  claim result >= 0

  if self is :cut(split, _) { split.whole.depth() + 1 } else { 0 }
}

// Whether only the first `count` fields are limited.
pub spec fn Piece.is_within(self, count: Int) -> Bool {
  match self {
    :uncut(region) => region.is_within(count)
    :cut(split, _) => split.whole.is_within(count) and split.removed.is_within(count)
  }
}

pub spec fn Piece.holds(self, point: [Int]) -> Bool {
  match self {
    :uncut(region) => region.holds(point)
    :cut(split, index) => split.whole.holds(point) and split.removed.is_first_broken(index, point)
  }
}

pub spec fn Piece.stands_for(self, region: Region) -> Bool {
  every point: List<Int> { region.holds(point) == @holds(point) }
}
