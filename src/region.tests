type Small = Int where 0 <= it <= 2
type Limits = List<(Small, List<Small>)> where it.size <= 4

fn region_of(limits: Limits) -> Region {
  var region = Region.everything()
  for (field, values) in limits {
    region.narrow(field, Frozen.of(IntSet.of(values.map(value => Int(value)))))
  }

  region
}

fn meets(limits: Limits, point: [Int]) -> Bool {
  limits.all(((field, values)) => values.any(value => value == point[field]))
}

test "each point that's left is in just one piece" (kept: Limits, removed: Limits) {
  pieces = region_of(kept).without(region_of(removed))
  for code in 0..27 {
    point = [code % 3, code / 3 % 3, code / 9]
    expect region_of(kept).has(point) == meets(kept, point)

    is_left = meets(kept, point) and not meets(removed, point)
    expect pieces.count(piece => piece.has(point)) == if is_left { 1 } else { 0 }
  }
}

test "a piece that's made by itself is the one that a split gives" (kept: Limits, removed: Limits) {
  for index, piece in region_of(kept).without(region_of(removed)) {
    expect region_of(kept).piece_without(region_of(removed), index) == piece
  }
}
