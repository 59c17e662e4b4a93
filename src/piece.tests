import ./int_set { IntSet }

fn region_of(field: Size, numbers: [Int]) -> Region {
  var region = Region.everything()
  region.narrow(field, Frozen.of(IntSet.of(numbers)))
  region
}

type Small = Int where 0 <= it <= 2
type Limits = List<(Small, List<Small>)> where 1 <= it.size <= 3

fn region_with(limits: Limits) -> Region {
  common_region(limits.map(((field, values)) => region_of(field, values.map(value => Int(value)))))
}

test "a piece of a piece is the region that those splits give" (
  first: Limits,
  cuts: List<(Limits, Small)>,
) {
  var region = region_with(first), piece = Piece.uncut(Frozen.of(region))
  for (limits, choice) in cuts {
    removed = region_with(limits)
    index = choice % removed.limits.size
    region = region.without(removed)[index]
    piece = :cut(Frozen.of(Split { whole: piece, removed }), index)
    made = piece.region()
    for code in 0..27 {
      point = [code % 3, code / 3 % 3, code / 9]
      expect made.has(point) == region.has(point)
    }
  }
}

test "a piece can be made, and dropped, after any number of splits" {
  var piece = Piece.uncut(Frozen.of(Region.everything()))
  for number in 0..200_000 {
    piece = :cut(Frozen.of(Split { whole: piece, removed: region_of(0, [number]) }), 0)
  }

  region = piece.region()
  expect region.has([200_000]) and not region.has([199_999]) and not region.has([0])
}

test "a short set is always kept, and a long one only when enough splits have paid for it" {
  (size, expected) = each((8, 100), (8 + 32, 100), (8 + 320, 10), (5_000, 0))
  region = region_of(0, List.filled_by(size, half => 2 * half))
  note =
    Piece.cut(Frozen.of(Split { whole: :uncut(Frozen.of(region)), removed: region_of(1, []) }), 0)
  var allowance = Allowance.new(), kept = 0
  for _ in 0..100 {
    if allowance.keep(note, region) is :uncut(_) { kept += 1 }
  }

  expect kept == expected
}
