// With few numbers, two generated sets often touch or overlap.
type Small = Int where -4 <= it <= 4

test "a set agrees with a list of its members" (members: List<Small>, probe: Small) {
  set = IntSet.of(members.map(member => Int(member)))
  expect set.is_empty() == members.is_empty()
  expect set.has(probe) == members.has(probe)
  expect set.complement().has(probe) != members.has(probe)
  expect set.first_from(probe) == members.filter(member => member >= probe).min()
  expect set.last_until(probe) == members.filter(member => member <= probe).max()
}

test "a gap runs from a number to the members on either side" (members: List<Small>, probe: Small) {
  gap = IntSet.of(members.map(member => Int(member))).gap_at(probe)
  for other in -5..=5 {
    expect gap.has(other) != members.any(member => min(probe, other) <= member <= max(probe, other))
  }
}

test "an intersection has what both sets have, and a difference what only the first does" (
  left: List<Small>,
  right: List<Small>,
) {
  (first, second) = (IntSet.of(left.map(n => Int(n))), IntSet.of(right.map(n => Int(n))))
  for probe in -5..=5 {
    (in_left, in_right) = (left.any(n => n == probe), right.any(n => n == probe))
    expect first.intersection(second).has(probe) == (in_left and in_right)
    expect first.difference(second).has(probe) == (in_left and not in_right)
  }
}

test "a union has what any of its sets has, in the one form that `==` compares" (
  lists: List<List<Small>>,
) {
  members = lists.map(list => list.map(n => Int(n)))
  expect IntSet.union_of(members.map(list => IntSet.of(list)))
    == IntSet.of(members.flat_map(list => list))
}

test "a set can reach both ends of Int" {
  (least, most) = (Int.min_value(), Int.max_value())
  expect IntSet.between(least, most).complement().is_empty()
  expect IntSet.of([]).complement() == IntSet.between(least, most)
  expect IntSet.of([most, least, least]).complement() == IntSet.between(least + 1, most - 1)
  expect IntSet.between(least, most).difference(IntSet.of([least, most]))
    == IntSet.between(least + 1, most - 1)
}
