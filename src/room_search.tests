// Two numbers and a choice, which all start at 0 and can be anything up to 9.
const space: List<Axis> = [true, true, false].map(is_ordered => {
  Axis { start: 0, low: 0, high: 9, is_ordered, cost: Cost {} }
})

// Each limit is a field, and its lowest and highest positions.
fn rule(is_wanted: Bool, limits: [(Size, Int, Int)]) -> Rule {
  var region = Region.everything()
  for (field, low, high) in limits { region.narrow(field, Frozen.of(IntSet.between(low, high))) }
  Rule { region, is_wanted }
}

fn Widened.digits(self) -> List<Text> {
  digits = List.filled_by(10, digit => Int(digit))
  @rooms.map(room => digits.filter(digit => room.has(digit)).map(digit => "{digit}").join(""))
}

test "a run ends before the first position that loses, and choices go on past one" {
  rules = [rule(false, [(0, 6, 6)]), rule(false, [(2, 4, 5)]), rule(true, [])]
  expect widen(space, rules, [3, 0, 7], 100).digits() == ["345", "0", "1236789"]
}

test "an unwanted rule only takes what no wanted rule has taken before it" {
  rules = [rule(true, [(0, 2, 5)]), rule(false, [(0, 4, 7)]), rule(true, [])]
  expect widen(space, rules, [3, 0, 0], 100).digits() == ["345", "0", "0"]
}

test "a point that no rule holds loses" {
  rules = [rule(true, [(0, 2, 5), (1, 0, 3)]), rule(true, [(0, 6, 8), (1, 0, 2)])]
  expect widen(space, rules, [3, 1, 0], 100).digits() == ["345678", "12", "0"]
}

test "once the budget has run out, the fields that are left keep to the target" {
  rules = [rule(false, [(0, 8, 9), (1, 6, 9)]), rule(true, [])]
  found = widen(space, rules, [3, 4, 1], 1)
  expect not found.is_complete and found.digits() == ["3456789", "4", "1"]
}
