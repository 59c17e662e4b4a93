import ./fields { Field }

const cost = Cost { once: 10, per_step: 3 }

fn number_at(start: Int, freedom: Freedom) -> Axis {
  Axis.new(Domain.new(Field { name: "x", kind: :numbers(0, 9) }), start, freedom)
}

fn first_choice(freedom: Freedom) -> Axis {
  Axis.new(Domain.new(Field { name: "x", kind: :choices(["a", "b", "c"]) }), 0, freedom)
}

test "the nearest value is one that the field may move to" {
  values = IntSet.of([1, 4, 8])
  expect number_at(5, :any_way(cost)).nearest(values) == 4
  expect number_at(5, :only_up(cost)).nearest(values) == 8
  expect number_at(3, :only_down(cost)).nearest(values) == 1
  expect number_at(4, :fixed).nearest(values) == 4
  expect number_at(5, :fixed).nearest(values) is none
  expect number_at(5, :any_way(cost)).nearest(IntSet.of([-1, 10])) is none
}

test "a change costs a sum once, and another for each step" {
  expect number_at(5, :any_way(cost)).effort(5).cost == 0
  expect number_at(5, :any_way(cost)).effort(each(3, 7)).cost == 16
  expect first_choice(:any_way(cost)).effort(each(1, 2)).cost == 13
}

test "a longer move includes a shorter one, but no choice includes another" {
  expect number_at(5, :any_way(cost)).at_or_past(7) == IntSet.between(7, 9)
  expect number_at(5, :any_way(cost)).at_or_past(3) == IntSet.between(0, 3)
  expect first_choice(:any_way(cost)).at_or_past(1) == IntSet.of([1])
}

test "choices have no up or down" {
  expect first_choice(each(Freedom.only_up(cost), :only_down(cost))) fails :no_direction("x")
}
