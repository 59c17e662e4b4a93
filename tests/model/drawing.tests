// Draws the tables and questions on which the package is compared with the models.
import random
import whatif { Cost, Freedom, Row, Test }
import ./case { Case, Dimension, Scale, letters }

pub const most_points = 1024

pub const five_by_four: List<Dimension> = [
  Dimension { name: "x", scale: :numbers(-1), size: 4 },
  Dimension { name: "y", scale: :numbers(-1), size: 4 },
  Dimension { name: "z", scale: :numbers(-1), size: 4 },
  Dimension { name: "level", scale: :levels, size: 4 },
  Dimension { name: "choice", scale: :choices, size: 4 },
]

// These have room to round in, on both sides of zero.
pub const three_numbers: List<Dimension> = [
  Dimension { name: "x", scale: :numbers(-4), size: 8 },
  Dimension { name: "y", scale: :numbers(-2), size: 7 },
  Dimension { name: "choice", scale: :choices, size: 2 },
  Dimension { name: "z", scale: :numbers(1), size: 9 },
]

// Anything from one long field to ten switches. A field may have just one value, and its numbers
// may be at either end of Int.
pub fn random_dimensions(edit rng: random.Rng) -> List<Dimension> {
  var dimensions = List<Dimension>(), points = 1
  widest = [2, 3, 5, 9][rng.below(4)]
  for index in 0..1 + rng.below(10) {
    size = if rng.below(12) == 0 { 1 } else { 2 + rng.below(widest - 1) }
    if points * size > most_points { break }
    points *= size
    scale: Scale = match rng.below(8) {
      0 | 1 => :levels
      2 | 3 => :choices
      4 => :numbers(Int.min_value())
      5 => :numbers(Int.max_value() - (size - 1))
      else => :numbers(rng.below(9) - 6)
    }

    dimensions.push(Dimension { name: "f{index * 7 % 10}", scale, size })
  }

  dimensions
}

// A range may reach past the field's limits, as far as Int has room.
fn Dimension.random_test(self, edit rng: random.Rng) -> Test {
  :numbers(low) = @scale else {
    var some_labels = List<Text>()
    for _ in 0..rng.below(@size) { some_labels.push(letters[rng.below(@size)]) }
    return if rng.below(2) == 0 { :one_of(some_labels) } else { :none_of(some_labels) }
  }

  bound = rng.below(@size + 1) - 1
  match rng.below(3) {
    0 => :at_least(low.saturating_add(bound + 1))
    1 => :at_most(low.saturating_add(bound))
    else => :between(low.saturating_add(bound), low.saturating_add(bound + rng.below(3)))
  }
}

// Early rows mostly refuse, and mostly catch the starting point, so that there's something to
// avoid.
pub fn random_case(edit rng: random.Rng, dimensions: [Dimension]) -> Case {
  var rows = List<Row>(), start = List<Int>(), freedoms = List<Freedom>()
  for dimension in dimensions { start.push(rng.below(dimension.size)) }
  size = 1 + rng.below(14)
  for at in 0..size {
    is_wanted = rng.below(3 * size) < at
    var when = List<(Text, Test)>()
    for _ in 0..1 + rng.below(4) {
      field = rng.below(dimensions.size)
      dimension = dimensions[field]
      var test = dimension.random_test(edit rng)
      while not is_wanted and not dimension.passes(test, start[field]) and rng.below(8) > 0 {
        test = dimension.random_test(edit rng)
      }

      when.push((dimension.name, test))
    }

    rows.push(Row { when, outcome: if is_wanted { "yes" } else { "no {rng.below(2)}" } })
  }

  last_test = (dimensions[0].name, dimensions[0].random_test(edit rng))
  rows.push(Row { outcome: "yes", when: if rng.below(2) == 0 { [] } else { [last_test] } })

  // If changes are free then all suggestions tie, and high prices make totals that overflow a u32.
  unit = match rng.below(8) {
    0 => 0
    1 => 1_000_000_000
    else => 1
  }

  for dimension in dimensions {
    cost = Cost { once: u32(rng.below(3) * 2 * unit), per_step: u32(rng.below(4) * unit) }
    freedoms.push(match rng.below(8) {
      0 => :fixed
      1 if dimension.scale != :choices => :only_up(cost)
      2 if dimension.scale != :choices => :only_down(cost)
      else => :any_way(cost)
    })
  }

  Case { dimensions, rows, start, freedoms }
}

// Wanted rows are mixed in among the others, and may leave gaps, so that rooms have to cross them.
pub fn mixed_case(edit rng: random.Rng, dimensions: [Dimension]) -> Case {
  var case = random_case(edit rng, dimensions)
  for edit row in case.rows {
    if rng.below(2) == 0 { row.outcome = "yes" }
  }

  case
}

// Some rows come first that each refuse one number, so that a round figure often lands on one.
pub fn holed_case(edit rng: random.Rng, dimensions: [Dimension]) -> Case {
  var case = random_case(edit rng, dimensions)
  for dimension in dimensions {
    :numbers(low) = dimension.scale else continue
    hole = low + rng.below(dimension.size)
    var when: List<(Text, Test)> = [(dimension.name, :between(hole, hole))]
    other = dimensions[rng.below(dimensions.size)]
    if rng.below(2) == 0 { when.push((other.name, other.random_test(edit rng))) }
    case.rows.insert(0, Row { when, outcome: "no" })
  }

  case
}
