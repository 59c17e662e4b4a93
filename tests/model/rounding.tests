// Compares round figures with a model that walks to each multiple, and tries every group of
// changes.
import random
import whatif { Units, rooms, rounded }
import ./case { Case, Dimension, Plan, combinations }
import ./drawing { holed_case, random_dimensions, three_numbers }

// Walks each changed number onward until it's a multiple of its unit. One that would pass its
// field's limit stays where it is.
fn Case.walked(self, point: [Int], units: Units) -> List<Int> {
  var round = copy point
  for field, dimension in @dimensions {
    :numbers(low) = dimension.scale else continue
    unit = units.get(dimension.name) else continue
    step = (point[field] - @start[field]).sign()
    var digit = point[field]
    while step != 0 and 0 <= digit < dimension.size and (low + digit) % unit != 0 { digit += step }
    if 0 <= digit < dimension.size { round[field] = digit }
  }

  round
}

fn Case.works_with(self, point: [Int], field: Int, digit: Int) -> Bool {
  var other = copy point
  other[field] = digit
  @works(other)
}

fn Case.needs_every_change(self, point: [Int]) -> Bool {
  for field, from in @start {
    if point[field] != from and @works_with(point, field, from) { return false }
  }

  true
}

// Returns each plan that works with one or more of this one's changes left out. It only looks if
// there are at most eight.
fn Case.shorter(self, point: [Int]) -> List<Plan> {
  picks = List.filled_by(point.size, field => Set.of([point[field], @start[field]]).keys())
  if picks.count(digits => digits.size == 2) > 8 { return [] }
  combinations(picks)
    .filter(other => other != point and @works(other))
    .filter_map(other => @plan(other))
}

// Returns what became of the suggestion. Where the rules leave a choice of answers, any will do.
fn compare_rounding(case: Case, point: [Int], units: Units) -> Text {
  (table, question, suggestion) = (case.table(), case.question(), case.by_hand(point))
  if case.plan(point) is none {
    expect rounded(table, question, suggestion, units) fails :change_not_allowed(_)
    return "refused"
  } else if not case.works(point) {
    expect rounded(table, question, suggestion, units) fails :outcome_not_reached("yes")
    return "refused"
  }

  found = rounded(table, question, suggestion, units)
  reached = found.applied_to(question.input)
  shown = case.dimensions.map(dimension => {
    dimension.digits().find_where(digit => dimension.value(digit) == reached[dimension.name])
      else panic("{found}")
  })

  expect case.plan(shown)?.suggestion == found
  expect case.works(shown) and case.needs_every_change(shown) and case.shorter(shown).is_empty()
  expect rooms(table, question, found) is :complete(_)
  expect rounded(table, question, found, units) == found

  round = case.walked(point, units)
  if case.works(round) and case.needs_every_change(round) {
    // Leaving out the dearest group leaves the cheapest plan.
    shorter = case.shorter(round)
    if shorter.map(plan => plan.rank()).min() is some(least) {
      expect shorter.any(plan => plan.suggestion == found and plan.rank() == least)
      return "needless together"
    }

    expect shown == round
    return if round == point { "unchanged" } else { "rounded" }
  }

  var fate: Text = if case.needs_every_change(point) { "made needless" } else { "never needed" }
  for field, digit in shown {
    if digit == round[field] or digit == case.start[field] { continue }
    expect digit == point[field]
    expect not case.works(round) and not case.works_with(shown, field, round[field])
    fate = "kept exact"
  }

  fate
}

// Rounds any point at all, a few that work, and a few that need each of their changes.
fn compare_some_rounding(edit rng: random.Rng, dimensions: [Dimension]) -> List<Text> {
  case = holed_case(edit rng, dimensions)
  var units = Units()
  for dimension in dimensions {
    if dimension.scale is :numbers(_) and rng.below(6) > 0 {
      units[dimension.name] = 1 + rng.below(5)
    }
  }

  var working = case.working()
  rng.shuffle(edit working)
  any_point = rng.choice(case.points()) else panic("there's a point")
  needed = working.filter(point => case.needs_every_change(point))
  var points: List<List<Int>> = [any_point]
  points.extend(working.first_items(3))
  points.extend(needed.first_items(6))
  points.map(point => compare_rounding(case, point, units))
}

test "round figures are the model's, or else they'd have broken a rule" (seed: u32) {
  set_time_limit(120s)
  var rng = random.new(seed)
  for dimensions in [three_numbers, random_dimensions(edit rng)] {
    _ = compare_some_rounding(edit rng, dimensions)
  }
}

test "a fixed run of tables has the model's round figures, and includes many that break a rule" {
  set_time_limit(120s)
  var rng = random.new(4), fates = Map<Text, Int>()
  for _ in 0..5000 {
    for dimensions in [three_numbers, random_dimensions(edit rng)] {
      for fate in compare_some_rounding(edit rng, dimensions) { fates.increment(fate) }
    }
  }

  expect fates["needless together"] >= 10
  for fate in ["refused", "unchanged", "rounded", "never needed", "made needless", "kept exact"] {
    expect fates[fate] >= 100
  }
}
