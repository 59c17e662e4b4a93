// Compares different ways with a model that tries every input.
import random
import whatif { suggest }
import ./case { Case }
import ./drawing { five_by_four, most_points, random_case, random_dimensions }

// Names each move: a field, and whether it's raised, lowered or switched.
fn Case.moves(self, point: [Int]) -> Set<Text> {
  var moves = Set<Text>()
  for field, dimension in @dimensions {
    if point[field] == @start[field] { continue }
    direction = if point[field] > @start[field] { "raise" } else { "lower" }
    moves.add("{if dimension.scale == :choices { "switch" } else { direction }} {dimension.name}")
  }

  moves
}

// Each way has to be a cheapest of what's left, which is then all that doesn't make its moves. A
// tie may go either way and change what follows, so the model goes along with the package's pick.
fn compare_ways(case: Case) {
  (table, question) = (case.table(), case.question())
  all = case.working()
    .map(point => (case.plan(point) else panic("it's allowed"), case.moves(point)))
    .sorted_by(((plan, _)) => plan.rank())
  for count in [1, 3, most_points] {
    for budget in [0, 1, 2, 3, 5, 8, 13, 100_000] {
      answer = suggest(table, question, count, budget, different_ways: true)
      expect (answer == :already_wanted) == case.works(case.start)
      :complete(found) | :out_of_budget(found) = answer else continue
      var left = copy all
      for way in found {
        (plan, moves) = left.first_where(((plan, _)) => plan.suggestion == way) else panic("{way}")
        expect plan.rank() == left[0].0.rank()
        left = left.filter(((_, others)) => not others.has_all(moves))
      }

      if answer is :complete(_) {
        expect found.size == count or (found.size < count and left.is_empty())
      } else {
        expect budget < 100_000 and found.size < count and found.size <= budget
      }

      if count == 1 and answer is :complete([_]) {
        expect answer == suggest(table, question, count, budget)
      }
    }
  }
}

test "the different ways are the model's, whatever the budget" (seed: u32) {
  set_time_limit(120s)
  var rng = random.new(seed)
  for dimensions in [five_by_four, random_dimensions(edit rng)] {
    compare_ways(random_case(edit rng, dimensions))
  }
}

test "a fixed run of tables has the model's different ways, and includes many near copies" {
  set_time_limit(120s)
  is_any_shape = each(false, true)
  var rng = random.new(2), with_copies = 0
  for _ in 0..if is_any_shape { 4000 } else { 1500 } {
    case =
      random_case(edit rng, if is_any_shape { random_dimensions(edit rng) } else { five_by_four })
    compare_ways(case)
    (table, question) = (case.table(), case.question())
    if suggest(table, question, different_ways: true) != suggest(table, question) {
      with_copies += 1
    }
  }

  expect with_copies >= 100
}
