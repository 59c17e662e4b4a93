// Compares suggestions with a model that tries every input.
import random
import whatif { Question, Suggestion, suggest }
import ./case { Case, Plan }
import ./drawing { five_by_four, most_points, random_case, random_dimensions }

// Whether someone who went to `far` would have done all that `near` asks.
fn Case.includes(self, far: [Int], near: [Int]) -> Bool {
  for field, from in @start {
    (step, end) = (near[field], far[field])
    is_on_the_way =
      @dimensions[field].scale != :choices and (from < step < end or from > step > end)
    if not (step == from or step == end or is_on_the_way) { return false }
  }

  true
}

// Every allowed plan that works and doesn't include another that does, by cost and then by steps.
fn Case.all_plans(self) -> List<Plan> {
  working = @working()
  least = working.filter(far => not working.any(near => @includes(far, near) and near != far))
  least.filter_map(point => @plan(point)).sorted_by(plan => plan.rank())
}

// Suggestions with the same cost and the same number of steps may come in any order.
fn begins_with(all: [Plan], found: [Suggestion]) -> Bool {
  for at, one in found {
    plan = all.first_where(plan => plan.suggestion == one) else return false
    if found[..at].has(one) or plan.rank() != all[at].rank() { return false }
  }

  true
}

fn compare_suggestions(case: Case, all: [Plan]) {
  (table, question) = (case.table(), case.question())
  for count in [1, 3, most_points] {
    for budget in [0, 1, 2, 3, 5, 8, 13, 100_000] {
      match suggest(table, question, count, budget) {
        :already_wanted => expect case.works(case.start)
        :complete(found) => {
          expect not case.works(case.start)
          expect begins_with(all, found) and found.size == min(count, all.size)
        }
        :out_of_budget(found) => {
          expect not case.works(case.start) and budget < 100_000
          expect begins_with(all, found) and found.size < count and found.size <= budget
        }
      }
    }
  }
}

test "the suggestions are the model's cheapest, whatever the budget" (seed: u32) {
  set_time_limit(120s)
  var rng = random.new(seed)
  for dimensions in [five_by_four, random_dimensions(edit rng)] {
    case = random_case(edit rng, dimensions)
    compare_suggestions(case, case.all_plans())
  }
}

test "a fixed run of tables has the model's suggestions, and includes hard, hopeless and tied ones" {
  set_time_limit(120s)
  is_any_shape = each(false, true)
  var rng = random.new(1), hard = 0, hopeless = 0, tied = 0

  // Many of the random shapes are too small to be hard, so it takes more of them.
  for _ in 0..if is_any_shape { 9000 } else { 3000 } {
    dimensions = if is_any_shape { random_dimensions(edit rng) } else { five_by_four }
    case = random_case(edit rng, dimensions)
    all = case.all_plans()
    compare_suggestions(case, all)
    if all.size >= 4 and all.any(plan => plan.suggestion.changes.size >= 3) { hard += 1 }
    if all.is_empty() { hopeless += 1 }
    if all.any(a => all.any(b => a.suggestion.cost == b.suggestion.cost and a.steps < b.steps)) {
      tied += 1
    }
  }

  expect hard >= 100 and hopeless >= 100 and tied >= 100
}

test "one more try finds at most one more suggestion, and changes no earlier one" (seed: u32) {
  var rng = random.new(seed)
  case = random_case(edit rng, random_dimensions(edit rng))
  (table, question) = (case.table(), case.question())
  unlimited = suggest(table, question, count: 5, budget: Int.max_value())
  :complete(all) = unlimited else {
    expect unlimited == :already_wanted
    return
  }

  var budget = 0, known = 0
  while suggest(table, question, 5, budget) is :out_of_budget(found) {
    expect found == all[..found.size] and known <= found.size <= min(known + 1, budget)
    known = found.size
    budget += 1
  }

  expect all.size <= known + 1
  expect suggest(table, question, 5, budget) == unlimited
}

test "the order in which a question lists its fields doesn't change the answer" (seed: u32) {
  var rng = random.new(seed)
  case = random_case(edit rng, five_by_four)
  question = case.question()
  var shuffled = Question { input: Map(), wanted: "yes", freedoms: Map() }
  var dimensions = five_by_four
  rng.shuffle(edit dimensions)
  for dimension in dimensions {
    shuffled.input[dimension.name] = question.input[dimension.name]
    shuffled.freedoms[dimension.name] = question.freedoms[dimension.name]
  }

  expect suggest(case.table(), shuffled, count: 9) == suggest(case.table(), question, count: 9)
}

test "the order of a row's tests doesn't change the answer, whatever the budget" (seed: u32) {
  var rng = random.new(seed)
  case = random_case(edit rng, five_by_four)
  var shuffled = copy case
  for edit row in shuffled.rows { rng.shuffle(edit row.when) }
  for budget in [1, 2, 3, 5, 8, 13, 100_000] {
    expect suggest(shuffled.table(), case.question(), 9, budget)
      == suggest(case.table(), case.question(), 9, budget)
  }
}
