// Compares the package with a model that tries every input of a small table.
import random
import whatif {
  Change, Cost, Field, Freedom, Question, Row, Suggestion, Table, Test, Value, suggest,
}

// A point has a digit from 0 to 3 for each field. The first three fields are numbers, then comes a
// level and then a choice. Labels aren't in alphabetical order, in case that hid a mistake.
const names: List<Text> = ["x", "y", "z", "level", "choice"]
const labels: List<Text> = ["d", "b", "a", "c"]
const level = 3
const choice = 4

data Case { rows: List<Row>, start: List<Int>, freedoms: List<Freedom> }

fn value(field: Int, digit: Int) -> Value {
  if field < level { :number(digit - 1) } else { :label(labels[digit]) }
}

fn random_test(edit rng: random.Rng, field: Int) -> Test {
  if field >= level {
    var some_labels = List<Text>()
    for _ in 0..rng.below(4) { some_labels.push(labels[rng.below(4)]) }
    return if rng.below(2) == 0 { :one_of(some_labels) } else { :none_of(some_labels) }
  }

  bound = rng.below(5) - 2
  match rng.below(3) {
    0 => :at_least(bound + 1)
    1 => :at_most(bound)
    else => :between(bound, bound + rng.below(3))
  }
}

// Early rows mostly refuse, and mostly catch the starting point, so that there's something to
// avoid.
fn random_case(edit rng: random.Rng) -> Case {
  var rows = List<Row>(), start = List<Int>(), freedoms = List<Freedom>()
  for _ in 0..5 { start.push(rng.below(4)) }
  size = 1 + rng.below(14)
  for at in 0..size {
    is_wanted = rng.below(3 * size) < at
    var when = List<(Text, Test)>()
    for _ in 0..1 + rng.below(4) {
      field = rng.below(5)
      var test = random_test(edit rng, field)
      while not is_wanted and not passes(test, start[field]) and rng.below(8) > 0 {
        test = random_test(edit rng, field)
      }

      when.push((names[field], test))
    }

    rows.push(Row { when, outcome: if is_wanted { "yes" } else { "no {rng.below(2)}" } })
  }

  rows.push(Row {
    outcome: "yes",
    when: if rng.below(2) == 0 { [] } else { [("x", :at_least(1))] },
  })

  for field in 0..5 {
    cost = Cost { once: u32(rng.below(3) * 2), per_step: u32(rng.below(4)) }
    freedoms.push(match rng.below(8) {
      0 => :fixed
      1 if field != choice => :only_up(cost)
      2 if field != choice => :only_down(cost)
      else => :any_way(cost)
    })
  }

  Case { rows, start, freedoms }
}

fn Case.rules(self) -> Table {
  numbers = names[..level].map(name => Field { name, kind: :numbers(-1, 2) })
  Table.new(
    numbers + [
      Field { name: "level", kind: :levels(labels) },
      Field { name: "choice", kind: :choices(labels) },
    ],
    @rows,
  )
}

fn Case.question(self) -> Question {
  Question {
    input: Map.of_pairs(List.filled_by(5, field => (names[field], value(field, @start[field])))),
    wanted: "yes",
    freedoms: Map.of_pairs(List.filled_by(5, field => (names[field], @freedoms[field]))),
  }
}

fn passes(test: Test, digit: Int) -> Bool {
  match test {
    :at_least(low) => digit - 1 >= low
    :at_most(high) => digit - 1 <= high
    :between(low, high) => low <= digit - 1 <= high
    :one_of(set) => set.has(labels[digit])
    :none_of(set) => not set.has(labels[digit])
  }
}

fn Case.works(self, point: [Int]) -> Bool {
  for row in @rows {
    if row.when.all(((name, test)) => passes(test, point[names.find(name) else panic("a field")])) {
      return row.outcome == "yes"
    }
  }

  false
}

// Returns none if the point isn't allowed.
fn Case.suggestion(self, point: [Int]) -> Suggestion? {
  var changes = List<Change>(), total = 0
  for field, to in point {
    from = @start[field]
    if to == from { continue }
    cost = match @freedoms[field] {
      :any_way(cost) => cost
      :only_up(cost) if to > from => cost
      :only_down(cost) if to < from => cost
      else => return none
    }

    total += Int(cost.once)
      + Int(cost.per_step) * if field == choice { 1 } else { (to - from).abs() }
    changes.push(Change { field: names[field], from: value(field, from), to: value(field, to) })
  }

  Suggestion { changes, cost: total }
}

// Whether someone who went to `far` would have done all that `near` asks.
fn Case.includes(self, far: [Int], near: [Int]) -> Bool {
  for field, from in @start {
    (step, end) = (near[field], far[field])
    is_on_the_way = field != choice and (from < step < end or from > step > end)
    if not (step == from or step == end or is_on_the_way) { return false }
  }

  true
}

// Every allowed suggestion that works and doesn't include another that does, cheapest first.
fn Case.all_suggestions(self) -> List<Suggestion> {
  points = List.filled_by(1024, code => List.filled_by(5, field => code / Int(4).pow(field) % 4))
  working = points.filter(point => @works(point) and @suggestion(point) is not none)
  least = working.filter(far => not working.any(near => @includes(far, near) and near != far))
  least.filter_map(point => @suggestion(point)).sorted_by(suggestion => suggestion.cost)
}

// Suggestions that cost the same may come in any order.
fn begins_with(all: [Suggestion], found: [Suggestion]) -> Bool {
  found.size <= all.size
    and found.map(one => one.cost) == all[..found.size].map(one => one.cost)
    and found.all(one => all.has(one) and found.count(other => other == one) == 1)
}

fn compare(case: Case) {
  (rules, question, all) = (case.rules(), case.question(), case.all_suggestions())
  for count in [1, 3, 1024] {
    for budget in [0, 1, 2, 3, 5, 8, 13, 100_000] {
      match suggest(rules, question, count, budget) {
        :already_wanted => expect case.works(case.start)
        :complete(found) => {
          expect not case.works(case.start)
          expect begins_with(all, found) and found.size == min(count, all.size)
        }
        :out_of_budget(found) => {
          expect not case.works(case.start) and budget < 100_000
          expect begins_with(all, found) and found.size < count and found.size <= budget
        }
      }
    }
  }
}

test "the suggestions are the model's cheapest, whatever the budget" (seed: u32) {
  set_time_limit(120s)
  var rng = random.new(seed)
  compare(random_case(edit rng))
}

test "a fixed run of tables agrees with the model, and includes hard and hopeless ones" {
  set_time_limit(120s)
  var rng = random.new(1), hard = 0, hopeless = 0
  for _ in 0..3000 {
    case = random_case(edit rng)
    compare(case)
    all = case.all_suggestions()
    if all.size >= 4 and all.any(suggestion => suggestion.changes.size >= 3) { hard += 1 }
    if all.is_empty() { hopeless += 1 }
  }

  expect hard >= 100 and hopeless >= 100
}
