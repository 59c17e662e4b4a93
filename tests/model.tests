// Compares the package with a model that tries every input of a small table.
import random
import whatif {
  Change, Cost, Extent, Field, Freedom, Question, Room, Row, Suggestion, Table, Test, Units, Value,
  rooms, rounded, suggest,
}

// Labels aren't in alphabetical order, in case that hid a mistake.
const labels: List<Text> = ["d", "b", "a", "c", "g", "e", "f", "i", "h"]
const most_points = 1024

// A point has a digit below `size` for each field. A number is its digit plus the lowest value.
type Scale = numbers(Int) | levels | choices
data Column { name: Text, scale: Scale, size: Int }
data Case { columns: List<Column>, rows: List<Row>, start: List<Int>, freedoms: List<Freedom> }

// A suggestion, and the number of steps that it takes.
data Plan { suggestion: Suggestion, steps: Int }

const five_by_four: List<Column> = [
  Column { name: "x", scale: :numbers(-1), size: 4 },
  Column { name: "y", scale: :numbers(-1), size: 4 },
  Column { name: "z", scale: :numbers(-1), size: 4 },
  Column { name: "level", scale: :levels, size: 4 },
  Column { name: "choice", scale: :choices, size: 4 },
]

// Anything from one long field to ten switches. A field may have just one value, and its numbers
// may be at either end of Int.
fn random_columns(edit rng: random.Rng) -> List<Column> {
  var columns = List<Column>(), points = 1
  widest = [2, 3, 5, 9][rng.below(4)]
  for index in 0..1 + rng.below(10) {
    size = if rng.below(12) == 0 { 1 } else { 2 + rng.below(widest - 1) }
    if points * size > most_points { break }
    points *= size
    scale: Scale = match rng.below(8) {
      0 | 1 => :levels
      2 | 3 => :choices
      4 => :numbers(Int.min_value())
      5 => :numbers(Int.max_value() - (size - 1))
      else => :numbers(rng.below(9) - 6)
    }

    columns.push(Column { name: "f{index * 7 % 10}", scale, size })
  }

  columns
}

fn Column.field(self) -> Field {
  Field {
    name: @name,
    kind: match @scale {
      :numbers(low) => :numbers(low, low + (@size - 1))
      :levels => :levels(labels[..@size])
      :choices => :choices(labels[..@size])
    },
  }
}

fn Column.value(self, digit: Int) -> Value {
  if @scale is :numbers(low) { :number(low + digit) } else { :label(labels[digit]) }
}

// A range may reach past the field's limits, as far as Int has room.
fn Column.random_test(self, edit rng: random.Rng) -> Test {
  :numbers(low) = @scale else {
    var some_labels = List<Text>()
    for _ in 0..rng.below(@size) { some_labels.push(labels[rng.below(@size)]) }
    return if rng.below(2) == 0 { :one_of(some_labels) } else { :none_of(some_labels) }
  }

  bound = rng.below(@size + 1) - 1
  match rng.below(3) {
    0 => :at_least(low.saturating_add(bound + 1))
    1 => :at_most(low.saturating_add(bound))
    else => :between(low.saturating_add(bound), low.saturating_add(bound + rng.below(3)))
  }
}

fn Column.passes(self, test: Test, digit: Int) -> Bool {
  number = if @scale is :numbers(low) { low + digit } else { 0 }
  match test {
    :at_least(least) => number >= least
    :at_most(most) => number <= most
    :between(least, most) => least <= number <= most
    :one_of(set) => set.has(labels[digit])
    :none_of(set) => not set.has(labels[digit])
  }
}

// Early rows mostly refuse, and mostly catch the starting point, so that there's something to
// avoid.
fn random_case(edit rng: random.Rng, columns: [Column]) -> Case {
  var rows = List<Row>(), start = List<Int>(), freedoms = List<Freedom>()
  for column in columns { start.push(rng.below(column.size)) }
  size = 1 + rng.below(14)
  for at in 0..size {
    is_wanted = rng.below(3 * size) < at
    var when = List<(Text, Test)>()
    for _ in 0..1 + rng.below(4) {
      field = rng.below(columns.size)
      column = columns[field]
      var test = column.random_test(edit rng)
      while not is_wanted and not column.passes(test, start[field]) and rng.below(8) > 0 {
        test = column.random_test(edit rng)
      }

      when.push((column.name, test))
    }

    rows.push(Row { when, outcome: if is_wanted { "yes" } else { "no {rng.below(2)}" } })
  }

  last_test = (columns[0].name, columns[0].random_test(edit rng))
  rows.push(Row { outcome: "yes", when: if rng.below(2) == 0 { [] } else { [last_test] } })

  // If changes are free then all suggestions tie, and high prices make totals that overflow a u32.
  unit = match rng.below(8) {
    0 => 0
    1 => 1_000_000_000
    else => 1
  }

  for column in columns {
    cost = Cost { once: u32(rng.below(3) * 2 * unit), per_step: u32(rng.below(4) * unit) }
    freedoms.push(match rng.below(8) {
      0 => :fixed
      1 if column.scale != :choices => :only_up(cost)
      2 if column.scale != :choices => :only_down(cost)
      else => :any_way(cost)
    })
  }

  Case { columns, rows, start, freedoms }
}

fn Case.rules(self) -> Table { Table.new(@columns.map(column => column.field()), @rows) }

// The question lists its fields in the opposite order to the table.
fn Case.question(self) -> Question {
  var question = Question { input: Map(), wanted: "yes", freedoms: Map() }
  for field, column in reverse @columns {
    question.input[column.name] = column.value(@start[field])
    question.freedoms[column.name] = @freedoms[field]
  }

  question
}

fn Case.works(self, point: [Int]) -> Bool {
  for row in @rows {
    is_match = row.when.all(((name, test)) => {
      field = @columns.find_where(column => column.name == name) else panic("a field")
      @columns[field].passes(test, point[field])
    })

    if is_match { return row.outcome == "yes" }
  }

  false
}

// Returns none if the point isn't allowed.
fn Case.plan(self, point: [Int]) -> Plan? {
  var changes = List<Change>(), total = 0, all_steps = 0
  for field, to in point {
    (column, from) = (@columns[field], @start[field])
    if to == from { continue }
    cost = match @freedoms[field] {
      :any_way(cost) => cost
      :only_up(cost) if to > from => cost
      :only_down(cost) if to < from => cost
      else => return none
    }

    steps = if column.scale == :choices { 1 } else { (to - from).abs() }
    total += Int(cost.once) + Int(cost.per_step) * steps
    all_steps += steps
    changes.push(Change { field: column.name, from: column.value(from), to: column.value(to) })
  }

  Plan { suggestion: Suggestion { changes, cost: total }, steps: all_steps }
}

fn Plan.rank(self) -> (i128, Int) { (@suggestion.cost, @steps) }

// Whether someone who went to `far` would have done all that `near` asks.
fn Case.includes(self, far: [Int], near: [Int]) -> Bool {
  for field, from in @start {
    (step, end) = (near[field], far[field])
    is_on_the_way = @columns[field].scale != :choices and (from < step < end or from > step > end)
    if not (step == from or step == end or is_on_the_way) { return false }
  }

  true
}

// Every way to pick one digit from each list.
fn combinations(lists: [List<Int>]) -> List<List<Int>> {
  var points: List<List<Int>> = [[]]
  for digits in lists {
    points = points.flat_map(point => digits.map(digit => point + [digit]))
  }

  points
}

fn Column.digits(self) -> List<Int> { List.filled_by(@size, digit => digit) }

fn Case.points(self) -> List<List<Int>> { combinations(@columns.map(column => column.digits())) }

// Every allowed point that works.
fn Case.working(self) -> List<List<Int>> {
  @points().filter(point => @works(point) and @plan(point) is not none)
}

// Every allowed plan that works and doesn't include another that does, by cost and then by steps.
fn Case.all_plans(self) -> List<Plan> {
  working = @working()
  least = working.filter(far => not working.any(near => @includes(far, near) and near != far))
  least.filter_map(point => @plan(point)).sorted_by(plan => plan.rank())
}

// Suggestions with the same cost and the same number of steps may come in any order.
fn begins_with(all: [Plan], found: [Suggestion]) -> Bool {
  for at, one in found {
    plan = all.first_where(plan => plan.suggestion == one) else return false
    if found[..at].has(one) or plan.rank() != all[at].rank() { return false }
  }

  true
}

fn compare(case: Case, all: [Plan]) {
  (rules, question) = (case.rules(), case.question())
  for count in [1, 3, most_points] {
    for budget in [0, 1, 2, 3, 5, 8, 13, 100_000] {
      match suggest(rules, question, count, budget) {
        :already_wanted => expect case.works(case.start)
        :complete(found) => {
          expect not case.works(case.start)
          expect begins_with(all, found) and found.size == min(count, all.size)
        }
        :out_of_budget(found) => {
          expect not case.works(case.start) and budget < 100_000
          expect begins_with(all, found) and found.size < count and found.size <= budget
        }
      }
    }
  }
}

test "the suggestions are the model's cheapest, whatever the budget" (seed: u32) {
  set_time_limit(120s)
  var rng = random.new(seed)
  for columns in [five_by_four, random_columns(edit rng)] {
    case = random_case(edit rng, columns)
    compare(case, case.all_plans())
  }
}

test "a fixed run of tables agrees with the model, and includes hard, hopeless and tied ones" {
  set_time_limit(120s)
  is_any_shape = each(false, true)
  var rng = random.new(1), hard = 0, hopeless = 0, tied = 0

  // Many of the random shapes are too small to be hard, so it takes more of them.
  for _ in 0..if is_any_shape { 9000 } else { 3000 } {
    columns = if is_any_shape { random_columns(edit rng) } else { five_by_four }
    case = random_case(edit rng, columns)
    all = case.all_plans()
    compare(case, all)
    if all.size >= 4 and all.any(plan => plan.suggestion.changes.size >= 3) { hard += 1 }
    if all.is_empty() { hopeless += 1 }
    if all.any(a => all.any(b => a.suggestion.cost == b.suggestion.cost and a.steps < b.steps)) {
      tied += 1
    }
  }

  expect hard >= 100 and hopeless >= 100 and tied >= 100
}

// Names each move: a field, and whether it's raised, lowered or switched.
fn Case.moves(self, point: [Int]) -> Set<Text> {
  var moves = Set<Text>()
  for field, column in @columns {
    if point[field] == @start[field] { continue }
    direction = if point[field] > @start[field] { "raise" } else { "lower" }
    moves.add("{if column.scale == :choices { "switch" } else { direction }} {column.name}")
  }

  moves
}

// Each way has to be a cheapest of what's left, which is then all that doesn't make its moves. A
// tie may go either way and change what follows, so the model goes along with the package's pick.
fn compare_ways(case: Case) {
  (rules, question) = (case.rules(), case.question())
  all = case.working()
    .map(point => (case.plan(point) else panic("it's allowed"), case.moves(point)))
    .sorted_by(((plan, _)) => plan.rank())
  for count in [1, 3, most_points] {
    for budget in [0, 1, 2, 3, 5, 8, 13, 100_000] {
      answer = suggest(rules, question, count, budget, different_ways: true)
      expect (answer == :already_wanted) == case.works(case.start)
      :complete(found) | :out_of_budget(found) = answer else continue
      var left = copy all
      for way in found {
        (plan, moves) = left.first_where(((plan, _)) => plan.suggestion == way) else panic("{way}")
        expect plan.rank() == left[0].0.rank()
        left = left.filter(((_, others)) => not others.has_all(moves))
      }

      if answer is :complete(_) {
        expect found.size == count or (found.size < count and left.is_empty())
      } else {
        expect budget < 100_000 and found.size < count and found.size <= budget
      }

      if count == 1 and answer is :complete([_]) {
        expect answer == suggest(rules, question, count, budget)
      }
    }
  }
}

test "the different ways are the model's, whatever the budget" (seed: u32) {
  set_time_limit(120s)
  var rng = random.new(seed)
  for columns in [five_by_four, random_columns(edit rng)] {
    compare_ways(random_case(edit rng, columns))
  }
}

test "a fixed run of tables has the model's different ways, and includes many near copies" {
  set_time_limit(120s)
  is_any_shape = each(false, true)
  var rng = random.new(2), with_copies = 0
  for _ in 0..if is_any_shape { 4000 } else { 1500 } {
    case = random_case(edit rng, if is_any_shape { random_columns(edit rng) } else { five_by_four })
    compare_ways(case)
    (rules, question) = (case.rules(), case.question())
    if suggest(rules, question, different_ways: true) != suggest(rules, question) {
      with_copies += 1
    }
  }

  expect with_copies >= 100
}

test "one more try finds at most one more suggestion, and changes no earlier one" (seed: u32) {
  var rng = random.new(seed)
  case = random_case(edit rng, random_columns(edit rng))
  (rules, question) = (case.rules(), case.question())
  unlimited = suggest(rules, question, count: 5, budget: Int.max_value())
  :complete(all) = unlimited else {
    expect unlimited == :already_wanted
    return
  }

  var budget = 0, known = 0
  while suggest(rules, question, 5, budget) is :out_of_budget(found) {
    expect found == all[..found.size] and known <= found.size <= min(known + 1, budget)
    known = found.size
    budget += 1
  }

  expect all.size <= known + 1
  expect suggest(rules, question, 5, budget) == unlimited
}

test "the order in which a question lists its fields doesn't change the answer" (seed: u32) {
  var rng = random.new(seed)
  case = random_case(edit rng, five_by_four)
  question = case.question()
  var shuffled = Question { input: Map(), wanted: "yes", freedoms: Map() }, columns = five_by_four
  rng.shuffle(edit columns)
  for column in columns {
    shuffled.input[column.name] = question.input[column.name]
    shuffled.freedoms[column.name] = question.freedoms[column.name]
  }

  expect suggest(case.rules(), shuffled, count: 9) == suggest(case.rules(), question, count: 9)
}

test "the order of a row's tests doesn't change the answer, whatever the budget" (seed: u32) {
  var rng = random.new(seed)
  case = random_case(edit rng, five_by_four)
  var shuffled = copy case
  for edit row in shuffled.rows { rng.shuffle(edit row.when) }
  for budget in [1, 2, 3, 5, 8, 13, 100_000] {
    expect suggest(shuffled.rules(), case.question(), 9, budget)
      == suggest(case.rules(), case.question(), 9, budget)
  }
}

// The digits in each field's room, found by trying every combination. A run is listed from the
// suggested digit onward.
fn Case.full_rooms(self, point: [Int]) -> List<List<Int>> {
  var picks = point.map(digit => List.filled(1, digit))
  for field, column in @columns {
    (from, to) = (@start[field], point[field])
    if to == from { continue }
    is_choice = column.scale == :choices
    candidates = if is_choice {
      column.digits().filter(digit => digit != from)
    } else if to > from {
      column.digits().filter(digit => digit >= to)
    } else {
      column.digits().filter(digit => digit <= to).reversed()
    }

    var room = List<Int>()
    for digit in candidates {
      picks[field] = [digit]
      if combinations(picks).all(pick => @works(pick)) {
        room.push(digit)
      } else if not is_choice {
        break
      }
    }

    picks[field] = room
  }

  picks
}

fn Case.rooms_of(self, point: [Int], picks: [List<Int>]) -> List<Room> {
  var found = List<Room>()
  for field, column in @columns {
    if point[field] == @start[field] { continue }
    all = picks[field].map(digit => column.value(digit))
    values: Extent = if column.scale == :choices {
      :choices(all)
    } else if point[field] > @start[field] {
      :up(all[0], all[all.size - 1])
    } else {
      :down(all[0], all[all.size - 1])
    }

    found.push(Room { field: column.name, values })
  }

  found
}

// Wanted rows are mixed in among the others, and may leave gaps, so that rooms have to cross them.
fn mixed_case(edit rng: random.Rng, columns: [Column]) -> Case {
  var case = random_case(edit rng, columns)
  for edit row in case.rows {
    if rng.below(2) == 0 { row.outcome = "yes" }
  }

  case
}

// Its changes are in the opposite order to the table, and it doesn't state its true cost.
fn Case.by_hand(self, point: [Int]) -> Suggestion {
  var changes = List<Change>()
  for field, column in reverse @columns {
    (from, to) = (column.value(@start[field]), column.value(point[field]))
    if from != to { changes.push(Change { field: column.name, from, to }) }
  }

  Suggestion { changes, cost: 0 }
}

// Returns whether an earlier room left less for a later one.
fn compare_rooms(case: Case, point: [Int]) -> Bool {
  (rules, question, suggestion) = (case.rules(), case.question(), case.by_hand(point))
  if case.plan(point) is none {
    expect rooms(rules, question, suggestion) fails :change_not_allowed(_)
    return false
  } else if not case.works(point) {
    expect rooms(rules, question, suggestion) fails :outcome_not_reached("yes")
    return false
  }

  picks = case.full_rooms(point)
  full = case.rooms_of(point, picks)
  least = case.rooms_of(point, point.map(digit => List.filled(1, digit)))
  expect rooms(rules, question, suggestion) == :complete(full)
  for budget in [0, 1, 2, 3, 5, 8, 13] {
    match rooms(rules, question, suggestion, budget) {
      :complete(found) => expect found == full
      :out_of_budget(found) => {
        expect found.size == full.size
        for at, room in found { expect room == full[at] or room == least[at] }
      }
    }
  }

  for field, room in picks {
    var alone = copy case
    alone.start = point
    alone.start[field] = case.start[field]
    if alone.full_rooms(point)[field] != room { return true }
  }

  false
}

// Tries any point at all, which is often refused, and a few that work. Counts those whose rooms
// meet.
fn compare_some_rooms(edit rng: random.Rng, columns: [Column]) -> Int {
  case = mixed_case(edit rng, columns)
  var working = case.working()
  rng.shuffle(edit working)
  _ = compare_rooms(case, rng.choice(case.points()) else panic("there's a point"))
  working.first_items(3).count(point => compare_rooms(case, point))
}

test "the rooms are the model's, or else the budget ran out" (seed: u32) {
  set_time_limit(120s)
  var rng = random.new(seed)
  for columns in [five_by_four, random_columns(edit rng)] {
    _ = compare_some_rooms(edit rng, columns)
  }
}

test "a fixed run of tables has the model's rooms, and includes many that meet" {
  set_time_limit(120s)
  is_any_shape = each(false, true)
  var rng = random.new(3), meeting = 0
  for _ in 0..if is_any_shape { 9000 } else { 4000 } {
    columns = if is_any_shape { random_columns(edit rng) } else { five_by_four }
    meeting += compare_some_rooms(edit rng, columns)
  }

  expect meeting >= 100
}

// Walks each changed number onward until it's a multiple of its unit. One that would pass its
// field's limit stays where it is.
fn Case.walked(self, point: [Int], units: Units) -> List<Int> {
  var round = copy point
  for field, column in @columns {
    :numbers(low) = column.scale else continue
    unit = units.get(column.name) else continue
    step = (point[field] - @start[field]).sign()
    var digit = point[field]
    while step != 0 and 0 <= digit < column.size and (low + digit) % unit != 0 { digit += step }
    if 0 <= digit < column.size { round[field] = digit }
  }

  round
}

fn Case.works_with(self, point: [Int], field: Int, digit: Int) -> Bool {
  var other = copy point
  other[field] = digit
  @works(other)
}

fn Case.needs_every_change(self, point: [Int]) -> Bool {
  for field, from in @start {
    if point[field] != from and @works_with(point, field, from) { return false }
  }

  true
}

// Returns each plan that works with one or more of this one's changes left out. It only looks if
// there are at most eight.
fn Case.shorter(self, point: [Int]) -> List<Plan> {
  picks = List.filled_by(point.size, field => Set.of([point[field], @start[field]]).keys())
  if picks.count(digits => digits.size == 2) > 8 { return [] }
  combinations(picks)
    .filter(other => other != point and @works(other))
    .filter_map(other => @plan(other))
}

// Returns what became of the suggestion. Where the rules leave a choice of answers, any will do.
fn compare_rounding(case: Case, point: [Int], units: Units) -> Text {
  (rules, question, suggestion) = (case.rules(), case.question(), case.by_hand(point))
  if case.plan(point) is none {
    expect rounded(rules, question, suggestion, units) fails :change_not_allowed(_)
    return "refused"
  } else if not case.works(point) {
    expect rounded(rules, question, suggestion, units) fails :outcome_not_reached("yes")
    return "refused"
  }

  found = rounded(rules, question, suggestion, units)
  reached = found.applied_to(question.input)
  shown = case.columns.map(column => {
    column.digits().find_where(digit => column.value(digit) == reached[column.name])
      else panic("{found}")
  })

  expect case.plan(shown)?.suggestion == found
  expect case.works(shown) and case.needs_every_change(shown) and case.shorter(shown).is_empty()
  expect rooms(rules, question, found) is :complete(_)
  expect rounded(rules, question, found, units) == found

  round = case.walked(point, units)
  if case.works(round) and case.needs_every_change(round) {
    // Leaving out the dearest group leaves the cheapest plan.
    shorter = case.shorter(round)
    if shorter.map(plan => plan.rank()).min() is some(least) {
      expect shorter.any(plan => plan.suggestion == found and plan.rank() == least)
      return "needless together"
    }

    expect shown == round
    return if round == point { "unchanged" } else { "rounded" }
  }

  var fate: Text = if case.needs_every_change(point) { "made needless" } else { "never needed" }
  for field, digit in shown {
    if digit == round[field] or digit == case.start[field] { continue }
    expect digit == point[field]
    expect not case.works(round) and not case.works_with(shown, field, round[field])
    fate = "kept exact"
  }

  fate
}

// Some rows come first that each refuse one number, so that a round figure often lands on one.
fn holed_case(edit rng: random.Rng, columns: [Column]) -> Case {
  var case = random_case(edit rng, columns)
  for column in columns {
    :numbers(low) = column.scale else continue
    hole = low + rng.below(column.size)
    var when: List<(Text, Test)> = [(column.name, :between(hole, hole))]
    other = columns[rng.below(columns.size)]
    if rng.below(2) == 0 { when.push((other.name, other.random_test(edit rng))) }
    case.rows.insert(0, Row { when, outcome: "no" })
  }

  case
}

// Rounds any point at all, a few that work, and a few that need each of their changes.
fn compare_some_rounding(edit rng: random.Rng, columns: [Column]) -> List<Text> {
  case = holed_case(edit rng, columns)
  var units = Units()
  for column in columns {
    if column.scale is :numbers(_) and rng.below(6) > 0 { units[column.name] = 1 + rng.below(5) }
  }

  var working = case.working()
  rng.shuffle(edit working)
  any_point = rng.choice(case.points()) else panic("there's a point")
  needed = working.filter(point => case.needs_every_change(point))
  var points: List<List<Int>> = [any_point]
  points.extend(working.first_items(3))
  points.extend(needed.first_items(6))
  points.map(point => compare_rounding(case, point, units))
}

// These have room to round in, on both sides of zero.
const three_numbers: List<Column> = [
  Column { name: "x", scale: :numbers(-4), size: 8 },
  Column { name: "y", scale: :numbers(-2), size: 7 },
  Column { name: "choice", scale: :choices, size: 2 },
  Column { name: "z", scale: :numbers(1), size: 9 },
]

test "round figures are the model's, or else they'd have broken a rule" (seed: u32) {
  set_time_limit(120s)
  var rng = random.new(seed)
  for columns in [three_numbers, random_columns(edit rng)] {
    _ = compare_some_rounding(edit rng, columns)
  }
}

test "a fixed run of tables has the model's round figures, and includes many that break a rule" {
  set_time_limit(120s)
  var rng = random.new(4), fates = Map<Text, Int>()
  for _ in 0..5000 {
    for columns in [three_numbers, random_columns(edit rng)] {
      for fate in compare_some_rounding(edit rng, columns) { fates.increment(fate) }
    }
  }

  expect fates["needless together"] >= 10
  for fate in ["refused", "unchanged", "rounded", "never needed", "made needless", "kept exact"] {
    expect fates[fate] >= 100
  }
}
