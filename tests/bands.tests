// Refusals that are written as many rows, each for one band of a field.
import random
import whatif { Cost, Field, Question, Row, Table, Test, Value, rooms, suggest }
import ./cases { Column, approve, case_of, choice, decline, labels, lines, rising, tries_needed }

// These rows come first, and then each of 300 products is approved in a row of its own.
fn before_products(first_rows: [Row]) -> (Table, Question) {
  products = labels("p", 300)
  columns = [
    rising("income", 1_000_000),
    choice("product", products, 10),
    choice("home", ["rent", "own"], 50_000),
    choice("area", labels("a", 401), 5_000),
  ]

  approvals = products.map(product => approve([("product", :one_of([product]))]))
  case_of(columns, first_rows + approvals)
}

fn advice(first_rows: [Row], budget: Int = 100_000) -> List<Text> {
  (table, question) = before_products(first_rows)
  lines(suggest(table, question, budget: budget))
}

// Declines incomes below 40,000, a hundred at a time.
fn income_bands() -> List<Row> {
  List.filled_by(400, band => decline([("income", :between(band * 100, band * 100 + 99))]))
}

test "400 bands before 300 wanted rows get an answer, in whatever order they come" {
  var bands = income_bands(), rng = random.new(1)
  match each("lowest first", "highest first", "shuffled") {
    "highest first" => bands.reverse()
    "shuffled" => rng.shuffle(edit bands)
    else => {}
  }

  expect advice(bands) == ["complete", "income from 0 to 40000 (cost 40000)"]
}

test "a gap between bands is a way through" {
  var bands = income_bands()
  _ = bands.remove(390)
  expect advice(bands) == ["complete", "income from 0 to 39000 (cost 39000)"]
}

test "a test that all the bands share is a way around them" {
  var bands = income_bands()
  for edit band in bands { band.when.push(("home", :one_of(["rent"]))) }
  expect advice(bands)
    == ["complete", "income from 0 to 40000 (cost 40000)", "home from rent to own (cost 50000)"]
}

test "rows that each decline one area are bands too" {
  rows = labels("a", 400).map(area => decline([("area", :one_of([area]))]))
  expect advice(rows) == ["complete", "area from a0 to a400 (cost 5000)"]
}

test "bands that are each split by a second field take no more tries than one row" {
  var rows = List<Row>()
  for at, band in income_bands() {
    // Here each band's last row also differs from the next band's first in just one field.
    for home in if at % 2 == 0 { ["rent", "own"] } else { ["own", "rent"] } {
      rows.push(Row { ..band, when: band.when + [("home", :one_of([home]))] })
    }
  }

  var rng = random.new(1)
  if each(false, true) { rng.shuffle(edit rows) }
  one_row: List<Row> = [decline([("income", :at_most(39_999))])]
  expect advice(each(one_row, rows), budget: 600)
    == ["complete", "income from 0 to 40000 (cost 40000)"]
}

test "a wanted row among the bands only has to avoid those before it" {
  var rows = income_bands()
  rows.insert(200, approve([("income", :between(10_000, 20_049))]))
  expect advice(rows) == ["complete", "income from 0 to 20000 (cost 20000)"]
}

fn refuse(home: Text, low: Int, high: Int) -> Row {
  decline([("income", :between(low, high)), ("home", :one_of([home]))])
}

test "any one of 800 rows for rent and own can be split, and the answer is still found" {
  set_time_limit(120s)
  products = labels("p", 300)
  columns = [
    rising("income", 1_000_000),
    choice("product", products, 10),
    choice("home", ["rent", "own"], 5_000),
  ]

  var cells = List<(Text, Int)>()
  for band in 0..400 {
    for home in if band % 2 == 0 { ["rent", "own"] } else { ["own", "rent"] } {
      cells.push((home, band * 100))
    }
  }

  refusals = cells.map(((home, low)) => refuse(home, low, low + 99))
  approvals = products.map(product => approve([("product", :one_of([product]))]))
  for at, (home, low) in cells {
    halves = [refuse(home, low, low + 49), refuse(home, low + 50, low + 99)]
    (table, question) = case_of(columns, refusals[..at] + halves + refusals[at + 1..] + approvals)
    expect lines(suggest(table, question, budget: 2_000))
      == ["complete", "income from 0 to 40000 (cost 40000)"]
  }
}

// Each hurdle refuses a low score with no bond, in two bands. The rows on either side of those
// refuse the same scores as the band next to them, but with some bond.
test "bands count as one row, even if each could also be paired with the row beside it" {
  var columns = List<Column>(), rows = List<Row>()
  for hurdle in 0..20 {
    (score, bond) = ("score{hurdle}", "bond{hurdle}")
    columns.push(rising(score, 10))
    columns.push(Column { ..rising(bond, 10), freedom: :only_up(Cost { once: 20, per_step: 1 }) })
    for (low, high, held) in [(0, 4, 1), (0, 4, 0), (5, 9, 0), (5, 9, 2)] {
      rows.push(decline([(score, :between(low, high)), (bond, :between(held, held))]))
    }
  }

  (table, question) = case_of(columns, rows + [approve([])])
  :complete([first]) = suggest(table, question, count: 1, budget: 50) else panic("out of budget")
  expect first.cost == 200
}

// The rest of this file compares a drawn table with the same one after a refusing row has been
// split. Each of its fields has this many values. The first two are numbers, and the others are
// labels.
const size = 60
const names: List<Text> = ["x", "y", "level", "area"]
const numerals: List<Text> = List.filled_by(size, at => "{at}")

// A row that matches the positions from a low to a high one, in each field.
data Block { ranges: List<(Int, Int)>, is_wanted: Bool }

fn random_block(edit rng: random.Rng, is_wanted: Bool) -> Block {
  var ranges = List<(Int, Int)>()
  for _ in names {
    low = if is_wanted and rng.below(4) == 0 { rng.below(size / 2) } else { 0 }
    high = if is_wanted or rng.below(2) == 0 { size - 1 } else { size / 3 + rng.below(size / 2) }
    ranges.push((low, high))
  }

  Block { ranges, is_wanted }
}

// The bands come lowest first, highest first or shuffled, and may overlap or be repeated.
fn Block.bands(self, edit rng: random.Rng, field: Size, widest: Size) -> List<Block> {
  (first, last) = @ranges[field]
  var bands = List<Block>(), low = first
  while low <= last {
    var band = copy self
    high = min(low + rng.below(widest), last)
    band.ranges[field] = (low, min(high + rng.below(2), last))

    // A band that's the whole block leaves nothing to split.
    if band == self { return [band] }
    bands.push(band)
    if rng.below(10) > 0 { low = high + 1 }
  }

  match rng.below(3) {
    0 => bands.reverse()
    1 => rng.shuffle(edit bands)
    else => {}
  }

  bands
}

// The same block can be written in many ways, and with its tests in any order.
fn Block.row(self, edit rng: random.Rng) -> Row {
  var when = List<(Text, Test)>()
  for field, (low, high) in @ranges {
    if (low, high) == (0, size - 1) and rng.below(4) > 0 { continue }
    tests: List<Test> = match (field < 2, rng.below(2) == 0) {
      (true, true) => [:between(low, high)]
      (true, false) if low == 0 => [:at_most(high)]
      (true, false) => [:at_least(low), :at_most(high)]
      (false, true) => [:one_of(numerals[low..high + 1])]
      (false, false) => [:none_of(numerals[..low] + numerals[high + 1..])]
    }

    for test in tests { when.push((names[field], test)) }
  }

  rng.shuffle(edit when)
  Row { when, outcome: if @is_wanted { "yes" } else { "no {rng.below(2)}" } }
}

fn table_of(edit rng: random.Rng, blocks: [Block]) -> Table {
  fields = [
    Field { name: "x", kind: :numbers(0, size - 1) },
    Field { name: "y", kind: :numbers(0, size - 1) },
    Field { name: "level", kind: :levels(numerals) },
    Field { name: "area", kind: :choices(numerals) },
  ]

  var rows = List<Row>()
  for block in blocks { rows.push(block.row(edit rng)) }
  Table.new(fields, rows)
}

fn random_question(edit rng: random.Rng) -> Question {
  var question = Question { input: Map(), wanted: "yes", freedoms: Map() }
  for field, name in names {
    start = rng.below(size / 3)
    question.input[name] = if field < 2 { Value.number(start) } else { :label(numerals[start]) }
    cost = Cost { once: u32(rng.below(30)), per_step: u32(1 + rng.below(5)) }
    question.freedoms[name] = if rng.below(8) == 0 { :fixed } else { :any_way(cost) }
  }

  question
}

// With room for every suggestion, ties can only change their order.
fn all_advice(table: Table, question: Question) -> Set<Text>? {
  :complete(found) = suggest(table, question, count: 10_000) else return none
  Set.of(found.map(suggestion => "{suggestion}"))
}

fn compare_after_split(seed: u32) {
  var rng = random.new(seed), blocks = List<Block>()
  refusal_count = 1 + rng.below(4)
  for _ in 0..refusal_count { blocks.push(random_block(edit rng, false)) }
  for _ in 0..1 + rng.below(12) { blocks.push(random_block(edit rng, true)) }

  // The bands may be split again by another field, as a rate card's are.
  (at, field) = (rng.below(refusal_count), rng.below(names.size))
  second_field = if rng.below(2) == 0 { (field + 1 + rng.below(3)) % names.size } else { field }
  var bands = List<Block>()
  for band in blocks[at].bands(edit rng, field, 3) {
    bands.append(band.bands(edit rng, second_field, size))
  }

  whole = table_of(edit rng, blocks)
  split = table_of(edit rng, blocks[..at] + bands + blocks[at + 1..])
  question = random_question(edit rng)
  expect all_advice(split, question) == all_advice(whole, question)

  for different_ways in [false, true] {
    budget = a_little_over(tries_needed(whole, question, different_ways))
    expect suggest(split, question, 3, budget, different_ways) is not :out_of_budget(_)
  }

  :complete(found) = suggest(whole, question) else return
  for suggestion in found {
    var needed = 0
    while rooms(whole, question, suggestion, needed) is :out_of_budget(_) { needed += 1 }
    expect rooms(split, question, suggestion, a_little_over(needed))
      == rooms(whole, question, suggestion)
  }
}

fn a_little_over(tries: Int) -> Int { tries + tries / 4 + 2 }

test "splitting a refusal into bands keeps the advice and its rooms, and about their budgets" (
  seed: u32,
) {
  set_time_limit(120s)
  compare_after_split(seed)
}

// A rate card refuses each combination of some bands of two or three fields, or all but a few, or
// those under a diagonal. Its rows come in order, back and forth, or shuffled.
fn rate_card(edit rng: random.Rng) -> List<Block> {
  var fields = List.filled_by(names.size, field => field)
  rng.shuffle(edit fields)
  var cells: List<Block> = [
    Block { ranges: List.filled(names.size, (0, size - 1)), is_wanted: false },
  ]
  is_back_and_forth = rng.below(2) == 0
  for depth, field in fields[..2 + rng.below(2)] {
    width = if depth == 0 { 2 + rng.below(4) } else { 10 + rng.below(16) }
    var finer = List<Block>()
    for at, cell in cells {
      var bands = List.filled(50 / width, cell)
      for band, edit part in bands { part.ranges[field] = (band * width, (band + 1) * width - 1) }
      if is_back_and_forth and at % 2 == 1 { bands.reverse() }
      finer.append(bands)
    }

    cells = finer
  }

  match rng.below(3) {
    0 => cells.retain(cell => cell.ranges.sum(((low, _)) => low) < size)
    1 => for _ in 0..cells.size / 20 { _ = cells.remove(rng.below(cells.size)) }
    else => {}
  }

  if rng.below(3) == 0 { rng.shuffle(edit cells) }
  cells
}

// Returns the tries that a rate card needs, before and after any one of its rows is split.
fn tries_on_rate_card(seed: u32, different_ways: Bool) -> (Int, Int) {
  var rng = random.new(seed), blocks = rate_card(edit rng)
  (at, field) = (rng.below(blocks.size), rng.below(names.size))
  for _ in 0..1 + rng.below(6) { blocks.push(random_block(edit rng, true)) }

  whole = table_of(edit rng, blocks)
  bands = blocks[at].bands(edit rng, field, 1 + rng.below(size / 2))
  split = table_of(edit rng, blocks[..at] + bands + blocks[at + 1..])
  question = random_question(edit rng)
  expect all_advice(split, question) == all_advice(whole, question)
  (tries_needed(whole, question, different_ways), tries_needed(split, question, different_ways))
}

test "splitting any one row of a rate card, in any order, keeps the advice and about its budget" {
  set_time_limit(120s)
  different_ways = each(false, true)
  for seed in 0..400 {
    (before, after) = tries_on_rate_card(u32(seed), different_ways)
    expect after <= a_little_over(before)
  }
}
