// Refusals that are written as many rows, each for one band of a field.
import random
import whatif { Question, Row, Table, suggest }
import ./cases { approve, case_of, choice, decline, labels, lines, rising }

// These rows come first, and then each of 300 products is approved in a row of its own.
fn before_products(first_rows: [Row]) -> (Table, Question) {
  products = labels("p", 300)
  columns = [
    rising("income", 1_000_000),
    choice("product", products, 10),
    choice("home", ["rent", "own"], 50_000),
    choice("area", labels("a", 401), 5_000),
  ]

  approvals = products.map(product => approve([("product", :one_of([product]))]))
  case_of(columns, first_rows + approvals)
}

fn advice(first_rows: [Row], budget: Int = 100_000) -> List<Text> {
  (rules, question) = before_products(first_rows)
  lines(suggest(rules, question, budget: budget))
}

// Declines incomes below 40,000, a hundred at a time.
fn income_bands() -> List<Row> {
  List.filled_by(400, band => decline([("income", :between(band * 100, band * 100 + 99))]))
}

test "400 bands before 300 wanted rows get an answer, in whatever order they come" {
  var bands = income_bands(), rng = random.new(1)
  match each("lowest first", "highest first", "shuffled") {
    "highest first" => bands.reverse()
    "shuffled" => rng.shuffle(edit bands)
    else => {}
  }

  expect advice(bands) == ["complete", "income from 0 to 40000 (cost 40000)"]
}

test "a gap between bands is a way through" {
  var bands = income_bands()
  _ = bands.remove(390)
  expect advice(bands) == ["complete", "income from 0 to 39000 (cost 39000)"]
}

test "a test that all the bands share is a way around them" {
  var bands = income_bands()
  for edit band in bands { band.when.push(("home", :one_of(["rent"]))) }
  expect advice(bands)
    == ["complete", "income from 0 to 40000 (cost 40000)", "home from rent to own (cost 50000)"]
}

test "rows that each decline one area are bands too" {
  rows = labels("a", 400).map(area => decline([("area", :one_of([area]))]))
  expect advice(rows) == ["complete", "area from a0 to a400 (cost 5000)"]
}

test "bands that are each split by a second field take no more tries than one row" {
  var rows = List<Row>()
  for at, band in income_bands() {
    // Here each band's last row also differs from the next band's first in just one field.
    for home in if at % 2 == 0 { ["rent", "own"] } else { ["own", "rent"] } {
      rows.push(Row { ..band, when: band.when + [("home", :one_of([home]))] })
    }
  }

  var rng = random.new(1)
  if each(false, true) { rng.shuffle(edit rows) }
  one_row: List<Row> = [decline([("income", :at_most(39_999))])]
  expect advice(each(one_row, rows), budget: 600)
    == ["complete", "income from 0 to 40000 (cost 40000)"]
}

test "a wanted row among the bands only has to avoid those before it" {
  var rows = income_bands()
  rows.insert(200, approve([("income", :between(10_000, 20_049))]))
  expect advice(rows) == ["complete", "income from 0 to 20000 (cost 20000)"]
}

fn refuse(home: Text, low: Int, high: Int) -> Row {
  decline([("income", :between(low, high)), ("home", :one_of([home]))])
}

test "any one of 800 rows for rent and own can be split, and the answer is still found" {
  set_time_limit(120s)
  products = labels("p", 300)
  columns = [
    rising("income", 1_000_000),
    choice("product", products, 10),
    choice("home", ["rent", "own"], 5_000),
  ]

  var cells = List<(Text, Int)>()
  for band in 0..400 {
    for home in if band % 2 == 0 { ["rent", "own"] } else { ["own", "rent"] } {
      cells.push((home, band * 100))
    }
  }

  refusals = cells.map(((home, low)) => refuse(home, low, low + 99))
  approvals = products.map(product => approve([("product", :one_of([product]))]))
  for at, (home, low) in cells {
    halves = [refuse(home, low, low + 49), refuse(home, low + 50, low + 99)]
    (rules, question) = case_of(columns, refusals[..at] + halves + refusals[at + 1..] + approvals)
    expect lines(suggest(rules, question, budget: 2_000))
      == ["complete", "income from 0 to 40000 (cost 40000)"]
  }
}
