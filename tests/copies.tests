// Near copies of a way that has been found, which mustn't use up the budget one by one.
import random
import whatif { Cost, Question, Row, Table, Test, suggest }
import ./cases {
  Column, approve, case_of, choice, decline, labels, million_copies, rising, staircase,
  tries_needed, way_lines,
}

test "nearly a million near copies don't use up the budget" {
  (table, question) = million_copies()
  :complete([first, second]) = suggest(table, question, budget: 1_000, different_ways: true) else {
    panic("there are two ways")
  }

  expect first.changes.map(change => change.field) == ["area", "product", "branch"]
  expect first.cost == 30
  expect "{second}" == "guarantor from no to yes (cost 500)"
}

test "near copies that each have a row of their own take no tries" {
  expect way_lines(staircase(step: each(500, 5)), count: 10, budget: 3) == way_lines(staircase())
}

test "near copies take no tries if their rows can be reached by raising a level or lowering it" {
  levels = ["job", "grade"].map(name => Column {
    name,
    kind: :levels(["low", "middle", "high"]),
    start: :label("middle"),
    freedom: :any_way(Cost { once: 1 }),
  })

  rows = List.filled_by(1_000, at => {
    approve([("job", :none_of(["middle"])), ("grade", :none_of(["middle"])), ("x", :at_least(at))])
  })

  expect way_lines(case_of(levels + [rising("x", 1_000)], rows), count: 10, budget: 4).sorted() == [
    "complete",
    "job from middle to high, grade from middle to high (cost 2)",
    "job from middle to high, grade from middle to low (cost 2)",
    "job from middle to low, grade from middle to high (cost 2)",
    "job from middle to low, grade from middle to low (cost 2)",
  ]
}

test "near copies at each corner of a staircase of refusals take few tries" {
  price = u32(each(1, 3, 1_000))
  rows =
    List.filled_by(1_000, at => decline([("x", :at_most(at)), ("y", :at_most(1_999 - 2 * at))]))
  y = Column { ..rising("y", 9_000), freedom: :only_up(Cost { per_step: price }) }
  expect way_lines(case_of([rising("x", 9_000), y], rows + [approve([])]), budget: 20)
    == ["complete", "x from 0 to 1000 (cost 1000)", "y from 0 to 2000 (cost {2_000 * price})"]
}

test "near copies take few tries even if refusals stand before their rows" {
  set_time_limit(120s)
  (deposit_count, product_count) = each((1, 2_000), (5, 20_000))
  (deposits, products) = (labels("deposit", deposit_count), labels("p", product_count + 1))
  columns = deposits.map(deposit => rising(deposit, 1))
    + [choice("product", products, 10), choice("guarantor", ["no", "yes"], 500)]
  rows = [approve([("guarantor", :one_of(["yes"]))])]
    + deposits.map(deposit => decline([(deposit, :at_most(0))]))
    + products[1..].map(product => approve([("product", :one_of([product]))]))

  (table, question) = case_of(columns, rows)
  :complete([first, second]) = suggest(table, question, budget: 1_000, different_ways: true) else {
    panic("there are two ways")
  }

  expect first.changes.map(change => change.field) == deposits + ["product"]
  expect first.cost == 10 + deposit_count
  expect "{second}" == "guarantor from no to yes (cost 500)"
}

// Each product has a wanted row, which may test a limit of its own. Before them all come refusals,
// which may have several ways out. Each product may have its own refusal too.
fn products_behind_refusals(seed: u32, product_count: Size) -> (Table, Question) {
  var rng = random.new(seed)
  products = labels("p", product_count + 1)
  var columns: List<Column> = [
    choice("product", products, 10),
    choice("guarantor", ["no", "yes"], 5_000),
    rising("income", 10_000),
    rising("savings", 10_000),
  ]

  var rows: List<Row> = [approve([("guarantor", :one_of(["yes"]))])]
  for refusal in 0..1 + rng.below(5) {
    names = labels("deposit{refusal}_", 1 + rng.below(3))
    for name in names {
      freedom = whatif.Freedom.only_up(Cost { per_step: u32(1 + rng.below(20)) })
      columns.push(Column { ..rising(name, 9), freedom })
    }

    rows.push(decline(names.map(name => (name, Test.at_most(rng.below(5))))))
  }

  (style, has_own_refusal) = (rng.below(3), rng.below(3) == 0)
  for at, product in products[1..] {
    is_product = ("product", Test.one_of([product]))
    if has_own_refusal {
      rows.push(decline([is_product, ("savings", :at_most(at % 7))]))
    }

    rows.push(approve(match style {
      0 => [is_product]
      1 => [is_product, ("income", :at_most(at))]
      else => [is_product, ("income", :at_least(1 + at / 100))]
    }))
  }

  case_of(columns, rows)
}

test "a thousand wanted rows behind refusals take about as many tries as ten" {
  set_time_limit(120s)
  (seed, different_ways) = (u32(each(0..40)), each(false, true))
  (few, question) = products_behind_refusals(seed, 10)
  budget = 2 * tries_needed(few, question, different_ways) + 10
  expect suggest(products_behind_refusals(seed, 1_000).0, question, 3, budget, different_ways)
    is :complete(_)
}
