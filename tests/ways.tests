// The option for different ways.
import whatif { Cost, suggest }
import ./cases {
  Column, approve, area_and_job, case_of, choice, decline, fewer_moves, labels, million_copies,
  rising, staircase, term, way_lines,
}

test "without the option, a staircase gives near copies" {
  (rules, question) = staircase()
  :complete(found) = suggest(rules, question) else panic("the budget is ample")
  expect found.map(suggestion => Int(suggestion.cost)) == [12_000, 12_100, 12_200]
}

test "with it, a staircase has three ways, however many are asked for" {
  expect way_lines(staircase(), count: each(3, 10)) == [
    "complete",
    "debt from 22000 to 16000 (cost 12000)",
    "guarantor from no to yes (cost 14000)",
    "income from 40000 to 55000 (cost 15000)",
  ]
}

test "a way may make some of an earlier one's moves" {
  expect way_lines(fewer_moves()) == [
    "complete",
    "x from 0 to 2, y from 0 to 2 (cost 4)",
    "x from 0 to 10 (cost 10)",
    "y from 0 to 20 (cost 20)",
  ]
}

test "raising a field and lowering it are different moves" {
  expect way_lines(term())
    == ["complete", "term from 36 to 29 (cost 70)", "term from 36 to 48 (cost 120)"]
}

test "switching a field is one move, whichever the choice" {
  ["complete", first, second] = way_lines(area_and_job()) else panic("there are two ways")
  expect ["a2", "a4", "a5"].any(area => first == "area from a0 to {area} (cost 4000)")
  expect second == "job from none to casual (cost 5000)"
}

test "nearly a million near copies don't use up the budget" {
  (rules, question) = million_copies()
  :complete([first, second]) = suggest(rules, question, budget: 1_000, different_ways: true) else {
    panic("there are two ways")
  }

  expect first.changes.map(change => change.field) == ["area", "product", "branch"]
  expect first.cost == 30
  expect "{second}" == "guarantor from no to yes (cost 500)"
}

test "near copies that each have a row of their own take no tries" {
  expect way_lines(staircase(step: each(500, 5)), count: 10, budget: 3) == way_lines(staircase())
}

test "nor do they if each row can be reached by raising a level or by lowering it" {
  levels = ["job", "grade"].map(name => Column {
    name,
    kind: :levels(["low", "middle", "high"]),
    start: :label("middle"),
    freedom: :any_way(Cost { once: 1 }),
  })

  rows = List.filled_by(1_000, at => {
    approve([("job", :none_of(["middle"])), ("grade", :none_of(["middle"])), ("x", :at_least(at))])
  })

  expect way_lines(case_of(levels + [rising("x", 1_000)], rows), count: 10, budget: 4).sorted() == [
    "complete",
    "job from middle to high, grade from middle to high (cost 2)",
    "job from middle to high, grade from middle to low (cost 2)",
    "job from middle to low, grade from middle to high (cost 2)",
    "job from middle to low, grade from middle to low (cost 2)",
  ]
}

test "nor do they if a staircase of refusals has one at each corner" {
  price = u32(each(1, 3, 1_000))
  rows =
    List.filled_by(1_000, at => decline([("x", :at_most(at)), ("y", :at_most(1_999 - 2 * at))]))
  y = Column { ..rising("y", 9_000), freedom: :only_up(Cost { per_step: price }) }
  expect way_lines(case_of([rising("x", 9_000), y], rows + [approve([])]), budget: 20)
    == ["complete", "x from 0 to 1000 (cost 1000)", "y from 0 to 2000 (cost {2_000 * price})"]
}

test "nor do they if refusals stand before their rows" {
  set_time_limit(120s)
  (deposit_count, product_count) = each((1, 2_000), (5, 20_000))
  (deposits, products) = (labels("deposit", deposit_count), labels("p", product_count + 1))
  columns = deposits.map(deposit => rising(deposit, 1))
    + [choice("product", products, 10), choice("guarantor", ["no", "yes"], 500)]
  rows = [approve([("guarantor", :one_of(["yes"]))])]
    + deposits.map(deposit => decline([(deposit, :at_most(0))]))
    + products[1..].map(product => approve([("product", :one_of([product]))]))

  (rules, question) = case_of(columns, rows)
  :complete([first, second]) = suggest(rules, question, budget: 1_000, different_ways: true) else {
    panic("there are two ways")
  }

  expect first.changes.map(change => change.field) == deposits + ["product"]
  expect first.cost == 10 + deposit_count
  expect "{second}" == "guarantor from no to yes (cost 500)"
}
