// The option for different ways.
import whatif { Question, Table, suggest }
import ./cases { area_and_job, fewer_moves, million_copies, staircase, term }
import ./loans { lines }

fn ways(case: (Table, Question), count: Int = 3, budget: Int = 100_000) -> List<Text> {
  lines(suggest(case.0, case.1, count, budget, different_ways: true))
}

test "without the option, a staircase gives near copies" {
  (rules, question) = staircase()
  :complete(found) = suggest(rules, question) else panic("the budget is ample")
  expect found.map(suggestion => Int(suggestion.cost)) == [12_000, 12_100, 12_200]
}

test "with it, a staircase has three ways, however many are asked for" {
  expect ways(staircase(), count: each(3, 10)) == [
    "complete",
    "debt from 22000 to 16000 (cost 12000)",
    "guarantor from no to yes (cost 14000)",
    "income from 40000 to 55000 (cost 15000)",
  ]
}

test "a way may make some of an earlier one's moves" {
  expect ways(fewer_moves()) == [
    "complete",
    "x from 0 to 2, y from 0 to 2 (cost 4)",
    "x from 0 to 10 (cost 10)",
    "y from 0 to 20 (cost 20)",
  ]
}

test "raising a field and lowering it are different moves" {
  expect ways(term())
    == ["complete", "term from 36 to 29 (cost 70)", "term from 36 to 48 (cost 120)"]
}

test "switching a field is one move, whichever the choice" {
  ["complete", first, second] = ways(area_and_job()) else panic("there are two ways")
  expect ["a2", "a4", "a5"].any(area => first == "area from a0 to {area} (cost 4000)")
  expect second == "job from none to casual (cost 5000)"
}

test "nearly a million near copies don't use up the budget" {
  (rules, question) = million_copies()
  :complete([first, second]) = suggest(rules, question, budget: 1_000, different_ways: true) else {
    panic("there are two ways")
  }

  expect first.changes.map(change => change.field) == ["area", "product", "branch"]
  expect first.cost == 30
  expect "{second}" == "guarantor from no to yes (cost 500)"
}
