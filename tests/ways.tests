// The option for different ways.
import whatif { suggest }
import ./cases { area_and_job, fewer_moves, staircase, term, way_lines }

test "without different ways, a staircase gives near copies" {
  (table, question) = staircase()
  :complete(found) = suggest(table, question) else panic("the budget is ample")
  expect found.map(suggestion => Int(suggestion.cost)) == [12_000, 12_100, 12_200]
}

test "a staircase has three different ways, however many are asked for" {
  expect way_lines(staircase(), count: each(3, 10)) == [
    "complete",
    "debt from 22000 to 16000 (cost 12000)",
    "guarantor from no to yes (cost 14000)",
    "income from 40000 to 55000 (cost 15000)",
  ]
}

test "a way may make some of an earlier one's moves" {
  expect way_lines(fewer_moves()) == [
    "complete",
    "x from 0 to 2, y from 0 to 2 (cost 4)",
    "x from 0 to 10 (cost 10)",
    "y from 0 to 20 (cost 20)",
  ]
}

test "raising a field and lowering it are different moves" {
  expect way_lines(term())
    == ["complete", "term from 36 to 29 (cost 70)", "term from 36 to 48 (cost 120)"]
}

test "switching a field is one move, whichever the choice" {
  ["complete", first, second] = way_lines(area_and_job()) else panic("there are two ways")
  expect ["a2", "a4", "a5"].any(area => first == "area from a0 to {area} (cost 4000)")
  expect second == "job from none to casual (cost 5000)"
}
