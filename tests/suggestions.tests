// What `suggest` answers, and the questions that it refuses.
import whatif { Cost, Field, Question, Row, Table, rooms, suggest }
import ./cases { Column, approve, case_of, choice, decline, lines, rising, room_lines }
import ./loans { applicant, ask_approval, loans }

test "suggestions reach a wanted row, avoid the earlier ones, and come cheapest first" {
  question = ask_approval(applicant(30, 30, 25, "school", "rent"))
  expect lines(suggest(loans(), question)) == [
    "complete",
    "income from 30 to 35, debt from 25 to 19, degree from school to college (cost 36)",
    "income from 30 to 50, debt from 25 to 19 (cost 66)",
    "income from 30 to 35, degree from school to college, home from rent to own (cost 130)",
  ]

  :complete(found) = suggest(loans(), question, count: 10) else panic("the budget is ample")
  expect found.size == 4
  expect found.all(each => loans().outcome(each.applied_to(question.input)) == "approve")
}

test "an input that already has the outcome needs no suggestions or budget" {
  question = ask_approval(applicant(30, 50, 0, "none", "rent"))
  expect suggest(loans(), question, budget: 0) == :already_wanted
}

test "nothing works if a fixed field is in the way" {
  expect suggest(loans(), ask_approval(applicant(17, 90, 0, "none", "own"))) == :complete([])
}

test "a one-way field isn't moved the other way, even if nothing else works" {
  var question = ask_approval(applicant(30, 60, 0, "none", "own"))
  question.wanted = "refer"
  expect lines(suggest(loans(), question)) == ["complete", "income from 60 to 49 (cost 33)"]
  question.freedoms["income"] = :only_up(Cost { per_step: 3 })
  expect suggest(loans(), question) == :complete([])
}

test "a change that costs nothing is still left out unless it's needed" {
  var question = ask_approval(applicant(30, 30, 0, "college", "rent"))
  for name in question.freedoms.keys() { question.freedoms[name] = :any_way(Cost {}) }
  expect lines(suggest(loans(), question)) == ["complete", "income from 30 to 35 (cost 0)"]
}

test "a search that's cut short says so" {
  question = ask_approval(applicant(30, 30, 0, "school", "rent"))
  expect suggest(loans(), question, budget: 0) == :out_of_budget([])
  expect lines(suggest(loans(), question, budget: 1))
    == ["out of budget", "income from 30 to 35, degree from school to college (cost 30)"]
}

test "the longest move at the highest price has an exact cost" {
  (least, most) = (Int.min_value(), Int.max_value())
  table = Table.new(
    [Field { name: "x", kind: :numbers(least, most) }],
    [Row { when: [("x", :at_most(most - 1))], outcome: "no" }, Row { outcome: "yes" }],
  )

  question = Question {
    input: Map.of_pairs([("x", :number(least))]),
    wanted: "yes",
    freedoms: Map.of_pairs([("x", :any_way(Cost { once: 0xffff_ffff, per_step: 0xffff_ffff }))]),
  }

  expect lines(suggest(table, question))
    == ["complete", "x from {least} to {most} (cost 79228162495817593519834398720)"]
}

test "a row that tests a field twice needs both tests to pass, and may match nothing" {
  income = Column { ..rising("income", 100), start: :number(10) }
  possible = approve([("income", :at_least(30)), ("income", :at_most(40))])
  impossible = approve([("income", :at_least(60)), ("income", :at_most(50))])
  (table, question) = case_of([income], [possible, impossible])
  :complete([found]) = suggest(table, question) else panic("there's one way")
  expect "{found}" == "income from 10 to 30 (cost 20)"
  expect room_lines(rooms(table, question, found)) == ["complete", "income: 30 up to 40"]

  (hopeless, asked) = case_of([income], [impossible])
  expect suggest(hopeless, asked, budget: each(0, 100_000)) == :complete([])
}

test "of two suggestions that cost the same, the one with fewer steps comes first" {
  risk = Column {
    name: "risk",
    kind: :levels(["low", "medium", "high", "severe"]),
    start: :label("severe"),
    freedom: :only_down(Cost { once: 100, per_step: 10 }),
  }

  area = Column {
    name: "area",
    kind: :choices(["north", "east", "south", "west"]),
    start: :label("north"),
    freedom: :any_way(Cost { once: 100, per_step: 20 }),
  }

  (table, question) = case_of(
    [risk, area],
    [approve([("risk", :one_of(["low", "medium"]))]), approve([("area", :one_of(["west"]))])],
  )

  answer = suggest(table, question, different_ways: each(false, true))
  :complete([first, second]) = answer else panic("there are two ways")
  expect "{first}" == "area from north to west (cost 120)"
  expect "{second}" == "risk from severe to medium (cost 120)"
  expect room_lines(rooms(table, question, second)) == ["complete", "risk: medium down to low"]
}

test "no label is one of an empty list, and every label is none of it" {
  (table, question) = case_of(
    [choice("home", ["rent", "own"], 50)],
    [
      decline([("home", :one_of([]))]),
      decline([("home", :one_of(["rent"]))]),
      approve([("home", :none_of([]))]),
    ],
  )

  expect lines(suggest(table, question)) == ["complete", "home from rent to own (cost 50)"]
}

test "a table with no fields only ever gives its first row's outcome" {
  (table, question) = case_of([], [decline([]), approve([])])
  expect suggest(table, question) == :complete([])
  expect suggest(table, Question { ..question, wanted: "decline" }) == :already_wanted
}

test "a question has to fit its table" {
  good = ask_approval(applicant(30, 30, 0, "none", "rent"))
  expect suggest(loans(), Question { ..good, wanted: "aprove" }) fails :unknown_outcome("aprove")
  expect suggest(loans(), Question { ..good, input: Map() }) fails :missing_value("age")
  expect suggest(loans(), Question { ..good, freedoms: Map() }) fails :missing_freedom("age")

  var question = copy good
  question.freedoms["home"] = :only_up(Cost {})
  expect suggest(loans(), question) fails :no_direction("home")
  question.freedoms["house"] = :fixed
  expect suggest(loans(), question) fails :unknown_field("house")
}
