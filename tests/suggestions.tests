// What `suggest` answers, and the questions that it refuses.
import whatif { Cost, Field, Question, Row, Table, suggest }
import ./cases { lines }
import ./loans { applicant, ask_approval, loans }

test "suggestions reach a wanted row, avoid the earlier ones, and come cheapest first" {
  question = ask_approval(applicant(30, 30, 25, "school", "rent"))
  expect lines(suggest(loans(), question)) == [
    "complete",
    "income from 30 to 35, debt from 25 to 19, degree from school to college (cost 36)",
    "income from 30 to 50, debt from 25 to 19 (cost 66)",
    "income from 30 to 35, degree from school to college, home from rent to own (cost 130)",
  ]

  :complete(found) = suggest(loans(), question, count: 10) else panic("the budget is ample")
  expect found.size == 4
  expect found.all(each => loans().outcome(each.applied_to(question.input)) == "approve")
}

test "an input that already has the outcome needs no suggestions or budget" {
  question = ask_approval(applicant(30, 50, 0, "none", "rent"))
  expect suggest(loans(), question, budget: 0) == :already_wanted
}

test "nothing works if a fixed field is in the way" {
  expect suggest(loans(), ask_approval(applicant(17, 90, 0, "none", "own"))) == :complete([])
}

test "a one-way field isn't moved the other way, even if nothing else works" {
  var question = ask_approval(applicant(30, 60, 0, "none", "own"))
  question.wanted = "refer"
  expect lines(suggest(loans(), question)) == ["complete", "income from 60 to 49 (cost 33)"]
  question.freedoms["income"] = :only_up(Cost { per_step: 3 })
  expect suggest(loans(), question) == :complete([])
}

test "a change that costs nothing is still left out unless it's needed" {
  var question = ask_approval(applicant(30, 30, 0, "college", "rent"))
  for name in question.freedoms.keys() { question.freedoms[name] = :any_way(Cost {}) }
  expect lines(suggest(loans(), question)) == ["complete", "income from 30 to 35 (cost 0)"]
}

test "a search that's cut short says so" {
  question = ask_approval(applicant(30, 30, 0, "school", "rent"))
  expect suggest(loans(), question, budget: 0) == :out_of_budget([])
  expect lines(suggest(loans(), question, budget: 1))
    == ["out of budget", "income from 30 to 35, degree from school to college (cost 30)"]
}

test "the longest move at the highest price has an exact cost" {
  (least, most) = (Int.min_value(), Int.max_value())
  rules = Table.new(
    [Field { name: "x", kind: :numbers(least, most) }],
    [Row { when: [("x", :at_most(most - 1))], outcome: "no" }, Row { outcome: "yes" }],
  )

  question = Question {
    input: Map.of_pairs([("x", :number(least))]),
    wanted: "yes",
    freedoms: Map.of_pairs([("x", :any_way(Cost { once: 0xffff_ffff, per_step: 0xffff_ffff }))]),
  }

  expect lines(suggest(rules, question))
    == ["complete", "x from {least} to {most} (cost 79228162495817593519834398720)"]
}

test "a question has to fit its table" {
  good = ask_approval(applicant(30, 30, 0, "none", "rent"))
  expect suggest(loans(), Question { ..good, wanted: "aprove" }) fails :unknown_outcome("aprove")
  expect suggest(loans(), Question { ..good, input: Map() }) fails :missing_value("age")
  expect suggest(loans(), Question { ..good, freedoms: Map() }) fails :missing_freedom("age")

  var question = copy good
  question.freedoms["home"] = :only_up(Cost {})
  expect suggest(loans(), question) fails :no_direction("home")
  question.freedoms["house"] = :fixed
  expect suggest(loans(), question) fails :unknown_field("house")
}
