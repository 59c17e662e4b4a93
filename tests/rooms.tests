// The rooms of a suggestion's changes, and the tries that they take.
import random
import whatif { Change, Extent, Problem, Question, Room, Row, Suggestion, Table, rooms, suggest }
import ./cases {
  approve, area_and_job, case_of, choice, decline, labels, million_copies, raise, refer, rising,
  room_lines, staircase, term,
}

fn ways(case: (Table, Question)) -> List<Suggestion> {
  :complete(found) = suggest(case.0, case.1, different_ways: true) else panic("the budget is ample")
  found
}

// Returns a line for each way, with its rooms.
fn all_rooms(case: (Table, Question)) -> List<Text> {
  ways(case).map(way => {
    :complete(found) = rooms(case.0, case.1, way) else panic("the budget is ample")
    found.map(room => "{room}").join("; ")
  })
}

test "each way up a staircase has its room" {
  expect all_rooms(staircase())
    == ["debt: 16000 down to 0", "guarantor: yes", "income: 55000 up to 500000"]
}

test "a room ends at the field's limit, or just before the first value that wouldn't work" {
  expect all_rooms(term()) == ["term: 29 down to 12", "term: 48 up to 60"]
}

test "a choice's room is every choice that would work, and a level's is a run" {
  expect all_rooms(area_and_job()) == ["area: a2, a4 or a5", "job: casual up to permanent"]
}

test "three rooms hold nearly a million near copies" {
  (table, question) = million_copies()
  values = Extent.choices(labels("c", 100)[1..].map(label => :label(label)))
  expect rooms(table, question, ways((table, question))[0])
    == :complete(["area", "product", "branch"].map(field => Room { field, values }))
}

fn meeting(order: [Text], least_x: Int = 3) -> (Table, Question) {
  case_of(order.map(name => rising(name, 10)), [
    refer([("x", :at_least(8)), ("y", :at_least(6))]),
    approve([("x", :at_least(least_x)), ("y", :at_least(4))]),
  ])
}

test "rooms that meet are settled in the order of the table's fields" {
  expect ways(meeting(["x", "y"])).map(way => way.changes) == [raise([("x", 3), ("y", 4)]).changes]
  expect all_rooms(meeting(["x", "y"])) == ["x: 3 up to 10; y: 4 up to 5"]
  expect all_rooms(meeting(["y", "x"])) == ["y: 4 up to 10; x: 3 up to 7"]
}

test "a room may cross many rows" {
  var rows = List.filled_by(400, at => {
    approve([("income", :between(40_000 + 100 * at, 40_099 + 100 * at))])
  })

  rows.push(decline([("income", :between(50_000, 60_000))]))
  expect all_rooms(case_of([rising("income", 1_000_000_000_000)], rows))
    == ["income: 40000 up to 79999"]
}

test "a room that's cut short says so, and none is larger than in full" {
  (table, question) = meeting(["x", "y"])
  answer = rooms(table, question, raise([("x", 3), ("y", 4)]), budget: each(0..10))
  :complete([x, y]) | :out_of_budget([x, y]) = answer else panic("there are two changes")
  :up(:number(3), :number(most_x)) = x.values else panic("{x}")
  :up(:number(4), :number(most_y)) = y.values else panic("{y}")
  expect 3 <= most_x <= 10 and 4 <= most_y <= 5
  expect answer is :out_of_budget(_) or (most_x, most_y) == (10, 5)
}

test "with no budget, the rooms are the suggested values" {
  (table, question) = meeting(["x", "y"])
  expect room_lines(rooms(table, question, raise([("x", 3), ("y", 4)]), budget: 0))
    == ["out of budget", "x: 3", "y: 4"]
}

test "a stale suggestion is refused" {
  (table, question) = meeting(["x", "y"])
  stale = raise([("x", 3), ("y", 4)])
  expect rooms(meeting(["x", "y"], least_x: 4).0, question, stale) fails :outcome_not_reached(
    "approve"
  )

  var changed = copy question
  changed.freedoms["y"] = :fixed
  expect rooms(table, changed, stale) fails :change_not_allowed("y")

  changed = question
  changed.input["x"] = :number(1)
  expect rooms(table, changed, stale) fails :change_not_allowed("x")
}

test "a change has to be a real one, to a value that its field can have, and its field's only one" {
  (table, question) = meeting(["x", "y"])
  (field, to) = each(("x", 0), ("x", 11), ("x", -1), ("y", 4), ("y", 5), ("z", 3))
  expect rooms(table, question, raise([("y", 4), (field, to)])) fails :change_not_allowed(field)

  label = Change { field: "x", from: :number(0), to: :label("3") }
  expect rooms(table, question, Suggestion { changes: [label], cost: 0 }) fails :change_not_allowed(
    "x"
  )
}

test "a suggestion made by hand may go further than it needs to, and be in any order" {
  (table, question) = meeting(["x", "y"])
  expect room_lines(rooms(table, question, raise([("y", 7), ("x", 5)])))
    == ["complete", "x: 5 up to 7", "y: 7 up to 10"]
}

test "a suggestion with no changes has no rooms, if the input already has the outcome" {
  var (table, question) = term()
  expect rooms(table, question, raise([])) fails :outcome_not_reached("approve")
  question.wanted = "decline"
  expect rooms(table, question, raise([]), budget: 0) == :complete([])
}

test "a question that doesn't fit is refused as that, whatever the suggestion" {
  (table, good) = meeting(["x", "y"])
  way = raise([(each("x", "z"), 3), ("y", 4)])
  expect rooms(table, Question { ..good, wanted: "aprove" }, way) fails :unknown_outcome("aprove")
  expect rooms(table, Question { ..good, input: Map() }, way) fails :missing_value("x")
  expect rooms(table, Question { ..good, freedoms: Map() }, way) fails :missing_freedom("x")
}

test "rooms and their problems are printed for people to read" {
  expect "{Room { field: "area", values: :choices([:label("a2"), :label("a4")]) }}"
    == "area: a2 or a4"

  only = whatif.Value.label("low")
  values = each(Extent.up(only, only), :down(only, only), :choices([only]))
  expect "{Room { field: "risk", values }}" == "risk: low"
  expect "{Problem.change_not_allowed("x")}"
    == "the question doesn't allow the suggestion's change to x"
  expect "{Problem.outcome_not_reached("approve")}"
    == "the suggestion doesn't get the outcome approve"
}

test "a long run takes few tries, even if each of its values has a row" {
  var rows = List.filled_by(20_000, at => approve([("x", :between(at + 1, at + 1))]))
  var rng = random.new(1)
  if each(false, true) { rng.shuffle(edit rows) }
  (table, question) = case_of([rising("x", 1_000_000)], rows)
  expect room_lines(rooms(table, question, raise([("x", 1)]), budget: 2))
    == ["complete", "x: 1 up to 20000"]
}

test "a refusal crosses all the wanted rows that hide it in one try" {
  var rows = List<Row>()
  for at in 1..=500 {
    rows.push(approve([("x", :between(100 * at, 100 * at + 99))]))
    rows.push(decline([("x", :at_most(100 * at))]))
  }

  (table, question) = case_of([rising("x", 1_000_000)], rows)
  expect room_lines(rooms(table, question, raise([("x", 100)]), budget: 502))
    == ["complete", "x: 100 up to 50099"]
}

test "a long list of choices takes few tries, whether one row refuses them or each has its own" {
  codes = labels("p", 20_000)
  odd = List.filled_by(10_000, at => codes[2 * at + 1])
  even = List.filled_by(10_000, at => codes[2 * at])
  lists: List<List<Text>> = if each(false, true) { [even] } else { even.map(code => [code]) }
  rows = lists.map(listed => decline([("postcode", :one_of(listed))])) + [approve([])]
  (table, question) = case_of([choice("postcode", codes, 1)], rows)
  values = Extent.choices(odd.map(code => :label(code)))
  expect rooms(table, question, ways((table, question))[0], budget: 2)
    == :complete([Room { field: "postcode", values }])
}

test "wanted rows aren't told apart if nothing after them refuses" {
  names = labels("f", 40)
  var rows = List.filled_by(20, at => {
    approve([(names[2 * at], :at_most(5)), (names[2 * at + 1], :at_most(5))])
  })

  rows.push(approve([]))
  (table, question) = case_of(names.map(name => rising(name, 10)), rows)
  expect room_lines(rooms(table, question, raise(names.map(name => (name, 1))), budget: 40))
    == ["complete"] + names.map(name => "{name}: 1 up to 10")
}

test "refusals past the end of a run take no tries" {
  rows = List.filled_by(1_000, at => {
    decline([("x", :at_least(at + 1)), ("y", :at_least(2_000 - at))])
  })

  (table, question) = case_of([rising("x", 9_000), rising("y", 9_000)], rows + [approve([])])
  expect room_lines(rooms(table, question, raise([("x", 1), ("y", 1)]), budget: 3))
    == ["complete", "x: 1 up to 9000", "y: 1 up to 1000"]
}
