// Tables and helpers that several files of tests share. Each question wants "approve".
import whatif {
  Answer, Change, Cost, Field, Freedom, Kind, Question, Rooms, Row, Suggestion, Table, Test, Value,
  suggest,
}

// A field, with what the question says about it.
pub data Column { name: Text, kind: Kind, start: Value, freedom: Freedom }

pub fn case_of(columns: [Column], rows: [Row]) -> (Table, Question) {
  fields = columns.map(column => Field { name: column.name, kind: column.kind })
  question = Question {
    input: Map.of(columns, column => (column.name, column.start)),
    wanted: "approve",
    freedoms: Map.of(columns, column => (column.name, column.freedom)),
  }

  (Table.new(fields, rows), question)
}

pub fn approve(when: [(Text, Test)]) -> Row { Row { when, outcome: "approve" } }
pub fn decline(when: [(Text, Test)]) -> Row { Row { when, outcome: "decline" } }
pub fn refer(when: [(Text, Test)]) -> Row { Row { when, outcome: "refer" } }

// Returns a line for the kind of answer, and one for each suggestion.
pub fn lines(answer: Answer) -> List<Text> {
  match answer {
    :already_wanted => ["already wanted"]
    :complete(found) => ["complete"] + found.map(suggestion => "{suggestion}")
    :out_of_budget(found) => ["out of budget"] + found.map(suggestion => "{suggestion}")
  }
}

// Returns a line for the kind of answer, and one for each room.
pub fn room_lines(answer: Rooms) -> List<Text> {
  match answer {
    :complete(found) => ["complete"] + found.map(room => "{room}")
    :out_of_budget(found) => ["out of budget"] + found.map(room => "{room}")
  }
}

pub fn way_lines(case: (Table, Question), count: Int = 3, budget: Int = 100_000) -> List<Text> {
  lines(suggest(case.0, case.1, count, budget, different_ways: true))
}

// A suggestion made by hand, which raises each of these fields from 0.
pub fn raise(targets: [(Text, Int)]) -> Suggestion {
  changes = targets.map(((field, to)) => Change { field, from: :number(0), to: :number(to) })
  Suggestion { changes, cost: 0 }
}

pub fn tries_needed(table: Table, question: Question, different_ways: Bool) -> Int {
  var budget = 0
  while suggest(table, question, 3, budget, different_ways) is :out_of_budget(_) { budget += 1 }
  budget
}

pub fn labels(prefix: Str, size: Size) -> List<Text> { List.filled_by(size, at => "{prefix}{at}") }

// A number that starts at 0 and only goes up, at 1 a step.
pub fn rising(name: Str, high: Int) -> Column {
  freedom = Freedom.only_up(Cost { per_step: 1 })
  Column { name, kind: :numbers(0, high), start: :number(0), freedom }
}

// A field that starts at the first of its choices.
pub fn choice(name: Str, choices: [Text], once: u32) -> Column {
  freedom = Freedom.any_way(Cost { once })
  Column { name, kind: :choices(choices), start: :label(choices[0]), freedom }
}

// A guarantor will do, and so will a debt of at most 40% of the income, in steps of this size.
pub fn staircase(step: Int = 500) -> (Table, Question) {
  var rows: List<Row> = [approve([("guarantor", :one_of(["yes"]))])]
  for income in 20_000..=200_000 by step {
    rows.push(approve([("income", :at_least(income)), ("debt", :at_most(income * 2 / 5))]))
  }

  income = Column { ..rising("income", 500_000), start: :number(40_000) }
  debt = Column {
    name: "debt",
    kind: :numbers(0, 500_000),
    start: :number(22_000),
    freedom: :only_down(Cost { per_step: 2 }),
  }

  case_of([income, debt, choice("guarantor", ["no", "yes"], 14_000)], rows)
}

pub fn fewer_moves() -> (Table, Question) {
  case_of(
    [rising("x", 100), rising("y", 100)],
    [
      approve([("x", :at_least(2)), ("y", :at_least(2))]),
      approve([("x", :at_least(4)), ("y", :at_least(1))]),
      approve([("x", :at_least(10))]),
      approve([("y", :at_least(20))]),
    ],
  )
}

pub fn term() -> (Table, Question) {
  freedom = Freedom.any_way(Cost { per_step: 10 })
  case_of(
    [Column { name: "term", kind: :numbers(12, 84), start: :number(36), freedom }],
    [decline([("term", :between(30, 47))]), refer([("term", :between(61, 72))]), approve([])],
  )
}

pub fn area_and_job() -> (Table, Question) {
  job = Column {
    name: "job",
    kind: :levels(["none", "casual", "temporary", "permanent"]),
    start: :label("none"),
    freedom: :only_up(Cost { per_step: 5_000 }),
  }

  case_of(
    [choice("area", labels("a", 6), 4_000), job],
    [
      decline([("area", :one_of(["a3"]))]),
      decline([("area", :one_of(["a0", "a1"])), ("job", :one_of(["none"]))]),
      approve([]),
    ],
  )
}

pub fn million_copies() -> (Table, Question) {
  names: List<Text> = ["area", "product", "branch"]
  columns = names.map(name => choice(name, labels("c", 100), 10))
  rows = names.map(name => decline([(name, :one_of(["c0"])), ("guarantor", :one_of(["no"]))]))
  case_of(columns + [choice("guarantor", ["no", "yes"], 500)], rows + [approve([])])
}
