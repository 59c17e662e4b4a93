// Tables that use up their budget, so that the search's queue gets as long as it can.
import random
import tasks
import whatif { Cost, Field, Question, Row, Table, Test, suggest }

// Each row refuses anyone who has none of its few switches on.
fn switch_rows(edit rng: random.Rng, switches: Size, width: Size) -> List<Row> {
  var rows = List<Row>()
  for _ in 0..3 * switches {
    var when = List<(Text, Test)>()
    for _ in 0..width { when.push(("f{rng.below(switches)}", :at_most(0))) }
    rows.push(Row { when, outcome: "no" })
  }

  rows + [Row { outcome: "yes" }]
}

fn switch_fields(switches: Size) -> List<Field> {
  List.filled_by(switches, index => Field { name: "f{index}", kind: :numbers(0, 1) })
}

// Each field starts at its first value, and all changes cost the same.
fn ask(fields: [Field]) -> Question {
  var question = Question { input: Map(), wanted: "yes", freedoms: Map() }
  for field in fields {
    question.freedoms[field.name] = :any_way(Cost { once: 1 })
    question.input[field.name] = match field.kind {
      :numbers(low, _) => :number(low)
      :levels(labels) | :choices(labels) => :label(labels[0])
    }
  }

  question
}

// The test fails if the search goes over this many bytes.
fn spend_budget(fields: [Field], rows: [Row], budget: Int, memory: Int) {
  (rules, question) = (Table.new(fields, rows), ask(fields))
  answer =
    tasks.isolated(limits: tasks.Limits { memory }, () => suggest(rules, question, 3, budget))
  expect answer is :out_of_budget(_)
}

test "a thousand tries of a table with wide rows fit in 16 MB" {
  var rng = random.new(1)
  spend_budget(switch_fields(200), switch_rows(edit rng, 200, 50), 1_000, 16 << 20)
}
