// Times questions about large and awkward tables, at the default budget.
import random
import whatif {
  Change, Cost, Field, Freedom, Input, Question, Row, Suggestion, Table, Test, Units, rooms,
  rounded, suggest,
}

// Asks how to get "yes" from rows over fields f0, f1 and so on, which all start at 0.
fn time_numbers(title: Str, field_count: Size, high: Int, rows: [Row]) {
  var fields = List<Field>(), input = Input(), freedoms = Map<Text, Freedom>()
  for index in 0..field_count {
    fields.push(Field { name: "f{index}", kind: :numbers(0, high) })
    input["f{index}"] = :number(0)
    freedoms["f{index}"] = :only_up(Cost { per_step: u32(1 + index % 7) })
  }

  time(title, fields, rows, Question { input, wanted: "yes", freedoms })
}

fn time(title: Str, fields: [Field], rows: [Row], question: Question) {
  for different_ways in [false, true] {
    started = Clock.monotonic()
    table = Table.new(fields, copy rows)
    (verdict, found): (Text, List<Suggestion>) = match suggest(
      table,
      question,
      different_ways: different_ways,
    ) {
      :already_wanted => ("already wanted", [])
      :complete(found) => ("complete", found)
      :out_of_budget(found) => ("out of budget", found)
    }

    name = if different_ways { "  different ways" } else { title }
    Console.print(
      "{name}: {verdict}, {found.size} found in {(Clock.monotonic() - started).ms()} ms"
    )
    if different_ways and not found.is_empty() {
      time_rooms(table, question, found)
      time_rounding(table, question, found, fields)
    }
  }
}

fn time_rooms(table: Table, question: Question, found: [Suggestion]) {
  started = Clock.monotonic()
  complete = found.count(suggestion => rooms(table, question, suggestion) is :complete(_))
  Console.print("  their rooms: {complete} complete in {(Clock.monotonic() - started).ms()} ms")
}

fn time_rounding(table: Table, question: Question, found: [Suggestion], fields: [Field]) {
  numbers = fields.filter(field => field.kind is :numbers(_, _))
  units: Units = Map.of(numbers, field => (field.name, 10))
  started = Clock.monotonic()
  changed = found.count(suggestion => rounded(table, question, suggestion, units) != suggestion)
  Console.print("  in round figures: {changed} changed in {(Clock.monotonic() - started).ms()} ms")
}

// Each field can only be rounded once the next has been, which takes a pass for every field.
fn time_chain(size: Size) {
  var fields = List<Field>(), rows = List<Row>(), changes = List<Change>()
  var question = Question { input: Map(), wanted: "yes", freedoms: Map() }
  for at in 0..size {
    field = "f{at}"
    fields.push(Field { name: field, kind: :numbers(0, 100) })
    question.input[field] = :number(0)
    question.freedoms[field] = :only_up(Cost { per_step: 1 })
    changes.push(Change { field, from: :number(0), to: :number(1) })
    rows.push(Row { when: [(field, :at_most(0))], outcome: "no" })
    if at > 0 {
      rows.push(Row { when: [("f{at - 1}", :at_least(10)), (field, :at_most(9))], outcome: "no" })
    }
  }

  // This keeps them from being rounded all together.
  rows.push(Row { when: [("f0", :at_least(10))], outcome: "no" })
  rows.push(Row { outcome: "yes" })
  Console.print("a chain of {size} changes:")
  time_rounding(Table.new(fields, rows), question, [Suggestion { changes, cost: 0 }], fields)
}

// Each row has a few random ranges, and one row in ten says yes, apart from the first half.
fn mixed_rows(edit rng: random.Rng, size: Size) -> List<Row> {
  var rows = List<Row>()
  for at in 0..size {
    var when = List<(Text, Test)>()
    for _ in 0..6 {
      bound = 1 + rng.below(99)
      when.push(
        ("f{rng.below(30)}", if rng.below(2) == 0 { :at_most(bound) } else { :at_least(bound) })
      )
    }

    rows.push(Row { when, outcome: if at >= size / 2 and at % 10 == 0 { "yes" } else { "no" } })
  }

  rows
}

// Each row rules out one setting of three switches, which makes a hard logic puzzle.
fn puzzle_rows(edit rng: random.Rng, switches: Size) -> List<Row> {
  var rows = List<Row>()
  for _ in 0..switches * 4 {
    var when = List<(Text, Test)>()
    for _ in 0..3 {
      setting = rng.below(2)
      when.push(("f{rng.below(switches)}", :between(setting, setting)))
    }

    rows.push(Row { when, outcome: "no" })
  }

  rows + [Row { outcome: "yes" }]
}

// Each row refuses anyone who has none of its many switches on, so each try queues many branches.
fn wide_rows(edit rng: random.Rng, switches: Size, width: Size) -> List<Row> {
  var rows = List<Row>()
  for _ in 0..switches * 3 {
    var when = List<(Text, Test)>()
    for _ in 0..width { when.push(("f{rng.below(switches)}", :at_most(0))) }
    rows.push(Row { when, outcome: "no" })
  }

  rows + [Row { outcome: "yes" }]
}

fn time_postcodes(size: Size) {
  codes = List.filled_by(size, index => "p{index}")
  rows = List.filled_by(size - 5, index => {
    Row { when: [("postcode", :one_of([codes[index]]))], outcome: "no" }
  })

  question = Question {
    input: Map.of_pairs([("postcode", :label("p0"))]),
    wanted: "yes",
    freedoms: Map.of_pairs([("postcode", :any_way(Cost { once: 1 }))]),
  }

  fields = [Field { name: "postcode", kind: :choices(codes) }]
  time("{size} postcodes", fields, rows + [Row { outcome: "yes" }], question)
}

// Each row refuses nearly every other postcode, unless one of three switches is on.
fn time_long_lists() {
  codes = List.filled_by(5_000, index => "p{index}")
  var fields: List<Field> = [Field { name: "postcode", kind: :choices(codes) }], rows = List<Row>()
  var question = Question {
    input: Map.of_pairs([("postcode", :label("p0"))]),
    wanted: "yes",
    freedoms: Map.of_pairs([("postcode", :any_way(Cost { once: 1_000 }))]),
  }

  for at in 0..30 {
    fields.push(Field { name: "f{at}", kind: :numbers(0, 1) })
    question.input["f{at}"] = :number(0)
    question.freedoms["f{at}"] = :only_up(Cost { once: 1 })

    var listed = List.filled_by(2_500, half => codes[2 * half])
    _ = listed.remove(at + 1)
    var when: List<(Text, Test)> = [("postcode", :one_of(listed))]
    for offset in [0, 1, 4] { when.push(("f{(at + offset) % 30}", :at_most(0))) }
    rows.push(Row { when, outcome: "no" })
  }

  time("30 rows of 2500 postcodes", fields, rows + [Row { outcome: "yes" }], question)
}

fn main() {
  var rng = random.new(1)
  for size in [100, 1_000, 3_000, 10_000] {
    time_numbers("{size} mixed rows", 30, 100, mixed_rows(edit rng, size))
  }

  hurdles = List.filled_by(40, index => {
    Row { when: [("f{2 * index}", :at_most(0)), ("f{2 * index + 1}", :at_most(0))], outcome: "no" }
  })

  time_numbers("40 separate hurdles", 80, 100, hurdles + [Row { outcome: "yes" }])

  bands = List.filled_by(10_000, band => {
    Row { when: [("f0", :between(band * 100, band * 100 + 99))], outcome: "no" }
  })

  time_numbers("10000 bands", 1, 2_000_000, bands + [Row { outcome: "yes" }])

  stairs = List.filled_by(200_000, step => {
    Row { when: [("f0", :at_least(step)), ("f1", :at_least(199_999 - step))], outcome: "yes" }
  })

  time_numbers("200000 stairs", 2, 2_000_000, stairs)

  time_postcodes(10_000)
  time_long_lists()
  for switches in [30, 200] {
    time_numbers("a puzzle with {switches} switches", switches, 1, puzzle_rows(edit rng, switches))
  }

  time_numbers("300 rows of 20 tests", 100, 1, wide_rows(edit rng, 100, 20))
  for size in [100, 1_000] { time_chain(size) }
}
