// How much memory a search keeps, for suggestions or for rooms, when its queue gets long.
import random
import tasks
import whatif { Change, Cost, Kind, Row, Suggestion, Test, rooms, suggest }
import ./cases { Column, approve, case_of, choice, decline, labels, rising }

// Each row refuses anyone who has none of its few switches on.
fn switch_rows(edit rng: random.Rng, switches: Size, width: Size) -> List<Row> {
  var rows = List<Row>()
  for _ in 0..3 * switches {
    var when = List<(Text, Test)>()
    for _ in 0..width { when.push(("f{rng.below(switches)}", :at_most(0))) }
    rows.push(decline(when))
  }

  rows + [approve([])]
}

// A number that starts at 0, and costs 1 to change.
fn flat_priced(name: Str, high: Int) -> Column {
  Column { ..rising(name, high), freedom: :any_way(Cost { once: 1 }) }
}

fn switch_columns(switches: Size) -> List<Column> {
  labels("f", switches).map(name => flat_priced(name, 1))
}

// A label that costs this much is only changed if no switches will do.
const last_resort: u32 = 1_000

// The test fails if the search goes over this many bytes.
fn spend_budget(columns: [Column], rows: [Row], budget: Int, memory: Int) {
  (table, question) = case_of(columns, rows)
  answer =
    tasks.isolated(limits: tasks.Limits { memory }, () => suggest(table, question, 3, budget))
  expect answer is :out_of_budget(_)
}

test "a thousand tries of a table with wide rows fit in 16 MB" {
  var rng = random.new(1)
  spend_budget(switch_columns(200), switch_rows(edit rng, 200, 50), 1_000, 16 << 20)
}

// A try may keep one limit for each field, and a short note for each test of the row that it splits
// on. It mustn't keep their product, or another copy of a list of labels that it didn't shorten.
test "a try's memory grows with the fields plus a row's tests, and not with a shared list" {
  set_time_limit(120s)
  (width, code_count) = (each(5, 15, 45), each(1, 6_000))
  var rng = random.new(u64(width + code_count))
  switches = 120 + rng.below(60)
  codes = labels("p", code_count)
  var listed: List<Text> = [codes[0]]
  for code in codes[1..] {
    if rng.below(2) == 0 { listed.push(code) }
  }

  columns = [choice("postcode", codes, last_resort)] + switch_columns(switches)
  var rows = switch_rows(edit rng, switches, width)
  for edit row in rows {
    if row.outcome == "decline" { row.when.insert(0, ("postcode", :one_of(listed))) }
  }

  budget = 400
  spend_budget(columns, rows, budget, (1 << 20) + budget * (32 * columns.size + 256 * (width + 1)))
}

// Returns the first code, and about this percentage of the others.
fn scattered(edit rng: random.Rng, codes: [Text], percent: Int) -> List<Text> {
  var listed: List<Text> = [codes[0]]
  for code in codes[1..] {
    if rng.below(100) < percent { listed.push(code) }
  }

  listed
}

// Every row has a list of its own for each of two fields. If labels are cheap to change, the search
// follows those that a row leaves out, as well as those that it lists.
test "a try's memory doesn't grow with the lists of labels, whichever labels each row has" {
  set_time_limit(120s)
  (percent, label_cost) = each((70, 1_000), (90, 1_000), (95, 1))
  var rng = random.new(u64(percent))
  codes = labels("p", 3_000)
  var columns = switch_columns(30), rows = switch_rows(edit rng, 30, 4)
  for (name, kind) in [("postcode", Kind.choices(codes)), ("grade", Kind.levels(codes))] {
    columns.push(Column { ..choice(name, codes, u32(label_cost)), kind })
    for edit row in rows {
      row.when.push((name, :one_of(scattered(edit rng, codes, percent))))
    }
  }

  budget = 1_000
  spend_budget(columns, rows, budget, (1 << 20) + budget * 2_500)
}

// Two different ways are found at once, and the search for a third keeps meeting their near copies.
test "a try's memory doesn't grow much when near copies are skipped" {
  set_time_limit(120s)
  var rng = random.new(1)
  codes = labels("p", 3_000)
  var rows = switch_rows(edit rng, 60, 4)
  for edit row in rows {
    row.when.push(("postcode", :one_of(scattered(edit rng, codes, 95))))
  }

  for (a, b) in [("f0", "f1"), ("f2", "f3")] {
    rows.insert(0, approve([(a, :at_least(1)), (b, :at_least(1))]))
  }

  (table, question) = case_of(switch_columns(60) + [choice("postcode", codes, last_resort)], rows)
  budget = 1_000
  limits = tasks.Limits { memory: (1 << 20) + budget * 2_500 }
  expect tasks.isolated(limits, () => suggest(table, question, 3, budget, different_ways: true))
    is :out_of_budget([_, _])
}

// No two neighbors are bands, so each try takes one more row's postcodes out of the wanted row's.
test "a try's memory doesn't grow when short lists add up to a long one" {
  set_time_limit(120s)
  (extra, percent) = (each(0, 5, 40), each(50, 100))
  var rng = random.new(u64(extra + percent))
  codes = labels("p", 8_000)
  served = scattered(edit rng, codes, percent)
  var rows = List<Row>()
  for at, code in served[..1_000] {
    listed = [code] + List.filled_by(extra, _ => codes[4_000 + rng.below(4_000)])
    rows.push(decline([("postcode", :one_of(listed)), ("x", :at_most(at))]))
  }

  rows.push(approve([("postcode", :one_of(served))]))
  columns = [choice("postcode", codes, 0), flat_priced("x", 1_000)]
  budget = 900
  spend_budget(columns, rows, budget, (1 << 20) + budget * 2_500)
}

test "thirty rows that each list half of 5,000 postcodes fit in 200 MB" {
  set_time_limit(120s)
  codes = labels("p", 5_000)
  var rows = List<Row>()
  for at in 0..30 {
    listed = List.filled_by(2_500, half => 2 * half).filter(index => index != 2 * at + 2)
    var when: List<(Text, Test)> = [("postcode", :one_of(listed.map(index => codes[index])))]
    for offset in [0, 1, 4] { when.push(("f{(at + offset) % 30}", :at_most(0))) }
    rows.push(decline(when))
  }

  switches =
    switch_columns(30).map(column => Column { ..column, freedom: :only_up(Cost { once: 1 }) })
  (table, question) =
    case_of([choice("postcode", codes, last_resort)] + switches, rows + [approve([])])
  limits = tasks.Limits { memory: 200_000_000 }
  :complete(found) = tasks.isolated(limits, () => suggest(table, question)) else {
    panic("out of budget")
  }

  expect found.size == 3
  for suggestion in found {
    expect suggestion.cost == 12 and suggestion.changes.size == 12
    expect suggestion.changes.all(change => change.field != "postcode")
  }
}

// Every other postcode is served. Each try takes one more of those out of what's left in doubt.
test "a try for a room doesn't keep a long list" {
  set_time_limit(120s)
  codes = labels("p", 8_000)
  served = List.filled_by(4_000, half => codes[2 * half + 1])
  var rows = List<Row>()
  for at, code in served[..2_000] {
    rows.push(approve([("postcode", :one_of([code])), ("x", :at_most(at + 1))]))

    // The other postcode keeps these two rows from being bands.
    rows.push(approve([("postcode", :one_of([code, codes[2 * at + 2]])), ("x", :at_least(at + 2))]))
  }

  var rng = random.new(1)
  rng.shuffle(edit rows)
  rows.push(decline([("postcode", :one_of(served))]))
  changes: List<Change> = [
    Change { field: "x", from: :number(0), to: :number(1) },
    Change { field: "postcode", from: :label("p0"), to: :label("p1") },
  ]

  (table, question) = case_of([flat_priced("x", 3_000), choice("postcode", codes, 1)], rows)
  budget = 2_000
  limits = tasks.Limits { memory: (2 << 20) + budget * 2_500 }
  answer =
    tasks.isolated(limits, () => rooms(table, question, Suggestion { changes, cost: 0 }, budget))
  expect answer is :out_of_budget(_)
}

// Income starts at 0 and goes up, and debt starts at 1,000,000 and goes down.
fn money_columns() -> List<Column> {
  freedom = whatif.Freedom.only_down(Cost { per_step: 1 })
  debt = Column { ..rising("debt", 1_000_000), start: :number(1_000_000), freedom }
  [rising("income", 1_000_000), debt]
}

fn steep_refusal(at: Int) -> Row {
  decline([("income", :at_most(10_000 + 100 * at)), ("debt", :at_least(4_000 + 40 * at))])
}

const move_to_p1 = Suggestion {
  changes: [
    Change { field: "income", from: :number(0), to: :number(1_000) },
    Change { field: "debt", from: :number(1_000_000), to: :number(900_000) },
    Change { field: "postcode", from: :label("p0"), to: :label("p1") },
  ],
  cost: 0,
}

test "the rooms of 20,000 scattered postcodes, before thousands of refusals, fit in 200 MB" {
  set_time_limit(120s)
  codes = labels("p", 40_000)
  odd = List.filled_by(20_000, half => codes[2 * half + 1])
  first =
    approve([("income", :at_least(1_000)), ("debt", :at_most(900_000)), ("postcode", :one_of(odd))])
  (table, question) = case_of(
    money_columns() + [choice("postcode", codes, 10)],
    [first]
      + List.filled_by(each(4_000, 8_000), steep_refusal)
      + [approve([("income", :at_least(900_000))])],
  )

  limits = tasks.Limits { memory: 200_000_000 }
  :complete([income, debt, postcode]) = tasks.isolated(
    limits,
    () => rooms(table, question, move_to_p1),
  ) else {
    panic("there are three rooms")
  }

  expect "{income}; {debt}" == "income: 1000 up to 1000000; debt: 900000 down to 0"
  expect postcode.values == :choices(odd.map(code => :label(code)))
}

// The wanted rows differ in income too, so they aren't bands. They hide part of each refusal, or
// all of it if the refusals just list what those rows do.
test "rooms take little memory, however many wanted rows have lists or hide refusals" {
  set_time_limit(120s)
  (list_count, is_ordered, are_listed) = (each(1, 2, 5), each(false, true), each(false, true))
  var rng = random.new(u64(list_count))
  codes = labels("p", 8_000)
  var rows = List<Row>(), served = List<Text>()
  for at in 0..list_count {
    listed = scattered(edit rng, codes[1..], 50 / list_count)
    rows.push(approve([
      ("income", :at_least(1_000 - at)),
      ("debt", :at_most(900_000 + at)),
      ("postcode", :one_of(listed)),
    ]))
    served.extend(listed)
  }

  for at in 0..300 {
    var refusal = steep_refusal(at)
    if are_listed {
      refusal.when.push(("postcode", :one_of(scattered(edit rng, served, 90))))
    }

    rows.push(refusal)
  }

  var postcode = choice("postcode", codes, 10)
  if is_ordered { postcode.kind = :levels(codes) }
  (table, question) = case_of(money_columns() + [postcode], rows + [approve([])])
  budget = 1_500
  limits = tasks.Limits { memory: (1 << 20) + budget * 2_500 }
  expect tasks.isolated(limits, () => rooms(table, question, move_to_p1, budget)) is :complete(_)
}
