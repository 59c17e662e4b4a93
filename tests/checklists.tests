// Refusing rows that have fields of their own, as the lines of a checklist do. These tables would
// use up any budget if every combination of their choices had to be tried.
import random
import whatif { Cost, Freedom, Question, Row, Table, Test, suggest }
import ./cases { Column, approve, case_of, choice, decline, labels, rising, tries_needed }

const hurdle_count = 40

// A field that's 0, and costs this much to turn on.
fn switch(name: Str, once: u32) -> Column {
  Column { ..rising(name, 1), freedom: :only_up(Cost { once }) }
}

// Declines anyone who has none of these switches on.
fn hurdle(switches: [Column]) -> Row {
  decline(switches.map(column => (column.name, Test.at_most(0))))
}

// Each hurdle is cleared by turning on either of its two fields, of which b costs more.
fn hurdles(b_cost: u32, last_rows: [Row]) -> (Table, Question) {
  age = Column { name: "age", kind: :numbers(0, 120), start: :number(17), freedom: :fixed }
  var columns: List<Column> = [age], rows = List<Row>()
  for index in 0..hurdle_count {
    own = [switch("a{index}", 10), switch("b{index}", b_cost)]
    columns.extend(own)
    rows.push(hurdle(own))
  }

  case_of(columns, rows + last_rows)
}

test "separate hurdles take a few tries each, even if their choices cost the same" {
  dearer = each(0, 1)
  (table, question) = hurdles(u32(10 + dearer), [approve([])])
  :complete(found) = suggest(table, question, budget: 200) else panic("out of budget")
  expect found.map(suggestion => Int(suggestion.cost)) == [400, 400 + dearer, 400 + dearer]
}

test "a row that can't be avoided ends the search at once, wherever it comes" {
  too_young = decline([("age", :at_most(17))])
  (table, question) = hurdles(10, [too_young, approve([])])
  expect suggest(table, question, budget: 1) == :complete([])
}

// The same hurdles, but any guarantor clears them all. Each row tests the guarantors after `place`
// of its own two fields, and the table's fields are in any order.
fn waivable_hurdles(
  edit rng: random.Rng,
  guarantor_costs: [u32],
  place: Size,
) -> (Table, Question) {
  guarantors =
    List.filled_by(guarantor_costs.size, at => switch("guarantor{at}", guarantor_costs[at]))
  var columns = List<Column>(), rows = List<Row>()
  for index in 0..hurdle_count {
    own = [switch("a{index}", 10), switch("b{index}", 10)]
    exits = own[..place] + guarantors + own[place..]
    for exit in exits { columns.push_unique(exit) }
    rows.push(hurdle(exits))
  }

  rng.shuffle(edit columns)
  case_of(columns, rows + [approve([])])
}

test "hurdles take a few tries each if a guarantor would clear them all" {
  var rng = random.new(each(0..4))
  costs: List<u32> = each([1000], [5], [15, 1000])
  (table, question) = waivable_hurdles(edit rng, costs, each(0, 1, 2))
  :complete(found) = suggest(table, question, budget: 200) else panic("out of budget")
  expect found.map(suggestion => Int(suggestion.cost)) == [min(Int(costs[0]), 400), 400, 400]
}

// Each row of the checklist asks for one of three documents. The two rows on income and debt come
// after this many of those.
fn checklist(row_count: Size, place: Size) -> (Table, Question) {
  documents = labels("d", 3 * row_count)
  debt = Column {
    name: "debt",
    kind: :numbers(0, 1_000),
    start: :number(500),
    freedom: :only_down(Cost { per_step: 1 }),
  }

  listed = List.filled_by(row_count, at => {
    decline(documents[3 * at..3 * at + 3].map(name => (name, Test.one_of(["no"]))))
  })

  money = [
    decline([("income", :at_most(4)), ("debt", :at_least(490))]),
    decline([("income", :between(5, 20)), ("debt", :at_least(495))]),
  ]

  case_of(
    documents.map(name => choice(name, ["no", "yes"], 10)) + [rising("income", 1_000), debt],
    listed[..place] + money + listed[place..] + [approve([])],
  )
}

test "a checklist beside two rows on income and debt gets an answer, wherever they stand" {
  row_count = each(10, 20)
  (table, question) = checklist(row_count, each(0, 5, row_count))
  :complete(found) = suggest(
    table,
    question,
    budget: 1_000,
    different_ways: each(false, true),
  ) else {
    panic("out of budget")
  }

  expect found.size == 3
  for suggestion in found {
    expect suggestion.cost == 10 * row_count + 11
    for at, change in suggestion.changes[..row_count] {
      expect [0, 1, 2].any(offset => change.field == "d{3 * at + offset}")
    }

    money =
      suggestion.changes[row_count..].map(change => "{change.field} to {change.to}").join(", ")
    expect money == "debt to 489" or money == "income to 5, debt to 494"
  }
}

const shared_fields: List<Text> = ["x", "y", "z", "w"]

fn priced(name: Str, high: Int, per_step: Int) -> Column {
  Column { ..rising(name, high), freedom: Freedom.only_up(Cost { per_step: u32(per_step) }) }
}

// Returns refusals and then wanted rows, which are random or make a staircase.
fn other_rows(edit rng: random.Rng) -> (List<Row>, List<Row>) {
  var refusals: List<Row> = [decline([("x", :at_most(0)), ("y", :at_most(0))])]
  var approvals = List<Row>()
  steps = 1 + rng.below(40)
  for at in 0..steps {
    match rng.below(4) {
      0 => refusals.push(decline([("x", :at_most(at)), ("y", :at_most(steps - at))]))
      1 => approvals.push(approve([("x", :at_least(at)), ("y", :at_least(steps - at))]))
      2 => approvals.push(approve([("z", :at_least(at)), ("w", :at_most(at))]))
      else => {
        var when = List<(Text, Test)>()
        for _ in 0..2 + rng.below(2) {
          low = if rng.below(3) == 0 { rng.below(20) } else { 0 }
          when.push((shared_fields[rng.below(4)], :between(low, low + rng.below(30))))
        }

        refusals.push(decline(when))
      }
    }
  }

  if approvals.is_empty() or rng.below(2) == 0 { approvals.push(approve([])) }
  (refusals, approvals)
}

// Compares a table with the same one after such rows are added.
test "a refusing row with fields of its own adds a few tries, whatever the other rows are" {
  set_time_limit(120s)
  different_ways = each(false, true)
  for seed in 0..300 {
    var rng = random.new(u64(seed))
    var columns = shared_fields.map(name => priced(name, 100, 1 + rng.below(5)))
    var (refusals, approvals) = other_rows(edit rng)
    (table, question) = case_of(columns, refusals + approvals)
    before = tries_needed(table, question, different_ways)

    // A row's second way out may cost the same as its first, or a little or a lot more.
    (added, dearer) = (1 + rng.below(12), [0, 3, 1_000][rng.below(3)])
    for row in 0..added {
      (names, price) = (labels("document{row}_", 1 + rng.below(4)), rng.below(50))
      for at, name in names { columns.push(priced(name, 5, price + at * dearer)) }
      needed = rng.below(3)
      refusals.insert(
        rng.below(refusals.size + 1),
        decline(names.map(name => (name, Test.at_most(needed)))),
      )
    }

    (longer, asked) = case_of(columns, refusals + approvals)
    expect suggest(longer, asked, 3, before + 4 * added + 10, different_ways) is :complete(_)
  }
}
