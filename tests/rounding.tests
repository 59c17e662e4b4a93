// Suggestions in round figures.
import whatif {
  Change, Cost, Freedom, Problem, Question, Row, Suggestion, Table, Test, Units, rooms, rounded,
  suggest,
}
import ./cases {
  Column, approve, case_of, choice, decline, labels, raise, refer, rising, room_lines, term,
}

fn number(name: Str, low: Int, high: Int, start: Int, freedom: Freedom) -> Column {
  Column { name, kind: :numbers(low, high), start: :number(start), freedom }
}

fn exact(case: (Table, Question)) -> List<Suggestion> {
  :complete(found) = suggest(case.0, case.1) else panic("the budget is ample")
  found
}

// Returns a line for each of the suggestions, in round figures.
fn in_units(case: (Table, Question), units: [(Text, Int)]) -> List<Text> {
  exact(case).map(suggestion => "{rounded(case.0, case.1, suggestion, Map.of_pairs(units))}")
}

// This is README.md's example.
fn loan() -> (Table, Question) {
  job = Column {
    name: "job",
    kind: :levels(["none", "temporary", "permanent"]),
    start: :label("temporary"),
    freedom: :only_up(Cost { per_step: 8_000 }),
  }

  case_of(
    [
      number("age", 0, 120, 29, :fixed),
      number("income", 0, 1_000_000, 38_000, :only_up(Cost { per_step: 2 })),
      number("debt", 0, 1_000_000, 12_000, :only_down(Cost { per_step: 1 })),
      job,
      choice("home", ["rent", "own"], 60_000),
    ],
    [
      decline([("age", :at_most(17))]),
      decline([("debt", :at_least(10_000)), ("home", :one_of(["rent"]))]),
      approve([("income", :at_least(50_000))]),
      approve([("income", :at_least(35_000)), ("job", :one_of(["permanent"]))]),
      decline([]),
    ],
  )
}

const loan_units: List<(Text, Int)> = [("age", 10), ("income", 1_000), ("debt", 500)]

// A table of these rows, for someone whose income can go up and whose debt can go down.
fn on_income_and_debt(rows: [Row]) -> (Table, Question) {
  income = number("income", 0, 1_000_000, 40_000, :only_up(Cost { per_step: 1 }))
  debt = number("debt", 0, 1_000_000, 22_000, :only_down(Cost { per_step: 2 }))
  case_of([income, debt], rows)
}

fn needs_both() -> Row {
  approve([("income", :at_least(43_210)), ("debt", :at_most(17_284))])
}

test "the loan's suggestions are put in round figures, and age stays as it is" {
  expect in_units(loan(), loan_units) == [
    "debt from 12000 to 9500, job from temporary to permanent (cost 10500)",
    "income from 38000 to 50000, debt from 12000 to 9500 (cost 26500)",
    "job from temporary to permanent, home from rent to own (cost 68000)",
  ]

  (table, question) = loan()
  for suggestion in exact(loan()) {
    reached =
      rounded(table, question, suggestion, Map.of_pairs(loan_units)).applied_to(question.input)
    expect reached["age"] == :number(29) and table.outcome(reached) == "approve"
  }
}

test "a figure goes onward and not to the nearest multiple, and has a room from there" {
  income = number("income", 0, 1_000_000, 38_250, :only_up(Cost { once: 100, per_step: 2 }))
  (table, question) = case_of([income], [approve([("income", :at_least(41_010))])])
  [suggestion] = exact((table, question)) else panic("there's one way")
  expect "{suggestion}" == "income from 38250 to 41010 (cost 5620)"

  round = rounded(table, question, suggestion, Map.of_pairs([("income", 1_000)]))
  expect "{round}" == "income from 38250 to 42000 (cost 7600)"
  expect rooms(table, question, round) is :complete([room])
    and "{room}" == "income: 42000 up to 1000000"
}

test "a field that goes either way is rounded the way that it moves" {
  case = case_of(
    [number("term", 12, 84, 36, :any_way(Cost { per_step: 10 }))],
    [decline([("term", :between(30, 47))]), approve([])],
  )

  expect in_units(case, [("term", 6)])
    == ["term from 36 to 24 (cost 120)", "term from 36 to 48 (cost 120)"]
}

test "negative numbers have multiples too" {
  cost = Cost { per_step: 1 }
  up = case_of(
    [number("balance", -5_000, 5_000, -1_300, :only_up(cost))],
    [approve([("balance", :at_least(-720))])],
  )

  down = case_of(
    [number("balance", -5_000, 5_000, 300, :only_down(cost))],
    [approve([("balance", :at_most(-720))])],
  )

  expect in_units(up, [("balance", 250)]) == ["balance from -1300 to -500 (cost 800)"]
  expect in_units(down, [("balance", 250)]) == ["balance from 300 to -750 (cost 1050)"]
}

test "only the numbers that have a unit are rounded" {
  case = on_income_and_debt([needs_both()])
  expect in_units(case, [("income", 1_000), ("debt", 500)])
    == ["income from 40000 to 44000, debt from 22000 to 17000 (cost 14000)"]
  expect in_units(case, [("debt", 500)])
    == ["income from 40000 to 43210, debt from 22000 to 17000 (cost 13210)"]

  [suggestion] = exact(case) else panic("there's one way")
  units: Units = each(Map(), Map.of_pairs([("income", 1), ("debt", 1)]))
  expect suggestion.cost == 12_642 and rounded(case.0, case.1, suggestion, units) == suggestion
}

test "a bad unit is refused, whether or not its field is changed" {
  expect in_units(loan(), [("debt", 0)]) fails :unit_too_small("debt", 0)
  expect in_units(loan(), [("debt", -500)]) fails :unit_too_small("debt", -500)
  expect in_units(loan(), [("age", 0)]) fails :unit_too_small("age", 0)

  (table, question) = loan()
  first = exact(loan())[0]
  expect rounded(table, question, first, Map.of_pairs([("job", 2)])) fails :unit_for_labels("job")
  expect rounded(table, question, first, Map.of_pairs([("home", 2)])) fails :unit_for_labels("home")
  expect rounded(table, question, first, Map.of_pairs([("salary", 1_000)])) fails :unknown_field(
    "salary"
  )

  expect "{Problem.unit_too_small("debt", 0)}"
    == "the unit for debt has to be at least 1, and not 0"
  expect "{Problem.unit_for_labels("job")}"
    == "job can't have a unit, since its values aren't numbers"
}

test "what's refused for rooms is refused in the same way, whatever the units" {
  (table, good) = loan()
  first = exact(loan())[0]
  units = Map.of_pairs(each(loan_units, [("debt", 0)]))
  var stale = copy good
  stale.input["debt"] = :number(11_000)
  expect rooms(table, stale, first) fails :change_not_allowed("debt")
  expect rounded(table, stale, first, units) fails :change_not_allowed("debt")
  expect rounded(table, Question { ..good, wanted: "ok" }, first, units) fails :unknown_outcome(
    "ok"
  )

  // This is refused even though its round figure would work.
  short = Change { field: "income", from: :number(38_000), to: :number(49_999) }
  nearly = Suggestion { changes: [short, first.changes[0]], cost: 0 }
  expect rounded(table, good, nearly, units) fails :outcome_not_reached("approve")
}

test "a suggestion made by hand comes back in the table's order, at its true cost" {
  (table, question) = case_of(
    [rising("x", 100), rising("y", 100)],
    [approve([("x", :at_least(1)), ("y", :at_least(1))])],
  )

  expect "{rounded(table, question, raise([("y", 7), ("x", 12)]), Map.of_pairs([("x", 5)]))}"
    == "x from 0 to 15, y from 0 to 7 (cost 22)"
}

test "a figure stays exact if its multiple would lose the outcome" {
  expect in_units(term(), [("term", 13)])
    == ["term from 36 to 26 (cost 100)", "term from 36 to 52 (cost 160)"]
  expect in_units(term(), [("term", 21)])
    == ["term from 36 to 21 (cost 150)", "term from 36 to 48 (cost 120)"]

  // A multiple that's beyond the refusing row is fine, though it's outside the exact figure's room.
  expect in_units(term(), [("term", 25)])
    == ["term from 36 to 25 (cost 110)", "term from 36 to 50 (cost 140)"]
  expect in_units(term(), [("term", 40)])[1] == "term from 36 to 80 (cost 440)"

  unmatched = case_of([rising("x", 100)], [approve([("x", :between(41, 49))])])
  expect in_units(unmatched, [("x", 10)]) == ["x from 0 to 41 (cost 41)"]
}

test "a figure stays exact if its multiple would get a better outcome than the wanted one" {
  var (table, question) = case_of(
    [Column { ..rising("score", 100), start: :number(20) }],
    [approve([("score", :at_least(70))]), refer([("score", :at_least(45))]), decline([])],
  )

  question.wanted = "refer"
  [found] = exact((table, question)) else panic("there's one way")
  expect "{found}" == "score from 20 to 45 (cost 25)"
  expect room_lines(rooms(table, question, found)) == ["complete", "score: 45 up to 69"]
  expect in_units((table, question), [("score", 20)]) == ["score from 20 to 60 (cost 40)"]
  expect in_units((table, question), [("score", 35)]) == ["{found}"]
}

test "a figure stays exact if its multiple is past the field's limit, and the others are rounded" {
  expect in_units(term(), [("term", 100)])
    == ["term from 36 to 29 (cost 70)", "term from 36 to 48 (cost 120)"]
  expect in_units(on_income_and_debt([needs_both()]), [("income", 1_000_001), ("debt", 500)])
    == ["income from 40000 to 43210, debt from 22000 to 17000 (cost 13210)"]
}

test "a multiple may be at either end of Int, or past it" {
  (least, most) = (Int.min_value(), Int.max_value())
  case = case_of(
    [number("x", least, most, 0, :any_way(Cost { per_step: 2 }))],
    [approve([("x", :at_least(most - 1))]), approve([("x", :at_most(least + 1))])],
  )

  expect in_units(case, [("x", 10)]) == exact(case).map(suggestion => "{suggestion}")
  expect in_units(case, [("x", most)])[0] == "x from 0 to {most} (cost {2 * i128(most)})"
  expect in_units(case, [("x", 2)])[1] == "x from 0 to {least} (cost {-2 * i128(least)})"
}

test "if two round figures only work apart, the earlier field gets its own" {
  case = on_income_and_debt([
    decline([("income", :at_least(44_000)), ("debt", :at_most(17_000))]),
    needs_both(),
  ])

  expect in_units(case, [("debt", 500), ("income", 1_000)])
    == ["income from 40000 to 44000, debt from 22000 to 17284 (cost 13432)"]
}

test "two round figures that only work together are both rounded" {
  case = on_income_and_debt([
    approve([("income", :between(43_210, 43_300)), ("debt", :between(17_200, 17_284))]),
    approve([("income", :at_least(44_000)), ("debt", :at_most(17_000))]),
  ])

  expect in_units(case, [("income", 1_000), ("debt", 500)])
    == ["income from 40000 to 44000, debt from 22000 to 17000 (cost 14000)"]
}

test "a change that rounding makes needless is left out, and isn't charged for" {
  case = on_income_and_debt([needs_both(), approve([("income", :at_least(44_000))])])
  both = exact(case)[1]
  expect "{both}" == "income from 40000 to 43210, debt from 22000 to 17284 (cost 12642)"
  units = Map.of_pairs(each(loan_units[1..2], loan_units[1..]))
  expect "{rounded(case.0, case.1, both, units)}" == "income from 40000 to 44000 (cost 4000)"
}

test "a choice that rounding makes needless is left out too, so two suggestions may become one" {
  case = case_of(
    [rising("x", 100), choice("guarantor", ["no", "yes"], 1)],
    [
      approve([("x", :at_least(41)), ("guarantor", :one_of(["yes"]))]),
      approve([("x", :at_least(50))]),
    ],
  )

  expect in_units(case, [("x", 10)]) == ["x from 0 to 50 (cost 50)", "x from 0 to 50 (cost 50)"]
}

test "if either of two round figures would do alone, the cheaper is kept, or else the earlier" {
  (table, question) = case_of(
    [rising("x", 100), rising("y", 100)],
    [
      approve([("x", :at_least(1)), ("y", :at_least(1))]),
      approve([("x", :at_least(10))]),
      approve([("y", :at_least(10))]),
    ],
  )

  (x, y, expected) = each(
    (10, 20, "x from 0 to 10 (cost 10)"),
    (20, 10, "y from 0 to 10 (cost 10)"),
    (10, 10, "x from 0 to 10 (cost 10)"),
  )

  units: Units = Map.of_pairs([("x", x), ("y", y)])
  expect "{rounded(table, question, raise([("x", 1), ("y", 1)]), units)}" == expected
}

test "a figure is rounded once the change that stood in its way is left out" {
  (table, question) = case_of(
    [rising("x", 100), rising("y", 100), rising("z", 100)],
    [
      decline([("x", :at_least(10)), ("z", :at_least(1))]),
      approve([("x", :at_least(1)), ("y", :at_least(1)), ("z", :at_least(1))]),
      approve([("x", :at_least(1)), ("y", :at_least(10))]),
    ],
  )

  all = exact((table, question))[0]
  expect all.changes == raise([("x", 1), ("y", 1), ("z", 1)]).changes
  expect "{rounded(table, question, all, Map.of_pairs([("x", 10), ("y", 10)]))}"
    == "x from 0 to 10, y from 0 to 10 (cost 20)"
}

test "a suggestion made by hand loses the changes that it doesn't need" {
  var (table, question) = case_of(
    [rising("x", 100), rising("y", 100), rising("z", 100)],
    [
      decline([("y", :at_most(0)), ("z", :at_least(1))]),
      approve([("x", :at_least(1))]),
      decline([]),
    ],
  )

  // The change to y is only needed for as long as the one to z is there.
  expect "{rounded(table, question, raise([("x", 3), ("y", 9), ("z", 5)]), Map())}"
    == "x from 0 to 3 (cost 3)"

  question.wanted = "decline"
  expect rounded(table, question, each(raise([]), raise([("z", 5)])), Map()) == raise([])
}

fn income() -> Column {
  number("income", 0, 1_000_000, 40_000, :only_up(Cost { per_step: 1 }))
}

test "changes that rounding makes needless together are left out together" {
  case = case_of(
    [
      income(),
      choice("product", ["fixed", "tracker"], 100),
      number("term", 5, 40, 25, :any_way(Cost { per_step: 10 })),
    ],
    [
      approve([
        ("income", :at_least(44_000)),
        ("product", :one_of(["fixed"])),
        ("term", :at_most(25)),
      ]),
      approve([
        ("income", :at_least(43_210)),
        ("product", :one_of(["tracker"])),
        ("term", :at_least(30)),
      ]),
    ],
  )

  first =
    "income from 40000 to 43210, product from fixed to tracker, term from 25 to 30 (cost 3360)"
  expect "{exact(case)[0]}" == first and in_units(case, [])[0] == first
  expect in_units(case, [("income", 1_000)])[0] == "income from 40000 to 44000 (cost 4000)"
}

// Approves this income, if a, b, c and d have these answers.
fn with_answers(least: Int, answers: [Text]) -> Row {
  var row = approve([("income", :at_least(least))])
  for at, name in ["a", "b", "c", "d"] { row.when.push((name, :one_of([answers[at]]))) }
  row
}

test "if either of two groups could be left out, the dearer goes, or else the later" {
  (first, second, expected) = each(
    (10, 100, "a from no to yes, b from no to yes (cost 4020)"),
    (100, 10, "c from no to yes, d from no to yes (cost 4020)"),
    (10, 10, "a from no to yes, b from no to yes (cost 4020)"),
  )

  prices: List<(Text, Int)> = [("a", first), ("b", first), ("c", second), ("d", second)]
  case = case_of(
    [income()] + prices.map(((name, price)) => choice(name, ["no", "yes"], u32(price))),
    [
      with_answers(43_210, ["yes", "yes", "yes", "yes"]),
      with_answers(44_000, ["no", "no", "yes", "yes"]),
      with_answers(44_000, ["yes", "yes", "no", "no"]),
    ],
  )

  expect exact(case)[0].changes.size == 5 and exact(case)[0].cost == 3_210 + 2 * (first + second)
  expect in_units(case, [("income", 1_000)])[0] == "income from 40000 to 44000, {expected}"
}

test "a group is left out of up to eight changes, and what's left is then rounded" {
  size = each(3, 8, 9)
  names = labels("f", size)
  (table, question) = case_of(names.map(name => rising(name, 100)), [
    approve(names.map(name => (name, :between(1, 1)))),
    approve([("f0", :at_least(1))] + names[1..].map(name => (name, Test.at_most(0)))),
  ])

  all = raise(names.map(name => (name, 1)))
  found = rounded(table, question, all, Map.of_pairs([("f0", 10)]))
  expect found.changes == if size <= 8 { raise([("f0", 10)]).changes } else { all.changes }
}

test "a group is left out of nine changes, once one that's needless alone has gone" {
  names = labels("f", 9)
  (table, question) = case_of(names.map(name => rising(name, 100)), [
    approve(names[..8].map(name => (name, :between(1, 1)))),
    approve([("f0", :at_least(1))] + names[1..8].map(name => (name, Test.at_most(0)))),
  ])

  all = raise(names.map(name => (name, 1)))
  expect "{rounded(table, question, all, Map())}" == "f0 from 0 to 1 (cost 1)"
}
