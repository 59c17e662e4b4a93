// A table's outcomes, and the tables and inputs that are refused.
import whatif { Field, Freedom, Input, Kind, Problem, Question, Row, Table, Test, Value, suggest }
import ./loans { applicant, loan_fields, loans }

test "the first row that matches decides" {
  expect loans().outcome(applicant(17, 90, 0, "college", "own")) == "decline"
  expect loans().outcome(applicant(18, 90, 20, "college", "rent")) == "decline"
  expect loans().outcome(applicant(18, 90, 20, "college", "own")) == "approve"
  expect loans().outcome(applicant(18, 90, 19, "college", "rent")) == "approve"
}

test "a range includes both of its ends" {
  expect loans().outcome(applicant(30, each(35, 49), 0, "college", "rent")) == "approve"
  expect loans().outcome(applicant(30, 34, 0, "college", "rent")) == "refer"
}

test "there's no outcome if no row matches, and a row with no tests matches everything" {
  input = applicant(30, 24, 0, "none", "rent")
  expect loans().outcome(input) is none
  expect Table.new(loan_fields(), [Row { outcome: "decline" }]).outcome(input) == "decline"
}

fn with_kind(kind: Kind) -> Table { Table.new([Field { name: "x", kind }], []) }

test "a malformed field is refused" {
  expect with_kind(each(Kind.numbers(1, 0), :levels([]), :choices([]))) fails :no_values("x")
  expect with_kind(:levels(["a", "b", "a"])) fails :repeated_label("x", "a")
  expect Table.new(loan_fields() + loan_fields(), []) fails :repeated_field("age")
}

fn with_test(field: Str, test: Test) -> Table {
  Table.new(loan_fields(), [Row { when: [(field, test)], outcome: "approve" }])
}

test "a test has to suit its field" {
  expect with_test("wage", :at_least(1)) fails :unknown_field("wage")
  expect with_test("degree", :at_least(1)) fails :wrong_test("degree")
  expect with_test("age", :one_of(["1"])) fails :wrong_test("age")
  expect with_test("age", :between(2, 1)) fails :backward_range("age")
  expect with_test("home", :none_of(["boat"])) fails :bad_value("home", "boat")
  expect with_test("age", :between(-5, 500)) succeeds
}

test "an input needs a possible value for each field, and nothing else" {
  expect loans().outcome(applicant(121, 0, 0, "none", "own")) fails :bad_value("age", "121")
  expect loans().outcome(applicant(30, 0, 0, "none", "boat")) fails :bad_value("home", "boat")

  var input = applicant(30, 0, 0, "none", "own")
  input["home"] = :number(1)
  expect loans().outcome(input) fails :wrong_kind("home", :number(1))
  _ = input.swap_remove("home")
  expect loans().outcome(input) fails :missing_value("home")
  input["house"] = :label("own")
  expect loans().outcome(input) fails :unknown_field("house")
}

test "a problem's message names what's at fault" {
  expect "{Problem.bad_value("home", "boat")}" == "home can't be boat"
  expect "{Problem.repeated_label("home", "own")}" == "home lists own twice"
}

// Returns why the input is refused, either for a question or for the table's outcome.
fn refusal(fields: [Field], input: Input, is_question: Bool) -> Text? {
  table = Table.new(fields, [Row { outcome: "yes" }])
  freedoms = Map.of(fields, field => (field.name, Freedom.fixed))
  {
    if is_question {
      _ = suggest(table, Question { input, wanted: "yes", freedoms })
    } else {
      _ = table.outcome(input)
    }
  } catch problem {
    return "{problem}"
  }

  none
}

fn refusal_of(age: Value, job: Value, is_question: Bool) -> Text? {
  fields = [
    Field { name: "age", kind: :numbers(0, 120) },
    Field { name: "job", kind: :levels(["1", "2", "3"]) },
  ]

  refusal(fields, Map.of_pairs([("age", age), ("job", job)]), is_question)
}

test "a value of the wrong kind is refused as that" {
  is_question = each(false, true)
  expect refusal_of(:label("29"), :label("2"), is_question)
    == `age takes a number, and not the label "29"`
  expect refusal_of(:number(29), :number(2), is_question)
    == "job takes a label, and not the number 2"
}

test "a value of the right kind that the field doesn't have is refused as that" {
  is_question = each(false, true)
  expect refusal_of(:number(130), :label("2"), is_question) == "age can't be 130"
  expect refusal_of(:number(29), :label("7"), is_question) == "job can't be 7"
}

type Digit = Int where 0 <= it <= 9

// Each kind of field has the same values here, as they're printed, and each is given both ways.
test "nobody is told that a field can't be one of its own values" (
  low: Digit,
  more: Digit,
  given: Digit,
) {
  labels = List.filled_by(more + 1, at => "{low + at}")
  kind = each(Kind.numbers(low, low + more), :levels(labels), :choices(labels))
  value = each(Value.number(given), :label("{given}"))
  expected: Text? = match (kind, value) {
    (:numbers(_, _), :label(_)) => "x takes a number, and not the label \"{given}\""
    (:levels(_) | :choices(_), :number(_)) => "x takes a label, and not the number {given}"
    else => if low <= given <= low + more { none } else { "x can't be {given}" }
  }

  input: Input = Map.of_pairs([("x", value)])
  expect refusal([Field { name: "x", kind }], input, each(false, true)) == expected
}
