// A first-match table, and the outcome that it gives an input.

import ./fields { Domain, Field, Value }
import ./problems { Problem }

// Ranges are for numbers, and include their ends. Sets are for levels and choices.
pub type Test =
  | at_least(Int)
  | at_most(Int)
  | between(Int, Int)
  | one_of(List<Text>)
  | none_of(List<Text>)

// A row matches if each named field passes its test, so one with no tests matches everything.
pub data Row { when: List<(Text, Test)> = [], outcome: Text }

// A value for each field, by the field's name.
pub type Input = Map<Text, Value>

pub type Table {
  internal domains: List<Domain>,
  field_indexes: Map<Text, Size>,
  pub readonly rows: List<Row>,
}

// Fails if a field is malformed, or a row's test doesn't suit its field.
pub fn Table.new(fields: [Field], take rows: List<Row>) -> Table fails Problem {
  var field_indexes = Map<Text, Size>()
  for index, field in fields {
    if field_indexes.has(field.name) { fail :repeated_field(field.name) }
    field_indexes[field.name] = index
  }

  rules = Table { domains: fields.map(field => Domain.new(field)), field_indexes, rows }
  for row in rules.rows {
    for (name, test) in row.when { validate_test(rules.domains[rules.index_of(name)], test) }
  }

  rules
}

// Returns the outcome of the first row that matches, or none if no row does. Fails unless the input
// has a possible value for each field, and nothing else.
pub fn Table.outcome(self, input: Input) -> Text? fails Problem {
  _ = @positions(input)
  first_outcome(@rows, input)
}

internal fn Table.index_of(self, field: Str) -> Size {
  @field_indexes.get(field) else fail Problem.unknown_field(field)
}

// Validates an input, and returns the position of each field's value.
internal fn Table.positions(self, input: Input) -> List<Int> {
  for name, _ in input { _ = @index_of(name) }
  @domains.map(domain => {
    value = input.get(domain.name) else fail Problem.missing_value(domain.name)
    domain.position(value)
  })
}

// A range may reach past its field's limits, since its meaning is still clear. A backward range or
// an unknown label is refused, since that slip would silently change who the row applies to.
fn validate_test(domain: Domain, test: Test) {
  is_set = test is :one_of(_) | :none_of(_)
  if is_set == (domain.kind is :numbers(_, _)) { fail Problem.wrong_test(domain.name) }
  match test {
    :at_least(_) | :at_most(_) => {}
    :between(low, high) => if low > high { fail Problem.backward_range(domain.name) }
    :one_of(labels) | :none_of(labels) => for label in labels { _ = domain.position(:label(label)) }
  }
}

pub fn first_outcome(rows: [Row], input: Input) -> Text? {
  rows.first_where(row => row.matches(input))?.outcome
}

fn Row.matches(self, input: Input) -> Bool {
  @when.all(((field, test)) => input.get(field) is some(value) and test.accepts(value))
}

fn Test.accepts(self, value: Value) -> Bool {
  match self {
    :at_least(low) => value is :number(number) and number >= low
    :at_most(high) => value is :number(number) and number <= high
    :between(low, high) => value is :number(number) and low <= number <= high
    :one_of(labels) => value is :label(label) and labels.has(label)
    :none_of(labels) => value is :label(label) and not labels.has(label)
  }
}
